// Calls the line through its written files, as a phone system would, and compares each call with a
// plain model of the catalog. This covers the reading and writing on either side of what's proved.
import json
import ./catalog { Refusal }
import ./drawn_catalog { Drawing, Outcome, days }
import ./heard_hours { minutes_heard }
import ./phone_system { Call, contents, dial_every_key, schedule, words, written_files }
import ./plan { ChoiceLimit }

fn expected_action(outcome: Outcome) -> Text {
  match outcome {
    :staff(row) => "\{\"transfer\":\"10{row}\"\}"
    :voicemail(row) => "\{\"voicemail\":\"70{row}\"\}"
    :message(_) => `"hang_up"`
    :no_fallback(_) | :circle(_) => panic("the dead ends were mended")
  }
}

// Returns the offices that are open while each flow answers, and expects them never to differ.
fn open_offices_by_flow(drawing: Drawing, written: [File]) -> Map<Text, Int> {
  open = drawing.open_offices()
  var by_flow = Map<Text, Int>()
  for stretch in schedule(written) {
    first = by_flow.get_or_insert(stretch.flow, open[stretch.start])
    expect open[stretch.start..stretch.end].all(offices => offices == first)
  }

  by_flow
}

fn call_about(calls: [Call], row: Int) -> Call {
  calls.first_where(call => call.id == "s{row}") else panic("s{row} can't be reached")
}

test "every call ends as the catalog says, by the same keys all week" (
  drawn: Drawing,
  limit: ChoiceLimit,
) {
  drawing = drawn.without_dead_ends()
  written = written_files(drawing.csv(limit), limit)

  // A service's keys are its pin, or else the ones that it has in the first flow.
  var keys = Map<Int, Text>()
  for row, pin in drawing.pins(limit) { keys[row] = pin.map(key => key.symbol).join(" ") }

  for name, open in open_offices_by_flow(drawing, written) {
    calls = dial_every_key(json.parse(contents(written, name)), limit)
    expect calls.size == drawing.services().size
    for row in drawing.services() {
      call = call_about(calls, row)
      expect call.label == "label {row}"
      expect call.topic is none or call.topic?.label == drawing.rows[row].topic_name()
      expect call.keys == keys.get_or_insert(row, call.keys)
      expect call.then == expected_action(drawing.outcome(row, open))
    }
  }
}

// Returns how the menu should offer the row's service, and the last thing that its caller hears.
fn expected_words(row: Int, outcome: Outcome) -> (Text, Text) {
  match outcome {
    :staff(at) if at == row => ("For", "Please hold while we connect you.")
    :staff(_) =>
      ("For after-hours help with", "Please hold while we connect you to someone who can help.")
    :voicemail(_) =>
      ("To leave a message about", "Please leave your name, number and message after the tone.")
    :message(at) => ("For recorded information about", "Message {at}.")
    :no_fallback(_) | :circle(_) => panic("the dead ends were mended")
  }
}

test "what a caller is told is what happens" (drawn: Drawing, limit: ChoiceLimit) {
  drawing = drawn.without_dead_ends()
  written = written_files(drawing.csv(limit), limit)
  var spoken_hours = Set<(Int, Text)>()
  for name, open in open_offices_by_flow(drawing, written) {
    flow = json.parse(contents(written, name))
    calls = dial_every_key(flow, limit)
    var closed = 0
    for row in drawing.services() {
      call = call_about(calls, row)
      outcome = drawing.outcome(row, open)
      (promise, last_words) = expected_words(row, outcome)
      expect call.offer.starts_with("{promise} label {row},")
      if outcome == :staff(row) {
        expect call.said == [last_words]
        continue
      }

      closed += 1
      var expected: List<Text> = ["That office is closed right now.", last_words]
      if not drawing.rows[row].is_never_open() {
        expected.insert(1, call.said[1])
        _ = spoken_hours.add((row, call.said[1]))
      }

      expect call.said == expected
    }

    var greeting: List<Text> = ["Hello."]
    if closed == calls.size { greeting.push("Our offices are closed right now.") }
    if 0 < closed < calls.size { greeting.push("Some of our offices are closed right now.") }
    expect words(flow.at("greeting")) == greeting
  }

  // Whoever calls back at a time that they were told finds the office open, and at no other.
  for (row, sentence) in spoken_hours {
    hours = sentence.strip_prefix("It's open ")?.strip_suffix(".") else panic("not opening hours")
    expect minutes_heard(hours) == drawing.rows[row].open_minutes()
  }
}

// Describes the week's first call that has nowhere to go.
fn first_dead_end(drawing: Drawing) -> Text? {
  var seen = Set<Int>()
  for minute, open in drawing.open_offices() {
    if not seen.add(open) { continue }
    for row in drawing.services() {
      why = match drawing.outcome(row, open) {
        :no_fallback(at) => "\"s{at}\" is closed and has no fallback"
        :circle(_) => "its fallbacks go in a circle of closed offices"
        else => continue
      }

      day = days[minute / 1440]
      time = "{(minute % 1440 / 60).zero_pad(2)}:{(minute % 60).zero_pad(2)}"
      when = "{day[..1].upper_ascii()}{day[1..3]} {time}"
      return "a call about \"label {row}\" on {when} has nowhere to go: {why}"
    }
  }

  none
}

test "a catalog is refused just when a call has nowhere to go, and names the first" (
  drawing: Drawing,
  limit: ChoiceLimit,
) {
  match first_dead_end(drawing) {
    some(problem) =>
      expect written_files(drawing.csv(limit), limit) fails Refusal(e) and e.problems == [problem]
    none => expect written_files(drawing.csv(limit), limit) succeeds
  }
}
