// Calls the line through its written files, as a phone system would, and compares each call with a
// plain model of the catalog. This covers the reading and writing on either side of what's proved.
import json
import ./catalog { Refusal }
import ./drawn_catalog { Drawing, Outcome, days }
import ./phone_system { contents, dial_every_key, schedule, written_files }
import ./plan { ChoiceLimit }

fn expected_action(outcome: Outcome) -> Text {
  match outcome {
    :staff(row) => "\{\"transfer\":\"10{row}\"\}"
    :voicemail(row) => "\{\"voicemail\":\"70{row}\"\}"
    :message(_) => `"hang_up"`
    :no_fallback(_) | :circle(_) => panic("the dead ends were mended")
  }
}

// Returns the offices that are open while each flow answers, and expects them never to differ.
fn open_offices_by_flow(drawing: Drawing, written: [File]) -> Map<Text, Int> {
  open = drawing.open_offices()
  var by_flow = Map<Text, Int>()
  for stretch in schedule(written) {
    first = by_flow.get_or_insert(stretch.flow, open[stretch.start])
    expect open[stretch.start..stretch.end].all(offices => offices == first)
  }

  by_flow
}

test "every call ends as the catalog says, by the same keys all week" (
  drawn: Drawing,
  limit: ChoiceLimit,
) {
  drawing = drawn.without_dead_ends()
  written = written_files(drawing.csv(limit), limit)

  // A service's keys are its pin, or else the ones that it has in the first flow.
  var keys = Map<Int, Text>()
  for row, pin in drawing.pins(limit) { keys[row] = pin.map(key => key.symbol).join(" ") }

  for name, open in open_offices_by_flow(drawing, written) {
    calls = dial_every_key(json.parse(contents(written, name)), limit)
    expect calls.size == drawing.services().size
    for row in drawing.services() {
      call = calls.first_where(call => call.id == "s{row}") else panic("s{row} can't be reached")
      expect call.label == "label {row}"
      expect call.keys == keys.get_or_insert(row, call.keys)
      expect call.then == expected_action(drawing.outcome(row, open))
    }
  }
}

// Describes the week's first call that has nowhere to go.
fn first_dead_end(drawing: Drawing) -> Text? {
  var seen = Set<Int>()
  for minute, open in drawing.open_offices() {
    if not seen.add(open) { continue }
    for row in drawing.services() {
      why = match drawing.outcome(row, open) {
        :no_fallback(at) => "\"s{at}\" is closed and has no fallback"
        :circle(_) => "its fallbacks go in a circle of closed offices"
        else => continue
      }

      day = days[minute / 1440]
      time = "{(minute % 1440 / 60).zero_pad(2)}:{(minute % 60).zero_pad(2)}"
      when = "{day[..1].upper_ascii()}{day[1..3]} {time}"
      return "a call about \"label {row}\" on {when} has nowhere to go: {why}"
    }
  }

  none
}

test "a catalog is refused just when a call has nowhere to go, and names the first" (
  drawing: Drawing,
  limit: ChoiceLimit,
) {
  match first_dead_end(drawing) {
    some(problem) =>
      expect written_files(drawing.csv(limit), limit) fails Refusal(e) and e.problems == [problem]
    none => expect written_files(drawing.csv(limit), limit) succeeds
  }
}
