// Calls the line through its written files, as a phone system would, and compares each call with a
// plain model of the catalog. This covers the reading and writing on either side of what's proved.
import json
import ./catalog { Refusal }
import ./drawn_calendar { Rows, Today, Year, dates, open_offices }
import ./drawn_catalog { Drawing, Outcome, days }
import ./heard_hours { minutes_heard }
import ./output_files { File }
import ./phone_system {
  Call, contents, dated_schedule, dial_every_key, schedule, stretches_on, words, written_files,
}
import ./plan { ChoiceLimit }

fn expected_action(outcome: Outcome) -> Text {
  match outcome {
    :staff(row) => "\{\"transfer\":\"10{row}\"\}"
    :voicemail(row) => "\{\"voicemail\":\"70{row}\"\}"
    :message(_) => `"hang_up"`
    :no_fallback(_) | :circle(_) => panic("the dead ends were mended")
  }
}

// Returns the offices that are open while each flow answers, and expects them never to differ.
fn open_offices_by_flow(drawing: Drawing, written: [File]) -> Map<Text, Int> {
  open = drawing.open_offices()
  var by_flow = Map<Text, Int>()
  for stretch in schedule(written) {
    first = by_flow.get_or_insert(stretch.flow, open[stretch.start])
    expect open[stretch.start..stretch.end].all(offices => offices == first)
  }

  by_flow
}

fn call_about(calls: [Call], row: Int) -> Call {
  calls.first_where(call => call.id == "s{row}") else panic("s{row} can't be reached")
}

test "every call ends as the catalog says, by the same keys all week" (
  drawn: Drawing,
  limit: ChoiceLimit,
) {
  drawing = drawn.without_dead_ends()
  written = written_files(drawing.csv(limit), limit)

  // A service's keys are its pin, or else the ones that it has in the first flow.
  var keys = Map<Int, Text>()
  for row, pin in drawing.pins(limit) { keys[row] = pin.map(key => key.symbol).join(" ") }

  for name, open in open_offices_by_flow(drawing, written) {
    calls = dial_every_key(json.parse(contents(written, name)), limit)
    expect calls.size == drawing.services().size
    for row in drawing.services() {
      call = call_about(calls, row)
      expect call.label == "label {row}"
      expect call.topic is none or call.topic?.label == drawing.rows[row].topic_name()
      expect call.keys == keys.get_or_insert(row, call.keys)
      expect call.then == expected_action(drawing.outcome(row, open))
    }
  }
}

// Returns how the menu should offer the row's service, and the last thing that its caller hears.
fn expected_words(row: Int, outcome: Outcome) -> (Text, Text) {
  match outcome {
    :staff(at) if at == row => ("For", "Please hold while we connect you.")
    :staff(_) =>
      ("For after-hours help with", "Please hold while we connect you to someone who can help.")
    :voicemail(_) =>
      ("To leave a message about", "Please leave your name, number and message after the tone.")
    :message(at) => ("For recorded information about", "Message {at}.")
    :no_fallback(_) | :circle(_) => panic("the dead ends were mended")
  }
}

test "what a caller is told is what happens" (drawn: Drawing, limit: ChoiceLimit) {
  drawing = drawn.without_dead_ends()
  written = written_files(drawing.csv(limit), limit)
  var spoken_hours = Set<(Int, Text)>()
  for name, open in open_offices_by_flow(drawing, written) {
    flow = json.parse(contents(written, name))
    calls = dial_every_key(flow, limit)
    var closed = 0
    for row in drawing.services() {
      call = call_about(calls, row)
      outcome = drawing.outcome(row, open)
      (promise, last_words) = expected_words(row, outcome)
      expect call.offer.starts_with("{promise} label {row},")
      if outcome == :staff(row) {
        expect call.said == [last_words]
        continue
      }

      closed += 1
      var expected: List<Text> = ["That office is closed right now.", last_words]
      if not drawing.rows[row].is_never_open() {
        expected.insert(1, call.said[1])
        _ = spoken_hours.add((row, call.said[1]))
      }

      expect call.said == expected
    }

    var greeting: List<Text> = ["Hello."]
    if closed == calls.size { greeting.push("Our offices are closed right now.") }
    if 0 < closed < calls.size { greeting.push("Some of our offices are closed right now.") }
    expect words(flow.at("greeting")) == greeting
  }

  // Whoever calls back at a time that they were told finds the office open, and at no other.
  for (row, sentence) in spoken_hours {
    hours = sentence.strip_prefix("It's open ")?.strip_suffix(".") else panic("not opening hours")
    expect minutes_heard(hours) == drawing.rows[row].open_minutes()
  }
}

// Describes the first call that has nowhere to go, given who is open at each minute of these days.
fn first_dead_end(drawing: Drawing, open_by_minute: [Int], day_names: [Text]) -> Text? {
  var seen = Set<Int>()
  for minute, open in open_by_minute {
    if not seen.add(open) { continue }
    for row in drawing.services() {
      why = match drawing.outcome(row, open) {
        :no_fallback(at) => "\"s{at}\" is closed and has no fallback"
        :circle(_) => "its fallbacks go in a circle of closed offices"
        else => continue
      }

      time = "{(minute % 1440 / 60).zero_pad(2)}:{(minute % 60).zero_pad(2)}"
      when = "{day_names[minute / 1440]} {time}"
      return "a call about \"label {row}\" on {when} has nowhere to go: {why}"
    }
  }

  none
}

test "a catalog is refused just when a call has nowhere to go, and names the first" (
  drawing: Drawing,
  limit: ChoiceLimit,
) {
  day_names = days.map(day => "{day[..1].upper_ascii()}{day[1..3]}")
  match first_dead_end(drawing, drawing.open_offices(), day_names) {
    some(problem) =>
      expect written_files(drawing.csv(limit), limit) fails Refusal(e) and e.problems == [problem]
    none => expect written_files(drawing.csv(limit), limit) succeeds
  }
}

test "a calendar is refused just when a call has nowhere to go, and names the first" (
  drawn: Drawing,
  rows: Rows,
) {
  year = Year.of(drawn.without_dead_ends(), rows)
  catalog = year.drawing.csv(5)
  match first_dead_end(year.drawing, year.open_offices(), dates) {
    some(problem) =>
      expect written_files(catalog, 5, year.csv_rows()) fails Refusal(e) and e.problems == [problem]
    none => expect written_files(catalog, 5, year.csv_rows()) succeeds
  }
}

// `said` is what a closed office's caller hears before the last words.
fn expect_hours_of_today(said: [Text], today: Today, row: drawn_catalog.Row) {
  expect said[0] == "That office is closed right now."
  if today.changed_for is none and row.is_never_open() {
    expect said.size == 1
    return
  }

  expect said.size == 2
  match today.changed_for {
    none => {
      hours = said[1].strip_prefix("It's open ")?.strip_suffix(".") else panic("not weekly hours")
      expect minutes_heard(hours) == row.open_minutes()
    }
    some(name) if today.is_open.has(true) => {
      times = said[1].strip_prefix("For {name}, it's open today ")?.strip_suffix(".")
        else panic("not today's hours")
      expect minutes_heard("Monday {times}") == today.is_open + List.filled(6 * 1440, false)
    }
    some(name) => expect said[1] == "It's closed today for {name}."
  }
}

test "on every date, each call ends as the calendar says, and its caller is told the truth" (
  drawn: Drawing,
  rows: Rows,
) {
  year = Year.without_dead_ends(drawn, rows)
  drawing = year.drawing
  written = written_files(drawing.csv(5), 5, year.csv_rows())
  usual_calls = dial_every_key(json.parse(contents(written, "flows/period-01.json")), 5)
  var changed_dates = List<Text>()
  for day, date in dates {
    everyone = year.everyone_today(day)
    if everyone.any(today => today.changed_for is not none) { changed_dates.push(date) }

    open_by_minute = open_offices(everyone)
    for stretch in stretches_on(written, date, day % 7) {
      calls = dial_every_key(json.parse(contents(written, stretch.flow)), 5)
      expect calls.map(call => "{call.keys} {call.id}")
        == usual_calls.map(call => "{call.keys} {call.id}")
      for open in Set.of(open_by_minute[stretch.start..stretch.end]) {
        for row in drawing.services() {
          call = call_about(calls, row)
          outcome = drawing.outcome(row, open)
          (promise, last_words) = expected_words(row, outcome)
          expect call.then == expected_action(outcome) and call.said.last() == last_words
          expect call.offer.starts_with("{promise} label {row},")
          if outcome == :staff(row) { continue }

          expect_hours_of_today(call.said[..call.said.size - 1], everyone[row], drawing.rows[row])
        }
      }
    }
  }

  expect dated_schedule(written).keys() == changed_dates
}

test "a calendar keeps the week's files, and adds just the flows that its dates lack" (
  drawn: Drawing,
  rows: Rows,
  limit: ChoiceLimit,
) {
  year = Year.without_dead_ends(drawn, rows)
  weekly = written_files(year.drawing.csv(limit), limit)
  written = written_files(year.drawing.csv(limit), limit, year.csv_rows())
  expect schedule(written) == schedule(weekly)

  var flows = weekly.filter(file => file.name.starts_with("flows/"))
  for _, stretches in dated_schedule(written) {
    for stretch in stretches {
      if flows.any(file => file.name == stretch.flow) { continue }

      added = contents(written, stretch.flow)
      expect stretch.flow == "flows/period-{(flows.size + 1).zero_pad(2)}.json"
      expect not flows.any(file => file.contents == added)
      flows.push(File { name: stretch.flow, contents: added })
    }
  }

  expect written.filter(file => file.name.starts_with("flows/")) == flows
}

// Two choices are refused for all but the smallest catalogs, which layout.tests tries.
type RoomyLimit = Int where 3 <= it <= 9

test "on every date, 0 does in every menu what it does on the main menu" (
  drawn: Drawing,
  rows: Rows,
  limit: RoomyLimit,
  chosen: u8,
) {
  year = Year.without_dead_ends(drawn, rows)
  drawing = year.drawing
  position = chosen % drawing.services().size
  operator = drawing.services()[position]
  written = written_files(drawing.csv(limit, operator), limit, year.csv_rows(), position)
  pins = drawing.pins(limit, operator)
  for day, date in dates {
    open_by_minute = open_offices(year.everyone_today(day))
    for stretch in stretches_on(written, date, day % 7) {
      flow = json.parse(contents(written, stretch.flow))
      calls = dial_every_key(flow, limit)
      on_main_menu = calls.first_where(call => call.keys == "0") else panic("there's no 0")
      expect on_main_menu.id == "s{operator}"

      zeros = calls.filter(call => call.keys.ends_with("0"))
      expect zeros.size == flow.at("menus").items().count()
      expect zeros.all(call => Call { ..call, keys: "0", topic: none } == on_main_menu)
      expect calls.size - zeros.size == drawing.services().size - 1
      for row, pin in pins {
        expect call_about(calls, row).keys == pin.map(key => key.symbol).join(" ")
      }

      for open in Set.of(open_by_minute[stretch.start..stretch.end]) {
        for row in drawing.services() {
          call = call_about(calls, row)
          outcome = drawing.outcome(row, open)
          expect call.then == expected_action(outcome)
          expect call.offer.starts_with("{expected_words(row, outcome).0} label {row},")
        }
      }
    }
  }
}
