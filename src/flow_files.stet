// The JSON files that the phone system reads.
import json { Json }
import ./flow { Flow }
import ./phone_line { PhoneLine }
import ./week { clock_text }

pub const schedule_name = "schedule.json"
pub const folder_name = "flows"

// From `from` until just before `until`, calls are answered by the flow in that file. An entry has
// either a day or a date, and a date's entries override those of its weekday.
data ScheduleEntry { day: Text? = none, date: Text? = none, from: Text, until: Text, flow: Text }

ScheduleEntry is Json

// Periods are numbered from 1 wherever people see them.
pub fn flow_name(period: Size) -> Text { "{folder_name}/period-{(period + 1).zero_pad(2)}.json" }

pub fn is_flow_name(name: Str) -> Bool {
  number = name.trim_prefix("{folder_name}/period-").trim_suffix(".json").to_int() else return false
  number >= 1 and Size.of(number - 1) is some(period) and name == flow_name(period)
}

pub fn schedule_json(line: PhoneLine) -> Text {
  var entries = line.timetable.slots.map(slot => ScheduleEntry {
    day: slot.day().name,
    from: slot.start_text(),
    until: slot.end_text(),
    flow: flow_name(slot.period),
  })

  for date, slots in line.dates {
    for slot in slots {
      entries.push(ScheduleEntry {
        date: "{date}",
        from: clock_text(slot.start),
        until: clock_text(slot.end),
        flow: flow_name(slot.flow),
      })
    }
  }

  json.pretty(json.encode(entries)) + "\n"
}

pub fn flow_json(flow: Flow) -> Text { json.pretty(json.encode(flow)) + "\n" }

test is_flow_name {
  "flows/period-01.json"  => true
  "flows/period-123.json" => true
  "flows/period-00.json"  => false
  "flows/period-old.json" => false
  "7"                     => false
}
