// The JSON files that the phone system reads.
import json { Json }
import ./flow { Flow }
import ./phone_line { PhoneLine }
import ./schedule { Slot }

pub const schedule_name = "schedule.json"
pub const folder_name = "flows"

// From `from` until just before `until`, calls are answered by the flow in that file. An entry has
// either a day or a date, and a date's entries override those of its weekday.
data ScheduleEntry { day: Text?, date: Text?, from: Text, until: Text, flow: Text }

ScheduleEntry is Json

// The file of the flow at that position. Files are numbered from 1, and a date's flow is named just
// as a weekly period's is.
pub fn flow_name(position: Size) -> Text {
  "{folder_name}/period-{(position + 1).zero_pad(2)}.json"
}

pub fn is_flow_name(name: Str) -> Bool {
  number = name.trim_prefix("{folder_name}/period-").trim_suffix(".json").to_int() else return false
  number >= 1 and Size.of(number - 1) is some(position) and name == flow_name(position)
}

pub fn schedule_json(line: PhoneLine) -> Text {
  var entries = line.timetable.slots.map(slot => entry_for(slot, day: slot.day().name))
  for date, slots in line.dates {
    for slot in slots { entries.push(entry_for(slot, date: "{date}")) }
  }

  json.pretty(json.encode(entries)) + "\n"
}

fn entry_for(slot: Slot, take day: Text? = none, take date: Text? = none) -> ScheduleEntry {
  ScheduleEntry {
    day,
    date,
    from: slot.start_text(),
    until: slot.end_text(),
    flow: flow_name(slot.flow),
  }
}

pub fn flow_json(flow: Flow) -> Text { json.pretty(json.encode(flow)) + "\n" }

test is_flow_name {
  "flows/period-01.json"  => true
  "flows/period-123.json" => true
  "flows/period-00.json"  => false
  "flows/period-old.json" => false
  "7"                     => false
}
