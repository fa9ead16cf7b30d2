// Calls the line through its written files, as a phone system would, and compares each call with a
// plain model of the catalog. This covers the reading and writing on either side of what's proved.
import json
import ./catalog { Refusal }
import ./catalog_csv
import ./listening { Pace }
import ./phone_line { Settings }
import ./plan { ChoiceLimit }

type Small = Int where 0 <= it < 7
type Hour = Int where 0 <= it < 24
type Length = Int where 1 <= it < 24
type Fallback = message | voicemail | transfer(Small)

// The office opens on `more_days + 1` days in a row.
data Row {
  topic: Small,
  calls: u8,
  first_day: Small,
  more_days: Small,
  opens: Hour,
  length: Length,
  fallback: Fallback,
}

type Rows = List<Row> where 1 <= it.size <= 8

const days = ["monday", "tuesday", "wednesday", "thursday", "friday", "saturday", "sunday"]

fn am_or_pm(hour: Int) -> Text {
  "{(hour + 11) % 12 + 1}{if hour % 24 < 12 { "am" } else { "pm" }}"
}

fn as_csv(rows: [Row]) -> Text {
  var text = "id,topic,label,calls,phone,hours,fallback,pin\n"
  for i, row in rows {
    open_days = "{days[row.first_day]}-{days[(row.first_day + row.more_days) % 7]}"
    times = "{am_or_pm(row.opens)}-{am_or_pm(row.opens + row.length)}"
    fallback = match row.fallback {
      :message => "message Sorry."
      :voicemail => "voicemail 70{i}"
      :transfer(other) => "transfer s{other % rows.size}"
    }

    text.add("s{i},t{row.topic % 3},label {i},{row.calls},10{i},{open_days} {times},{fallback},\n")
  }

  text
}

fn is_open(row: Row, hour_of_week: Int) -> Bool {
  for day in row.first_day..=row.first_day + row.more_days {
    if (hour_of_week - day * 24 - row.opens).floor_mod(168) < row.length { return true }
  }

  false
}

// Returns how the call should end, as JSON, or none if it would go round in a circle.
fn expected_ending(rows: [Row], wanted: Int, hour_of_week: Int) -> Text? {
  var at = wanted, tried = Set<Int>()
  while not tried.has(at) {
    _ = tried.add(at)
    if is_open(rows[at], hour_of_week) { return "\{\"transfer\":\"10{at}\"\}" }
    match rows[at].fallback {
      :message => return `"hang_up"`
      :voicemail => return "\{\"voicemail\":\"70{at}\"\}"
      :transfer(other) => at = other % rows.size
    }
  }

  none
}

data Call { keys: Text, then: Text }

// Presses every key that the menu reads out, and notes each call by the id of its service.
fn explore(flow: json.Doc, menu: Int, keys: Str, limit: Int, edit calls: Map<Text, Call>) {
  max_depth 20

  choices = flow.at("menus").item(menu).at("choices").items().list()
  prompts = flow.at("menus").item(menu).at("say").items().list()
  expect choices.size <= limit and prompts.size == choices.size
  for i, choice in choices {
    key = choice.at("key").text()
    label = choice.at("label").text()
    spoken_key = if key == "#" { "pound" } else { digit_names[key[0] - '0'] }
    expect prompts[i].at("text").text().ends_with(" {label}, press {spoken_key}.")
    if choice.at("next").at("menu").opt_int() is some(next) {
      explore(flow, next, "{keys}{key}", limit, edit calls)
    } else {
      ending = flow.at("services").item(choice.at("next").at("service").int())
      id = ending.at("id").text()
      expect id == label.replace("label ", "s") and not calls.has(id)
      calls[id] = Call { keys: "{keys}{key}", then: ending.at("then").json() }
    }
  }
}

const digit_names = ["zero", "one", "two", "three", "four", "five", "six", "seven", "eight", "nine"]

fn read(written: [File], name: Str) -> json.Doc {
  file = written.first_where(file => file.name == name) else panic("{name} wasn't written")
  json.parse(file.contents)
}

fn whole_hour(time: Str) -> Int {
  time.trim_suffix(":00").to_int() else panic("not on the hour")
}

test "every call ends as the catalog says, by the same keys all week" (
  rows: Rows,
  limit: ChoiceLimit,
) {
  var has_dead_end = false
  for hour in 0..168 {
    for i in 0..rows.size {
      if expected_ending(rows, i, hour) is none { has_dead_end = true }
    }
  }

  catalog = catalog_csv.parse(as_csv(rows))
  settings = Settings { limit, pace: Pace { words_per_minute: 150 }, greeting: "Hello." }
  line = phone_line.build(catalog, settings) catch Refusal(_) {
    expect has_dead_end
    return
  }

  expect not has_dead_end

  written = files(catalog, line)
  schedule = read(written, "schedule.json")
  var hour = 0, first_keys = Map<Text, Text>(), calls_by_flow = Map<Text, Map<Text, Call>>()
  for entry in schedule.root().items() {
    name = entry.at("flow").text()
    if not calls_by_flow.has(name) {
      explore(read(written, name), 0, "", limit, edit calls_by_flow.get_or_insert(name, Map()))
    }

    day = hour / 24
    expect entry.at("day").text() == days[day] and whole_hour(entry.at("from").text()) == hour % 24
    while hour < day * 24 + whole_hour(entry.at("until").text()) {
      for i in 0..rows.size {
        call = calls_by_flow.get(name)?.get("s{i}") else panic("s{i} can't be reached")
        expect call.then == expected_ending(rows, i, hour)
        expect call.keys == first_keys.get_or_insert("s{i}", call.keys)
      }

      hour += 1
    }
  }

  expect hour == 168
}
