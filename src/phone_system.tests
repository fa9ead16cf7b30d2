// Reads the written files as README.md tells a phone system to, and calls the line.
import json
import ./calendar_csv
import ./catalog { Catalog }
import ./catalog_csv
import ./listening { Pace }
import ./output_files { File }
import ./phone_line { PhoneLine, Settings }
import ./plan { ChoiceLimit }

// What a run builds from a catalog and a calendar's rows, and the files that it would write.
pub data Run { catalog: Catalog, line: PhoneLine, written: List<File> }

pub fn Run.of(csv: Str, limit: ChoiceLimit, calendar_rows: Str, operator: Size? = none) -> Run {
  catalog = catalog_csv.parse(csv)
  calendar = calendar_csv.parse("date,name,offices,hours\n{calendar_rows}", catalog)
  settings = Settings { limit, pace: Pace { words_per_minute: 150 }, greeting: "Hello.", operator }
  line = phone_line.build(catalog, calendar, settings)
  written = output_files.of(catalog, calendar, line)
  Run { catalog, line, written }
}

pub fn written_files(
  csv: Str,
  limit: ChoiceLimit,
  calendar_rows: Str = "",
  operator: Size? = none,
) -> List<File> {
  Run.of(csv, limit, calendar_rows, operator).written
}

pub fn contents(written: [File], name: Str) -> Text {
  written.first_where(file => file.name == name)?.contents else panic("{name} wasn't written")
}

const days = ["monday", "tuesday", "wednesday", "thursday", "friday", "saturday", "sunday"]

// The flow in that file answers from `start` until just before `end`, in minutes since Monday.
pub data Stretch { start: Int, end: Int, flow: Text }

// Returns the weekly entries, and expects exactly one for every minute of the week.
pub fn schedule(written: [File]) -> List<Stretch> {
  var stretches = List<Stretch>()
  doc = json.parse(contents(written, "schedule.json"))
  for entry in doc.root().items() {
    if entry.at("date").opt_text() is not none { break }

    day = days.find_where(name => name == entry.at("day").text()) else panic("not a day")
    start = day * 1440 + minutes(entry.at("from").text())
    end = day * 1440 + minutes(entry.at("until").text())
    expect start == (stretches.last()?.end else 0) and start < end <= (day + 1) * 1440
    stretches.push(Stretch { start, end, flow: entry.at("flow").text() })
  }

  expect stretches.last()?.end == 7 * 1440
  stretches
}

// Returns the entries for each date, in minutes since midnight. Expects them to follow the weekly
// ones in time order, and to have exactly one for every minute of their dates.
pub fn dated_schedule(written: [File]) -> Map<Text, List<Stretch>> {
  var by_date = Map<Text, List<Stretch>>(), latest = ""
  doc = json.parse(contents(written, "schedule.json"))
  for entry in doc.root().items().list()[schedule(written).size..] {
    date = entry.at("date").text()
    expect latest <= date and entry.at("day").opt_text() is none
    latest = date

    edit stretches = by_date.get_or_insert(date, [])
    start = minutes(entry.at("from").text())
    end = minutes(entry.at("until").text())
    expect start == (stretches.last()?.end else 0) and start < end
    stretches.push(Stretch { start, end, flow: entry.at("flow").text() })
  }

  expect by_date.all((_, stretches) => stretches.last()?.end == 1440)
  by_date
}

// The entries that answer on a date, in minutes since midnight. Monday is weekday 0.
pub fn stretches_on(written: [File], date: Str, weekday: Int) -> List<Stretch> {
  if dated_schedule(written).get(date) is some(own) { return own }

  midnight = weekday * 1440
  schedule(written)
    .filter(stretch => midnight <= stretch.start < midnight + 1440)
    .map(stretch => Stretch {
      ..stretch,
      start: stretch.start - midnight,
      end: stretch.end - midnight,
    })
}

// Reads "08:30".
pub fn minutes(time: Str) -> Int {
  expect time.size == 5 and time[2] == ':'
  (time[..2].to_int() else panic("not an hour")) * 60
    + (time[3..].to_int() else panic("not minutes"))
}

// `keys` are written as in "2 # 1". `offer` is the line that the last of them answers, `said` is
// what's played after it, and `then` is JSON.
pub data Call {
  id: Text,
  label: Text,
  topic: Topic?,
  keys: Text,
  offer: Text,
  said: List<Text>,
  then: Text,
}

// The menu that a call went through, and the keys that lead to it.
pub data Topic { label: Text, keys: Text }

pub fn words(prompts: json.Node) -> List<Text> {
  prompts.items().map(prompt => "{prompt.at("text").text()}")
}

// Returns the clip's name and the words of each prompt in a flow.
pub fn every_prompt(flow: json.Doc) -> List<(Text, Text)> {
  var prompts = flow.at("greeting").items().list()
  for part in flow.at("menus").items().list() + flow.at("services").items().list() {
    prompts.extend(part.at("say").items().list())
  }

  prompts.map(prompt => ("{prompt.at("clip").text()}", "{prompt.at("text").text()}"))
}

// Presses every key that the menus read out, and returns the calls in that order.
pub fn dial_every_key(flow: json.Doc, limit: Int) -> List<Call> {
  var calls = List<Call>()
  explore(flow, 0, [], none, limit, edit calls)
  calls
}

const digit_names = ["zero", "one", "two", "three", "four", "five", "six", "seven", "eight", "nine"]

fn explore(
  flow: json.Doc,
  menu: Int,
  pressed: [Text],
  topic: Topic?,
  limit: Int,
  edit calls: List<Call>,
) {
  max_depth 20

  choices = flow.at("menus").item(menu).at("choices").items().list()
  prompts = flow.at("menus").item(menu).at("say").items().list()
  expect choices.size <= limit and prompts.size == choices.size

  // Each key is used once, and they're read in this order.
  var unused = "1234567890#"
  for i, choice in choices {
    key = choice.at("key").text()
    unused = unused.cut_text(key).1 else panic("{key} is out of order")
    keys = pressed + ["{key}"]
    label = choice.at("label").text()
    spoken_key = if key == "#" { "pound" } else { digit_names[key[0] - '0'] }
    offer = prompts[i].at("text").text()
    expect offer.ends_with(" {label}, press {spoken_key}.")
    expect (key == "#") == (label == "more options")
    if choice.at("next").at("menu").opt_int() is some(next) {
      expect offer.starts_with("For {label},")
      next_topic: Topic? = if key == "#" { topic } else { Topic { label, keys: keys.join(" ") } }
      explore(flow, next, keys, next_topic, limit, edit calls)
      continue
    }

    ending = flow.at("services").item(choice.at("next").at("service").int())
    calls.push(Call {
      id: ending.at("id").text(),
      label,
      topic,
      keys: keys.join(" "),
      offer,
      said: words(ending.at("say")),
      then: ending.at("then").json(),
    })
  }
}
