// Reads the catalog from the CSV file that staff keep, and reports every row that's wrong.
import csv
import unicode
import ./catalog { Calls, Catalog, Fallback, Office, Refusal, Service, refusal }
import ./hours_text
import ./keypad { Key }
import ./sheet { BadRow, MissingColumns, Sheet }
import ./wording

// Other columns are ignored. So even `pin` is required, or a misspelled heading would lose the
// pins.
const columns: List<Text> = ["id", "topic", "label", "calls", "phone", "hours", "fallback", "pin"]

// The topic of a row that's in no menu, such as a night dispatcher.
const fallback_only = "(fallback only)"

data Row {
  line: Int,
  id: Text,
  topic: Text,
  label: Text,
  calls: Text,
  phone: Text,
  hours: Text,
  fallback: Text,
  pin: Text,
}

pub fn parse(text: Str) -> Catalog {
  rows = read_rows(text) catch csv.ParseError(e) {
    fail refusal("line {e.line}: {e.kind.message()}")
  }

  names = Names.of(rows)
  var services = List<Service>(), offices = List<Office>(), problems = List<Text>()
  for index, row in rows {
    {
      names.check(row, index)
      offices.push(read_office(row, names))
      if row.is_in_menus() {
        services.push(read_service(row, index, names))
      } else if not row.pin.is_empty() {
        fail BadRow { reason: "pin: this row is in no menu, so it can't have keys" }
      }
    } catch BadRow(e) {
      problems.push("line {row.line}: {e.reason}")
    }
  }

  if not problems.is_empty() { fail Refusal { problems } }
  if services.is_empty() { fail refusal("the catalog has no services") }

  for index, row in rows {
    if not row.is_in_menus() and not offices.any(office => office.fallback == :transfer(index)) {
      problems.push("line {row.line}: this row is in no menu, and no fallback transfers to it")
    }
  }

  if not problems.is_empty() { fail Refusal { problems } }

  Catalog { services, offices }
}

fn read_rows(text: Str) -> List<Row> {
  var sheet = Sheet.new(text, columns) catch MissingColumns(e) { fail refusal(e.reason) }
  var rows = List<Row>()
  while sheet.next() {
    rows.push(read_row(sheet) catch e { fail refusal("line {sheet.line()}: {e.reason}") })
  }

  rows
}

fn read_row(sheet: Sheet) -> Row {
  Row {
    line: sheet.line(),
    id: sheet.cell("id"),
    topic: sheet.cell("topic"),
    label: sheet.cell("label"),
    calls: sheet.cell("calls"),
    phone: sheet.cell("phone"),
    hours: sheet.cell("hours"),
    fallback: sheet.cell("fallback"),
    pin: sheet.cell("pin"),
  }
}

fn Row.is_in_menus(self) -> Bool { @topic.lower_ascii() != fallback_only }

// The names that the rows use, by `unicode.name_key`. An id or a label leads to its first row.
type Names { ids: Map<Text, Size>, labels: Map<Text, Size>, topics: Map<Text, Topic> }

data Topic { spelling: Text, rows: List<Size> }

fn Names.of(rows: [Row]) -> Names {
  var names = Names { ids: Map(), labels: Map(), topics: Map() }
  for index, row in rows {
    _ = names.ids.get_or_insert(unicode.name_key(row.id), index)
    if not row.is_in_menus() { continue }
    _ = names.labels.get_or_insert(unicode.name_key(row.label), index)
    unseen = Topic { spelling: row.topic, rows: [] }
    names.topics.get_or_insert(unicode.name_key(row.topic), unseen).rows.push(index)
  }

  names
}

// Refuses a row that a fallback, or a caller who is listening, could mistake for another.
fn Names.check(self, row: Row, index: Size) {
  if @ids.get(unicode.name_key(row.id)) != index {
    fail BadRow { reason: "id: an earlier row has \"{row.id}\" too" }
  }

  if not row.is_in_menus() { return }

  label = unicode.name_key(row.label)
  if @labels.get(label) != index {
    fail BadRow { reason: "label: an earlier row has \"{row.label}\" too" }
  }

  if @topics.get(label) is some(topic) and topic.rows != [index] {
    fail BadRow { reason: "label: \"{row.label}\" is also a topic, so the two would sound alike" }
  }

  check_unlike_pound("topic", row.topic)
  check_unlike_pound("label", row.label)
}

fn check_unlike_pound(column: Str, name: Str) {
  if unicode.name_key(name) == unicode.name_key(wording.more_options) {
    fail BadRow {
      reason: "{column}: \"{name}\" is what the pound key offers, so the two would sound alike",
    }
  }
}

fn read_office(row: Row, names: Names) -> Office {
  if row.id.is_empty() { fail BadRow { reason: "id: can't be blank" } }
  if row.label.is_empty() { fail BadRow { reason: "label: can't be blank" } }

  Office {
    id: row.id,
    label: row.label,
    phone: read_number("phone", row.phone),
    hours: hours_text.parse(row.hours) catch e { fail BadRow { reason: "hours: {e.reason}" } },
    fallback: read_fallback(row.fallback, names),
  }
}

fn read_number(column: Str, text: Str) -> Text {
  is_number = text.bytes.any(byte => byte.is_digit())
    and text.bytes.all(byte => byte.is_digit() or "+-.() ".has(byte))
  if not is_number {
    fail BadRow { reason: "{column}: \"{text}\" isn't a number to dial" }
  }

  text
}

fn read_fallback(text: Str, names: Names) -> Fallback? {
  if text.is_empty() { return none }

  (word, rest) = text.cut(' ')
  kind = word.trim_suffix(":").lower_ascii()
  match (kind[..], rest) {
    ("message", some(message)) => :message(message)
    ("voicemail", some(mailbox)) => :voicemail(read_number("fallback", mailbox))
    ("transfer", some(id)) => {
      office = names.ids.get(unicode.name_key(id))
        else fail BadRow { reason: "fallback: no row has the id \"{id}\"" }
      :transfer(office)
    }
    else => fail BadRow {
      reason: "fallback: expected message TEXT, voicemail NUMBER or transfer ID",
    }
  }
}

fn read_service(row: Row, office: Size, names: Names) -> Service {
  if row.topic.is_empty() { fail BadRow { reason: "topic: can't be blank" } }

  topic = names.topics.get(unicode.name_key(row.topic)) else panic("every topic was listed")
  calls = parse_calls(row.calls)
    else fail BadRow { reason: "calls: expected a whole number from 0 to 1000000000" }
  Service { label: row.label, topic: topic.spelling, calls, pin: read_pin(row.pin), office }
}

fn parse_calls(text: Str) -> Calls? { Calls.of(try text.to_int()) }

fn read_pin(text: Str) -> List<Key>? {
  if text.is_empty() { return none }

  keypad.parse(text) else fail BadRow { reason: "pin: expected keys, such as 2 1" }
}
