// Reads the calendar from the CSV file that staff keep, and reports every row that's wrong.
import csv
import time { Date }
import unicode
import ./calendar { Calendar, Row, RowHours, Scope }
import ./catalog { Catalog, Refusal }
import ./hours_text
import ./sheet { BadRow, MissingColumns, Sheet }

const columns: List<Text> = ["date", "name", "offices", "hours"]

const max_dates = 1000

pub fn parse(text: Str, catalog: Catalog) -> Calendar {
  scopes = scopes_of(catalog)
  var rows = List<Row>(), problems = List<Text>(), given = Given {}
  {
    var sheet = Sheet.new(text, columns)
    while sheet.next() {
      rows.push(read_row(sheet, scopes, edit given) catch BadRow(e) {
        problems.push("calendar line {sheet.line()}: {e.reason}")
        continue
      })
    }
  } catch failure {
    problems.push(match failure {
      MissingColumns(e) => "calendar line 1: {e.reason}"
      csv.ParseError(e) => "calendar line {e.line}: {e.kind.message()}"
    })
  }

  if not problems.is_empty() { fail Refusal { problems } }

  Calendar { rows }
}

// The dates are given before the other cells are read, so that a row which repeats one is reported
// in the same run as any other slip in the earlier row.
fn read_row(sheet: Sheet, scopes: Map<Text, Scope>, edit given: Given) -> Row {
  (first, last) = read_dates(sheet.cell("date"))
  scope = read_scope(sheet.cell("offices"), scopes)
  given.add(first, last, scope, sheet.line())

  name = sheet.cell("name")
  if name.is_empty() { fail BadRow { reason: "name: can't be blank" } }

  Row { first, last, name, scope, hours: read_hours(sheet.cell("hours")) }
}

fn read_dates(text: Str) -> (Date, Date) {
  lower = text.lower_ascii()
  (from, to) = lower.cut_text(" to ")
  first = read_date(from)
  last = read_date(to else from)
  if last < first { fail BadRow { reason: "date: {last} is before {first}" } }

  (first, last)
}

fn read_date(text: Str) -> Date {
  Date.parse(text) else fail BadRow { reason: "date: \"{text}\" isn't a date, such as 2027-12-24" }
}

// All that the `offices` column can say, by `unicode.name_key`.
fn scopes_of(catalog: Catalog) -> Map<Text, Scope> {
  var scopes = Map<Text, Scope>()
  scopes["all"] = :all
  for service in catalog.services {
    scopes["topic {unicode.name_key(service.topic)}"] = :topic(service.topic)
  }

  for index, office in catalog.offices {
    scopes["office {unicode.name_key(office.id)}"] = :office(index)
  }

  scopes
}

fn read_scope(text: Str, scopes: Map<Text, Scope>) -> Scope {
  if scopes.get(unicode.name_key(text)) is some(scope) { return scope }

  (word, rest) = text.cut(' ')
  kind = word.lower_ascii()
  fail BadRow {
    reason: match (kind[..], rest) {
      ("topic", some(name)) => "offices: no service has the topic \"{name}\""
      ("office", some(id)) => "offices: the catalog has no id \"{id}\""
      else => "offices: expected all, topic NAME or office ID"
    },
  }
}

fn read_hours(text: Str) -> RowHours {
  if text.equals_no_case_ascii("usual") { return :usual }
  if text.equals_no_case_ascii("closed") { return :times([]) }

  :times(hours_text.parse_times(text) catch e { fail BadRow { reason: "hours: {e.reason}" } })
}

// For each date that the rows have given so far, the line that first gave it to each scope.
type Given { lines: Map<Date, Map<Scope, Int>> = Map() }

fn Given.add(edit self, first: Date, last: Date, scope: Scope, line: Int) {
  // A mistyped year could make millions of dates, so the range is measured before it's listed.
  is_too_many = time.days_between(first, last) >= max_dates
    or @lines.size + first.through(last).count(date => not @lines.has(date)) > max_dates
  if is_too_many {
    fail BadRow {
      reason: "date: the calendar would cover more than {max_dates.with_commas()} dates",
    }
  }

  var repeat: Text? = none
  for date in first.through(last) {
    earlier = @lines.get_or_insert(date, Map()).get_or_insert(scope, line)
    if earlier != line and repeat is none {
      repeat = "date: line {earlier} has {date} for the same offices"
    }
  }

  if repeat is some(reason) { fail BadRow { reason } }
}
