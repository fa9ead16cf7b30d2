// Generated calendars for a generated catalog, and a plain model of who is open on their dates.
import ./drawn_catalog { Drawing }
import ./twelve_hour { range_text }

// The first is a Monday. The last is in no row, and so are some of the others.
pub const dates: List<Text> = [
  "2028-02-28",
  "2028-02-29",
  "2028-03-01",
  "2028-03-02",
  "2028-03-03",
  "2028-03-04",
  "2028-03-05",
  "2028-03-06",
  "2028-03-07",
  "2028-03-08",
]

type FirstDay = Int where 0 <= it < 7
type MoreDays = Int where 0 <= it < 3
type Position = Int where 0 <= it < 8
type Time = Int where 0 <= it <= 1440

// A topic or an office is that of the catalog's row at this position, counting round.
type Offices = all | topic(Position) | office(Position)

// Once they're in order, the offices open at one time and close at the next.
type Hours = closed | usual | times([Time; 4])

data Row { first: FirstDay, more_days: MoreDays, is_fair: Bool, offices: Offices, hours: Hours }

pub type Rows = List<Row> where it.size <= 8

// `rows` has only those that a calendar can hold together.
pub data Year { drawing: Drawing, rows: List<Row> }

pub fn Year.of(drawing: Drawing, drawn: Rows) -> Year {
  var rows = List<Row>()
  for row in drawn {
    offices = row.offices_text(drawing)
    is_repeat = rows.any(earlier => {
      earlier.offices_text(drawing) == offices
        and earlier.first <= row.last()
        and row.first <= earlier.last()
    })

    if not is_repeat { rows.push(row) }
  }

  Year { drawing, rows }
}

fn Row.last(self) -> Int { @first + @more_days }

fn Row.name(self) -> Text {
  if @is_fair { "the fair" } else { "repairs" }
}

fn Row.offices_text(self, drawing: Drawing) -> Text {
  services = drawing.services()
  match @offices {
    :all => "all"
    :topic(i) => "topic {drawing.rows[services[i % services.size]].topic_name()}"
    :office(i) => "office s{i % drawing.rows.size}"
  }
}

fn Row.stretches(self) -> List<(Time, Time)> {
  :times(times) = @hours else return []
  sorted = times.sorted()
  [(sorted[0], sorted[1]), (sorted[2], sorted[3])].filter(((from, until)) => from < until)
}

fn Row.hours_text(self) -> Text {
  if @hours is :usual { return "usual" }
  if @stretches().is_empty() { return "closed" }
  if @stretches() == [(0, 1440)] { return "00:00-24:00" }

  @stretches().map(((from, until)) => range_text(from, until)).join(" ")
}

pub fn Year.csv_rows(self) -> Text {
  var text = ""
  for row in @rows {
    range = if row.more_days == 0 { "" } else { " to {dates[row.last()]}" }
    text.add(
      "{dates[row.first]}{range},{row.name()},{row.offices_text(@drawing)},{row.hours_text()}\n"
    )
  }

  text
}

// For each minute of a date, whether an office is open, and the name of what changed that.
pub data Today { is_open: List<Bool>, changed_for: Text? }

pub fn Year.today(self, office: Int, day: Int) -> Today {
  weekly = @drawing.rows[office].open_minutes()
  usual = copy weekly[day % 7 * 1440..][..1440]
  topic = if @drawing.is_service(office) { @drawing.rows[office].topic_name() } else { "" }
  for offices in ["office s{office}", "topic {topic}", "all"] {
    row = @rows.first_where(row => {
      row.first <= day <= row.last() and row.offices_text(@drawing) == offices
    }) else continue

    is_own = offices.starts_with("office")
    if row.hours is :usual or (not is_own and not weekly.has(false)) { break }

    var is_open = List.filled(1440, false)
    for (from, until) in row.stretches() {
      for minute in from..until { is_open[minute] = is_own or usual[minute] }
    }

    return Today { is_open, changed_for: if is_open == usual { none } else { row.name() } }
  }

  Today { is_open: usual, changed_for: none }
}

pub fn Year.everyone_today(self, day: Int) -> List<Today> {
  @drawing.row_numbers().map(office => @today(office, day))
}

// For each minute of the date, which offices are open. Each has a bit.
pub fn open_offices(everyone: [Today]) -> List<Int> {
  var open = List.filled(1440, 0)
  for office, today in everyone {
    for minute, is_open in today.is_open {
      if is_open { open[minute] += 1 << office }
    }
  }

  open
}

// The same for all the dates, one after another.
pub fn Year.open_offices(self) -> List<Int> {
  List.filled_by(dates.size, day => open_offices(@everyone_today(day))).flat_map(open => open)
}

// Drops the last rows, until every call has somewhere to go.
pub fn Year.without_dead_ends(drawn: Drawing, rows: Rows) -> Year {
  var year = Year.of(drawn.without_dead_ends(), rows)
  while Set.of(year.open_offices()).any(open => year.has_dead_end(open)) { _ = year.rows.pop() }
  year
}

fn Year.has_dead_end(self, open: Int) -> Bool {
  @drawing.services().any(row => @drawing.outcome(row, open) is :no_fallback(_) | :circle(_))
}
