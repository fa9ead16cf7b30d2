// The chart for operators: one page to print, with every service's keys, number, hours and
// fallback.
import markup
import text_search
import ./calendar { Calendar }
import ./catalog { Catalog, Office }
import ./keypad
import ./outline { Line }
import ./phone_line { PhoneLine }
import ./timetable { Timetable }
import ./week { Day }
import ./wording

pub const file_name = "chart.html"

const style: Html = embed "chart_style.html"

pub fn html(catalog: Catalog, calendar: Calendar, line: PhoneLine) -> Html {
  lines = outline.lines_without_extra_zeros(line.plan)
  """
    <!doctype html>
    <html lang="en">
    <meta charset="utf-8">
    <title>Phone menu chart</title>
    {style}
    <h1>Phone menu chart</h1>
    <p>The keys are the same by day and night. The # key goes on to more options.</p>
    {operator_note(catalog, line.plan.operator)}<h2>Menus</h2>
    <table>
    <thead><tr><th>Keys</th><th>Choice</th><th>Phone</th><th>Open</th><th>When closed</th></tr></thead>
    {lines.map(each_line => menu_row(each_line, catalog))}</table>
    {fallback_offices(catalog)}{special_dates(calendar, catalog)}<h2>Services from A to Z</h2>
    <ul class="index">
    {index(lines)}</ul>
    <h2>Call flows through the week</h2>
    <table>
    <thead><tr><th>Period</th><th>When</th><th>Offices open</th></tr></thead>
    {period_rows(catalog, line.timetable)}</table>
    </html>

    """
}

fn operator_note(catalog: Catalog, operator: Size?) -> Html {
  service = catalog.services[operator else return ""]
  "<p>0 works in every menu, and on every page of one. It's the key for {service.label}.</p>\n"
}

fn menu_row(line: Line, catalog: Catalog) -> Html {
  keys: Html = "<td class='keys'>{keypad.written(line.keys)}</td>"
  service =
    line.service else return "<tr class='topic'>{keys}<td colspan='4'>{line.label}</td></tr>\n"

  office = catalog.offices[catalog.services[service].office]
  place = if line.is_in_topic { "inside" } else { "main" }
  "<tr>{keys}<td class='{place}'>{line.label}</td>{office_cells(office, catalog)}</tr>\n"
}

fn office_cells(office: Office, catalog: Catalog) -> Html {
  fallback = match office.fallback {
    none => ""
    some(:message(text)) => "Message: {text}"
    some(:voicemail(mailbox)) => "Voicemail {mailbox}"
    some(:transfer(other)) => "Handled as for {catalog.offices[other].label}"
  }

  hours = wording.hours_words(office.hours) else "never"
  "<td class='number'>{office.phone}</td><td>{hours}</td><td>{fallback}</td>"
}

fn fallback_offices(catalog: Catalog) -> Html {
  in_menus = Set.of(catalog.services.map(service => service.office))
  var rows = List<Html>()
  for position, office in catalog.offices {
    if in_menus.has(position) { continue }
    rows.push("<tr><td>{office.label}</td>{office_cells(office, catalog)}</tr>\n")
  }

  if rows.is_empty() { return "" }

  """
    <h2>Offices that only take fallback calls</h2>
    <table>
    <thead><tr><th>Office</th><th>Phone</th><th>Open</th><th>When closed</th></tr></thead>
    {rows}</table>

    """
}

fn special_dates(calendar: Calendar, catalog: Catalog) -> Html {
  if calendar.rows.is_empty() { return "" }

  """
    <h2>Dates with special hours</h2>
    <p>An office follows its own row, or else its topic's, or else the one for all offices. Only its
    own row can open it outside its weekly hours, or close it if it's always open.</p>
    <table>
    <thead><tr><th>Date</th><th>Name</th><th>Offices</th><th>Hours</th></tr></thead>
    {calendar.rows.sorted_by(row => row.first).map(row => date_row(row, catalog))}</table>

    """
}

fn date_row(row: calendar.Row, catalog: Catalog) -> Html {
  dates = if row.first == row.last { "{row.first}" } else { "{row.first} to {row.last}" }
  offices = match row.scope {
    :all => "All offices"
    :topic(name) => "Topic: {name}"
    :office(position) => "Office: {catalog.offices[position].label}"
  }

  hours = match row.hours {
    :usual => "usual"
    :times(shifts) => if shifts.is_empty() { "closed" } else { wording.shifts_words(shifts) }
  }

  "<tr><td>{dates}</td><td>{row.name}</td><td>{offices}</td><td>{hours}</td></tr>\n"
}

fn index(lines: [Line]) -> List<Html> {
  var items = List<Html>()
  for line in lines
      .filter(line => line.service is not none)
      .sorted_by(line => sort_key(line.label)) {
    items.push("<li>{line.label} <span class='keys'>{keypad.written(line.keys)}</span></li>\n")
  }

  items
}

// An operator looks for "a towed car" under T, and for "árboles" under A.
fn sort_key(label: Str) -> Text {
  plain = text_search.fold(label)
  if plain.cut(' ') is ("a" | "an" | "the" | "your", some(rest)) { rest } else { plain }
}

fn period_rows(catalog: Catalog, timetable: Timetable) -> List<Html> {
  var rows = List<Html>()
  for position, period in timetable.periods {
    open = catalog.services.count(service => period.is_open[service.office])
    count = "for {open} of {catalog.services.size.with_noun("service")}"
    rows.push(
      "<tr><td>{position + 1}</td><td>{times_of(timetable, position)}</td><td>{count}</td></tr>\n"
    )
  }

  rows
}

// Lists a period's times, with the days that have the same ones together.
fn times_of(timetable: Timetable, period: Size) -> Text {
  var days_by_times = Map<Text, List<Text>>()
  for day in Day.all {
    slots = timetable.slots.filter(slot => slot.flow == period and slot.day() == day)
    if slots.is_empty() { continue }

    times = slots.map(slot => "{slot.start_text()}-{slot.end_text()}").join(" and ")
    days_by_times.get_or_insert(times, []).push(day.short)
  }

  days_by_times.map((times, days) => "{days.join(", ")} {times}").join("; ")
}
