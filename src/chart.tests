import json
import ./drawn_catalog { Drawing }
import ./heard_hours { minutes_heard }
import ./phone_system { contents, dial_every_key, minutes, schedule, written_files }
import ./output_files { File }
import ./plan { ChoiceLimit }
import ./samples { city }

const town = """
  id,topic,label,calls,phone,hours,fallback,pin
  night,(fallback only),the night crew,,199,always,,
  leaks,water,a water leak,9,101,Mon-Tue 8am-5pm,transfer night,2 1
  bills,water,bills & <fees>,5,102,closed,message Pay online.,2 2
  """

fn town_chart() -> Text { contents(written_files(town, 5), "chart.html") }

// Returns a row of a table with a bar between its cells, or an item of a list, for each line.
fn without_tags(page: Str) -> List<Text> {
  page.replace("</td><td", "|<").lines().map(line => {
    line.split('<').map(part => part.cut('>').1 else part).join("")
  })
}

test "the chart gives each service's keys, number, hours and fallback" {
  row = each(
    "2|water",
    "2 1|a water leak|101|Monday and Tuesday from 8 AM to 5 PM|Handled as for the night crew",
    "2 2|bills &amp; &lt;fees&gt;|102|never|Message: Pay online.",
    "the night crew|199|every day around the clock|",
    "1|Mon, Tue 00:00-08:00 and 17:00-24:00; Wed, Thu, Fri, Sat, Sun 00:00-24:00|for 0 of 2 services",
    "2|Mon, Tue 08:00-17:00|for 1 of 2 services",
  )
  expect without_tags(town_chart()).has(row)
}

test "the index ignores a label's article" {
  expect without_tags(town_chart())
    .join("\n")
    .contains("bills &amp; &lt;fees&gt; 2 2\na water leak 2 1\n")
}

test "the index ignores accents" {
  labels: List<Text> = ["árboles", "bins", "the Élan arts center", "events", "zoning"]
  rows = labels.reversed().map(label => "{label},t,{label},1,1,always,,\n").join("")
  written = written_files("id,topic,label,calls,phone,hours,fallback,pin\n{rows}", 5)
  expect rows_under(written, "Services from A to Z").map(item => copy item[0]) == labels
}

// Returns the cells of each row or list item under a heading, or nothing if there's no such
// heading.
fn rows_under(written: [File], heading: Str) -> List<List<Text>> {
  page = contents(written, "chart.html")
  section = page.cut_text("<h2>{heading}</h2>").1?.cut_text("<h2>").0 else return []
  rows = section.lines().filter(line => line.starts_with("<tr") or line.starts_with("<li>"))
  without_tags(rows.join("\n").replace(" <span", "|<"))
    .map(row => { row.split('|').map(cell => "{cell}") })
}

test "the chart lists the calendar's rows in date order, even those that change nothing" {
  rows = """
    2027-12-24,Christmas Eve,all,8am-12pm 1pm-2:30pm
    2027-08-02 to 2027-08-06,<b>repairs,topic Water,closed
    2027-08-02,a drill,office night,usual
    """
  written = written_files(town, 5, rows)
  expect rows_under(written, "Dates with special hours").map(row => row.join("|")) == [
    "2027-08-02 to 2027-08-06|&lt;b&gt;repairs|Topic: water|closed",
    "2027-08-02|a drill|Office: the night crew|usual",
    "2027-12-24|Christmas Eve|All offices|from 8 AM to noon and from 1 PM to 2:30 PM",
  ]
  expect not town_chart().contains("special hours")
}

test "the chart lists the operator once, and says that 0 works in every menu" {
  written = written_files("{town}\ndesk,water,the <desk>,1,100,always,,", 5, operator: 2)
  expect rows_under(written, "Menus").map(row => row[..2].join("|"))
    == ["2|water", "2 1|a water leak", "2 2|bills &amp; &lt;fees&gt;", "0|the &lt;desk&gt;"]
  expect rows_under(written, "Services from A to Z").map(item => copy item[1])
    == ["0", "2 2", "2 1"]
  expect without_tags(contents(written, "chart.html"))
    .has("0 works in every menu, and on every page of one. It's the key for the &lt;desk&gt;.")
  expect not town_chart().contains("every menu")
}

// The chart has the services in the order in which they're read out, each below its own topic.
fn expect_keys_of_every_flow(written: [File], limit: Int) {
  rows = rows_under(written, "Menus")
  index = rows_under(written, "Services from A to Z")
  for name in Set.of(schedule(written).map(stretch => stretch.flow)) {
    var expected = List<(Text, Text)>(), services = List<(Text, Text)>()
    for call in dial_every_key(json.parse(contents(written, name)), limit) {
      if call.topic is some(topic) { expected.push_unique((topic.keys, topic.label)) }
      expected.push((call.keys, call.label))
      services.push((call.keys, call.label))
    }

    expect rows.map(row => (copy row[0], copy row[1])) == expected
    expect index.map(item => (copy item[1], copy item[0])).sorted() == services.sorted()
  }
}

test "the chart's keys are those of every flow" (drawn: Drawing, limit: ChoiceLimit) {
  expect_keys_of_every_flow(written_files(drawn.without_dead_ends().csv(limit), limit), limit)
}

test "the sample city's chart has the keys of every flow" {
  limit: ChoiceLimit = each(3, 5, 9)
  expect_keys_of_every_flow(written_files(city, limit), limit)
}

test "the chart has each office's number, hours and fallback" (drawn: Drawing) {
  drawing = drawn.without_dead_ends()
  written = written_files(drawing.csv(5), 5)
  services = rows_under(written, "Menus").filter(row => row.size > 2).map(row => copy row[1..])
  others = rows_under(written, "Offices that only take fallback calls")
  expect services.size + others.size == drawing.rows.size
  for i, row in drawing.rows {
    table_rows = if drawing.is_service(i) { services } else { others }
    cells = table_rows.first_where(cells => cells[0] == "label {i}") else panic("s{i} is missing")
    expect cells[1] == "10{i}"
    expect (cells[2] == "never") == row.is_never_open()
    expect row.is_never_open() or minutes_heard(cells[2]) == row.open_minutes()
    expect cells[3] == match row.fallback {
      :next_row | :transfer(_) => "Handled as for label {drawing.transfers_to(i) else -1}"
      :message => "Message: Message {i}."
      :voicemail => "Voicemail 70{i}"
      :blank => ""
    }
  }
}

// Reads "Mon, Tue 00:00-08:00 and 17:00-24:00; Sun 00:00-24:00" as minutes since Monday.
fn stretches_in(cell: Str) -> List<(Int, Int)> {
  var found = List<(Int, Int)>()
  for clause in cell.split(';') {
    parts = clause.replace(",", "").replace(" and", "").words().map(word => "{word}")
    for day, name in ["Mon", "Tue", "Wed", "Thu", "Fri", "Sat", "Sun"] {
      if not parts.has(name) { continue }
      for range in parts.filter(part => part.contains("-")) {
        found.push((day * 1440 + minutes(range[..5]), day * 1440 + minutes(range[6..])))
      }
    }
  }

  found.sorted()
}

test "the chart's periods are those of the schedule" (drawn: Drawing) {
  drawing = drawn.without_dead_ends()
  written = written_files(drawing.csv(5), 5)
  open = drawing.open_offices()
  rows = rows_under(written, "Call flows through the week")
  by_flow = schedule(written).group_by(stretch => stretch.flow)
  expect rows.size == by_flow.size
  for row in rows {
    stretches = by_flow.get("flows/period-{row[0].pad_start(2, '0')}.json") else panic("no flow")
    expect stretches_in(row[1]) == stretches.map(stretch => (stretch.start, stretch.end))

    open_count = drawing.services().count(i => (open[stretches[0].start] >> i) & 1 == 1)
    expect row[2].starts_with("for {open_count} of {drawing.services().size} service")
  }
}
