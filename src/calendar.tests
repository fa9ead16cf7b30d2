import ./calendar_csv
import ./catalog_csv
import ./week { clock_text }

const town = """
  id,topic,label,calls,phone,hours,fallback,pin
  night,(fallback only),the night crew,,199,daily 5pm-8am,transfer police,
  holes,streets,potholes,9,101,Mon-Fri 8am-12pm 1pm-5pm,transfer night,
  pools,parks,pools,1,102,closed,message Pools open in June.,
  police,safety,the police,5,103,daily 8am-8pm 8pm-8am,,
  """

fn calendar_of(rows: Str) -> Calendar {
  calendar_csv.parse("date,name,offices,hours\n{rows}", catalog_csv.parse(town))
}

// Lists the offices whose hours the rows change on that date.
fn changes(rows: Str, date: Str) -> List<Text> {
  catalog = catalog_csv.parse(town)
  var found = List<Text>()
  for office, day in calendar_of(rows).hours_on(Date.parse(date) else panic("no date"), catalog) {
    name = day.changed_for else continue
    times = day.shifts().map(shift => " {clock_text(shift.opens)}-{clock_text(shift.closes)}")
    found.push("{catalog.offices[office].id} for {name}{times.join("")}")
  }

  found
}

const monday = "2027-07-05"

test "a row for all or for a topic only shortens, and leaves alone an office that never closes" {
  expect changes("{monday},a,all,closed", monday) == ["night for a", "holes for a"]
  expect changes("{monday},a,all,7am-2pm", monday)
    == ["night for a 07:00-08:00", "holes for a 08:00-12:00 13:00-14:00"]
  expect changes("{monday},a,topic streets,11am-12pm", monday) == ["holes for a 11:00-12:00"]
  expect changes("{monday},a,topic parks,9am-5pm\n{monday},b,topic safety,closed", monday) == []
}

test "an office's own row replaces its hours" {
  expect changes("{monday},a,office pools,4pm-12am 9am-10am 10am-11am", monday)
    == ["pools for a 09:00-11:00 16:00-24:00"]
  expect changes("{monday},a,office police,closed", monday) == ["police for a"]
}

test "an office follows just one row, in whatever order they come" {
  var rows: List<Text> = ["{monday},a,all,closed", "{monday},b,topic streets,8am-9am"]
  if each(true, false) { rows.reverse() }

  text = rows.join("\n")
  expect changes(text, monday) == ["night for a", "holes for b 08:00-09:00"]
  expect changes("{text}\n{monday},c,office holes,usual", monday) == ["night for a"]
  expect changes(text.replace("8am-9am", "usual"), monday) == ["night for a"]
}

test "hours that come out as usual aren't a change" {
  expect changes("{monday},a,topic streets,8am-5pm\n{monday},b,office pools,closed", monday) == []
  expect changes("2027-07-04,a Sunday,topic streets,closed", "2027-07-04") == []
}

test "a row governs from midnight to midnight, even across an overnight shift" {
  rows = "{monday} to 2027-07-06,a,office night,closed"
  expect changes(rows, each(monday, "2027-07-06")) == ["night for a"]
  expect changes(rows, each("2027-07-04", "2027-07-07")) == []
}

test "the dates are listed once each, in order" {
  rows =
    "2028-02-28 to 2028-03-01,a,all,closed\n1969-12-31,b,all,usual\n2028-02-29,c,office night,usual"
  expect calendar_of(rows).dates().map(date => "{date}")
    == ["1969-12-31", "2028-02-28", "2028-02-29", "2028-03-01"]
}
