import ./catalog_csv
import ./hours { Shift }

const town = """
  id,topic,label,calls,phone,hours,fallback,pin
  night,(fallback only),the night crew,,199,always,,
  holes,Streets,potholes,9,101,Mon-Fri 8am-5pm,transfer night,
  Piscinas Públicas,parks and trees,pools,1,102,closed,message Pools open in June.,
  """

const heading = "date,name,offices,hours\n"

fn read(text: Str) -> Calendar { parse(text, catalog_csv.parse(town)) }

fn problems_in(text: Str) -> List<Text> {
  _ = read(text) catch Refusal(e) { return e.problems }
  []
}

test "a calendar is read into rows" {
  rows = read("""
    {heading}2027-12-24, Christmas   Eve ,ALL,"8AM-12pm, 6pm-12am"
    2028-02-28 TO 2028-03-01,repairs,Topic streets,Closed
    1999-01-01,a party,office PISCINAS PÚBLICAS,Usual
    """).rows
  expect rows.map(row => "{row.first} {row.last} {row.name}") == [
    "2027-12-24 2027-12-24 Christmas Eve",
    "2028-02-28 2028-03-01 repairs",
    "1999-01-01 1999-01-01 a party",
  ]
  expect rows.map(row => row.scope) == [:all, :topic("Streets"), :office(2)]
  expect rows.map(row => row.hours) == [
    :times([Shift { opens: 480, closes: 720 }, Shift { opens: 1080, closes: 1440 }]),
    :times([]),
    :usual,
  ]
}

test "a spreadsheet's export is read, whatever its order and extra columns" {
  text =
    "\u{feff}Notes;Hours;Offices;notes;Name;Date\r\n;;;;;\r\nx;closed;all;y;a fair;2027-01-01\r\n"
  expect read(text) == read("{heading}2027-01-01,a fair,all,closed")
  expect read(heading) == Calendar {}
}

// Returns what's wrong with a row that follows one for the streets.
fn problem_with(row: Str) -> Text {
  problems_in("{heading}2027-08-02 to 2027-08-06,repairs,topic streets,closed\n{row}")
    .join("\n")
    .trim_prefix("calendar line 3: ")
}

test problem_with {
  "2027-08-06,n,all,00:00-24:00"                   => ""
  "2027-08-06,n,office holes,closed"               => ""
  "2027-08-06,n,topic parks and trees,closed"      => ""
  "2027-08-07 to 2027-08-07,n,topic streets,usual" => ""
  "2027-08-06,n,topic STREETS,usual"               => "date: line 2 has 2027-08-06 for the same offices"
  "2027-08-01 to 2027-08-09,n,topic streets,usual" => "date: line 2 has 2027-08-02 for the same offices"
  "2027-02-29,n,all,closed"                        => "date: \"2027-02-29\" isn't a date, such as 2027-12-24"
  "2027-01-01 to 7/5/27,n,all,closed"              => "date: \"7/5/27\" isn't a date, such as 2027-12-24"
  ",n,all,closed"                                  => "date: \"\" isn't a date, such as 2027-12-24"
  "2027-01-02 to 2027-01-01,n,all,closed"          => "date: 2027-01-01 is before 2027-01-02"
  "0000-01-01 to 9999-12-31,n,all,closed"          => "date: the calendar would cover more than 1,000 dates"
  "2027-01-01, \u{a0},all,closed"                  => "name: can't be blank"
  "2027-01-01,n,,closed"                           => "offices: expected all, topic NAME or office ID"
  "2027-01-01,n,holes,closed"                      => "offices: expected all, topic NAME or office ID"
  "2027-01-01,n,topic holes,closed"                => "offices: no service has the topic \"holes\""
  "2027-01-01,n,topic (fallback only),closed"      => "offices: no service has the topic \"(fallback only)\""
  "2027-01-01,n,office streets,closed"             => "offices: the catalog has no id \"streets\""
  "2027-01-01,n,all,"                              => "hours: expected closed, usual or times, as in 8am-5pm"
  "2027-01-01,n,all,10pm-2am"                      => "hours: \"10pm-2am\" runs past midnight: give the next date its own row"
}

test "hours are refused as the catalog's are, and can't have days" {
  times = each("always", "Mon 8am-5pm", "9-5", "6pm-11:30", "8am-12am 1pm-5pm", "closed 8am-5pm")
  expect problem_with("2027-01-01,n,all,{times}").starts_with("hours: ")
}

test "every wrong row is reported" {
  expect problems_in("""
    {heading}2027-01-01 to 2027-01-02,,all,closed
    2027-02-01,n\u{1b},all,closed
    2027-03-01,Lee, Jr.,all,closed
    2027-01-02 to 2027-01-03,n,all,closed
    2027-01-03,n,all,closed
    2027-04-01,n,all,closed
    2027-05-01,"n,all,closed
    """)
    == [
      "calendar line 2: name: can't be blank",
      "calendar line 3: name: has a control character",
      "calendar line 4: a row has a different number of cells than the header",
      "calendar line 5: date: line 2 has 2027-01-02 for the same offices",
      "calendar line 6: date: line 5 has 2027-01-03 for the same offices",
      "calendar line 8: {csv.ErrorKind.unclosed_quote.message()}",
    ]
}

test "a file that isn't a calendar is refused" {
  expect problems_in("date,name,hours\n") == ["calendar line 1: the heading row lacks: offices"]
  expect problems_in("Date,{heading}") == ["calendar line 1: two columns have the same name"]
  expect problems_in("").size == 1
}

test "a calendar covers 1,000 different dates at most" {
  full = "{heading}2027-01-01 to 2029-09-26,n,all,closed\n"
  expect problems_in("{full}2027-01-01 to 2029-09-26,n,office holes,usual").is_empty()
  expect problems_in("{full}2029-09-26 to 2029-09-27,n,office holes,usual")
    == ["calendar line 3: date: the calendar would cover more than 1,000 dates"]
  expect problems_in(full.replace("09-26", "09-27"))
    == ["calendar line 2: date: the calendar would cover more than 1,000 dates"]
}
