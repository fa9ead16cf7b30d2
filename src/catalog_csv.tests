const heading = "id,topic,label,calls,phone,hours,fallback,pin\n"
const potholes = "holes,streets,potholes,90,555-0101,Mon-Fri 8am-5pm,voicemail 7101,\n"

fn problems_in(text: Str) -> List<Text> {
  _ = parse(text) catch Refusal(e) { return e.problems }
  []
}

test "a catalog is read into services and offices" {
  found = parse("""
    {heading}night,(Fallback only),the dispatcher,,555-0199,always,,
    {potholes}lights,Streets, broken   lights ,40,555-0102,Mon 8am-5pm,Transfer: NIGHT,2 1
    snow,winter,snow,0,555-0103,closed,"message Call back in May, please.",
    """)
  expect found.services == [
    Service { label: "potholes", topic: "streets", calls: 90, pin: none, office: 1 },
    Service { label: "broken lights", topic: "streets", calls: 40, pin: [:two, :one], office: 2 },
    Service { label: "snow", topic: "winter", calls: 0, pin: none, office: 3 },
  ]
  expect found.offices.map(office => office.fallback)
    == [none, :voicemail("7101"), :transfer(0), :message("Call back in May, please.")]
  expect found.offices[1].phone == "555-0101"
  expect found.offices[1].hours == hours_text.parse("Mon-Fri 8am-5pm")
}

test "a spreadsheet's export is read, whatever its order and extra columns" {
  text = "\u{feff}Notes;Pin;Label;ID;Topic;Calls;Phone;Hours;Fallback\r\n"
    + "new;0;an operator;op;help;5;311;always;\r\n;;;;;;;;\r\n"
  expect parse(text).services
    == [Service { label: "an operator", topic: "help", calls: 5, pin: [:zero], office: 0 }]
}

test "two extra columns may have the same heading" {
  expect parse("notes,Notes,notes,{heading}x,y,z,{potholes}") == parse(heading + potholes)
}

const other_headings = ["notes", "Notes", " notes", "", " ", "pins", "old id"]
type OtherHeading = Int where 0 <= it < 7
type Position = Int where 0 <= it <= 8

test "no extra columns change the catalog" (extras: List<(Position, OtherHeading)>) {
  var headings = heading.trim().split(',').list(), cells = potholes.trim().split(',').list()
  for (position, other) in extras {
    headings.insert(position, other_headings[other])
    cells.insert(position, "1")
  }

  expect parse("{headings.join(",")}\n{cells.join(",")}") == parse(heading + potholes)
}

test "a column that's needed can't be there twice" {
  column = each(columns)
  expect problems_in("{column.upper_ascii()},{heading}1,{potholes}")
    == ["line 1: two columns have the same name"]
}

// Returns what's wrong with a row that follows the one for potholes.
fn problem_with(row: Str) -> Text {
  problems_in("{heading}{potholes}{row}").join("\n").trim_prefix("line 3: ")
}

test problem_with {
  "a,t,l,1,1,always,,"               => ""
  ",t,l,1,1,always,,"                => "id: can't be blank"
  "Holes,t,l,1,1,always,,"           => "id: an earlier row has \"Holes\" too"
  "a,,l,1,1,always,,"                => "topic: can't be blank"
  "a,t,,1,1,always,,"                => "label: can't be blank"
  "a,t,POTHOLES,1,1,always,,"        => "label: an earlier row has \"POTHOLES\" too"
  "a,t,streets,1,1,always,,"         => "label: \"streets\" is also a topic, so the two would sound alike"
  "a,taxis,taxis,1,1,always,,"       => ""
  "a,t,l\u{1b},1,1,always,,"         => "label: has a control character"
  "a,t,l,-1,1,always,,"              => "calls: expected a whole number from 0 to 1000000000"
  "a,t,l,1000000001,1,always,,"      => "calls: expected a whole number from 0 to 1000000000"
  "a,t,l,1,TBD,always,,"             => "phone: \"TBD\" isn't a number to dial"
  "a,t,l,1,1,Mo 8am-5pm,,"           => "hours: \"mo\" isn't a day, such as Mon"
  "a,t,l,1,1,closed,transfer b,"     => "fallback: no row has the id \"b\""
  "a,t,l,1,1,closed,voicemail,"      => "fallback: expected message TEXT, voicemail NUMBER or transfer ID"
  "a,t,l,1,1,always,,*"              => "pin: expected keys, such as 2 1"
  "a,(fallback only),l,,1,always,,1" => "pin: this row is in no menu, so it can't have keys"
  "a,(fallback only),l,,1,always,,"  => "this row is in no menu, and no fallback transfers to it"
}

test "nothing may sound like the pound key" {
  expect problem_with("a,More options,l,1,1,always,,")
    == "topic: \"More options\" is what the pound key offers, so the two would sound alike"
  expect problem_with("a,t,more options,1,1,always,,")
    == "label: \"more options\" is what the pound key offers, so the two would sound alike"
}

test "every wrong row is reported" {
  expect problems_in("{heading},t,l,1,1,always,,\n{potholes}b,t,,1,1,always,,\n")
    == ["line 2: id: can't be blank", "line 4: label: can't be blank"]
}

test "a file that isn't a catalog is refused" {
  expect problems_in(heading) == ["the catalog has no services"]
  expect problems_in(heading.replace("pin", "pinned")) == ["the heading row lacks: pin"]
  expect problems_in("").size == 1
  expect problems_in("{heading}a,b\n")[0].starts_with("line 2")
  expect problems_in("{heading}a,t,l,1,1,closed,message Sorry, no.,\n")
    == ["line 2: a row has a different number of cells than the header"]
}

test "a service is found by its id in any case, past the offices that are in no menu" {
  catalog = parse("""
    id,topic,label,calls,phone,hours,fallback,pin
    night,(fallback only),the night crew,,199,always,,
    holes,streets,potholes,1,101,closed,transfer night,
    Recepción,help,an operator,1,100,always,,
    """)
  expect catalog.find_service("RECEPCIÓN") == 1
  expect catalog.find_service("night") is none
}
