import ./catalog_csv

fn problems_in(rows: Str) -> List<Text> {
  catalog = catalog_csv.parse("id,topic,label,calls,phone,hours,fallback,pin\n{rows}")
  settings = Settings { limit: 5, pace: Pace { words_per_minute: 150 }, greeting: "Hello." }
  _ = build(catalog, Calendar {}, settings) catch Refusal(e) { return e.problems }
  []
}

test "an office that ever closes needs a fallback" {
  expect problems_in("a,t,rats,1,1,always,,").is_empty()
  expect problems_in("a,t,rats,1,1,Mon-Sat 00:00-24:00; Sun 00:00-13:00 13:00-23:59,,")
    == ["a call about \"rats\" on Sun 23:59 has nowhere to go: \"a\" is closed and has no fallback"]
}

test "two offices that cover for each other can't leave a gap" {
  day_desk = "a,t,rats,1,1,daily 8am-8pm,transfer b,\n"
  expect problems_in("{day_desk}b,t,mice,1,2,daily 8pm-8am,transfer a,").is_empty()
  expect problems_in("{day_desk}b,t,mice,1,2,daily 8pm-7am,transfer a,") == [
    "a call about \"rats\" on Mon 07:00 has nowhere to go: its fallbacks go in a circle of closed offices",
  ]
}

const names = ["rats", "Rats", "mice", "pests", "bins", wording.more_options, "More Options"]
type Name = Int where 0 <= it < 7

// Staff add rows one at a time, with names that often clash, and take back any that's refused.
test "no menu has two choices that sound alike" (rows: List<(Name, Name, u8)>, limit: ChoiceLimit) {
  var text = "id,topic,label,calls,phone,hours,fallback,pin\n"
  for i in 0..limit { text.add("d{i},desk {i},desk {i},0,1,always,,\n") }

  for i, (topic, label, calls) in rows {
    row = "s{i},{names[topic]},{names[label]},{calls},1,always,,\n"
    catalog = catalog_csv.parse(text + row) catch Refusal(_) { continue }
    text.add(row)
    for menu in layout.design(catalog.services, limit, Pace { words_per_minute: 150 }).menus {
      expect Set.of(menu.map(choice => choice.label.lower_ascii())).size == menu.size
    }
  }
}
