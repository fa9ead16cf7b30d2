import ./catalog_csv

fn problems_in(rows: Str) -> List<Text> {
  catalog = catalog_csv.parse("id,topic,label,calls,phone,hours,fallback,pin\n{rows}")
  settings = Settings { limit: 5, pace: Pace { words_per_minute: 150 }, greeting: "Hello." }
  _ = build(catalog, settings) catch Refusal(e) { return e.problems }
  []
}

test "an office that ever closes needs a fallback" {
  expect problems_in("a,t,rats,1,1,always,,").is_empty()
  expect problems_in("a,t,rats,1,1,Mon-Sat 00:00-24:00; Sun 00:00-23:59,,")
    == ["a call about \"rats\" on Sun 23:59 has nowhere to go: \"a\" is closed and has no fallback"]
}

test "two offices that cover for each other can't leave a gap" {
  day_desk = "a,t,rats,1,1,daily 8am-8pm,transfer b,\n"
  expect problems_in("{day_desk}b,t,mice,1,2,daily 8pm-8am,transfer a,").is_empty()
  expect problems_in("{day_desk}b,t,mice,1,2,daily 8pm-7am,transfer a,") == [
    "a call about \"rats\" on Mon 07:00 has nowhere to go: its fallbacks go in a circle of closed offices",
  ]
}
