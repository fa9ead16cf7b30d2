pub fn open_minutes(text: Str) -> Int {
  hours = parse(text)
  var count = 0
  for minute in 0..10_080 {
    if hours.is_open(minute) { count += 1 }
  }

  count
}

test open_minutes {
  "always"                               => 10_080
  "Closed"                               => 0
  "daily 00:00-24:00"                    => 10_080
  "Mon-Fri 8am-5pm"                      => 2700
  "monday, WED 08:00-12:00, 1pm-4:30pm"  => 900
  "Fri-Mon 12pm-12am"                    => 2880
  "Sat 12am-1am; Sun 9am-5am"            => 1260
  "Mon-Fri 08:00-17:00; Wed 17:00-19:00" => 2820
  "Mon-Fri 8am-5pm; Wed 8am-7pm"         => 2820
  "daily 10pm-6am; Sat-Sun 00:00-24:00"  => 5280
}

test "malformed hours are refused" {
  text = each(
    "",
    "Mon-Fri",
    "8am-5pm",
    "Mon 8am",
    "Mon 8am-5pm;",
    "Mon 8am-5pm Tue 9am-5pm",
    "Mo 8am-5pm",
    "Mon- 8am-5pm",
    "Mon 0am-5pm",
    "Mon 8am-13pm",
    "Mon 08:60-17:00",
    "Mon 08:00-24:01",
    "Mon 24:00-06:00",
  )
  expect parse(text) fails BadHours { .. }
}
