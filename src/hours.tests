import ./hours_text { open_minutes, parse }
import ./twelve_hour { range_text }

fn at(day: Day, hour: Int, minute: Int = 0) -> Minute { (Int(day) * 24 + hour) * 60 + minute }

test "an office never closes if it's open at every minute, however that's written" {
  text = each(
    "always",
    "closed",
    "daily 8am-8pm 8pm-8am",
    "daily 8am-8pm 8pm-7:59am",
    "Mon-Sat 00:00-24:00; Sun 00:00-13:00 13:00-23:59",
    "Mon 00:01-24:00; Tue-Sun 00:00-24:00",
  )
  expect parse(text).never_closes() == (open_minutes(text) == 10_080)
}

test "an office is open at its opening minute and closed at its closing minute" {
  hours = parse("Tue 8:30am-5pm")
  expect not hours.is_open(at(:tuesday, 8, 29)) and hours.is_open(at(:tuesday, 8, 30))
  expect hours.is_open(at(:tuesday, 16, 59)) and not hours.is_open(at(:tuesday, 17))
}

test "Sunday's night shift runs into Monday" {
  hours = parse("Sun 22:00-06:00")
  expect hours.is_open(at(:sunday, 22)) and hours.is_open(at(:monday, 5, 59))
  expect not hours.is_open(at(:sunday, 5)) and not hours.is_open(at(:monday, 6))
}

pub type Start = Int where 0 <= it < 1440
pub type Length = Int where 1 <= it < 1440

test "a shift covers just the minutes from its start" (day: Day, start: Start, length: Length) {
  hours = parse("{day.short} {range_text(start, start + length)}")
  first = Int(day) * 1440 + start
  expect hours.is_open(first) and hours.is_open((first + length - 1) % 10_080)
  expect not hours.is_open((first + 10_079) % 10_080)
  expect not hours.is_open((first + length) % 10_080)
}
