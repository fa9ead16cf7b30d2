// Understands spoken opening hours as a listener would, so that tests can compare them with the
// real ones.
import ./drawn_catalog { days, mark_open, week }

// For each minute of the week, whether the words say that the office is open. They're such as
// "Monday through Friday from 8 AM to noon and from 1 PM to 5 PM, and Sunday around the clock".
pub fn minutes_heard(words: Str) -> List<Bool> {
  var is_open = List.filled(week, false)
  spelled_out = words.replace("around the clock", "from midnight to midnight")
  for clause in spelled_out.split_text(", and ") {
    parts = clause.split_text(" from ").map(part => part.trim_suffix(" and"))
    for shift in parts[1..] {
      (opens, some(closes)) = shift.cut_text(" to ") else panic("\"{shift}\" isn't a shift")
      for day in days_heard(parts[0]) {
        mark_open(edit is_open, day, time_heard(opens), time_heard(closes))
      }
    }
  }

  is_open
}

fn days_heard(words: Str) -> List<Int> {
  var heard = List<Int>()
  spelled_out = words.replace("every day", "Monday through Sunday")
  for run in spelled_out.split_text(" and ") {
    (first, last) = run.cut_text(" through ")
    heard.push(day_heard(first))
    while heard.last() != day_heard(last else first) { heard.push((heard[heard.size - 1] + 1) % 7) }
  }

  heard
}

fn day_heard(name: Str) -> Int {
  days.find_where(day => day == name.lower_ascii()) else panic("\"{name}\" isn't a day")
}

// Returns the minutes since midnight.
fn time_heard(words: Str) -> Int {
  if words == "midnight" { return 0 }
  if words == "noon" { return 720 }

  (clock, half) = words.cut(' ')
  (hour_digits, minute_digits) = clock.cut(':')
  hour = hour_digits.to_int() else panic("\"{words}\" isn't a time")
  minute = (minute_digits else "00").to_int() else panic("\"{words}\" isn't a time")
  expect 1 <= hour <= 12 and minute < 60 and (minute_digits?.size else 2) == 2
  expect half == "AM" or half == "PM"
  hour % 12 * 60 + minute + if half == "PM" { 720 } else { 0 }
}
