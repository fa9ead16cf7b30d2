// Reads hours as staff write them: "Mon-Fri 8am-5pm; Sat 09:00-12:00".
import ./hours { Clause, Hours, Shift, whole_day }
import ./unclear_hours { WrittenRange, WrittenTime, find_slip, find_unclear_day }
import ./week { Day, TimeOfDay, minutes_per_day }

pub data BadHours { reason: Text }

pub fn parse(text: Str) -> Hours {
  lower = text.trim().lower_ascii()
  if lower == "closed" { return Hours { clauses: [] } }
  if lower == "always" {
    return Hours { clauses: [Clause { days: copy Day.all[..], shifts: [whole_day] }] }
  }

  clauses = lower.split(';').map(parse_clause)
  if find_unclear_day(clauses) is some(day) {
    fail BadHours { reason: "{day.short} has two sets of hours that overlap: give it just one" }
  }

  Hours { clauses }
}

fn parse_clause(text: Str) -> Clause {
  var days = List<Day>(), shifts = List<Shift>()
  spaced = text.replace(",", " ")
  for word in spaced.words() {
    if word[0].is_digit() {
      shifts.push(parse_shift(word, shifts))
    } else if shifts.is_empty() {
      for day in parse_days(word) { days.push_unique(day) }
    } else {
      fail BadHours { reason: "expected a time or a semicolon before \"{word}\"" }
    }
  }

  if days.is_empty() or shifts.is_empty() {
    fail BadHours { reason: "expected days and then times, as in Mon-Fri 8am-5pm" }
  }

  Clause { days, shifts }
}

// Reads the times of a single date, such as "8am-12pm 1pm-5pm".
pub fn parse_times(text: Str) -> List<Shift> {
  var shifts = List<Shift>()
  spaced = text.lower_ascii().replace(",", " ")
  for word in spaced.words() {
    shift = parse_shift(word, shifts)
    if shift.closes < shift.opens {
      fail BadHours { reason: "\"{word}\" runs past midnight: give the next date its own row" }
    }

    shifts.push(shift)
  }

  if shifts.is_empty() {
    fail BadHours { reason: "expected closed, usual or times, as in 8am-5pm" }
  }

  shifts
}

fn parse_days(word: Str) -> List<Day> {
  if word == "daily" { return copy Day.all[..] }

  (first, last) = word.cut('-')
  var day = parse_day(first)
  last_day = parse_day(last else first)
  var days: List<Day> = [day]
  while day != last_day {
    day = day.next()
    days.push(day)
  }

  days
}

fn parse_day(word: Str) -> Day {
  Day.all.first_where(day => word == day.name or word == day.short.lower_ascii())
    else fail BadHours { reason: "\"{word}\" isn't a day, such as Mon" }
}

// Reads a range of times that's listed after the `earlier` ones.
fn parse_shift(word: Str, earlier: [Shift]) -> Shift {
  range = parse_range(word) else fail BadHours {
    reason: "\"{word}\" isn't a range of times, such as 8:30am-5pm or 08:30-17:00",
  }

  if find_slip(range, earlier) is some(slip) { fail BadHours { reason: "\"{word}\" {slip}" } }

  range.shift()
}

fn parse_range(word: Str) -> WrittenRange? {
  (from, until) = word.cut('-')
  range = WrittenRange { from: try parse_time(from), until: try parse_time(try until) }
  if range.from.time == minutes_per_day { none } else { range }
}

fn parse_time(text: Str) -> WrittenTime? {
  if parse_twelve_hour(text) is some(time) { return WrittenTime { time, has_am_or_pm: true } }

  WrittenTime { time: try parse_twenty_four_hour(text), has_am_or_pm: false }
}

fn parse_twelve_hour(text: Str) -> TimeOfDay? {
  if text.strip_suffix("am") is some(clock) { return parse_half_day(clock) }

  12 * 60 + try parse_half_day(try text.strip_suffix("pm"))
}

// Without am or pm the hour needs two digits, so that 1:00-5:00 isn't taken for the small hours.
fn parse_twenty_four_hour(text: Str) -> TimeOfDay? {
  (hour, minutes) = text.cut(':')
  TimeOfDay.of(try parse_two_digits(hour) * 60 + try parse_two_digits(try minutes))
}

// Reads "8" or "8:30" as minutes since 12 o'clock.
fn parse_half_day(text: Str) -> TimeOfDay? {
  (hour_digits, minutes) = text.cut(':')
  hour = try hour_digits.parse_digits(10)
  if not (1 <= hour <= 12) { return none }

  Int(hour) % 12 * 60 + try parse_two_digits(minutes else "00")
}

// Reads 00 to 59.
fn parse_two_digits(text: Str) -> Int? {
  number = try text.parse_digits(10)
  if text.size == 2 and number < 60 { Int(number) } else { none }
}
