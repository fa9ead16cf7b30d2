// Reads hours as staff write them: "Mon-Fri 8am-5pm; Sat 09:00-12:00".
import ./hours { Clause, Hours, Shift, whole_day }
import ./unclear_hours { find_unclear_day }
import ./week { Day, TimeOfDay, minutes_per_day }

pub data BadHours { reason: Text }

pub fn parse(text: Str) -> Hours {
  lower = text.trim().lower_ascii()
  if lower == "closed" { return Hours { clauses: [] } }
  if lower == "always" {
    return Hours { clauses: [Clause { days: copy Day.all[..], shifts: [whole_day] }] }
  }

  clauses = lower.split(';').map(parse_clause)
  if find_unclear_day(clauses) is some(day) {
    fail BadHours { reason: "{day.short} has two sets of hours that overlap: give it just one" }
  }

  Hours { clauses }
}

fn parse_clause(text: Str) -> Clause {
  var days = List<Day>(), shifts = List<Shift>()
  spaced = text.replace(",", " ")
  for word in spaced.words() {
    if word[0].is_digit() {
      shifts.push(parse_next_shift(word, shifts))
    } else if shifts.is_empty() {
      for day in parse_days(word) { days.push_unique(day) }
    } else {
      fail BadHours { reason: "expected a time or a semicolon before \"{word}\"" }
    }
  }

  if days.is_empty() or shifts.is_empty() {
    fail BadHours { reason: "expected days and then times, as in Mon-Fri 8am-5pm" }
  }

  Clause { days, shifts }
}

// Reads the times of a single date, such as "8am-12pm 1pm-5pm".
pub fn parse_times(text: Str) -> List<Shift> {
  var shifts = List<Shift>()
  spaced = text.lower_ascii().replace(",", " ")
  for word in spaced.words() {
    shift = parse_next_shift(word, shifts)
    if shift.closes < shift.opens {
      fail BadHours { reason: "\"{word}\" runs past midnight: give the next date its own row" }
    }

    shifts.push(shift)
  }

  if shifts.is_empty() {
    fail BadHours { reason: "expected closed, usual or times, as in 8am-5pm" }
  }

  shifts
}

fn parse_next_shift(word: Str, shifts: [Shift]) -> Shift {
  shift = parse_shift(word, shifts.last())
  if shifts.any(earlier => earlier.overlap(shift) > 0) {
    fail BadHours { reason: "\"{word}\" overlaps an earlier time: check each am and pm" }
  }

  shift
}

fn parse_days(word: Str) -> List<Day> {
  if word == "daily" { return copy Day.all[..] }

  (first, last) = word.cut('-')
  var day = parse_day(first)
  last_day = parse_day(last else first)
  var days: List<Day> = [day]
  while day != last_day {
    day = day.next()
    days.push(day)
  }

  days
}

fn parse_day(word: Str) -> Day {
  Day.all.first_where(day => word == day.name or word == day.short.lower_ascii())
    else fail BadHours { reason: "\"{word}\" isn't a day, such as Mon" }
}

fn parse_shift(word: Str, previous: Shift?) -> Shift {
  (from, some(until)) = word.cut('-') else fail not_a_shift(word)
  opens = parse_time(from) else fail not_a_shift(word)
  closes = parse_time(until) else fail not_a_shift(word)
  if opens == minutes_per_day { fail not_a_shift(word) }

  // 00:00-23:59 probably means a whole day, but a holiday shuts an office that ever closes.
  if opens == closes or (opens == 0 and closes == minutes_per_day - 1) {
    fail BadHours { reason: "\"{word}\" is unclear: for a whole day, write 00:00-24:00" }
  }

  // Whoever writes 09:00-05:00, 6pm-11:30 or 08:00-12:00 01:00-05:00 has probably left off a pm.
  // Taking them at their word would send callers to an empty office all night.
  shift = Shift { opens, closes: if closes == 0 { minutes_per_day } else { closes } }
  is_long = shift.end() - opens > 12 * 60
  is_out_of_order = previous is some(earlier) and opens < earlier.end()
  is_unclear = match (notation(from, opens), notation(until, closes)) {
    (:either, :either) => is_long or is_out_of_order
    (:either, :twelve_hour) | (:twelve_hour, :either) => is_long
    else => false
  }

  if is_unclear {
    fail BadHours { reason: "\"{word}\" is unclear: write it with am and pm" }
  }

  shift
}

// Which clock a time was written on: 5pm, 17:00, or 05:00, which could be on either.
type Notation = twelve_hour | twenty_four_hour | either

fn notation(text: Str, time: TimeOfDay) -> Notation {
  if text.ends_with("m") { return :twelve_hour }

  if 60 <= time < 13 * 60 { :either } else { :twenty_four_hour }
}

fn not_a_shift(word: Str) -> BadHours {
  BadHours { reason: "\"{word}\" isn't a range of times, such as 8:30am-5pm or 08:30-17:00" }
}

// Without am or pm the hour needs two digits, so that 1:00-5:00 isn't taken for the small hours.
fn parse_time(text: Str) -> TimeOfDay? {
  if text.strip_suffix("am") is some(clock) { return parse_half_day(clock) }
  if text.strip_suffix("pm") is some(clock) { return 12 * 60 + try parse_half_day(clock) }

  (hour, minutes) = text.cut(':')
  TimeOfDay.of(try parse_two_digits(hour) * 60 + try parse_two_digits(try minutes))
}

// Reads "8" or "8:30" as minutes since 12 o'clock.
fn parse_half_day(text: Str) -> TimeOfDay? {
  (hour_digits, minutes) = text.cut(':')
  hour = try hour_digits.parse_digits(10)
  if not (1 <= hour <= 12) { return none }

  Int(hour) % 12 * 60 + try parse_two_digits(minutes else "00")
}

// Reads 00 to 59.
fn parse_two_digits(text: Str) -> Int? {
  number = try text.parse_digits(10)
  if text.size == 2 and number < 60 { Int(number) } else { none }
}
