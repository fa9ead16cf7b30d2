// Finds hours that can be read, but probably don't say what staff meant. They're refused, since
// taking them at their word could send callers to an empty office.
import ./hours { Clause, Shift, whole_day }
import ./week { Day, TimeOfDay, minutes_per_day }

pub data WrittenTime { time: TimeOfDay, has_am_or_pm: Bool }

// A range of times as it was written, before it's been checked for slips.
pub data WrittenRange { from: WrittenTime, until: WrittenTime }

// The shift that the range stands for, if it's taken at its word.
pub fn WrittenRange.shift(self) -> Shift {
  Shift { opens: @from.time, closes: if @until.time == 0 { minutes_per_day } else { @until.time } }
}

// Returns what's wrong with a range that's listed after the `earlier` ones, in words to follow it.
pub fn find_slip(range: WrittenRange, earlier: [Shift]) -> Text? {
  if range.ends_as_it_starts() or range.is_a_minute_short_of_a_day() {
    return "is unclear: for a whole day, write 00:00-24:00"
  }

  if range.seems_to_lack_pm(earlier.last()) { return "is unclear: write it with am and pm" }
  if overlaps([range.shift()], earlier) { return "overlaps an earlier time: check each am and pm" }

  none
}

// 9am-9am could be 24 hours or none.
fn WrittenRange.ends_as_it_starts(self) -> Bool { @from.time == @until.time }

// 00:00-23:59 probably means a whole day, but a holiday shuts an office that ever closes.
fn WrittenRange.is_a_minute_short_of_a_day(self) -> Bool {
  @from.time == 0 and @until.time == minutes_per_day - 1
}

// Whoever writes 09:00-05:00, 6pm-11:30 or 08:00-12:00 01:00-05:00 has probably left off a pm.
fn WrittenRange.seems_to_lack_pm(self, previous: Shift?) -> Bool {
  shift = @shift()
  is_long = shift.end() - shift.opens > 12 * 60
  is_out_of_order = previous is some(earlier) and shift.opens < earlier.end()
  match (@from.notation(), @until.notation()) {
    (:either, :either) => is_long or is_out_of_order
    (:either, :twelve_hour) | (:twelve_hour, :either) => is_long
    else => false
  }
}

// Which clock a time was written on: 5pm, 17:00, or 05:00, which could be on either.
type Notation = twelve_hour | twenty_four_hour | either

fn WrittenTime.notation(self) -> Notation {
  if @has_am_or_pm { return :twelve_hour }

  if 60 <= @time < 13 * 60 { :either } else { :twenty_four_hour }
}

// Only an overlap can make a day unclear. So each day is judged once, when a reader would first
// come to an overlap on it.
pub fn find_unclear_day(clauses: [Clause]) -> Day? {
  var is_judged = [false; 7]
  for i, clause in clauses {
    for earlier in clauses[..i] {
      if not overlaps(clause.shifts, earlier.shifts) { continue }

      for day in clause.days {
        if is_judged[Int(day)] or not earlier.days.has(day) { continue }
        if is_unclear_day(clauses.filter(other => other.days.has(day))) { return day }
        is_judged[Int(day)] = true
      }
    }
  }

  none
}

// The clauses that name one day add up, so it's unclear if some seem meant to replace others.
fn is_unclear_day(clauses: [Clause]) -> Bool {
  for i, clause in clauses {
    // To a clause, the usual hours are those of all the clauses that name a day which it lacks.
    var usual = List<Shift>(), for_same_days = List<Shift>()
    for j, other in clauses {
      if other.days.any(day => not clause.days.has(day)) {
        usual.extend(other.shifts)
      } else if j != i and other.days.size == clause.days.size {
        for_same_days.extend(other.shifts)
      }
    }

    // Whoever writes "Mon-Fri 8am-5pm; Fri 8am-12pm" means to close early on Fridays.
    own = clause.shifts + for_same_days
    if seems_to_shorten(own, usual) { return true }

    // "Sat 8am-5pm; Sat 8am-12pm" has no usual hours, but one clause seems to correct the other.
    if seems_to_shorten(clause.shifts, for_same_days) { return true }
  }

  false
}

fn seems_to_shorten(shifts: [Shift], others: [Shift]) -> Bool {
  not shifts.has(whole_day) and overlaps(shifts, others) and leaves_out(shifts, others)
}

fn overlaps(shifts: [Shift], others: [Shift]) -> Bool {
  shifts.any(shift => others.any(other => shift.overlap(other) > 0))
}

// What's left out begins as one of the others opens, or as one of the shifts ends.
fn leaves_out(shifts: [Shift], others: [Shift]) -> Bool {
  edges = others.map(other => Int(other.opens)) + shifts.map(shift => shift.end())
  edges.any(time => is_within(time, others) and not is_within(time, shifts))
}

// `time` counts from the start of the day on which the shifts open.
fn is_within(time: Int, shifts: [Shift]) -> Bool {
  shifts.any(shift => shift.opens <= time < shift.end())
}
