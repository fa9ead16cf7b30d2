// Finds hours that can be read, but probably don't say what staff meant. They're refused, since
// taking them at their word could send callers to an empty office.
import ./hours { Clause, Shift, whole_day }
import ./week { Day }

// Only an overlap can make a day unclear. So each day is judged once, when a reader would first
// come to an overlap on it.
pub fn find_unclear_day(clauses: [Clause]) -> Day? {
  var judged = List<Day>()
  for i, clause in clauses {
    for earlier in clauses[..i] {
      if not overlaps(clause.shifts, earlier.shifts) { continue }

      for day in clause.days {
        if not earlier.days.has(day) or judged.has(day) { continue }
        if is_unclear_day(clauses.filter(other => other.days.has(day))) { return day }
        judged.push(day)
      }
    }
  }

  none
}

// The clauses that name one day add up, so it's unclear if some seem meant to replace others.
fn is_unclear_day(clauses: [Clause]) -> Bool {
  for i, clause in clauses {
    // To a clause, the usual hours are those of all the clauses that name a day which it lacks.
    var usual = List<Shift>(), for_same_days = List<Shift>()
    for j, other in clauses {
      if other.days.any(day => not clause.days.has(day)) {
        usual.extend(other.shifts)
      } else if j != i and other.days.size == clause.days.size {
        for_same_days.extend(other.shifts)
      }
    }

    // Whoever writes "Mon-Fri 8am-5pm; Fri 8am-12pm" means to close early on Fridays.
    own = clause.shifts + for_same_days
    if seems_to_shorten(own, usual) { return true }

    // "Sat 8am-5pm; Sat 8am-12pm" has no usual hours, but one clause seems to correct the other.
    if seems_to_shorten(clause.shifts, for_same_days) { return true }
  }

  false
}

fn seems_to_shorten(shifts: [Shift], others: [Shift]) -> Bool {
  not shifts.has(whole_day) and overlaps(shifts, others) and leaves_out(shifts, others)
}

fn overlaps(shifts: [Shift], others: [Shift]) -> Bool {
  shifts.any(shift => others.any(other => shift.overlap(other) > 0))
}

// What's left out begins as one of the others opens, or as one of the shifts ends.
fn leaves_out(shifts: [Shift], others: [Shift]) -> Bool {
  edges = others.map(other => Int(other.opens)) + shifts.map(shift => shift.end())
  edges.any(time => is_within(time, others) and not is_within(time, shifts))
}

// `time` counts from the start of the day on which the shifts open.
fn is_within(time: Int, shifts: [Shift]) -> Bool {
  shifts.any(shift => shift.opens <= time < shift.end())
}
