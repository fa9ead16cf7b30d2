// Finds hours that can be read, but probably don't say what staff meant. They're refused, since
// taking them at their word could send callers to an empty office.
import ./hours { Clause, Shift, whole_day }
import ./week { Day }

// Of the days whose hours are unclear, returns the first on which a reader comes to an overlap.
pub fn find_unclear_day(clauses: [Clause]) -> Day? {
  unclear = Day.all.filter(day => is_unclear_day(clauses.filter(clause => clause.days.has(day))))
  for i, clause in clauses {
    for earlier in clauses[..i] {
      if not overlaps(clause.shifts, earlier.shifts) { continue }
      for day in clause.days {
        if earlier.days.has(day) and unclear.has(day) { return day }
      }
    }
  }

  none
}

// The clauses that name one day add up. But whoever writes "Mon-Fri 8am-5pm; Fri 8am-12pm" means
// the second to replace the first, and adding them would send Friday afternoon's callers to an
// empty office.
fn is_unclear_day(clauses: [Clause]) -> Bool {
  for i, clause in clauses {
    // To a clause, the usual hours are those of all the clauses that name a day which it lacks.
    var usual = List<Shift>(), for_same_days = List<Shift>()
    for j, other in clauses {
      if other.days.any(day => not clause.days.has(day)) {
        usual.extend(other.shifts)
      } else if j != i and other.days.size == clause.days.size {
        for_same_days.extend(other.shifts)
      }
    }

    if seems_to_shorten(clause.shifts + for_same_days, usual) { return true }
    if seems_to_shorten(clause.shifts, for_same_days) { return true }
  }

  false
}

fn seems_to_shorten(own: [Shift], usual: [Shift]) -> Bool {
  not own.has(whole_day) and overlaps(own, usual) and leaves_out(own, usual)
}

fn overlaps(shifts: [Shift], others: [Shift]) -> Bool {
  shifts.any(shift => others.any(other => shift.overlap(other) > 0))
}

// What's left out begins as a usual shift opens, or as one of the day's own ends.
fn leaves_out(own: [Shift], usual: [Shift]) -> Bool {
  edges = usual.map(shift => Int(shift.opens)) + own.map(shift => shift.end())
  edges.any(time => is_within(time, usual) and not is_within(time, own))
}

// `time` counts from the start of the day on which the shifts open.
fn is_within(time: Int, shifts: [Shift]) -> Bool {
  shifts.any(shift => shift.opens <= time < shift.end())
}
