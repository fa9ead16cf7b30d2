// An office's weekly hours, and the minutes at which they say that it's open.
import ./week { Day, Minute, TimeOfDay, minutes_per_day, minutes_per_week }

// The office is open from `opens` until just before `closes`. If `closes` is the earlier time, it's
// on the next day.
pub data Shift { opens: TimeOfDay, closes: TimeOfDay }

// Each of the shifts starts on each of the days.
pub data Clause { days: List<Day>, shifts: List<Shift> }

pub data Hours { clauses: List<Clause> }

pub const whole_day = Shift { opens: 0, closes: minutes_per_day }

pub fn Hours.is_open(self, minute: Minute) -> Bool {
  @clauses.any(clause => {
    clause.days.any(day => clause.shifts.any(shift => shift.covers(day, minute)))
  })
}

// An office can only close when one of its shifts ends.
pub fn Hours.never_closes(self) -> Bool {
  claim result == every minute: Minute { @is_open(minute) }

  prove if @is_open(0) and @is_open_as_each_shift_ends() {
    every minute: Minute { @is_open(minute) }
  } by {
    prove every minute: Minute { @is_open(minute) } by { stays_open(self, minute) }
  }

  @is_open(0) and @is_open_as_each_shift_ends()
}

fn Hours.is_open_as_each_shift_ends(self) -> Bool {
  @clauses.all(clause => {
    clause.days.all(day => clause.shifts.all(shift => @is_open(shift.closing_minute(day))))
  })
}

proof fn stays_open(hours: Hours, minute: Minute) {
  require hours.is_open(0), hours.is_open_as_each_shift_ends()

  claim hours.is_open(minute)
  decreases minute

  if minute == 0 { return }

  stays_open(hours, minute - 1)

  // The shift that covers the minute before either goes on or ends now.
  prove every shift: Shift, day: Day {
    if shift.covers(day, minute - 1) {
      shift.covers(day, minute) or shift.closing_minute(day) == minute
    }
  }
}

fn Shift.closing_minute(self, starts_on: Day) -> Minute {
  (Int(starts_on) * minutes_per_day + @end()) % minutes_per_week
}

fn Shift.covers(self, starts_on: Day, minute: Minute) -> Bool {
  // Counting round the week from the shift's start, the minute comes before the shift has run out.
  spec since_start =
    (minute - Int(starts_on) * minutes_per_day - @opens).floor_mod(minutes_per_week)
  spec length = @closes - @opens + if @closes < @opens { minutes_per_day } else { 0 }
  claim result == (since_start < length)

  today = Day.of(minute)
  time = minute % minutes_per_day
  if @opens <= @closes { return today == starts_on and @opens <= time < @closes }

  (today == starts_on and time >= @opens) or (today == starts_on.next() and time < @closes)
}

// When the shift closes, in minutes since the start of the day on which it opens.
pub fn Shift.end(self) -> Int {
  if @closes < @opens { @closes + minutes_per_day } else { @closes }
}

// The minutes that two shifts have in common, if they open on the same day.
pub fn Shift.overlap(self, other: Shift) -> Int {
  max(min(@end(), other.end()) - max(@opens, other.opens), 0)
}
