// Every sentence that a caller hears, apart from the ones that staff write.
import ./calendar { OfficeDay }
import ./hours { Clause, Hours, Shift }
import ./keypad { Key }
import ./routing { Destination }
import ./week { Day, TimeOfDay }

// The label of the pound key, which leads to a menu's next page.
pub const more_options = "more options"

// Offers a menu, or a service whose office is open.
pub fn offer(label: Str, key: Key) -> Text { "For {label}, {press(key)}" }

// Offers a service whose office is closed, and says what the caller will get instead.
pub fn offer_fallback(label: Str, key: Key, destination: Destination) -> Text {
  match destination {
    :staff(_) => "For after-hours help with {label}, {press(key)}"
    :voicemail(_) => "To leave a message about {label}, {press(key)}"
    :message(_) => "For recorded information about {label}, {press(key)}"
  }
}

fn press(key: Key) -> Text { "press {key.name}." }

pub const some_closed = "Some of our offices are closed right now."
pub const all_closed = "Our offices are closed right now."
pub const office_closed = "That office is closed right now."
pub const connecting = "Please hold while we connect you."
pub const connecting_elsewhere = "Please hold while we connect you to someone who can help."
pub const leave_a_message = "Please leave your name, number and message after the tone."

// These two return none for an office that never opens.
pub fn opening_hours(hours: Hours) -> Text? { "It's open {try hours_words(hours)}." }

pub fn hours_words(hours: Hours) -> Text? {
  if hours.clauses.is_empty() { return none }

  hours.clauses.map(clause => clause_words(clause)).join(", and ")
}

// What a closed office's callers hear of its hours, on a date that the calendar lists.
pub fn hours_today(weekly: Hours, today: OfficeDay) -> Text? {
  name = today.changed_for else return opening_hours(weekly)
  shifts = today.shifts()
  if shifts.is_empty() { return "It's closed today for {name}." }

  "For {name}, it's open today {shifts_words(shifts)}."
}

fn clause_words(clause: Clause) -> Text { "{day_words(clause.days)} {shifts_words(clause.shifts)}" }

pub fn shifts_words(shifts: [Shift]) -> Text {
  shifts.map(shift => shift_words(shift)).join(" and ")
}

fn day_words(days: [Day]) -> Text {
  if days.size == 7 { return "every day" }

  var runs = List<List<Day>>()
  for index, day in days {
    if index == 0 or day != days[index - 1].next() { runs.push([]) }
    runs[runs.size - 1].push(day)
  }

  runs.map(run => run_words(run)).join(" and ")
}

fn run_words(run: [Day]) -> Text {
  if run.size < 3 { return run.map(day => day.long).join(" and ") }

  "{run[0].long} through {run[run.size - 1].long}"
}

fn shift_words(shift: Shift) -> Text {
  if shift.closes - shift.opens == week.minutes_per_day { return "around the clock" }

  "from {time_words(shift.opens)} to {time_words(shift.closes)}"
}

fn time_words(time: TimeOfDay) -> Text {
  if time % week.minutes_per_day == 0 { return "midnight" }
  if time == 12 * 60 { return "noon" }

  hour = (time / 60 + 11) % 12 + 1
  minutes = if time % 60 == 0 { "" } else { ":{(time % 60).zero_pad(2)}" }
  "{hour}{minutes} {if time < 12 * 60 { "AM" } else { "PM" }}"
}
