// Days and times in a week that repeats, on the city's own clock.
import time { Date }

pub const minutes_per_day = 24 * 60
pub const minutes_per_week = 7 * minutes_per_day

// Minutes since Monday at 00:00.
pub type Minute = Int where 0 <= it < minutes_per_week

// Minutes since midnight. It can be 24:00, to mark the end of a day.
pub type TimeOfDay = Int where 0 <= it <= minutes_per_day

// A minute that a clock can show, from 00:00 to 23:59.
pub type MinuteOfDay = Int where 0 <= it < minutes_per_day

pub table Day | short: Str | long: Str {
  monday      | "Mon"      | "Monday"
  tuesday     | "Tue"      | "Tuesday"
  wednesday   | "Wed"      | "Wednesday"
  thursday    | "Thu"      | "Thursday"
  friday      | "Fri"      | "Friday"
  saturday    | "Sat"      | "Saturday"
  sunday      | "Sun"      | "Sunday"
}

pub fn Day.of(minute: Minute) -> Day { Day.all[minute / minutes_per_day] }

pub fn Day.next(self) -> Day { Day.all[(Int(self) + 1) % 7] }

pub fn minute_on(date: Date, minute: MinuteOfDay) -> Minute {
  (date.weekday() - 1) * minutes_per_day + minute
}

// Writes a time on the 24-hour clock, as in "08:30".
pub fn clock_text(time: TimeOfDay) -> Text { "{(time / 60).zero_pad(2)}:{(time % 60).zero_pad(2)}" }

// Writes a minute of the week, as in "Tue 08:30".
pub fn minute_text(minute: Minute) -> Text {
  "{Day.of(minute).short} {clock_text(minute % minutes_per_day)}"
}

test minute_text {
  0      => "Mon 00:00"
  1950   => "Tue 08:30"
  10_079 => "Sun 23:59"
}
