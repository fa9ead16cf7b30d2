// Writes times on the 12-hour clock, for generated catalogs and calendars. A time is in minutes
// since midnight, and may run on into the next day.

pub fn time_text(time: Int) -> Text {
  half = if time % 1440 < 720 { "am" } else { "pm" }
  "{(time / 60 + 11) % 12 + 1}:{(time % 60).zero_pad(2)}{half}"
}

// Midnight to 23:59 is refused as one range.
pub fn needs_two_ranges(from: Int, until: Int) -> Bool { (from, until) == (0, 1439) }

pub fn range_text(from: Int, until: Int) -> Text {
  if needs_two_ranges(from, until) { return "12am-12pm 12pm-11:59pm" }

  "{time_text(from)}-{time_text(until)}"
}
