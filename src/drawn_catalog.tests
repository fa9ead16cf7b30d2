// Generated catalogs, and a plain model of what their callers should get. Row 3 has the id s3, the
// label "label 3", the phone number 103, and a mailbox and a message of its own.
import ./catalog { Service }
import ./keypad { Key }
import ./pin_model { Place, Wish, can_keep_pins, can_keep_pins_beside_operator }
import ./twelve_hour { needs_two_ranges, range_text }

type Small = Int where 0 <= it < 7
type Hour = Int where 0 <= it < 24
type PastTheHour = Int where 0 <= it < 60

data Time { hour: Hour, minute: PastTheHour }

// A shift that closes at the time when it opens stands for the whole day.
data Shift { opens: Time, closes: Time, is_am_or_pm: Bool }
type Shifts = List<Shift> where 1 <= it.size <= 2

// The shifts start on `more_days + 1` days in a row, and on `other_day`.
data Clause { first_day: Small, more_days: Small, other_day: Small?, shifts: Shifts }
type Clauses = List<Clause> where 1 <= it.size <= 2

type Hours = weekly(Clauses) | always | closed

// `next_row` makes long chains common.
pub type Fallback = next_row | transfer(Small) | message | voicemail | blank

pub data Row {
  topic: Small,
  calls: u8,
  hours: Hours,
  fallback: Fallback,
  wish: Wish,
  prefers_no_menu: Bool,
}

type Rows = List<Row> where 1 <= it.size <= 8

pub data Drawing { rows: Rows, topic_places: [Place; 3] }

pub const days = ["monday", "tuesday", "wednesday", "thursday", "friday", "saturday", "sunday"]
pub const week = 7 * 1440

pub fn Row.topic_name(self) -> Text { "t{@topic % 3}" }

pub fn Drawing.transfers_to(self, row: Int) -> Int? {
  match @rows[row].fallback {
    :next_row => (row + 1) % @rows.size
    :transfer(other) => other % @rows.size
    else => none
  }
}

// A catalog needs a service, and a row that's in no menu needs a fallback that names it.
pub fn Drawing.is_service(self, row: Int) -> Bool {
  is_named = @row_numbers().any(other => @transfers_to(other) == row)
  row == @rows.size - 1 or not (@rows[row].prefers_no_menu and is_named)
}

pub fn Drawing.row_numbers(self) -> List<Int> { List.filled_by(@rows.size, row => row) }

pub fn Drawing.services(self) -> List<Int> { @row_numbers().filter(row => @is_service(row)) }

// Gives each row the pin that it wishes for, if that can be kept beside the earlier ones. The
// operator's row gets none.
pub fn Drawing.pins(self, limit: Int, operator: Int? = none) -> Map<Int, List<Key>> {
  rows = @services().filter(row => row != operator)
  var pins = Map<Int, List<Key>>()
  var services = rows.map(row => {
    Service { label: "", topic: @rows[row].topic_name(), calls: 0, pin: none, office: 0 }
  })

  for i, row in rows {
    pin = @rows[row].wish.pin(@topic_places[@rows[row].topic % 3]) else continue
    services[i].pin = pin
    can_keep = match operator {
      some(_) => can_keep_pins_beside_operator(services, limit)
      none => can_keep_pins(services, limit)
    }

    if can_keep { pins[row] = pin } else { services[i].pin = none }
  }

  pins
}

pub fn Drawing.csv(self, limit: Int, operator: Int? = none) -> Text {
  pins = @pins(limit, operator)
  var text = "id,topic,label,calls,phone,hours,fallback,pin\n"
  for i, row in @rows {
    topic = if @is_service(i) { row.topic_name() } else { "(fallback only)" }
    fallback = match row.fallback {
      :next_row | :transfer(_) => "transfer s{@transfers_to(i) else panic("it's a transfer")}"
      :message => "message Message {i}."
      :voicemail => "voicemail 70{i}"
      :blank => ""
    }

    pin = pins.get(i)?.map(key => key.symbol).join("") else ""
    text.add("s{i},{topic},label {i},{row.calls},10{i},\"{row.hours_text()}\",{fallback},{pin}\n")
  }

  text
}

fn Row.hours_text(self) -> Text {
  match @hours {
    :weekly(clauses) if has_overlap(clauses) => day_by_day(@open_minutes())
    :weekly(clauses) => clauses.map(clause => clause.text()).join("; ")
    :always => "always"
    :closed => "closed"
  }
}

// Whether two shifts that start on the same day share a minute. Such hours may be refused.
fn has_overlap(clauses: [Clause]) -> Bool {
  for day in 0..7 {
    shifts = clauses.filter(clause => clause.has_day(day)).flat_map(clause => clause.shifts)
    var is_open = List.filled(week, false), total = 0
    for shift in shifts {
      var alone = List.filled(week, false)
      shift.mark_open(edit alone, day)
      shift.mark_open(edit is_open, day)
      total += alone.count(open => open)
    }

    if is_open.count(open => open) < total { return true }
  }

  false
}

// Writes the hours with a clause for each stretch of each day.
fn day_by_day(is_open: [Bool]) -> Text {
  var clauses = List<Text>(), start = 0
  for end in 1..=week {
    if end % 1440 != 0 and is_open[end] == is_open[start] { continue }
    if is_open[start] {
      shift = Shift { opens: Time.of(start), closes: Time.of(end), is_am_or_pm: true }
      clauses.push("{days[start / 1440]} {shift.text()}")
    }

    start = end
  }

  clauses.join("; ")
}

fn Clause.has_day(self, day: Int) -> Bool {
  (day + 7 - @first_day) % 7 <= @more_days or @other_day == day
}

fn Clause.text(self) -> Text {
  range = "{days[@first_day]}-{days[(@first_day + @more_days) % 7][..3]}"
  other = @other_day.map(day => ",{days[day]}") else ""
  var shifts = copy @shifts[..]
  if shifts.size == 2 and shifts[1].could_lack_pm_after(shifts[0]) { shifts[1].is_am_or_pm = true }
  "{range}{other} {shifts.map(shift => shift.text()).join(" ")}"
}

// On the 24-hour clock, a morning shift that's listed after a later one is refused as unclear.
fn Shift.could_lack_pm_after(self, earlier: Shift) -> Bool {
  is_earlier_over = earlier.opens.minutes() < earlier.closes.minutes() <= @opens.minutes()
  not is_earlier_over and [@opens, @closes].all(time => 1 <= time.hour <= 12)
}

fn Shift.text(self) -> Text {
  if @opens == @closes { return "00:00-24:00" }

  // On the 24-hour clock, a shift from one morning to the next is refused as unclear.
  (from, until) = (@opens.minutes(), @closes.minutes())
  is_unclear = until < from and @opens.hour < 13
  if @is_am_or_pm or is_unclear or needs_two_ranges(from, until) { return range_text(from, until) }

  [@opens, @closes].map(time => "{time.hour.zero_pad(2)}:{time.minute.zero_pad(2)}").join("-")
}

fn Time.of(minute: Int) -> Time { Time { hour: minute / 60 % 24, minute: minute % 60 } }

fn Time.minutes(self) -> Int { @hour * 60 + @minute }

// Marks the minutes from `opens` on that day until the clock next shows `closes`.
pub fn mark_open(edit is_open: List<Bool>, day: Int, opens: Int, closes: Int) {
  var minute = day * 1440 + opens
  loop {
    is_open[minute % week] = true
    minute += 1
    if minute % 1440 == closes { return }
  }
}

fn Shift.mark_open(self, edit is_open: List<Bool>, day: Int) {
  if @opens == @closes {
    mark_open(edit is_open, day, 0, 0)
  } else {
    mark_open(edit is_open, day, @opens.minutes(), @closes.minutes())
  }
}

pub fn Row.is_never_open(self) -> Bool { @hours is :closed }

// For each minute of the week, whether the row's office is open.
pub fn Row.open_minutes(self) -> List<Bool> {
  :weekly(clauses) = @hours else return List.filled(week, @hours is :always)
  var is_open = List.filled(week, false)
  for clause in clauses {
    for day in 0..7 {
      if not clause.has_day(day) { continue }
      for shift in clause.shifts { shift.mark_open(edit is_open, day) }
    }
  }

  is_open
}

// For each minute of the week, which offices are open. Each row has a bit.
pub fn Drawing.open_offices(self) -> List<Int> {
  var open = List.filled(week, 0)
  for i, row in @rows {
    for minute, is_open in row.open_minutes() {
      if is_open { open[minute] += 1 << i }
    }
  }

  open
}

// How a call ends, and at which row.
pub type Outcome = staff(Int) | voicemail(Int) | message(Int) | no_fallback(Int) | circle(Int)

pub fn Drawing.outcome(self, wanted: Int, open: Int) -> Outcome {
  var at = wanted, tried = Set<Int>()
  while not tried.has(at) {
    _ = tried.add(at)
    if (open >> at) & 1 == 1 { return :staff(at) }
    if @rows[at].fallback is :voicemail { return :voicemail(at) }
    if @rows[at].fallback is :message { return :message(at) }
    at = @transfers_to(at) else return :no_fallback(at)
  }

  :circle(at)
}

// Gives a message or a mailbox to each row at which a call could be left with nothing.
pub fn Drawing.without_dead_ends(take self) -> Drawing {
  for open in Set.of(@open_offices()) {
    for wanted in 0..@rows.size {
      if @outcome(wanted, open) is :no_fallback(row) | :circle(row) {
        @rows[row].fallback = if row % 2 == 0 { :message } else { :voicemail }
      }
    }
  }

  self
}
