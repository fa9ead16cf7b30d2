// Which hours are refused as unclear, and which are taken at their word.
import server/scenarios { CommandResult, run_command, write_file }
import ./hours { Length, Start }
import ./hours_text { BadHours, open_minutes, parse, parse_times }
import ./main { with_catalog }
import ./samples { permits_open }
import ./twelve_hour { range_text, time_text }

fn ways_to_write(time: Int) -> List<Text> {
  [time_text(time), time_text(time).replace(":00", "").upper_ascii(), week.clock_text(time)]
}

test "a range near midnight is read as written on either clock, but a whole day ends at 24:00" {
  opens = each(0, 1, 59, 1080, 1437)
  closes = each(1438, 1439, 1440)
  range = "{each(ways_to_write(opens))}-{each(ways_to_write(closes))}"
  is_unclear = opens == 0 and closes >= 1439 and not range.ends_with("24:00")
  if is_unclear {
    expect parse("Sat 9am-5pm; Sun {range}") fails BadHours(e) and e.reason.ends_with("00:00-24:00")
    expect parse_times(range) fails BadHours(e) and e.reason.ends_with("00:00-24:00")
  } else {
    expect parse("Sat 9am-5pm; Sun {range}").clauses[1].shifts == [Shift { opens, closes }]
    expect parse_times(range) == [Shift { opens, closes }]
  }
}

test "a day that ends at 23:59 is a bad row, in a catalog or a calendar" with scenarios {
  (hours, holiday, problem) = each(
    ("daily 00:00-23:59", "all,closed", "line 2: hours: \"00:00-23:59\""),
    ("Mon-Fri 8am-5pm", "office permits,12am-11:59pm", "calendar line 2: hours: \"12am-11:59pm\""),
  )
  with_catalog(permits_open(hours), () => {
    write_file("holidays.csv", "date,name,offices,hours\n2027-07-05,Independence Day,{holiday}\n")
    result = run_command("catalog.csv --calendar holidays.csv --at '2027-07-05 10:00'")
    expect result == CommandResult {
      exit_code: 1,
      stderr: "phone-menus: {problem} is unclear: for a whole day, write 00:00-24:00\n",
    }
  })
}

test "hours that could be misread are refused" {
  times = each("9-5", "9:00-5:00", "09:00-05:00", "9am-05:00", "1:00-5:00", "00:00-00:00")
  expect parse("Mon {times}") fails BadHours { .. }
}

test "an afternoon or an evening that lacks its pm is refused" {
  times = each("6pm-11:30", "6pm-12:00", "10:00-6am", "01:00-5pm", "08:00-12:00 01:00-05:00")
  expect parse("Mon {times}") fails BadHours { .. }
}

type FirstTime = Int where 60 <= it < 1440
type Stretch = Int where 1 <= it < 240

// Staff think on the 12-hour clock, and leave off am or pm where it seems obvious. It is obvious
// from the first time of the day, if the rest follow within 12 hours.
test "hours are read as they were meant or refused, whichever of am and pm are left off" (
  first: FirstTime,
  stretches: [Stretch; 3],
  is_left_off: [Bool; 4],
  has_break: Bool,
) {
  var times: List<Int> = [first]
  for stretch in stretches { times.push(times[times.size - 1] + stretch) }

  // Every shift starts on the day that's named.
  if not has_break or times[2] >= 1440 { times.remove_range(1, 3) }

  var in_full = "Mon", shortened = "Mon", is_same_on_both_clocks = true
  for i, time in times {
    separator = if i % 2 == 0 { " " } else { "-" }
    full = time_text(time)
    is_morning = 60 <= time % 1440 < 13 * 60
    is_short = is_left_off[i] and (i > 0 or is_morning or not is_left_off[1])
    in_full.add(separator + full)
    shortened.add(separator + if is_short { full[..full.size - 2].pad_start(5, '0') } else { full })
    if is_short and not is_morning { is_same_on_both_clocks = false }
  }

  if is_same_on_both_clocks {
    expect parse(shortened) == parse(in_full)
  } else {
    expect parse(shortened) fails BadHours { .. }
  }
}

test "unclear hours are listed with a catalog's other problems" with scenarios {
  catalog = """
    id,topic,label,calls,phone,hours,fallback,pin
    holes,streets,potholes,300,soon,always,,
    leaks,water,leaks,100,555-0102,Mon-Fri 09:00-05:00,voicemail 7102,
    """
  with_catalog(catalog, () => {
    expect run_command("catalog.csv") == CommandResult {
      exit_code: 1,
      stderr: "phone-menus: line 2: phone: \"soon\" isn't a number to dial\n"
        + "phone-menus: line 3: hours: \"09:00-05:00\" is unclear: write it with am and pm\n",
    }
  })
}

data Span { start: Start, length: Length }

fn Span.text(self) -> Text { range_text(@start, @start + @length) }

fn Span.shares_time_with(self, other: Span) -> Bool {
  max(@start, other.start) < min(@start + @length, other.start + other.length)
}

test "two shifts on one day are refused just when they overlap" (first: Span, second: Span) {
  text = "Mon {first.text()} {second.text()}"
  if first.shares_time_with(second) {
    expect parse(text) fails BadHours { .. }
  } else {
    expect open_minutes(text) == first.length + second.length
  }
}

test "a day whose hours contradict each other is refused" {
  text = each(
    "Mon-Fri 8am-5pm; Fri 8am-12pm",
    "Mon-Fri 8am-5pm; Wed 10am-7pm",
    "Mon-Fri 08:00-17:00; Wed 16:00-19:00",
    "Fri 8am-12pm; Mon-Fri 8am-5pm",
    "Mon-Fri 8am-12pm 1pm-5pm; Fri 8am-12pm",
    "Sat-Sun 9am-5pm; Sun-Tue 9am-1pm",
    "daily 00:00-24:00; Sun 9am-5pm",
    "daily 6pm-2am; Sun 6pm-12am",
    "Mon-Fri 8am-12am 1pm-5pm",
  )
  expect parse(text) fails BadHours { .. }
}

// Returns the day that the refusal names.
fn refused_day(text: Str) -> Text? {
  _ = parse(text) catch BadHours(e) { return e.reason.cut(' ').0 }
  none
}

test refused_day {
  "Sat 8am-5pm; Sat 8am-5pm"                       => none
  "Sat 8am-5pm; Sat 8am-12pm"                      => "Sat"
  "Mon-Fri 8am-5pm; Fri 8am-12pm; Tue 8am-12pm"    => "Fri"
  "Mon-Fri 8am-5pm; Tue 8am-7pm; Fri,Wed 8am-12pm" => "Fri"
}

fn week_of(text: Str) -> List<Bool> {
  hours = parse(text)
  List.filled_by(10_080, minute => hours.is_open(minute))
}

// A reader takes Wednesday's own hours as extra ones if they're at another time of day, and
// otherwise as all that Wednesday has.
test "a day's own hours are read as a person would read them, or refused" (
  usual: Span,
  own: Span,
  is_listed_first: Bool,
) {
  var clauses: List<Text> = ["Mon-Fri {usual.text()}", "Wed {own.text()}"]
  if is_listed_first { clauses.reverse() }

  replaced = week_of("Mon-Tue,Thu-Fri {usual.text()}; Wed {own.text()}")
  wednesday = week_of("Wed {usual.text()}")
  both = List.filled_by(10_080, minute => replaced[minute] or wednesday[minute])
  meant = if own.shares_time_with(usual) { replaced } else { both }
  if meant == both {
    expect week_of(clauses.join("; ")) == meant
  } else {
    expect parse(clauses.join("; ")) fails BadHours { .. }
  }
}

// Times are three hours apart, so that they often tie. A shift may run past midnight.
type Step = Int where 0 <= it < 8
type Steps = Int where 1 <= it < 8

// Each has Friday. Some lie within others, and some each have a day that the other lacks.
const day_lists = ["Fri", "Thu,Fri", "Fri,Sat", "Wed,Thu,Fri", "Fri,Thu,Wed", "Wed,Thu,Fri,Sat"]
type DayList = Int where 0 <= it < 6

data Part { days: DayList, start: Step, length: Steps }

fn Part.span(self) -> Span { Span { start: @start * 180, length: @length * 180 } }

fn Part.text(self) -> Text { "{day_lists[@days]} {@span().text()}" }

fn Part.named_days(self) -> Set<Text> { Set.of(day_lists[@days].split(',').map(day => "{day}")) }

fn steps_in(parts: [Part]) -> Set<Int> {
  Set.of(parts.flat_map(part => List.filled_by(part.length, i => part.start + i)))
}

fn overlaps_and_leaves_out(own: [Part], usual: [Part]) -> Bool {
  steps_in(own).has_any(steps_in(usual)) and not steps_in(own).has_all(steps_in(usual))
}

fn is_accepted(parts: [Part]) -> Bool {
  _ = parse(parts.map(part => part.text()).join("; ")) catch BadHours(_) { return false }
  true
}

// Staff write the usual hours a part at a time, and take back any that's refused.
fn usual_hours(drawn: [Part]) -> List<Part> {
  var usual = List<Part>()
  for part in drawn {
    if part.named_days().size > 1 and is_accepted(usual + [part]) { usual.push(part) }
  }

  usual
}

fn every_shift_on(days: DayList) -> List<Part> {
  List.filled_by(56, i => Part { days, start: i / 7, length: i % 7 + 1 })
}

test "Friday's own hours are refused just when they overlap its usual ones and leave some out" (
  drawn: [Part; 5],
  position: u8,
  cut: Steps,
) {
  usual = usual_hours(drawn)
  for own in every_shift_on(0) {
    var parts = copy usual
    if cut < own.length and own.start + cut < 8 {
      parts.push(Part { ..own, start: own.start + cut, length: own.length - cut })
      parts.insert(position % (parts.size + 1), Part { ..own, length: cut })
    } else {
      parts.insert(position % (parts.size + 1), own)
    }

    expect is_accepted(parts) != overlaps_and_leaves_out([own], usual)
  }
}

test "hours that are refused stay refused when a part is split, in any order" (
  first: Part,
  start: Step,
  length: Steps,
  other_days: DayList,
) {
  second = Part { days: first.days, start, length }
  if first.span().shares_time_with(second.span()) { return }

  for other in every_shift_on(other_days) {
    _ = parse("{first.text()} {second.span().text()}; {other.text()}") catch BadHours(_) {
      expect not is_accepted([first, second, other])
      expect not is_accepted([first, other, second])
      expect not is_accepted([other, first, second])
    }
  }
}

test "an early closing that would be ignored exits with 1" with scenarios {
  hours = each(
    "Mon-Fri 8am-12pm 1pm-5pm; Fri 8am-1pm",
    "Mon-Fri 8am-12pm; Mon-Fri 1pm-5pm; Fri 8am-1pm",
    "Mon-Fri 8am-12pm; Mon-Fri 1pm-5pm; Fri 8am-12pm",
    "Fri 8am-12pm; Mon-Sat 8am-12pm; Mon-Fri 1pm-5pm",
  )
  with_catalog(permits_open(hours), () => {
    expect run_command("catalog.csv --at '2027-01-08 15:00'") == CommandResult {
      exit_code: 1,
      stderr: "phone-menus: line 2: hours: Fri has two sets of hours that overlap: give it just one\n",
    }
  })
}

test "overlapping hours are refused where each part names a day that the other lacks"
    with scenarios {
  with_catalog(permits_open("Mon-Fri 8am-5pm; Wed,Sat 8am-7pm"), () => {
    expect run_command("catalog.csv --at '2027-01-08 15:00'") == CommandResult {
      exit_code: 1,
      stderr: "phone-menus: line 2: hours: Wed has two sets of hours that overlap: give it just one\n",
    }
  })
}

test "a day's own hours can lengthen its usual ones, or add to them" with scenarios {
  catalog = """
    id,topic,label,calls,phone,hours,fallback,pin
    permits,building,permits,100,555-0101,Mon-Fri 8am-12pm; Mon-Fri 1pm-5pm; Fri 8am-7pm,voicemail 7101,1
    bill,water,your water bill,100,555-0102,Mon-Fri 8am-12pm; Mon-Fri 1pm-5pm; Fri 6pm-8pm,voicemail 7102,2
    holes,streets,potholes,100,555-0103,Mon-Sat 8am-12pm; Mon-Fri 1pm-5pm,voicemail 7103,3
    noise,nuisances,noise,100,555-0104,daily 6pm-11:59pm,voicemail 7104,4
    """
  with_catalog(catalog, () => {
    expect run_command("catalog.csv --at '2027-01-08 18:30'") == CommandResult {
      stdout: """
        1 | permits | transfer 555-0101
        2 | your water bill | transfer 555-0102
        3 | potholes | voicemail 7103
        4 | noise | transfer 555-0104

        """,
    }
  })
}

test "a night shift belongs to the day on which it starts" with scenarios {
  catalog = """
    id,topic,label,calls,phone,hours,fallback,pin
    noise,nuisances,noise,100,555-0101,Sat 10pm-6am,voicemail 7101,1
    snow,streets,snow,100,555-0102,Sun 10pm-6am,message Call back tonight.,2
    tow,parking,towing,100,555-0103,Sat 10pm-4am,transfer snow,3
    leaks,water,leaks,100,555-0104,daily 10pm-6am; Sun 12am-2am,voicemail 7104,4
    """
  with_catalog(catalog, () => {
    expect run_command("catalog.csv --at '2027-01-10 04:00'") == CommandResult {
      stdout: """
        1 | noise | transfer 555-0101
        2 | snow | message Call back tonight.
        3 | towing | message Call back tonight.
        4 | leaks | transfer 555-0104

        """,
    }
  })
}
