// Splits the week into periods. A period is all the times at which the same offices are open.
import ./catalog { Office }
import ./week { Day, Minute, clock_text, minutes_per_day, minutes_per_week }

// A stretch of one day, from `start` until just before `end`, that belongs to one period.
pub data Slot { start: Minute, end: Int, period: Size }

// For each office, whether it's open.
pub data Period { is_open: List<Bool> }

// The periods are in the order in which they first occur, from Monday at 00:00.
pub data Timetable { periods: List<Period>, slots: List<Slot> }

// Whether the slots run from the start of the week until `end`, with no gap and no overlap.
pub spec fn fills_week_until(slots: [Slot], end: Int) -> Bool {
  if slots.size == 0 { return end == 0 }

  slots[0].start == 0
    and slots[slots.size - 1].end == end
    and (every slot in slots { slot.start < slot.end <= end })
    and (every i in 1..slots.size { slots[i].start == slots[i - 1].end })
}

pub proof fn some_slot_has(slots: [Slot], end: Int, minute: Minute) {
  require fills_week_until(slots, end), minute < end

  claim any slot in slots { slot.start <= minute < slot.end }
  decreases minute

  if minute > 0 { some_slot_has(slots, end, minute - 1) }
}

// Whether each slot's period has the right offices open, at every minute of the slot.
pub spec fn follows_hours(slots: [Slot], periods: [Period], offices: [Office]) -> Bool {
  every slot in slots {
    slot.period < periods.size and every minute: Minute {
      if slot.start <= minute < slot.end { periods[slot.period] == period_at(offices, minute) }
    }
  }
}

// Whether each of the periods comes round at some time of the week.
pub spec fn uses_every_period(slots: [Slot], periods: [Period]) -> Bool {
  every period in 0..periods.size {
    any slot in slots { slot.period == period }
  }
}

pub fn period_at(offices: [Office], minute: Minute) -> Period {
  claim result.is_open.size == offices.size
  claim every i, office in offices { result.is_open[i] == office.hours.is_open(minute) }

  Period { is_open: offices.map(office => office.hours.is_open(minute)) }
}

pub fn of(offices: [Office]) -> Timetable {
  claim fills_week_until(result.slots, minutes_per_week)
  claim follows_hours(result.slots, result.periods, offices)
  claim uses_every_period(result.slots, result.periods)

  var periods = List<Period>(), slots = List<Slot>()
  for minute in 0..minutes_per_week {
    // The slots cover the minutes so far, and are right about each of them.
    invariant fills_week_until(slots, minute)

    // Adding a period keeps the earlier ones in place.
    invariant follows_hours(slots, periods, offices)

    period = find_or_add(edit periods, period_at(offices, minute))
    is_midnight = minute % minutes_per_day == 0
    if not is_midnight and slots[slots.size - 1].period == period {
      slots[slots.size - 1].end = minute + 1
    } else {
      slots.push(Slot { start: minute, end: minute + 1, period })
    }
  }

  Timetable { periods, slots }
}

fn find_or_add(edit periods: List<Period>, take period: Period) -> Size {
  if periods.find(period) is some(index) { return index }

  periods.push(period)
  periods.size - 1
}

pub fn Slot.day(self) -> Day { Day.of(@start) }

pub fn Slot.start_text(self) -> Text { clock_text(@start % minutes_per_day) }

// A slot that lasts until midnight ends at "24:00".
pub fn Slot.end_text(self) -> Text { clock_text(@end - Int(@day()) * minutes_per_day) }
