// Splits the week into periods. A period is all the times at which the same offices are open.
import ./catalog { Office }
import ./schedule { Slot, fills_until }
import ./week { Minute, minutes_per_day, minutes_per_week }

// For each office, whether it's open.
pub data Period { is_open: List<Bool> }

// The periods are in the order in which they first occur, from Monday at 00:00. Each gets a flow in
// that order, so a slot's `flow` is also the position of its period.
pub data Timetable { periods: List<Period>, slots: List<Slot> }

// Whether each slot's period has the right offices open, at every minute of the slot.
pub spec fn follows_hours(slots: [Slot], periods: [Period], offices: [Office]) -> Bool {
  every slot in slots {
    slot.flow < periods.size and every minute: Minute {
      if slot.start <= minute < slot.end { periods[slot.flow] == period_at(offices, minute) }
    }
  }
}

// Whether each of the periods comes round at some time of the week.
pub spec fn uses_every_period(slots: [Slot], periods: [Period]) -> Bool {
  every period in 0..periods.size {
    any slot in slots { slot.flow == period }
  }
}

pub fn period_at(offices: [Office], minute: Minute) -> Period {
  claim result.is_open.size == offices.size
  claim every i, office in offices { result.is_open[i] == office.hours.is_open(minute) }

  Period { is_open: offices.map(office => office.hours.is_open(minute)) }
}

pub fn of(offices: [Office]) -> Timetable {
  claim fills_until(result.slots, minutes_per_week)
  claim follows_hours(result.slots, result.periods, offices)
  claim uses_every_period(result.slots, result.periods)

  var periods = List<Period>(), slots = List<Slot>()
  for minute in 0..minutes_per_week {
    // The slots cover the minutes so far, and are right about each of them.
    invariant fills_until(slots, minute)

    // Adding a period keeps the earlier ones in place.
    invariant follows_hours(slots, periods, offices)

    period = find_or_add(edit periods, period_at(offices, minute))
    is_midnight = minute % minutes_per_day == 0
    if not is_midnight and slots[slots.size - 1].flow == period {
      slots[slots.size - 1].end = minute + 1
    } else {
      slots.push(Slot { start: minute, end: minute + 1, flow: period })
    }
  }

  Timetable { periods, slots }
}

fn find_or_add(edit periods: List<Period>, take period: Period) -> Size {
  if periods.find(period) is some(index) { return index }

  periods.push(period)
  periods.size - 1
}
