// Says which flow answers at each time of a date on which the calendar changes someone's hours.
import ./calendar { OfficeDay }
import ./catalog { Catalog }
import ./flow { DeadEnd, Flow }
import ./plan { Plan }
import ./timetable { Period }
import ./week { MinuteOfDay, TimeOfDay, minutes_per_day }
import ./wording

// From `start` until just before `end`, calls are answered by the flow at that position.
pub data Slot { start: MinuteOfDay, end: TimeOfDay, flow: Size }

pub data DeadEndAt { minute: MinuteOfDay, dead_end: DeadEnd }

// A list of flows that only grows by those that it lacks, so that dates can share them.
pub type SharedFlows { pub readonly flows: List<Flow>, positions: Map<Flow, Size> }

pub fn SharedFlows.new(take weekly: List<Flow>) -> SharedFlows {
  var positions = Map<Flow, Size>()
  for position, flow in weekly { _ = positions.get_or_insert(flow, position) }
  SharedFlows { flows: weekly, positions }
}

pub fn SharedFlows.into_flows(take self) -> List<Flow> { take @flows }

fn SharedFlows.find_or_add(edit self, take flow: Flow) -> Size {
  if @positions.get(flow) is some(position) { return position }

  @positions[flow] = @flows.size
  @flows.push(flow)
  @flows.size - 1
}

fn period_at(today: [OfficeDay], minute: MinuteOfDay) -> Period {
  Period { is_open: today.map(office => office.is_open[minute]) }
}

// `today` has the date's hours for each office. The flows that the date needs are added to
// `shared`.
pub fn of(
  catalog: Catalog,
  plan: Plan,
  today: [OfficeDay],
  greeting: Str,
  edit shared: SharedFlows,
) -> List<Slot> {
  spoken_hours = List.filled_by(today.size, office => {
    wording.hours_today(catalog.offices[office].hours, today[office])
  })

  var slots = List<Slot>()
  for minute in 0..minutes_per_day {
    if minute > 0 and today.all(office => office.is_open[minute] == office.is_open[minute - 1]) {
      slots[slots.size - 1].end = minute + 1
      continue
    }

    period = period_at(today, minute)
    position = shared.find_or_add(
      flow.of(catalog, plan, period, spoken_hours, greeting) catch dead_end {
        fail DeadEndAt { minute, dead_end }
      }
    )

    // An office that only takes fallback calls can open or close without changing the flow.
    if minute > 0 and slots[slots.size - 1].flow == position {
      slots[slots.size - 1].end = minute + 1
    } else {
      slots.push(Slot { start: minute, end: minute + 1, flow: position })
    }
  }

  slots
}
