// Says which flow answers at each time of a date on which the calendar changes someone's hours.
import ./calendar { OfficeDay }
import ./catalog { Catalog }
import ./flow { DeadEnd, Flow }
import ./plan { Plan }
import ./schedule { Slot, fills_until }
import ./timetable { Period }
import ./week { MinuteOfDay, minutes_per_day }
import ./wording

pub data DeadEndAt { minute: MinuteOfDay, dead_end: DeadEnd }

// A list of flows that only grows by those that it lacks, so that dates can share them.
pub type SharedFlows { pub readonly flows: List<Flow>, positions: Map<Flow, Size> }
  claim every flow, position in @positions { position < @flows.size and @flows[position] == flow }

pub fn SharedFlows.new(weekly: [Flow]) -> SharedFlows {
  claim result.flows == weekly

  var positions = Map<Flow, Size>()
  for position, flow in weekly { _ = positions.get_or_insert(flow, position) }
  SharedFlows { flows: weekly, positions }
}

pub fn SharedFlows.into_flows(take self) -> List<Flow> { take @flows }

fn SharedFlows.find_or_add(edit self, take flow: Flow) -> Size {
  claim result < @flows.size and @flows[result] == old flow
  claim @flows == old @flows or @flows == old @flows + [old flow]

  if @positions.get(flow) is some(position) { return position }

  @positions[flow] = @flows.size
  @flows.push(flow)
  @flows.size - 1
}

pub fn period_at(today: [OfficeDay], minute: MinuteOfDay) -> Period {
  Period { is_open: today.map(office => office.is_open[minute]) }
}

// Whether each slot's flow suits the offices that are open, at every minute of the slot.
pub spec fn follows_hours(
  slots: [Slot],
  flows: [Flow],
  catalog: Catalog,
  today: [OfficeDay],
) -> Bool {
  every slot in slots {
    slot.flow < flows.size and every minute: MinuteOfDay {
      if slot.start <= minute < slot.end {
        flows[slot.flow].suits(catalog, period_at(today, minute))
      }
    }
  }
}

// Whether the flows begin with the earlier ones, and any others have the plan's keys.
pub spec fn only_adds(earlier: [Flow], flows: [Flow], plan: Plan) -> Bool {
  earlier.size <= flows.size and every i, flow in flows {
    if i < earlier.size { flow == earlier[i] } else { flow.keypad_menus() == plan.menus }
  }
}

// `today` has the date's hours for each office. The flows that the date needs are added to
// `shared`.
pub fn of(
  catalog: Catalog,
  plan: Plan,
  today: [OfficeDay],
  greeting: Str,
  edit shared: SharedFlows,
) -> List<Slot> {
  claim only_adds(old shared.flows, shared.flows, plan)
  claim if succeeds {
    fills_until(result, minutes_per_day) and follows_hours(result, shared.flows, catalog, today)
  }

  claim if fails {
    any minute: MinuteOfDay { flow.has_dead_end(catalog, period_at(today, minute)) }
  }

  spoken_hours = List.filled_by(today.size, office => {
    wording.hours_today(catalog.offices[office].hours, today[office])
  })

  var slots = List<Slot>()
  for minute in 0..minutes_per_day {
    // The slots cover the minutes so far, and are right about each of them.
    invariant fills_until(slots, minute)
    invariant follows_hours(slots, shared.flows, catalog, today)

    if minute > 0 and today.all(office => office.is_open[minute] == office.is_open[minute - 1]) {
      prove period_at(today, minute) == period_at(today, minute - 1)
      slots[slots.size - 1].end = minute + 1
      continue
    }

    period = period_at(today, minute)
    position = shared.find_or_add(
      flow.of(catalog, plan, period, spoken_hours, greeting) catch dead_end {
        fail DeadEndAt { minute, dead_end }
      }
    )

    // An office that only takes fallback calls can open or close without changing the flow.
    if minute > 0 and slots[slots.size - 1].flow == position {
      slots[slots.size - 1].end = minute + 1
    } else {
      slots.push(Slot { start: minute, end: minute + 1, flow: position })
    }
  }

  slots
}
