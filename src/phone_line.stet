// The whole line, for the week and for the calendar's dates, and the rules that its callers rely
// on.
import time { Date }
import ./calendar { Calendar, OfficeDay }
import ./catalog { Catalog, Refusal, has_no_pins }
import ./date_schedule { SharedFlows }
import ./flow { DeadEnd, Flow }
import ./layout
import ./listening { Pace }
import ./plan { ChoiceLimit, Plan }
import ./schedule { Slot, fills_until, some_slot_has }
import ./timetable { Period, Timetable }
import ./week { Minute, MinuteOfDay }
import ./wording

// `operator` is a position in the catalog's services.
pub data Settings { limit: ChoiceLimit, pace: Pace, greeting: Text, operator: Size? = none }

// There's a flow for each of the timetable's periods, and then come those that only dates need.
// `dates` has each date on which some office's hours change, in order.
pub type PhoneLine {
  pub readonly plan: Plan,
  pub readonly timetable: Timetable,
  pub readonly dates: Map<Date, List<Slot>>,
  pub readonly flows: List<Flow>,
}

// Returns the position of the flow that answers then. A date's own slots override its weekday's.
pub fn PhoneLine.flow_at(self, date: Date, minute: MinuteOfDay) -> Size? {
  match @dates.get(date) {
    some(slots) => schedule.flow_at(slots, minute)
    none => schedule.flow_at(@timetable.slots, week.minute_on(date, minute))
  }
}

// Whether a flow answers at that moment, and ends every call as it should if those offices are
// open.
spec fn PhoneLine.suits(
  self,
  date: Date,
  minute: MinuteOfDay,
  catalog: Catalog,
  period: Period,
) -> Bool {
  @flow_at(date, minute) is some(position)
    and position < @flows.size
    and @flows[position].suits(catalog, period)
}

// Whether each weekly slot's flow suits the offices that are usually open at its minutes.
spec fn follows_weekly_hours(slots: [Slot], flows: [Flow], catalog: Catalog) -> Bool {
  every slot in slots {
    slot.flow < flows.size and every minute: Minute {
      if slot.start <= minute < slot.end {
        flows[slot.flow].suits(catalog, timetable.period_at(catalog.offices, minute))
      }
    }
  }
}

// A date either has slots of its own, or has the weekly hours and so is served by its weekday's.
proof fn date_is_served(
  line: PhoneLine,
  catalog: Catalog,
  today: [OfficeDay],
  date: Date,
  minute: MinuteOfDay,
) {
  require fills_until(line.timetable.slots, week.minutes_per_week)
  require follows_weekly_hours(line.timetable.slots, line.flows, catalog)
  require match line.dates.get(date) {
    some(slots) => fills_until(slots, week.minutes_per_day)
      and date_schedule.follows_hours(slots, line.flows, catalog, today)
    none => date_schedule.period_at(today, minute)
      == timetable.period_at(catalog.offices, week.minute_on(date, minute))
  }

  claim line.suits(date, minute, catalog, date_schedule.period_at(today, minute))

  match line.dates.get(date) {
    some(slots) => some_slot_has(slots, week.minutes_per_day, minute)
    none => some_slot_has(line.timetable.slots, week.minutes_per_week, week.minute_on(date, minute))
  }
}

pub fn build(catalog: Catalog, calendar: Calendar, settings: Settings) -> PhoneLine {
  // One set of key sequences, the plan's, reaches every service in every flow.
  claim if succeeds {
    every flow in result.flows {
      plan.reaches_every_service(flow.keypad_menus(), result.plan.keys, catalog.services)
        and plan.keeps_pins(flow.keypad_menus(), catalog.services)
        and plan.is_short(flow.keypad_menus(), settings.limit)
    }
  }

  // Every 0 in a flow leads to one ending, the operator's, so they all do the same.
  claim if succeeds {
    every flow in result.flows { plan.offers_operator(flow.keypad_menus(), settings.operator) }
  }

  // The keys, the week's schedule and the week's flows are those that there'd be with no calendar.
  claim if succeeds {
    weekly = build_week(catalog, settings)
    result.plan == weekly.plan
      and result.timetable == weekly.timetable
      and date_schedule.only_adds(weekly.flows, result.flows, weekly.plan)
  }

  // Only a date that's listed can override its weekday, and then it does so for the whole day.
  claim if succeeds {
    every date, slots in result.dates {
      calendar.lists(date) and fills_until(slots, week.minutes_per_day)
    }
  }

  // At every minute of every date, each call ends as that date's hours say that it should.
  claim if succeeds {
    every date: Date, minute: MinuteOfDay {
      result.suits(
        date,
        minute,
        catalog,
        date_schedule.period_at(calendar.hours_on(date, catalog), minute),
      )
    }
  } by {
    date_is_served(result, catalog, calendar.hours_on(date, catalog), date, minute)
  }

  // A calendar is only refused for a call that has nowhere to go.
  claim if fails {
    build_week failed or any date: Date, minute: MinuteOfDay {
      flow.has_dead_end(catalog, date_schedule.period_at(calendar.hours_on(date, catalog), minute))
    }
  }

  var line = build_week(catalog, settings)
  if calendar.rows.is_empty() { return line }

  var shared = SharedFlows.new(line.flows)
  dates = calendar.dates()
  for index, date in dates {
    // Flows are only added at the end, so the slots of earlier dates stay right.
    invariant date_schedule.only_adds(line.flows, shared.flows, line.plan)
    invariant every done, slots in line.dates {
      fills_until(slots, week.minutes_per_day)
        and date_schedule.follows_hours(
          slots,
          shared.flows,
          catalog,
          calendar.hours_on(done, catalog),
        )
    }

    // A date is only passed over if nobody's hours change on it.
    invariant every done in dates[..index] {
      line.dates.has(done)
        or every office in calendar.hours_on(done, catalog) { office.changed_for is none }
    }

    today = calendar.hours_on(date, catalog)
    if today.all(office => office.changed_for is none) { continue }

    line.dates[date] = date_schedule.of(
      catalog,
      line.plan,
      today,
      settings.greeting,
      edit shared,
    ) catch e {
      fail explain(e.dead_end, catalog, "{date} {week.clock_text(e.minute)}")
    }
  }

  line.flows = shared.into_flows()
  prove follows_weekly_hours(line.timetable.slots, line.flows, catalog)
  prove every date: Date {
    line.dates.has(date)
      or every office in calendar.hours_on(date, catalog) { office.changed_for is none }
  }

  line
}

fn build_week(catalog: Catalog, settings: Settings) -> PhoneLine {
  // One set of key sequences, the plan's, reaches every service in every flow.
  claim if succeeds {
    every flow in result.flows {
      plan.reaches_every_service(flow.keypad_menus(), result.plan.keys, catalog.services)
        and plan.keeps_pins(flow.keypad_menus(), catalog.services)
        and plan.is_short(flow.keypad_menus(), settings.limit)
    }
  }

  claim if succeeds { plan.offers_operator(result.plan.menus, settings.operator) }
  claim if succeeds { fills_until(result.timetable.slots, week.minutes_per_week) }

  // At every minute of the week, an open office takes its own calls, no call is transferred to a
  // closed one, and a closed office's caller gets what its chain of fallbacks leads to.
  claim if succeeds {
    follows_weekly_hours(result.timetable.slots, result.flows, catalog)
  }

  // Apart from its pins and room for the operator, a catalog is only refused for a call that has
  // nowhere to go.
  claim if fails {
    layout.design failed or any minute: Minute {
      flow.has_dead_end(catalog, timetable.period_at(catalog.offices, minute))
    }
  }

  claim if has_no_pins(catalog.services)
      and not layout.is_crowded_out(catalog.services, settings.limit, settings.operator) {
    layout.design never failed
  }

  menus = layout.design(catalog.services, settings.limit, settings.pace, settings.operator)
  times = timetable.of(catalog.offices)
  spoken_hours = catalog.offices.map(office => wording.opening_hours(office.hours))
  var flows = List<Flow>()
  for index, period in times.periods {
    flows.push(flow.of(catalog, menus, period, spoken_hours, settings.greeting) catch dead_end {
      prove every slot in times.slots {
        if slot.flow == index {
          flow.has_dead_end(catalog, timetable.period_at(catalog.offices, slot.start))
        }
      }

      slot = times.slots.first_where(slot => slot.flow == index) else panic("a period has a slot")
      fail explain(dead_end, catalog, week.minute_text(slot.start))
    })
  }

  PhoneLine { plan: menus, timetable: times, dates: Map(), flows }
}

fn explain(dead_end: DeadEnd, catalog: Catalog, when: Str) -> Refusal {
  why = match dead_end.reason {
    :no_fallback(office) => "\"{catalog.offices[office].id}\" is closed and has no fallback"
    :circle => "its fallbacks go in a circle of closed offices"
  }

  label = catalog.services[dead_end.service].label
  Refusal { problems: ["a call about \"{label}\" on {when} has nowhere to go: {why}"] }
}
