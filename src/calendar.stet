// Holidays and other dates with special hours, and who is open on them.
import time { Date }
import ./catalog { Catalog }
import ./hours { Hours, Shift }
import ./week { Minute, MinuteOfDay, minutes_per_day }

// The offices that a row is for. A topic is spelled as in the catalog's services.
pub type Scope = all | topic(Text) | office(Size)

// `closed` is a list of no times.
pub type RowHours = usual | times(List<Shift>)

// It's for the dates from `first` to `last`, including both.
pub data Row { first: Date, last: Date, name: Text, scope: Scope, hours: RowHours }

pub data Calendar { rows: List<Row> = [] }

// One office's hours on one date, with an item for each minute. `changed_for` is the name of the
// row that it follows, if that makes any minute differ from its weekly hours.
pub data OfficeDay { is_open: List<Bool>, changed_for: Text? } where is_open.size == minutes_per_day

pub spec fn Calendar.lists(self, date: Date) -> Bool {
  any row in @rows { row.first <= date <= row.last }
}

spec fn Calendar.row_for(self, scope: Scope, date: Date) -> Row? {
  @rows_on(date).first_where(row => row.scope == scope)
}

spec fn allows(shifts: [Shift], minute: MinuteOfDay) -> Bool {
  any shift in shifts { shift.opens <= minute < shift.closes }
}

// The rule for who is open. An office's own row replaces its hours. Failing that, its topic's row
// or else the one for all can shorten them, unless it never closes.
pub spec fn Calendar.is_open(
  self,
  catalog: Catalog,
  office: Size,
  date: Date,
  minute: MinuteOfDay,
) -> Bool {
  if office >= catalog.offices.size { return false }

  weekly = catalog.offices[office].hours
  is_usually_open = weekly.is_open(week.minute_on(date, minute))
  if @row_for(:office(office), date) is some(own) {
    return if own.hours is :times(shifts) { allows(shifts, minute) } else { is_usually_open }
  }

  if every other: Minute { weekly.is_open(other) } { return true }

  for_topic = match catalog.services.first_where(service => service.office == office) {
    some(service) => @row_for(:topic(service.topic), date)
    none => none
  }

  match (for_topic else @row_for(:all, date))?.hours {
    some(:times(shifts)) => is_usually_open and allows(shifts, minute)
    else => is_usually_open
  }
}

// Nobody is sent to an empty desk by a row that wasn't written for that very office.
pub proof fn only_its_own_row_opens_an_office(
  calendar: Calendar,
  catalog: Catalog,
  office: Size,
  date: Date,
  minute: MinuteOfDay,
) {
  require office < catalog.offices.size
  require calendar.is_open(catalog, office, date, minute)

  claim catalog.offices[office].hours.is_open(week.minute_on(date, minute))
    or any row in calendar.rows {
      row.scope == :office(office)
        and row.first <= date <= row.last
        and row.hours is :times(shifts)
        and allows(shifts, minute)
    }
}

// Nor is a line that's always answered, such as the police's, shut by a holiday for others.
pub proof fn only_its_own_row_closes_an_emergency_line(
  calendar: Calendar,
  catalog: Catalog,
  office: Size,
  date: Date,
  minute: MinuteOfDay,
) {
  require office < catalog.offices.size
  require every other: Minute { catalog.offices[office].hours.is_open(other) }

  claim calendar.is_open(catalog, office, date, minute) or any row in calendar.rows {
    row.scope == :office(office) and row.first <= date <= row.last
  }
}

// Every date that some row lists, once each and in order.
pub fn Calendar.dates(self) -> List<Date> {
  claim every date: Date { result.has(date) == @lists(date) }

  var dates = Set<Date>()
  for index, row in @rows {
    invariant every date: Date {
      dates.has(date) == any earlier in @rows[..index] { earlier.first <= date <= earlier.last }
    }

    dates.extend(row.first.through(row.last))
  }

  dates.keys().sorted()
}

fn Calendar.rows_on(self, date: Date) -> List<Row> {
  @rows.filter(row => row.first <= date <= row.last)
}

// Returns the date's hours for each of the catalog's offices.
pub fn Calendar.hours_on(self, date: Date, catalog: Catalog) -> List<OfficeDay> {
  claim result.size == catalog.offices.size
  claim every office, today in result {
    every minute: MinuteOfDay {
      today.is_open[minute] == @is_open(catalog, office, date, minute)
    }
  }

  claim every office, today in result {
    (today.changed_for is none) == every minute: MinuteOfDay {
      today.is_open[minute] == catalog.offices[office].hours.is_open(week.minute_on(date, minute))
    }
  }

  claim if not @lists(date) {
    every today in result { today.changed_for is none }
  }

  rows = @rows_on(date)
  List.filled_by(catalog.offices.size, office => {
    office_day(catalog.offices[office].hours, row_to_follow(rows, catalog, office), date)
  })
}

fn row_to_follow(rows: [Row], catalog: Catalog, office: Size) -> Row? {
  if rows.first_where(row => row.scope == :office(office)) is some(own) { return own }
  if catalog.services.first_where(service => service.office == office) is some(service)
      and rows.first_where(row => row.scope == :topic(service.topic)) is some(for_topic) {
    return for_topic
  }

  rows.first_where(row => row.scope == :all)
}

fn office_day(weekly: Hours, followed: Row?, date: Date) -> OfficeDay {
  usual = List.filled_by(minutes_per_day, minute => weekly.is_open(week.minute_on(date, minute)))
  unchanged = OfficeDay { is_open: usual, changed_for: none }
  row = followed else return unchanged
  :times(shifts) = row.hours else return unchanged
  is_own = row.scope is :office(_)
  if not is_own and weekly.never_closes() { return unchanged }

  is_open = List.filled_by(minutes_per_day, minute => {
    (is_own or usual[minute]) and shifts.any(shift => shift.opens <= minute < shift.closes)
  })

  if is_open == usual { unchanged } else { OfficeDay { is_open, changed_for: row.name } }
}

// The times at which the office is open, in order, with none that touch.
pub fn OfficeDay.shifts(self) -> List<Shift> {
  var shifts = List<Shift>()
  for minute, is_open in @is_open {
    if not is_open { continue }

    if shifts.last()?.closes == minute {
      shifts[shifts.size - 1].closes = minute + 1
    } else {
      shifts.push(Shift { opens: minute, closes: minute + 1 })
    }
  }

  shifts
}
