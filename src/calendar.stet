// Holidays and other dates with special hours.
import time { Date }
import ./hours { Shift }

// The offices that a row is for. A topic is spelled as in the catalog's services.
pub type Scope = all | topic(Text) | office(Size)

// `closed` is a list of no times.
pub type RowHours = usual | times(List<Shift>)

// It's for the dates from `first` to `last`, including both.
pub data Row { first: Date, last: Date, name: Text, scope: Scope, hours: RowHours }

pub data Calendar { rows: List<Row> = [] }
