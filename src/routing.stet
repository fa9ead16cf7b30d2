// Decides where a call ends up, given which offices are open.
import ./catalog { Office }
import ./timetable { Period }

pub type Destination = staff(office: Size) | voicemail(mailbox: Text) | message(Text)

// Why a caller would be left with nothing.
pub type Stranded = no_fallback(office: Size) | circle

// Follows the fallbacks from the `wanted` office, past every office that's closed.
pub fn destination(offices: [Office], period: Period, wanted: Size) -> Destination {
  require wanted < offices.size, period.is_open.size == offices.size

  claim if succeeds and result is :staff(office) {
    office < offices.size and period.is_open[office]
  }

  claim if period.is_open[wanted] { succeeds and result == :staff(wanted) }

  var office = wanted

  // A chain with more steps than there are offices has come back to one of them.
  for step in 0..offices.size {
    invariant if period.is_open[wanted] { step == 0 and office == wanted }

    if period.is_open[office] { return :staff(office) }
    match offices[office].fallback else fail Stranded.no_fallback(office) {
      :message(text) => return :message(text)
      :voicemail(mailbox) => return :voicemail(mailbox)
      :transfer(next) => office = next
    }
  }

  fail Stranded.circle
}
