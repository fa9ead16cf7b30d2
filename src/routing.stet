// Decides where a call ends up, given which offices are open.
import ./catalog { Office }
import ./timetable { Period }

pub type Destination = staff(office: Size) | voicemail(mailbox: Text) | message(Text)

// Why a caller would be left with nothing.
pub type Stranded = no_fallback(office: Size) | circle

// The rule for fallbacks: an open office takes the call, and a closed one uses its own fallback.
// This is where that leads within so many transfers, or none if it leads nowhere.
pub spec fn reached_within(
  offices: [Office],
  period: Period,
  office: Size,
  transfers: Int,
) -> Destination? {
  decreases max(transfers + 1, 0)

  if transfers < 0 or office >= offices.size or office >= period.is_open.size { return none }
  if period.is_open[office] { return :staff(office) }

  match offices[office].fallback {
    none => none
    some(:message(text)) => :message(text)
    some(:voicemail(mailbox)) => :voicemail(mailbox)
    some(:transfer(next)) => reached_within(offices, period, next, transfers - 1)
  }
}

// Where a call for the office should end up. `no_chain_is_too_long` shows that the limit on
// transfers changes nothing, so none means that the call really has nowhere to go.
pub spec fn reached(offices: [Office], period: Period, office: Size) -> Destination? {
  reached_within(offices, period, office, offices.size - 1)
}

// Follows the fallbacks from the `wanted` office, past every office that's closed.
pub fn destination(offices: [Office], period: Period, wanted: Size) -> Destination {
  require wanted < offices.size, period.is_open.size == offices.size

  claim if succeeds and result is :staff(office) {
    office < offices.size and period.is_open[office]
  }

  claim if period.is_open[wanted] { succeeds and result == :staff(wanted) }

  claim if succeeds { reached(offices, period, wanted) == result }
  claim if fails { reached(offices, period, wanted) is none }

  var office = wanted

  // A chain with more steps than there are offices has come back to one of them.
  for step in 0..offices.size {
    invariant if period.is_open[wanted] { step == 0 and office == wanted }

    // The rest of the chain ends where the whole of it does.
    invariant reached(offices, period, wanted)
      == reached_within(offices, period, office, offices.size - 1 - step)

    if period.is_open[office] { return :staff(office) }
    match offices[office].fallback else fail Stranded.no_fallback(office) {
      :message(text) => return :message(text)
      :voicemail(mailbox) => return :voicemail(mailbox)
      :transfer(next) => office = next
    }
  }

  fail Stranded.circle
}

// However many transfers were allowed, no more calls would be answered.
pub proof fn no_chain_is_too_long(offices: [Office], period: Period, office: Size, transfers: Int) {
  claim if reached_within(offices, period, office, transfers) is some(found) {
    reached(offices, period, office) == found
  }

  decreases max(transfers + 1, 0)

  if reached_within(offices, period, office, transfers) is none { return }
  if transfers < offices.size {
    more_transfers_agree(offices, period, office, transfers, offices.size - 1)
  } else if reached_within(offices, period, office, transfers - 1) is none {
    // The chain would have more offices in it than there are.
    chain_has_distinct_offices(offices, period, office, transfers)
  } else {
    more_transfers_agree(offices, period, office, transfers - 1, transfers)
    no_chain_is_too_long(offices, period, office, transfers - 1)
  }
}

proof fn more_transfers_agree(
  offices: [Office],
  period: Period,
  office: Size,
  few: Int,
  more: Int,
) {
  require few <= more

  claim if reached_within(offices, period, office, few) is some(found) {
    reached_within(offices, period, office, more) == found
  }
}

spec fn count_answered(offices: [Office], period: Period, transfers: Int) -> Int {
  range_list(0, offices.size).count(i => {
    0 <= i < offices.size and reached_within(offices, period, i, transfers) is not none
  })
}

// If a call needs exactly this many transfers, the next office in its chain needs one fewer, and so
// on down to 0.
proof fn chain_has_distinct_offices(
  offices: [Office],
  period: Period,
  office: Size,
  transfers: Int,
) {
  require reached_within(offices, period, office, transfers) is not none
  require reached_within(offices, period, office, transfers - 1) is none

  claim count_answered(offices, period, transfers) > transfers
  decreases max(transfers + 1, 0)

  prove every i in 0..offices.size {
    if reached_within(offices, period, i, transfers - 1) is not none {
      reached_within(offices, period, i, transfers) is not none
    }
  } by {
    more_transfers_agree(offices, period, i, transfers - 1, transfers)
  }

  prove range_list(0, offices.size)[office] == office

  // This office is answered with that many transfers and not with fewer, so the count has grown.
  prove count_answered(offices, period, transfers) > count_answered(offices, period, transfers - 1)

  if transfers > 0 and offices[office].fallback is some(:transfer(next)) {
    chain_has_distinct_offices(offices, period, next, transfers - 1)
  }
}
