// A schedule is a list of slots that says which flow answers when, through a week or one date.
import ./week { Day, Minute, clock_text, minutes_per_day }

// From `start` until just before `end`, calls are answered by the flow at that position. The
// minutes count from the start of the week, or of the date.
pub data Slot { start: Minute, end: Int, flow: Size }

// Whether the slots run from minute 0 until `end`, with no gap and no overlap.
pub spec fn fills_until(slots: [Slot], end: Int) -> Bool {
  if slots.size == 0 { return end == 0 }

  slots[0].start == 0
    and slots[slots.size - 1].end == end
    and (every slot in slots { slot.start < slot.end <= end })
    and (every i in 1..slots.size { slots[i].start == slots[i - 1].end })
}

pub proof fn some_slot_has(slots: [Slot], end: Int, minute: Minute) {
  require fills_until(slots, end), minute < end

  claim any slot in slots { slot.start <= minute < slot.end }
  decreases minute

  if minute > 0 { some_slot_has(slots, end, minute - 1) }
}

pub fn flow_at(slots: [Slot], minute: Minute) -> Size? {
  slots.first_where(slot => slot.start <= minute < slot.end)?.flow
}

// This only makes sense for one of the week's slots.
pub fn Slot.day(self) -> Day { Day.of(@start) }

pub fn Slot.start_text(self) -> Text { clock_text(@start - @midnight_before()) }

// A slot that lasts until midnight ends at "24:00". None goes past it.
pub fn Slot.end_text(self) -> Text { clock_text(@end - @midnight_before()) }

fn Slot.midnight_before(self) -> Minute { @start - @start % minutes_per_day }
