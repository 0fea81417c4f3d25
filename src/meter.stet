// Counts the pieces that a line has carried, for the school or for a pupil.
import ./hours { Hour, Slot }

// The counts are for the slot of the latest piece, and for that slot's hour.
pub data Meter {
  latest: Slot = Slot { hour: 0, position: 0 },
  in_hour: Size = 0,
  in_slot: Size = 0,
}

pub fn Meter.sent_in(self, hour: Hour) -> Size {
  if @latest.hour == hour { @in_hour } else { 0 }
}

fn Meter.sent_in_slot(self, slot: Slot) -> Size {
  if @latest == slot { @in_slot } else { 0 }
}

pub fn Meter.plus_one(self, now: Slot) -> Meter {
  Meter { latest: now, in_hour: @sent_in(now.hour) + 1, in_slot: @sent_in_slot(now) + 1 }
}

// How many more pieces fit in this hour, at an hourly rate. That may have been lowered below what
// has already been sent.
pub fn Meter.left(self, rate: Size, now: Slot) -> Size {
  claim result == 0 or @sent_in(now.hour) + result <= rate

  max(min(rate - @sent_in(now.hour), now.rest_of_hour(rate) - @sent_in_slot(now)), 0)
}
