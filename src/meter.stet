// Counts the pieces that a line has carried, for the school or for a pupil.
import ./hours { Hour, Slot }

// The counts are for the slot of the latest piece, and for that slot's hour.
pub data Meter {
  latest: Slot = Slot { hour: 0, position: 0 },
  in_hour: Size = 0,
  in_slot: Size = 0,
}

pub fn Meter.sent_in(self, hour: Hour) -> Size {
  claim result == @count_for(hour)

  if @latest.hour == hour { @in_hour } else { 0 }
}

fn Meter.sent_in_slot(self, slot: Slot) -> Size {
  if @latest == slot { @in_slot } else { 0 }
}

pub fn Meter.plus_one(self, now: Slot) -> Meter {
  claim result.count_for(now.hour) == @count_for(now.hour) + 1

  // A piece takes exactly one of the places that were left.
  claim every rate: Size {
    result.allowance(rate, now) == max(@allowance(rate, now) - 1, 0)
  }

  Meter { latest: now, in_hour: @sent_in(now.hour) + 1, in_slot: @sent_in_slot(now) + 1 }
}

// How many more pieces fit in this hour, at an hourly rate. That may have been lowered below what
// has already been sent.
pub fn Meter.left(self, rate: Size, now: Slot) -> Size {
  claim result == @allowance(rate, now)
  claim result == 0 or @sent_in(now.hour) + result <= rate

  // An unused hour has all of its places when it begins, and keeps at least one to its end.
  claim if @latest.hour != now.hour and now.position == 0 { result == rate }
  claim if @latest.hour != now.hour and rate > 0 { result > 0 }

  max(min(rate - @sent_in(now.hour), now.rest_of_hour(rate) - @sent_in_slot(now)), 0)
}

// ## The same, for claims

pub spec fn Meter.count_for(self, hour: Int) -> Int {
  if @latest.hour == hour { @in_hour } else { 0 }
}

// Neither the hour's rate may be passed, nor the share of it for the minutes that were left when
// this slot began.
pub spec fn Meter.allowance(self, rate: Int, now: Slot) -> Int {
  minutes_left = 60 - 5 * now.position
  share = (rate * minutes_left + 59) / 60
  just_sent = if @latest == now { @in_slot } else { 0 }
  max(min(rate - @count_for(now.hour), share - just_sent), 0)
}
