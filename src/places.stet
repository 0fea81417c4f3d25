// Finds a place in the current hour for a piece that the plan doesn't have. Only a hopeless
// download may lose a piece for it, and only as a last resort.
import ./hours { horizon, Hour, Slot }
import ./planning { by_hour, limits_of, room_of }
import ./pupils { Device }
import ./state { last_hopeful_in, State }
import ./terms { can_carry }
import ./timetable {
  booked_for, booked_in, costs_nobody, costs_only_hopeless, has_spare, pieces_in, room_in,
  spare_room_in, spare_speed_in,
}
import ./values { Name }

// Returns whether the school's line and the pupil's now both have a place that isn't booked.
pub fn make_spare(edit state: State, device: Device, now: Slot) -> Bool {
  claim costs_only_hopeless(old state, state, now)
  claim result == has_spare(state, device.name, now.hour, now)
  claim if result { can_carry(old state, device.name, now.hour) }
  claim if not result or has_spare(old state, device.name, now.hour, now) {
    identical(state, old state)
  }

  (room, own) = (spare_room(state, now), spare_speed(state, device.name, now)[0])
  if room[0] > 0 and own > 0 { return true }
  if room[0] < 0 or own < 0 { return false }  // A change has raced with this request.

  // If the asker's line is full, only one of their own pieces can make way.
  everyone = state.pupils.all().keys().sorted_by(name => name != device.name)
  in_the_way = if own == 0 { everyone.filter(name => name == device.name) } else { copy everyone }
  for name in in_the_way {
    if put_off_one(edit state, name, room, now) { return true }
  }

  for name in in_the_way {
    if cancel_hopeless(edit state, name, now.hour, now) { return true }
  }

  (mover, loser, hour) =
    find_hopeless_place(state, in_the_way, everyone, room, now) else return false
  if not cancel_hopeless(edit state, loser, hour, now)
      or not put_off_one(edit state, mover, spare_room(state, now), now) {
    panic("the hopeless place that was found didn't suit the piece")
  }

  true
}

// Moves one of a pupil's pieces out of this hour, if a later one has room for it.
fn put_off_one(edit state: State, pupil: Name, room: [Int], now: Slot) -> Bool {
  proved require is_spare_room(state, room, now)
  claim costs_nobody(old state, state, now)
  claim if result {
    frees_one(old state, state, pupil, now.hour, now)
  } else {
    identical(state, old state)
  }

  (last, due) = piece_to_put_off(state, pupil, now) else return false
  speed = spare_speed(state, pupil, now)
  for ahead in 1..min(due - now.hour, horizon) {
    if room[ahead] > 0 and speed[ahead] > 0 {
      state.move_place(pupil, last, now.hour + ahead, now)
      prove every hour: Int { changes_alike(old state, state, pupil, hour) } by {
        total_follows_pupil(old state, state, pupil, hour)
      }

      return true
    }
  }

  false
}

// The position and the deadline of the pupil's appointment for this hour that can wait the longest.
// A hopeless one can't, as its download already has every later place that it could use.
fn piece_to_put_off(state: State, pupil: Name, now: Slot) -> (Size, Hour)? {
  (last, lesson) = try (state.schedules.read(pupil, schedule => {
    last_hopeful_in(schedule.appointments, now.hour)
      .map(at => (at, copy schedule.appointments[at].lesson))
  }) else none)

  (last, try state.lessons.get(lesson)?.due)
}

// Cancels the last of a pupil's hopeless pieces in an hour, if they have any.
fn cancel_hopeless(edit state: State, pupil: Name, hour: Hour, now: Slot) -> Bool {
  proved require state.pupils.row(pupil) is not none
  claim costs_only_hopeless(old state, state, now)
  claim if result {
    frees_one(old state, state, pupil, hour, now)
  } else {
    identical(state, old state)
  }

  last = (state.schedules.read(pupil, schedule => {
    schedule.appointments.find_last_where(each => each.hour == hour and each.is_hopeless)
  }) else none) else return false

  state.remove_place(pupil, last)
  prove every other: Int { changes_alike(old state, state, pupil, other) } by {
    total_follows_pupil(old state, state, pupil, other)
  }

  true
}

// Finds the first of `movers` who could put off a piece into a hopeless download's place. Returns
// them, the first of `losers` whose place would do in the earliest such hour, and that hour.
fn find_hopeless_place(
  state: State,
  movers: [Name],
  losers: [Name],
  room: [Int],
  now: Slot,
) -> (Name, Name, Hour)? {
  claim if result is some((mover, loser, hour)) {
    movers.has(mover) and (loser == mover or losers.has(loser)) and hour > now.hour
  }

  var first_losers = List<Name?>.filled_by(horizon, _ => none)
  for name in losers {
    for ahead in hopeless_hours(state, name, now) {
      if first_losers[ahead] is none { first_losers[ahead] = name }
    }
  }

  if first_losers.all(first => first is none) { return none }
  for mover in movers {
    (_, due) = piece_to_put_off(state, mover, now) else continue
    (speed, own) = (spare_speed(state, mover, now), hopeless_hours(state, mover, now))
    for ahead in 1..min(due - now.hour, horizon) {
      first = first_losers[ahead] else continue
      if room[ahead] < 0 { continue }
      if speed[ahead] > 0 { return (mover, first, now.hour + ahead) }
      if speed[ahead] == 0 and own.has(ahead) { return (mover, mover, now.hour + ahead) }
    }
  }

  none
}

// How many hours ahead each of the pupil's hopeless appointments is.
fn hopeless_hours(state: State, pupil: Name, now: Slot) -> List<Size> {
  state.schedules.read(pupil, schedule => {
    schedule.appointments.filter_map(each => if each.is_hopeless {
      now.hours_until(each.hour)
    } else {
      none
    })
  }) else []
}

// The school's places that aren't booked, in each hour from the current one on.
fn spare_room(state: State, now: Slot) -> List<Int> {
  claim is_spare_room(state, result, now)

  var spare = room_of(state, now).map(pieces => Int(pieces))
  for done, name in state.pupils.all().keys() {
    invariant every ahead in 0..horizon {
      spare[ahead]
        == room_in(state, now.hour + ahead, now) - state.pupils.entries()[..done]
          .sum(entry => pieces_in(booked_for(state, entry.0), now.hour + ahead))
    }

    for ahead, pieces in booked_by_hour(state, name, now) { spare[ahead] -= pieces }
  }

  spare
}

// The same for a pupil's line.
fn spare_speed(state: State, name: Name, now: Slot) -> List<Int> {
  claim result.size == horizon
  claim every ahead in 0..horizon {
    result[ahead] == spare_speed_in(state, name, now.hour + ahead, now)
  }

  pupil = state.pupils.get(name) else panic("only a pupil has a line")
  (limits, booked) = (limits_of(state, name, pupil, now), booked_by_hour(state, name, now))
  List.filled_by(horizon, ahead => limits[ahead] - booked[ahead])
}

fn booked_by_hour(state: State, pupil: Name, now: Slot) -> List<Size> {
  claim result.size == horizon
  claim every ahead in 0..horizon {
    result[ahead] == pieces_in(booked_for(state, pupil), now.hour + ahead)
  }

  state.schedules.read(pupil, schedule => by_hour(schedule.appointments, now)) else by_hour([], now)
}

spec fn is_spare_room(state: State, room: [Int], now: Slot) -> Bool {
  room.size == horizon
    and every ahead in 0..horizon { room[ahead] == spare_room_in(state, now.hour + ahead, now) }
}

// If `hour` is the current one, it has one more spare place on the school's line and on the
// pupil's. Nothing else about the current hour has changed.
spec fn frees_one(before: State, after: State, pupil: Name, hour: Int, now: Slot) -> Bool {
  freed = if hour == now.hour { 1 } else { 0 }
  spare_room_in(after, now.hour, now) == spare_room_in(before, now.hour, now) + freed
    and every name: Name {
      spare_speed_in(after, name, now.hour, now)
        == spare_speed_in(before, name, now.hour, now) + if name == pupil { freed } else { 0 }
    }
}

// The school's bookings in the hour have changed by as much as this pupil's.
spec fn changes_alike(before: State, after: State, pupil: Name, hour: Int) -> Bool {
  booked_in(after, hour) - booked_in(before, hour)
    == pieces_in(booked_for(after, pupil), hour) - pieces_in(booked_for(before, pupil), hour)
}

proof fn total_follows_pupil(before: State, after: State, pupil: Name, hour: Int) {
  require identical(after.pupils, before.pupils), before.pupils.row(pupil) is not none
  require after.schedules.differs_only_at(before.schedules, pupil)
  claim changes_alike(before, after, pupil, hour)

  pupils = before.pupils.entries()
  if pupils.find_where(entry => entry.0 == pupil) is some(at) {
    sum_differs_at(
      pupils,
      at,
      entry => pieces_in(booked_for(after, entry.0), hour),
      entry => pieces_in(booked_for(before, entry.0), hour),
    )
  }
}
