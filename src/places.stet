// Finds a place in the current hour for a piece that the plan doesn't have, without costing anyone
// a piece that it does have.
import ./hours { horizon, Slot }
import ./planning { by_hour, limits_of, room_of }
import ./pupils { Device }
import ./state { last_hopeful_in, State }
import ./terms { can_carry }
import ./timetable {
  booked_for, booked_in, costs_nobody, has_spare, pieces_in, room_in, spare_room_in, spare_speed_in,
}
import ./values { Name }

// Returns whether the school's line and the pupil's now both have a place that isn't booked.
pub fn make_spare(edit state: State, device: Device, now: Slot) -> Bool {
  claim costs_nobody(old state, state, now)
  claim result == has_spare(state, device.name, now.hour, now)
  claim if result { can_carry(old state, device.name, now.hour) }
  claim if not result or has_spare(old state, device.name, now.hour, now) {
    identical(state, old state)
  }

  (room, own) = (spare_room(state, now), spare_speed(state, device.name, now)[0])
  if room[0] > 0 and own > 0 { return true }
  if room[0] < 0 or own < 0 { return false }  // A change has raced with this request.
  if put_off_one(edit state, device.name, room, now) { return true }
  if own == 0 { return false }

  for name in state.pupils.all().keys() {
    if put_off_one(edit state, name, room, now) { return true }
  }

  false
}

// Moves one of a pupil's pieces out of this hour, if a later one has room for it. A hopeless
// download's can't be moved, as it already has every such place.
fn put_off_one(edit state: State, pupil: Name, room: [Int], now: Slot) -> Bool {
  proved require is_spare_room(state, room, now)
  claim costs_nobody(old state, state, now)
  claim if result {
    spare_room_in(state, now.hour, now) == spare_room_in(old state, now.hour, now) + 1
      and every name: Name {
        spare_speed_in(state, name, now.hour, now)
          == spare_speed_in(old state, name, now.hour, now) + if name == pupil { 1 } else { 0 }
      }
  } else {
    identical(state, old state)
  }

  appointments = state.appointments(pupil)
  last = last_hopeful_in(appointments, now.hour) else return false
  lesson = state.lessons.get(appointments[last].lesson) else return false
  speed = spare_speed(state, pupil, now)
  for ahead in 1..min(lesson.due - now.hour, horizon) {
    if room[ahead] > 0 and speed[ahead] > 0 {
      state.move_place(pupil, last, now.hour + ahead, now)
      prove every hour: Int { changes_alike(old state, state, pupil, hour) } by {
        total_follows_pupil(old state, state, pupil, hour)
      }

      return true
    }
  }

  false
}

// The school's places that aren't booked, in each hour from the current one on.
fn spare_room(state: State, now: Slot) -> List<Int> {
  claim is_spare_room(state, result, now)

  var spare = room_of(state, now).map(pieces => Int(pieces))
  for done, name in state.pupils.all().keys() {
    invariant every ahead in 0..horizon {
      spare[ahead]
        == room_in(state, now.hour + ahead, now) - state.pupils.entries()[..done]
          .sum(entry => pieces_in(booked_for(state, entry.0), now.hour + ahead))
    }

    for ahead, pieces in booked_by_hour(state, name, now) { spare[ahead] -= pieces }
  }

  spare
}

// The same for a pupil's line.
fn spare_speed(state: State, name: Name, now: Slot) -> List<Int> {
  claim result.size == horizon
  claim every ahead in 0..horizon {
    result[ahead] == spare_speed_in(state, name, now.hour + ahead, now)
  }

  pupil = state.pupils.get(name) else panic("only a pupil has a line")
  var limits = match pupil.call {
    some(call) => limits_of(call, state.cuts(pupil.town), now)
    none => List.filled(horizon, Size(0))
  }

  limits[0] = state.line(name).meter.left(limits[0], now)
  booked = booked_by_hour(state, name, now)
  List.filled_by(horizon, ahead => limits[ahead] - booked[ahead])
}

fn booked_by_hour(state: State, pupil: Name, now: Slot) -> List<Size> {
  claim result.size == horizon
  claim every ahead in 0..horizon {
    result[ahead] == pieces_in(booked_for(state, pupil), now.hour + ahead)
  }

  state.schedules.read(pupil, schedule => by_hour(schedule.appointments, now)) else by_hour([], now)
}

spec fn is_spare_room(state: State, room: [Int], now: Slot) -> Bool {
  room.size == horizon
    and every ahead in 0..horizon { room[ahead] == spare_room_in(state, now.hour + ahead, now) }
}

// The school's bookings in the hour have changed by as much as this pupil's.
spec fn changes_alike(before: State, after: State, pupil: Name, hour: Int) -> Bool {
  booked_in(after, hour) - booked_in(before, hour)
    == pieces_in(booked_for(after, pupil), hour) - pieces_in(booked_for(before, pupil), hour)
}

proof fn total_follows_pupil(before: State, after: State, pupil: Name, hour: Int) {
  require identical(after.pupils, before.pupils), before.pupils.row(pupil) is not none
  require after.schedules.differs_only_at(before.schedules, pupil)
  claim changes_alike(before, after, pupil, hour)

  pupils = before.pupils.entries()
  if pupils.find_where(entry => entry.0 == pupil) is some(at) {
    sum_differs_at(
      pupils,
      at,
      entry => pieces_in(booked_for(after, entry.0), hour),
      entry => pieces_in(booked_for(before, entry.0), hour),
    )
  }
}
