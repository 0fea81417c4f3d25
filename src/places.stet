// Finds a place in the current hour for a piece that the plan doesn't have. Only a hopeless
// download may lose a piece for it, and only as a last resort.
import ./hours { horizon, Hour, Slot }
import ./planning { by_hour, limits_of, room_of }
import ./pupils { Device }
import ./state { can_wait, last_hopeful_in, State }
import ./terms { can_carry }
import ./timetable {
  booked_for, booked_in, costs_nobody, costs_only_hopeless, has_spare, pieces_in, room_in,
  spare_room_in, spare_speed_in,
}
import ./values { Name }

// Returns whether the school's line and the pupil's now both have a place that isn't booked.
pub fn make_spare(edit state: State, device: Device, now: Slot) -> Bool {
  claim costs_only_hopeless(old state, state, now)
  claim result == has_spare(state, device.name, now.hour, now)
  claim if result { can_carry(old state, device.name, now.hour) }
  claim if not result or has_spare(old state, device.name, now.hour, now) {
    identical(state, old state)
  }

  (room, own) = (spare_room(state, now), spare_speed(state, device.name, now)[0])
  if room[0] > 0 and own > 0 { return true }
  if room[0] < 0 or own < 0 { return false }  // A change has raced with this request.

  // If the asker's line is full, only one of their own pieces can make way.
  everyone = state.pupils.all().keys().sorted_by(name => name != device.name)
  in_the_way = if own == 0 { everyone.filter(name => name == device.name) } else { copy everyone }
  put_off_to_spare_place(edit state, in_the_way, room, now)
    or take_hopeless_place(edit state, in_the_way, now)
    or put_off_to_hopeless_place(edit state, in_the_way, everyone, room, now)
}

// ## The three resorts, in README.md's order
// Each frees a place in this hour from the first of `names` that it can, or else changes nothing.

fn put_off_to_spare_place(edit state: State, names: [Name], room: [Int], now: Slot) -> Bool {
  proved require is_spare_room(state, room, now)
  claim costs_nobody(old state, state, now)
  claim if result {
    frees_one_of(old state, state, names, now)
  } else {
    identical(state, old state)
  }

  for pupil in names {
    hour = find_spare_hour(state, pupil, room, now) else continue
    put_off(edit state, pupil, hour, now)
    return true
  }

  false
}

fn take_hopeless_place(edit state: State, names: [Name], now: Slot) -> Bool {
  proved require are_enrolled(state, names)
  claim costs_only_hopeless(old state, state, now)
  claim if result {
    frees_one_of(old state, state, names, now)
  } else {
    identical(state, old state)
  }

  for pupil in names {
    place = last_hopeless_place(state, pupil, now.hour) else continue
    cancel(edit state, place, now)
    return true
  }

  false
}

// The place that's taken is that of the first of `losers` whose place would do.
fn put_off_to_hopeless_place(
  edit state: State,
  names: [Name],
  losers: [Name],
  room: [Int],
  now: Slot,
) -> Bool {
  proved require are_enrolled(state, names), are_enrolled(state, losers)
  proved require is_spare_room(state, room, now)
  claim costs_only_hopeless(old state, state, now)
  claim if result {
    frees_one_of(old state, state, names, now)
  } else {
    identical(state, old state)
  }

  first_losers = first_losers_by_hour(state, losers, now)
  if first_losers.all(first => first is none) { return false }
  for pupil in names {
    place = find_hopeless_place(state, pupil, first_losers, room, now) else continue
    cancel(edit state, place, now)
    put_off(edit state, pupil, place.hour, now)
    return true
  }

  false
}

// ## Finding a place

// `at` is the position of its appointment among the pupil's.
data HopelessPlace { pupil: Name, at: Size, hour: Hour }

// The earliest later hour with a spare place for the pupil's piece.
fn find_spare_hour(state: State, pupil: Name, room: [Int], now: Slot) -> Hour? {
  proved require is_spare_room(state, room, now)
  claim if result is some(hour) {
    can_wait(state, pupil, hour, now) and has_spare(state, pupil, hour, now)
  }

  due = try deadline_to_put_off(state, pupil, now)
  speed = spare_speed(state, pupil, now)
  for ahead in 1..min(due - now.hour, horizon) {
    if room[ahead] > 0 and speed[ahead] > 0 { return now.hour + ahead }
  }

  none
}

// The earliest later hopeless place that would suit the pupil's piece.
fn find_hopeless_place(
  state: State,
  pupil: Name,
  first_losers: [Name?],
  room: [Int],
  now: Slot,
) -> HopelessPlace? {
  proved require is_spare_room(state, room, now)
  claim if result is some(place) {
    (place.pupil == pupil or first_losers.has(place.pupil))
      and is_hopeless_place(state, place)
      and can_wait(state, pupil, place.hour, now)
      and spare_room_in(state, place.hour, now) >= 0
      and spare_speed_in(state, pupil, place.hour, now) >= if place.pupil == pupil { 0 } else { 1 }
  }

  due = try deadline_to_put_off(state, pupil, now)
  (speed, own) = (spare_speed(state, pupil, now), hopeless_hours(state, pupil, now))
  for ahead in 1..min(due - now.hour, horizon) {
    first = first_losers[ahead] else continue
    if room[ahead] < 0 { continue }
    if speed[ahead] > 0 { return last_hopeless_place(state, first, now.hour + ahead) }

    // If the pupil's line is full, only a place of their own will do.
    if speed[ahead] == 0 and own.has(ahead) {
      return last_hopeless_place(state, pupil, now.hour + ahead)
    }
  }

  none
}

// The deadline of the pupil's piece in this hour that can wait the longest. A hopeless one can't,
// as its download already has every later place that it could use.
fn deadline_to_put_off(state: State, pupil: Name, now: Slot) -> Hour? {
  claim if result is some(due) {
    every hour in now.hour + 1..due { can_wait(state, pupil, hour, now) }
  }

  lesson = try (state.schedules.read(pupil, schedule => {
    last_hopeful_in(schedule.appointments, now.hour)
      .map(at => copy schedule.appointments[at].lesson)
  }) else none)

  state.lessons.get(lesson)?.due
}

// For each hour from the current one on, the first of these pupils who has a hopeless place in it.
fn first_losers_by_hour(state: State, names: [Name], now: Slot) -> List<Name?> {
  claim every first in result {
    if first is some(name) { names.has(name) }
  }

  var firsts = List<Name?>.filled_by(horizon, _ => none)
  for name in names {
    for ahead in hopeless_hours(state, name, now) {
      if firsts[ahead] is none { firsts[ahead] = name }
    }
  }

  firsts
}

// How many hours ahead each of the pupil's hopeless appointments is.
fn hopeless_hours(state: State, pupil: Name, now: Slot) -> List<Size> {
  state.schedules.read(pupil, schedule => {
    schedule.appointments.filter_map(each => if each.is_hopeless {
      now.hours_until(each.hour)
    } else {
      none
    })
  }) else []
}

// Of the pupil's hopeless pieces in the hour, the place of the one that would be sent last.
fn last_hopeless_place(state: State, pupil: Name, hour: Hour) -> HopelessPlace? {
  claim if result is some(place) {
    place.pupil == pupil and place.hour == hour and is_hopeless_place(state, place)
  }

  at = try (state.schedules.read(pupil, schedule => {
    schedule.appointments.find_last_where(each => each.hour == hour and each.is_hopeless)
  }) else none)

  HopelessPlace { pupil, at, hour }
}

// ## Freeing a place

// Moves one of the pupil's pieces from this hour to a later one.
fn put_off(edit state: State, pupil: Name, to: Hour, now: Slot) {
  proved require can_wait(state, pupil, to, now), has_spare(state, pupil, to, now)
  claim costs_nobody(old state, state, now)
  claim frees(old state, state, pupil, now.hour, 1, now)

  state.move_place(pupil, to, now)
  prove every hour: Int { changes_alike(old state, state, pupil, hour) } by {
    total_follows_pupil(old state, state, pupil, hour)
  }
}

fn cancel(edit state: State, place: HopelessPlace, now: Slot) {
  proved require state.pupils.row(place.pupil) is not none, is_hopeless_place(state, place)
  claim costs_only_hopeless(old state, state, now)
  claim frees(old state, state, place.pupil, place.hour, 1, now)
  claim place.hour == now.hour or frees(old state, state, place.pupil, now.hour, 0, now)
  claim every name: Name {
    if can_wait(old state, name, place.hour, now) { can_wait(state, name, place.hour, now) }
  }

  state.remove_place(place.pupil, place.at)
  prove every hour: Int { changes_alike(old state, state, place.pupil, hour) } by {
    total_follows_pupil(old state, state, place.pupil, hour)
  }
}

// ## Spare places

// The school's places that aren't booked, in each hour from the current one on.
fn spare_room(state: State, now: Slot) -> List<Int> {
  claim is_spare_room(state, result, now)

  var spare = room_of(state, now).map(pieces => Int(pieces))
  for done, name in state.pupils.all().keys() {
    invariant every ahead in 0..horizon {
      spare[ahead]
        == room_in(state, now.hour + ahead, now) - state.pupils.entries()[..done]
          .sum(entry => pieces_in(booked_for(state, entry.0), now.hour + ahead))
    }

    for ahead, pieces in booked_by_hour(state, name, now) { spare[ahead] -= pieces }
  }

  spare
}

// The same for a pupil's line.
fn spare_speed(state: State, name: Name, now: Slot) -> List<Int> {
  claim result.size == horizon
  claim every ahead in 0..horizon {
    result[ahead] == spare_speed_in(state, name, now.hour + ahead, now)
  }

  pupil = state.pupils.get(name) else panic("only a pupil has a line")
  (limits, booked) = (limits_of(state, name, pupil, now), booked_by_hour(state, name, now))
  List.filled_by(horizon, ahead => limits[ahead] - booked[ahead])
}

fn booked_by_hour(state: State, pupil: Name, now: Slot) -> List<Size> {
  claim result.size == horizon
  claim every ahead in 0..horizon {
    result[ahead] == pieces_in(booked_for(state, pupil), now.hour + ahead)
  }

  state.schedules.read(pupil, schedule => by_hour(schedule.appointments, now)) else by_hour([], now)
}

// ## For claims

spec fn are_enrolled(state: State, names: [Name]) -> Bool {
  every name in names { state.pupils.row(name) is not none }
}

spec fn is_hopeless_place(state: State, place: HopelessPlace) -> Bool {
  booked_for(state, place.pupil).get(place.at) is some(booked)
    and booked.hour == place.hour
    and booked.is_hopeless
}

spec fn is_spare_room(state: State, room: [Int], now: Slot) -> Bool {
  room.size == horizon
    and every ahead in 0..horizon { room[ahead] == spare_room_in(state, now.hour + ahead, now) }
}

// The hour has so many more spare places on the school's line and the pupil's, and on no other.
spec fn frees(before: State, after: State, pupil: Name, hour: Int, places: Int, now: Slot) -> Bool {
  spare_room_in(after, hour, now) == spare_room_in(before, hour, now) + places
    and every name: Name {
      spare_speed_in(after, name, hour, now)
        == spare_speed_in(before, name, hour, now) + if name == pupil { places } else { 0 }
    }
}

spec fn frees_one_of(before: State, after: State, names: [Name], now: Slot) -> Bool {
  any name in names { frees(before, after, name, now.hour, 1, now) }
}

// The school's bookings in the hour have changed by as much as this pupil's.
spec fn changes_alike(before: State, after: State, pupil: Name, hour: Int) -> Bool {
  booked_in(after, hour) - booked_in(before, hour)
    == pieces_in(booked_for(after, pupil), hour) - pieces_in(booked_for(before, pupil), hour)
}

proof fn total_follows_pupil(before: State, after: State, pupil: Name, hour: Int) {
  require identical(after.pupils, before.pupils), before.pupils.row(pupil) is not none
  require after.schedules.differs_only_at(before.schedules, pupil)
  claim changes_alike(before, after, pupil, hour)

  pupils = before.pupils.entries()
  if pupils.find_where(entry => entry.0 == pupil) is some(at) {
    sum_differs_at(
      pupils,
      at,
      entry => pieces_in(booked_for(after, entry.0), hour),
      entry => pieces_in(booked_for(before, entry.0), hour),
    )
  }
}
