// Finds a place in the current hour for a piece that the plan doesn't have, without costing anyone
// a piece that it does have.
import ./hours { horizon, Slot }
import ./planning { by_hour, limits_of, room_of }
import ./pupils { Device }
import ./state { State }
import ./values { Name }

// Returns whether the school's line and the pupil's now both have a place that isn't booked.
pub fn make_spare(edit state: State, device: Device, now: Slot) -> Bool {
  (room, own) = (spare_room(state, now), spare_speed(state, device.name, now)[0])
  if room[0] > 0 and own > 0 { return true }
  if room[0] < 0 or own < 0 { return false }  // A change has raced with this request.
  if put_off_one(edit state, device.name, room, now) { return true }
  if own == 0 { return false }

  for name in state.pupils.all().keys() {
    if put_off_one(edit state, name, room, now) { return true }
  }

  false
}

// Moves one of a pupil's pieces out of this hour, if a later one has room for it. Their last
// appointment in the hour is the one that can wait the longest.
fn put_off_one(edit state: State, pupil: Name, room: [Int], now: Slot) -> Bool {
  appointments = state.appointments(pupil)
  last = appointments.find_last_where(each => each.hour == now.hour) else return false
  lesson = state.lessons.get(appointments[last].lesson) else return false
  speed = spare_speed(state, pupil, now)
  for ahead in 1..min(lesson.due - now.hour, horizon) {
    if room[ahead] > 0 and speed[ahead] > 0 {
      state.move_place(pupil, last, now.hour + ahead)
      return true
    }
  }

  false
}

// The school's places that aren't booked, in each hour from the current one on.
fn spare_room(state: State, now: Slot) -> List<Int> {
  var spare = room_of(state, now).map(pieces => Int(pieces))
  for name in state.pupils.all().keys() {
    for at, pieces in booked_by_hour(state, name, now) { spare[at] -= pieces }
  }

  spare
}

// The same for a pupil's line.
fn spare_speed(state: State, name: Name, now: Slot) -> List<Int> {
  pupil = state.pupils.get(name) else panic("only a pupil has a line")
  var limits = match pupil.call {
    some(call) => limits_of(call, state.cuts(pupil.town), now)
    none => List.filled(horizon, Size(0))
  }

  limits[0] = state.line(name).meter.left(limits[0], now)
  booked = booked_by_hour(state, name, now)
  List.filled_by(horizon, ahead => limits[ahead] - booked[ahead])
}

fn booked_by_hour(state: State, pupil: Name, now: Slot) -> List<Size> {
  state.schedules.read(pupil, schedule => by_hour(schedule.appointments, now)) else by_hour([], now)
}
