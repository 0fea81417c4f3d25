// Finds a place in the current hour for a piece that the plan doesn't have, without costing anyone
// a piece that it does have.
import ./hours { horizon, Slot }
import ./planning { by_hour, limits_of, room_of }
import ./pupils { Device }
import ./state { State }
import ./values { Name }

// Whether the school's line and the pupil's both have a place now that isn't booked.
pub fn has_spare(state: State, device: Device, now: Slot) -> Bool {
  call = device.pupil.call else return false
  speed = limits_of(call, state.cuts(device.pupil.town), now)[0]
  booked_by_hour(state, device.name, now)[0] < state.line(device.name).meter.left(speed, now)
    and spare_room(state, now)[0] > 0
}

// The school's places that aren't booked, in each hour from the current one on.
fn spare_room(state: State, now: Slot) -> List<Int> {
  var spare = room_of(state, now).map(pieces => Int(pieces))
  for name in state.pupils.all().keys() {
    for at, pieces in booked_by_hour(state, name, now) { spare[at] -= pieces }
  }

  spare
}

fn booked_by_hour(state: State, pupil: Name, now: Slot) -> List<Size> {
  state.schedules.read(pupil, schedule => by_hour(schedule.appointments, now)) else by_hour([], now)
}
