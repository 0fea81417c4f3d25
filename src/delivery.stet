// Sends pieces during appointments, and records those that devices confirm. A lesson's pieces go in
// order, one at a time, so a pupil's progress is just a count.
import sha256
import ./hours { Hour, Slot }
import ./planning
import ./pupils { Device }
import ./rejection { Rejection }
import ./state { InFlight, Line, Schedule, State }
import ./values { Digest, Name }

pub type Delivery =
  | piece(lesson: Name, index: Size, digest: Digest, bytes: List<u8>)
  | wait(until: Hour?)

// Sends a piece if the plan as it stands has one for now, so that a download doesn't pause whenever
// someone else calls. A piece uses up its place when it's sent, whether or not it arrives.
pub fn send_if_booked(edit state: State, device: Device, now: Slot) -> Delivery? {
  // A device that asks without confirming has lost the last piece, which needs a new place.
  if state.forget_in_flight(device.name) {
    state.ask_for_new_plan()
    return none
  }

  var appointments = state.appointments(device.name)
  first = try appointments.first()
  if state.planned_slot != now or first.hour != now.hour { return none }
  if not may_send(state, device, first.lesson, now.hour) {
    state.ask_for_new_plan()
    return none
  }

  delivery = send(edit state, device, first.lesson, now)
  if first.pieces == 1 { _ = appointments.remove(0) } else { appointments[0].pieces -= 1 }
  state.schedules.put(device.name, Schedule { appointments })
  delivery
}

// Sends a piece, or says when to call. The plan has to be from this slot.
pub fn next_piece(edit state: State, device: Device, now: Slot) -> Delivery {
  revision = state.revision
  if send_if_booked(edit state, device, now) is some(piece) { return piece }

  // Another request may have changed this pupil's facts since the plan was made.
  if state.revision != revision {
    planning.replan(edit state, now)
    if send_if_booked(edit state, device, now) is some(piece) { return piece }
  }

  next = state.appointments(device.name).first()?.hour
  if next == now.hour { panic("a new plan booked a piece that may not be sent") }
  :wait(next)
}

fn may_send(state: State, device: Device, name: Name, hour: Hour) -> Bool {
  call = device.pupil.call else return false
  lesson = state.lessons.get(name) else return false
  call.lessons.has(name)
    and lesson.status is :ready
    and hour < lesson.due
    and state.confirmed(device.name, name) < lesson.piece_count()
    and call.online.has(hour)
    and not state.cuts(device.pupil.town).has(hour)
    and state.line(device.name).meter.sent_in(hour) < call.speed
    and state.meter(hour).sent_in(hour) < state.capacity(hour)
}

fn send(edit state: State, device: Device, lesson: Name, now: Slot) -> Delivery {
  index = state.confirmed(device.name, lesson)
  piece = state.pieces.get((lesson, index)) else panic("a ready lesson has every piece")
  digest = state.piece_digests.get((lesson, index)) else panic("every piece has a digest")
  if sha256.sha256(piece.bytes) != digest { panic("a stored piece has changed since its upload") }

  state.sent.put(now.hour, state.meter(now.hour).plus_one(now))
  state.lines.put(device.name, Line {
    meter: state.line(device.name).meter.plus_one(now),
    in_flight: InFlight { lesson, since: now },
  })

  :piece(lesson, index, digest, piece.bytes)
}

// Returns how many of the lesson's pieces are now confirmed. This needs no appointment, and is safe
// to repeat, so a device that lost power after saving a piece can confirm it when it's back.
pub fn confirm(edit state: State, device: Device, name: Name, index: Size, digest: Digest) -> Size {
  if state.lessons.get(name)?.status is not some(:ready) { fail Rejection.missing }
  expected = state.piece_digests.get((name, index)) else fail Rejection.bad
  if digest != expected { fail Rejection.damaged }
  confirmed = state.confirmed(device.name, name)
  if index < confirmed { return confirmed }
  if index > confirmed { fail Rejection.order }

  state.progress.put((device.name, name), confirmed + 1)
  if state.line(device.name).is_carrying(name) {
    _ = state.forget_in_flight(device.name)
  } else {
    state.ask_for_new_plan()  // The plan had given this piece another place.
  }

  confirmed + 1
}
