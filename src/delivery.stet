// Sends pieces during appointments, and records those that devices confirm. A lesson's pieces go in
// order, one at a time, so a pupil's progress is just a count.
import sha256
import ./hours { Hour, Slot }
import ./planning
import ./pupils { Device }
import ./rejection { Rejection }
import ./state { InFlight, Line, Schedule, State }
import ./values { Digest, Name }

pub type Delivery =
  | piece(lesson: Name, index: Size, digest: Digest, bytes: List<u8>)
  | wait(until: Hour?)

// The plan has to be from this slot. A piece uses up its place in the hour when it's sent, whether
// or not it arrives.
pub fn next_piece(edit state: State, device: Device, now: Slot) -> Delivery {
  // A device that asks without confirming has lost the last piece, which needs a new place.
  if state.forget_in_flight(device.name) {
    state.ask_for_new_plan()
    planning.replan(edit state, now)
  }

  // Another request may have changed the facts since this one's plan was made.
  if state.appointments(device.name).first() is some(first)
      and first.hour == now.hour
      and not may_send(state, device, first.lesson, now.hour) {
    planning.replan(edit state, now)
  }

  var appointments = state.appointments(device.name)
  first = appointments.first() else return :wait(none)
  if first.hour != now.hour { return :wait(first.hour) }

  delivery = send(edit state, device, first.lesson, now)
  if first.pieces == 1 { _ = appointments.remove(0) } else { appointments[0].pieces -= 1 }
  state.schedules.put(device.name, Schedule { appointments })
  delivery
}

fn may_send(state: State, device: Device, name: Name, hour: Hour) -> Bool {
  call = device.pupil.call else return false
  lesson = state.lessons.get(name) else return false
  call.lessons.has(name)
    and lesson.status is :ready
    and hour < lesson.due
    and state.confirmed(device.name, name) < lesson.piece_count()
    and call.online.has(hour)
    and not state.cuts(device.pupil.town).has(hour)
    and state.line(device.name).sent_in(hour) < call.speed
    and state.sent_in(hour) < state.capacity(hour)
}

fn send(edit state: State, device: Device, lesson: Name, now: Slot) -> Delivery {
  if not may_send(state, device, lesson, now.hour) {
    panic("a new plan books only what may be sent")
  }

  index = state.confirmed(device.name, lesson)
  piece = state.pieces.get((lesson, index)) else panic("a ready lesson has every piece")
  digest = state.piece_digests.get((lesson, index)) else panic("every piece has a digest")
  if sha256.sha256(piece.bytes) != digest { panic("a stored piece has changed since its upload") }

  state.sent.put(now.hour, state.sent_in(now.hour) + 1)
  state.lines.put(device.name, Line {
    hour: now.hour,
    sent: state.line(device.name).sent_in(now.hour) + 1,
    in_flight: InFlight { lesson, since: now },
  })

  :piece(lesson, index, digest, piece.bytes)
}

// Returns how many of the lesson's pieces are now confirmed. This needs no appointment, and is safe
// to repeat, so a device that lost power after saving a piece can confirm it when it's back.
pub fn confirm(edit state: State, device: Device, name: Name, index: Size, digest: Digest) -> Size {
  if state.lessons.get(name)?.status is not some(:ready) { fail Rejection.missing }
  expected = state.piece_digests.get((name, index)) else fail Rejection.bad
  if digest != expected { fail Rejection.damaged }
  confirmed = state.confirmed(device.name, name)
  if index < confirmed { return confirmed }
  if index > confirmed { fail Rejection.order }

  state.progress.put((device.name, name), confirmed + 1)
  if state.line(device.name).is_carrying(name) {
    _ = state.forget_in_flight(device.name)
  } else {
    state.ask_for_new_plan()  // The plan had given this piece another place.
  }

  confirmed + 1
}
