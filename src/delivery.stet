// Sends pieces during appointments, and records those that devices confirm. A lesson's pieces go in
// order, one at a time, so a pupil's progress is just a count.
import sha256
import ./hours { Hour, Slot }
import ./meter { Meter }
import ./places
import ./pupils { Device }
import ./rejection { Rejection }
import ./state { InFlight, Line, State }
import ./terms {
  can_carry, capacity_in, confirmed_by, has_power, is_in_time, keeps_meters, pupil_meter,
  school_meter, speed_of, unconfirmed,
}
import ./timetable { booked_for, costs_only_hopeless, has_spare, pieces_in, pieces_of }
import ./values { Digest, Name }

pub type Delivery =
  | piece(lesson: Name, index: Size, digest: Digest, bytes: List<u8>)
  | wait(until: Hour?)

pub type Attempt =
  | answered(Delivery)
  | unconfirmed  // The last piece has to be confirmed or given up first.
  | outdated     // A change since the plan has ruled out the booking.

// Sends a piece if the plan as it stands has one for now, so that a download doesn't pause whenever
// someone else calls. A piece uses up its place when it's sent, whether or not it arrives.
pub fn send_if_booked(edit state: State, device: Device, now: Slot) -> Delivery? {
  claim is_accounted_for(old state, state, device, result else :wait(none), now)
  claim result is not some(:wait(_))
  claim if result is none { identical(state, old state) }

  // A booking is honored, unless a change since its plan has ruled it out.
  claim (result is not none) == is_due_a_piece(old state, device, now)

  // The piece comes off the pupil's appointments for this hour.
  claim if result is some(:piece(lesson, _, _, _)) {
    (was, left) = (booked_for(old state, device.name), booked_for(state, device.name))
    pieces_of(left, lesson) == pieces_of(was, lesson) - 1
      and pieces_in(left, now.hour) == pieces_in(was, now.hour) - 1
  }

  if state.line(device.name).in_flight is not none { return none }
  appointments = state.appointments(device.name)
  first = try appointments.first()
  if state.planned_slot != now or first.hour != now.hour { return none }
  if not may_send(state, device, first.lesson, now.hour) { return none }

  state.remove_place(device.name, 0)
  send(edit state, device, first.lesson, now)
}

// Sends a piece, or says when to call. The plan has to be from this slot.
pub fn next_piece(edit state: State, device: Device, now: Slot) -> Attempt {
  claim match result {
    :answered(delivery) => is_accounted_for(old state, state, device, delivery, now)
    else => identical(state, old state)
  }

  claim (result is :answered(:piece(..))) == is_due_a_piece(old state, device, now)
  claim if result is :answered(:wait(until)) {
    until == booked_for(state, device.name).first()?.hour and until != now.hour
  }

  if send_if_booked(edit state, device, now) is some(piece) { return :answered(piece) }
  if state.line(device.name).in_flight is not none { return :unconfirmed }
  next = state.appointments(device.name).first()?.hour
  if next != now.hour { return :answered(:wait(next)) }
  if state.planned_revision == state.revision {
    panic("an up-to-date plan booked a piece that may not be sent")
  }

  :outdated
}

// A device that asks without confirming has lost the last piece, which needs a new place.
pub fn give_up(edit state: State, device: Device) {
  if state.forget_in_flight(device.name) { state.ask_for_new_plan() }
}

fn may_send(state: State, device: Device, name: Name, hour: Hour) -> Bool {
  claim result == can_receive(state, device, name, hour)

  call = device.pupil.call else return false
  lesson = state.lessons.get(name) else return false
  (call.lessons.has(name) or lesson.is_assigned_to(device.pupil))
    and lesson.status is :ready
    and hour < lesson.due
    and state.confirmed(device.name, name) < lesson.piece_count()
    and call.online.has(hour)
    and not state.cuts(device.pupil.town).has(hour)
    and state.line(device.name).meter.sent_in(hour) < call.speed
    and state.meter(hour).sent_in(hour) < state.capacity(hour)
}

fn send(edit state: State, device: Device, lesson: Name, now: Slot) -> Delivery {
  proved require can_receive(state, device, lesson, now.hour)

  claim result is :piece(..) and is_accounted_for(old state, state, device, result, now)

  piece = stored_piece(state, lesson, state.confirmed(device.name, lesson))
  count_fetch(edit state, device, InFlight { lesson, since: now }, now)
  piece
}

// Sends a confirmed piece again, or returns none if this hour has no place for it. The plan has to
// be from this slot.
pub fn send_again(
  edit state: State,
  device: Device,
  lesson: Name,
  index: Size,
  now: Slot,
) -> Delivery? {
  claim succeeds == may_ask_again(old state, device, lesson, index, now)
  claim identical(state.progress, (old state).progress)
  claim costs_only_hopeless(old state, state, now)
  claim if succeeds and has_spare(old state, device.name, now.hour, now) { result is not none }
  claim if fails or result is none { identical(state, old state) }
  claim if succeeds and result is some(sent) { is_piece(old state, sent, lesson, index) }
  claim if succeeds and result is not none {
    can_carry(old state, device.name, now.hour)
      and is_counted(old state, state, device, now)
      and state.lines.row(device.name)?.in_flight == (old state).lines.row(device.name)?.in_flight
  }

  check_confirmed(state, device, lesson, index, now)
  if not places.make_spare(edit state, device, now) { return none }

  count_fetch(edit state, device, state.line(device.name).in_flight, now)
  stored_piece(state, lesson, index)
}

// Fails unless the pupil has confirmed this piece, and its lesson is still being served.
pub fn check_confirmed(state: State, device: Device, name: Name, index: Size, now: Slot) {
  lesson = state.lessons.get(name) else fail Rejection.missing
  if lesson.status is not :ready or lesson.due <= now.hour { fail Rejection.missing }
  if index >= lesson.piece_count() { fail Rejection.bad }
  if index >= state.confirmed(device.name, name) { fail Rejection.order }
}

fn stored_piece(state: State, lesson: Name, index: Size) -> Delivery {
  piece = state.pieces.get((lesson, index)) else panic("a ready lesson has every piece")
  digest = state.piece_digests.get((lesson, index)) else panic("every piece has a digest")
  if sha256.sha256(piece.bytes) != digest { panic("a stored piece has changed since its upload") }
  :piece(lesson, index, digest, piece.bytes)
}

// Counts a piece for the school and for the pupil, which clears their missed calling times.
fn count_fetch(edit state: State, device: Device, in_flight: InFlight?, now: Slot) {
  state.sent.put(now.hour, state.meter(now.hour).plus_one(now))
  meter = state.line(device.name).meter.plus_one(now)
  state.lines.put(device.name, Line { meter, in_flight })
}

// Returns how many of the lesson's pieces are now confirmed. This needs no appointment, and is safe
// to repeat, so a device that lost power after saving a piece can confirm it when it's back.
pub fn confirm(edit state: State, device: Device, name: Name, index: Size, digest: Digest) -> Size {
  claim succeeds
    == ((old state).lessons.row(name)?.status is some(:ready)
      and (old state).piece_digests.row((name, index)) == digest
      and index <= confirmed_by(old state, device.name, name))
  claim if succeeds {
    result == confirmed_by(state, device.name, name)
      and result == max(confirmed_by(old state, device.name, name), index + 1)
  }

  if state.lessons.get(name)?.status is not some(:ready) { fail Rejection.missing }
  expected = state.piece_digests.get((name, index)) else fail Rejection.bad
  if digest != expected { fail Rejection.damaged }
  confirmed = state.confirmed(device.name, name)
  if index < confirmed { return confirmed }
  if index > confirmed { fail Rejection.order }

  state.progress.put((device.name, name), confirmed + 1)
  if state.line(device.name).is_carrying(name) {
    _ = state.forget_in_flight(device.name)
  } else {
    state.ask_for_new_plan()  // The plan had given this piece another place.
  }

  confirmed + 1
}

// ## When a piece may be sent

spec fn can_receive(state: State, device: Device, lesson: Name, hour: Hour) -> Bool {
  has_power(state, device.pupil, hour)
    and is_in_time(state, device.pupil, lesson, hour)
    and unconfirmed(state, device.name, lesson) > 0
    and pupil_meter(state, device.name).count_for(hour) < speed_of(device.pupil)
    and school_meter(state, hour).count_for(hour) < capacity_in(state, hour)
}

spec fn is_due_a_piece(state: State, device: Device, now: Slot) -> Bool {
  state.planned_slot == now
    and state.lines.row(device.name)?.in_flight is none
    and state.schedules.row(device.name)?.appointments.first() is some(first)
    and first.hour == now.hour
    and can_receive(state, device, first.lesson, now.hour)
}

// A piece is one that the pupil may be sent, is their next, and has the hash that was recorded when
// it was uploaded. It's counted once for the school and once for them. A wait counts for nothing.
spec fn is_accounted_for(
  before: State,
  after: State,
  device: Device,
  delivery: Delivery,
  now: Slot,
) -> Bool {
  match delivery {
    :piece(lesson, index, digest, bytes) => can_receive(before, device, lesson, now.hour)
      and index == confirmed_by(before, device.name, lesson)
      and before.piece_digests.row((lesson, index)) == digest
      and sha256.sha256(bytes) == digest
      and is_counted(before, after, device, now)
      and after.lines.row(device.name)?.in_flight?.lesson == lesson
    :wait(_) => identical(after.sent, before.sent) and keeps_meters(before, after)
  }
}

// The pupil has confirmed this piece, of a lesson that's wholly uploaded and not yet due.
spec fn may_ask_again(state: State, device: Device, name: Name, index: Int, now: Slot) -> Bool {
  state.lessons.row(name) is some(lesson)
    and lesson.status is :ready
    and now.hour < lesson.due
    and index * 65_536 < lesson.size
    and index < confirmed_by(state, device.name, name)
}

// The bytes have the hash on record for this piece, which is the only one that `confirm` accepts.
spec fn is_piece(state: State, delivery: Delivery, lesson: Name, index: Size) -> Bool {
  delivery is :piece(sent_lesson, sent_index, digest, bytes)
    and (sent_lesson, sent_index) == (lesson, index)
    and state.piece_digests.row((lesson, index)) == digest
    and sha256.sha256(bytes) == digest
}

spec fn is_counted(before: State, after: State, device: Device, now: Slot) -> Bool {
  after.sent.differs_only_at(before.sent, now.hour)
    and is_one_more(school_meter(before, now.hour), school_meter(after, now.hour), now)
    and is_one_more(pupil_meter(before, device.name), pupil_meter(after, device.name), now)
    and every other: Name {
      other == device.name or pupil_meter(after, other) == pupil_meter(before, other)
    }
}

spec fn is_one_more(before: Meter, after: Meter, now: Slot) -> Bool {
  after.count_for(now.hour) == before.count_for(now.hour) + 1 and every rate: Size {
    after.allowance(rate, now) == max(before.allowance(rate, now) - 1, 0)
  }
}
