// Every change to the stored appointments. No other module can write them.
part of state

// This is the only way to book more pieces, or to mark the plan as up to date.
pub fn State.save_plan(edit self, timetable: [List<Appointment>], now: Slot) {
  proved require is_sound(self, timetable, now), finishes_if_any_can(self, timetable, now)
  proved require marks_hopeless(self, timetable, now), moves_least(self, timetable, now)
  claim stored_timetable(self) == timetable
  claim @planned_slot == now and @planned_revision == @revision

  names = @pupils.all().keys()
  for at, name in names {
    invariant every done in 0..at {
      (@schedules.row(names[done])?.appointments else []) == timetable[done]
    }

    if timetable[at] != @appointments(name) {
      @schedules.put(name, Schedule { appointments: timetable[at] })
    }
  }

  @planned_slot = now
  @planned_revision = @revision
}

pub fn State.remove_schedule(edit self, pupil: Name) { @schedules.remove(pupil) }

// Takes one piece off the pupil's appointment at this position.
pub fn State.remove_place(edit self, pupil: Name, at: Size) {
  var appointments = @appointments(pupil)
  take_piece(edit appointments, at)
  @schedules.put(pupil, Schedule { appointments })
}

fn take_piece(edit appointments: List<Appointment>, at: Size) {
  require at < appointments.size
  claim has_one_more(
    old appointments,
    appointments,
    (old appointments)[at].lesson,
    (old appointments)[at].hour,
  )

  if appointments[at].pieces == 1 {
    _ = appointments.remove(at)
  } else {
    appointments[at].pieces -= 1
  }
}

// ## How a pupil's pieces slip for AGAIN

// Trades one of the pupil's places in this hour for one in a later hour. Their pieces keep their
// order, so each hour passes on its last that isn't hopeless, and takes one from the hour before.
pub fn State.move_place(edit self, pupil: Name, to: Hour, now: Slot) {
  proved require has_spare(self, pupil, to, now), can_wait(self, pupil, to, now)
  claim @schedules.differs_only_at((old self).schedules, pupil)
  claim every name: Name {
    pieces_of(booked_for(self, pupil), name) == pieces_of(booked_for(old self, pupil), name)
  }

  claim every hour: Int {
    pieces_in(booked_for(self, pupil), hour)
      == pieces_in(booked_for(old self, pupil), hour)
        + (if hour == to { 1 } else { 0 })
        - (if hour == now.hour { 1 } else { 0 })
  }

  claim adds_none_late(self, booked_for(old self, pupil), booked_for(self, pupil))

  var appointments = @appointments(pupil)
  spec before = appointments
  at = last_hopeful_in(appointments, now.hour) else panic("the pupil has a piece that can wait")
  var lesson = copy appointments[at].lesson
  take_piece(edit appointments, at)
  for hour in now.hour + 1..to {
    invariant has_one_more(before, appointments, lesson, now.hour) and is_coming(self, lesson, to)
    invariant adds_none_late(self, before, appointments)

    last = last_hopeful_in(appointments, hour) else continue
    passed_on = appointments[last].lesson
    if not is_coming(self, passed_on, to) { continue }  // Its deadline has changed since the plan.
    take_piece(edit appointments, last)
    add_piece(edit appointments, lesson, hour)
    lesson = passed_on
  }

  add_piece(edit appointments, lesson, to)
  @schedules.put(pupil, Schedule { appointments })
}

// Of the hour's appointments that aren't hopeless, this is the one that can wait the longest.
pub fn last_hopeful_in(appointments: [Appointment], hour: Hour) -> Size? {
  appointments.find_last_where(each => each.hour == hour and not each.is_hopeless)
}

// The piece goes first in its hour, since it's from an earlier one and isn't hopeless.
fn add_piece(edit appointments: List<Appointment>, lesson: Name, hour: Hour) {
  claim has_one_more(appointments, old appointments, lesson, hour)

  at = appointments.find_where(each => each.hour >= hour) else appointments.size
  if appointments.get(at) is some(next) and next.hour == hour and next.lesson == lesson {
    appointments[at].pieces += 1
  } else {
    appointments.insert(at, Appointment { hour, lesson, pieces: 1 })
  }
}

// ## For claims

// The pupil has a piece to put off from this hour, and the later hour `to` is in time for it.
pub spec fn can_wait(state: State, pupil: Name, to: Int, now: Slot) -> Bool {
  booked = booked_for(state, pupil)
  booked.find_last_where(each => each.hour == now.hour and not each.is_hopeless) is some(at)
    and state.lessons.row(booked[at].lesson) is some(lesson)
    and now.hour < to < lesson.due
}

spec fn has_one_more(more: [Appointment], fewer: [Appointment], lesson: Name, hour: Hour) -> Bool {
  (every name: Name {
    pieces_of(more, name) == pieces_of(fewer, name) + if name == lesson { 1 } else { 0 }
  })
    and (every other: Int {
      pieces_in(more, other) == pieces_in(fewer, other) + if other == hour { 1 } else { 0 }
    })
}

// Any calling time that a lesson didn't already have is before it's due.
spec fn adds_none_late(state: State, before: [Appointment], after: [Appointment]) -> Bool {
  every each in after {
    (state.lessons.row(each.lesson) is some(lesson) and each.hour < lesson.due)
      or any was in before { was.lesson == each.lesson and was.hour == each.hour }
  }
}
