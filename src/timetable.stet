// The words that the claims use for appointments, and the rules of NOTES.md that are about them. A
// timetable has a list of appointments for each pupil, in the order of their names.
import ./hours { horizon, Hour, Slot }
import ./state { Appointment, Pupil, State }
import ./terms {
  capacity_in, has_power, is_in_time, pupil_meter, school_meter, speed_of, unconfirmed,
}
import ./values { Name }

// ## Sound timetables (rules 2 and 3)

// No appointment is at a time that the pupil can't use, and no hour is overbooked.
pub spec fn is_sound(state: State, timetable: [List<Appointment>], now: Slot) -> Bool {
  pupils = state.pupils.entries()
  timetable.size == pupils.size
    and (every at in 0..pupils.size {
      suits_pupil(state, pupils[at].0, pupils[at].1, timetable[at], now)
    })
    and (every ahead in 0..horizon {
      timetable.sum(appointments => pieces_in(appointments, now.hour + ahead))
        <= room_in(state, now.hour + ahead, now)
    })
}

pub spec fn suits_pupil(
  state: State,
  name: Name,
  pupil: Pupil,
  appointments: [Appointment],
  now: Slot,
) -> Bool {
  (every each in appointments {
    now.hour <= each.hour < now.hour + horizon
      and has_power(state, pupil, each.hour)
      and is_in_time(state, pupil, each.lesson, each.hour)
      and each.pieces > 0
      and pieces_of(appointments, each.lesson) <= still_to_send(state, name, each.lesson)
  })
    and (every ahead in 0..horizon {
      pieces_in(appointments, now.hour + ahead)
        <= limit_in(state, name, pupil, now.hour + ahead, now)
    })
}

// ## Finishing on time (rules 1 and 9)

// Every pupil is booked the rest of each lesson that they need, if it's ready and not yet due.
pub spec fn finishes_all(state: State, timetable: [List<Appointment>], now: Slot) -> Bool {
  pupils = state.pupils.entries()
  timetable.size == pupils.size and every at in 0..pupils.size {
    finishes_pupil(state, pupils[at].0, pupils[at].1, timetable[at], now)
  }
}

pub spec fn finishes_pupil(
  state: State,
  name: Name,
  pupil: Pupil,
  appointments: [Appointment],
  now: Slot,
) -> Bool {
  every lesson: Name {
    if is_in_time(state, pupil, lesson, now.hour) and still_to_send(state, name, lesson) > 0 {
      pieces_of(appointments, lesson) == still_to_send(state, name, lesson)
    }
  }
}

// If any sound timetable finishes every download, this one does.
pub spec fn finishes_if_any_can(state: State, timetable: [List<Appointment>], now: Slot) -> Bool {
  every rival: List<List<Appointment>> {
    if is_sound(state, rival, now) and finishes_all(state, rival, now) {
      finishes_all(state, timetable, now)
    }
  }
}

// ## Moving the least (rule 10)

// No sound timetable that gives each download the same share moves fewer pieces than this one.
pub spec fn moves_least(state: State, timetable: [List<Appointment>], now: Slot) -> Bool {
  every rival: List<List<Appointment>> {
    if is_sound(state, rival, now) and gives_same_shares(timetable, rival) {
      pieces_moved(state, timetable, now) <= pieces_moved(state, rival, now)
    }
  }
}

pub spec fn gives_same_shares(timetable: [List<Appointment>], rival: [List<Appointment>]) -> Bool {
  rival.size == timetable.size and every at in 0..timetable.size {
    every lesson: Name {
      pieces_of(rival[at], lesson) == pieces_of(timetable[at], lesson)
    }
  }
}

// The pieces beyond those that the stored timetable has left, for each pupil and hour.
pub spec fn pieces_moved(state: State, timetable: [List<Appointment>], now: Slot) -> Int {
  range_list(0, timetable.size).sum(at => {
    pieces_beyond(timetable.get(at) else [], stored_timetable(state).get(at) else [], now)
  })
}

pub spec fn pieces_beyond(new: [Appointment], last: [Appointment], now: Slot) -> Int {
  range_list(0, horizon)
    .sum(ahead => max(pieces_in(new, now.hour + ahead) - pieces_in(last, now.hour + ahead), 0))
}

// ## Hopeless downloads (rule 8)

// The download couldn't be finished even as the school's only one.
pub spec fn is_hopeless(state: State, name: Name, pupil: Pupil, lesson: Name, now: Slot) -> Bool {
  hours = ((state.lessons.row(lesson)?.due else 0) - now.hour).clamp(0, horizon)
  most_alone = range_list(0, hours).sum(ahead => {
    min(limit_in(state, name, pupil, now.hour + ahead, now), room_in(state, now.hour + ahead, now))
  })

  most_alone < still_to_send(state, name, lesson)
}

// An appointment is marked as hopeless exactly if its download is.
pub spec fn marks_hopeless(state: State, timetable: [List<Appointment>], now: Slot) -> Bool {
  pupils = state.pupils.entries()
  timetable.size == pupils.size and every at in 0..pupils.size {
    every each in timetable[at] {
      each.is_hopeless == is_hopeless(state, pupils[at].0, pupils[at].1, each.lesson, now)
    }
  }
}

// ## Counting pieces and places

pub spec fn pieces_in(appointments: [Appointment], hour: Int) -> Int {
  appointments.sum(each => if each.hour == hour { each.pieces } else { 0 })
}

pub spec fn pieces_of(appointments: [Appointment], lesson: Name) -> Int {
  appointments.sum(each => if each.lesson == lesson { each.pieces } else { 0 })
}

// The most that the pupil's line can still carry in an hour.
pub spec fn limit_in(state: State, name: Name, pupil: Pupil, hour: Int, now: Slot) -> Int {
  speed = if has_power(state, pupil, hour) { speed_of(pupil) } else { 0 }
  if hour == now.hour { pupil_meter(state, name).allowance(speed, now) } else { speed }
}

// The most that the school's line can still carry in an hour.
pub spec fn room_in(state: State, hour: Int, now: Slot) -> Int {
  real_hour = Hour.of(hour) else return 0
  capacity = capacity_in(state, real_hour)
  if hour == now.hour { school_meter(state, now.hour).allowance(capacity, now) } else { capacity }
}

// A piece that's on its way needs no other place.
pub spec fn still_to_send(state: State, pupil: Name, lesson: Name) -> Int {
  is_on_its_way = state.lines.row(pupil)?.in_flight is some(piece) and piece.lesson == lesson
  unconfirmed(state, pupil, lesson) - if is_on_its_way { 1 } else { 0 }
}

pub spec fn booked_for(state: State, pupil: Name) -> [Appointment] {
  state.schedules.row(pupil)?.appointments else []
}

// The timetable that PLAN shows and GET follows.
pub spec fn stored_timetable(state: State) -> [List<Appointment>] {
  state.pupils.entries().map(entry => state.schedules.row(entry.0)?.appointments else [])
}

// What all the pupils together have booked in an hour.
pub spec fn booked_in(state: State, hour: Int) -> Int {
  claim result >= 0

  state.pupils.entries().sum(entry => pieces_in(booked_for(state, entry.0), hour))
}

// The school's places in an hour that aren't booked. It's negative if the hour is overbooked.
pub spec fn spare_room_in(state: State, hour: Int, now: Slot) -> Int {
  room_in(state, hour, now) - booked_in(state, hour)
}

// The same for a pupil's line, which has no places while they have no power.
pub spec fn spare_speed_in(state: State, name: Name, hour: Int, now: Slot) -> Int {
  pupil = state.pupils.row(name) else return 0
  limit_in(state, name, pupil, hour, now) - pieces_in(booked_for(state, name), hour)
}

pub spec fn has_spare(state: State, pupil: Name, hour: Int, now: Slot) -> Bool {
  spare_room_in(state, hour, now) > 0 and spare_speed_in(state, pupil, hour, now) > 0
}

// ## What AGAIN may cost (rules 3 and 8)

// Every download has as many pieces booked as it had, and no line has become overbooked.
pub spec fn costs_nobody(before: State, after: State, now: Slot) -> Bool {
  overbooks_nothing(before, after, now)
    and every name: Name, lesson: Name { pieces_lost(before, after, name, lesson) == 0 }
}

// The same, except that one download may have lost one piece, if its plan marked it as hopeless.
pub spec fn costs_only_hopeless(before: State, after: State, now: Slot) -> Bool {
  overbooks_nothing(before, after, now) and every name: Name, lesson: Name {
    if pieces_lost(before, after, name, lesson) != 0 {
      pieces_lost(before, after, name, lesson) == 1
        and (any each in booked_for(before, name) { each.lesson == lesson and each.is_hopeless })
        and (every other: Name, other_lesson: Name {
          (other == name and other_lesson == lesson)
            or pieces_lost(before, after, other, other_lesson) == 0
        })
    }
  }
}

spec fn pieces_lost(before: State, after: State, pupil: Name, lesson: Name) -> Int {
  pieces_of(booked_for(before, pupil), lesson) - pieces_of(booked_for(after, pupil), lesson)
}

spec fn overbooks_nothing(before: State, after: State, now: Slot) -> Bool {
  (every hour: Int {
    spare_room_in(after, hour, now) >= min(spare_room_in(before, hour, now), 0)
  })
    and (every name: Name, hour: Int {
      spare_speed_in(after, name, hour, now) >= min(spare_speed_in(before, name, hour, now), 0)
    })
}
