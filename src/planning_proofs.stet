// Why what's proved of the solver's plan is also true of the timetable that's made from it.
part of planning

// ## What the problem says about the state

spec fn are_open_lessons(state: State, open_lessons: Map<Name, Lesson>, now: Slot) -> Bool {
  every name: Name {
    if state.lessons.row(name) is some(lesson)
        and lesson.status is :ready
        and lesson.due > now.hour {
      open_lessons.get(name) == lesson
    } else {
      not open_lessons.has(name)
    }
  }
}

spec fn is_download(
  state: State,
  pupil: Name,
  needed: [Name],
  open_lessons: Map<Name, Lesson>,
  download: Download,
) -> Bool {
  needed.has(download.lesson)
    and open_lessons.get(download.lesson)?.due == download.due
    and download.pieces == still_to_send(state, pupil, download.lesson)
    and download.pieces > 0
}

spec fn describes_school(state: State, problem: Problem, lessons: [List<Name>], now: Slot) -> Bool {
  pupils = state.pupils.entries()
  problem.room.size == horizon
    and problem.demands.size == pupils.size
    and lessons.size == pupils.size
    and (every ahead in 0..horizon { problem.room[ahead] == room_in(state, now.hour + ahead, now) })
    and (every at in 0..pupils.size {
      describes_pupil(state, pupils[at].0, pupils[at].1, problem.demands[at], lessons[at], now)
    })
}

spec fn describes_pupil(
  state: State,
  name: Name,
  pupil: Pupil,
  demand: Demand,
  lessons: [Name],
  now: Slot,
) -> Bool {
  opaque
  demand.limits.size == horizon
    and demand.needs.size == lessons.size
    and (every ahead in 0..horizon {
      demand.limits[ahead] == limit_in(state, name, pupil, now.hour + ahead, now)
    })
    and (every first in 0..lessons.size {
      every second in 0..first { lessons[first] != lessons[second] }
    })
    and (every at in 0..lessons.size {
      is_in_time(state, pupil, lessons[at], now.hour)
        and demand.needs[at].pieces > 0
        and demand.needs[at].pieces == still_to_send(state, name, lessons[at])
        and demand.needs[at].due == (state.lessons.row(lessons[at])?.due else 0) - now.hour
    })
    and (every lesson: Name {
      if is_in_time(state, pupil, lesson, now.hour) and still_to_send(state, name, lesson) > 0 {
        lessons.has(lesson)
      }
    })
}

// Each appointment is the booking at its position, with the hour and the lesson spelled out.
spec fn are_alike(
  bookings: [Booking],
  appointments: [Appointment],
  lessons: [Name],
  now: Slot,
) -> Bool {
  bookings.size == appointments.size and every at in 0..bookings.size {
    bookings[at].need < lessons.size
      and appointments[at].lesson == lessons[bookings[at].need]
      and appointments[at].hour == now.hour + bookings[at].hour
      and appointments[at].pieces == bookings[at].pieces
  }
}

// ## Alike lists have the same totals

proof fn school_totals_agree(
  plan: [List<Booking>],
  timetable: [List<Appointment>],
  lessons: [List<Name>],
  now: Slot,
  ahead: Int,
) {
  require plan.size == timetable.size, plan.size <= lessons.size
  require every at in 0..plan.size { are_alike(plan[at], timetable[at], lessons[at], now) }
  decreases plan.size
  claim timetable.sum(appointments => pieces_in(appointments, now.hour + ahead))
    == plan.sum(bookings => in_hour(bookings, ahead))

  if plan.size == 0 { return }
  last = plan.size - 1
  school_totals_agree(plan[..last], timetable[..last], lessons, now, ahead)
}

proof fn pupil_totals_agree(
  state: State,
  name: Name,
  pupil: Pupil,
  demand: Demand,
  lessons: [Name],
  bookings: [Booking],
  appointments: [Appointment],
  now: Slot,
) {
  require describes_pupil(state, name, pupil, demand, lessons, now)
  require are_alike(bookings, appointments, lessons, now)
  claim demand.needs.size == lessons.size
  claim every ahead in 0..horizon {
    pieces_in(appointments, now.hour + ahead) == in_hour(bookings, ahead)
  }

  claim every need in 0..lessons.size {
    pieces_of(appointments, lessons[need]) == for_need(bookings, need)
  }
}

// ## A valid plan makes a sound timetable

proof fn valid_is_sound(
  state: State,
  problem: Problem,
  lessons: [List<Name>],
  plan: [List<Booking>],
  timetable: [List<Appointment>],
  now: Slot,
) {
  require describes_school(state, problem, lessons, now), is_valid(problem, plan)
  require every bookings in plan {
    every booking in bookings { booking.pieces > 0 }
  }

  require timetable.size == plan.size
  require every at in 0..plan.size { are_alike(plan[at], timetable[at], lessons[at], now) }
  claim is_sound(state, timetable, now)

  pupils = state.pupils.entries()
  prove every at in 0..pupils.size {
    suits_pupil(state, pupils[at].0, pupils[at].1, timetable[at], now)
  } by {
    bookings_suit_pupil(
      state,
      pupils[at].0,
      pupils[at].1,
      problem.demands[at],
      lessons[at],
      plan[at],
      timetable[at],
      now,
    )
  }

  // No hour is overbooked, since its total is the plan's.
  prove every ahead in 0..horizon {
    timetable.sum(appointments => pieces_in(appointments, now.hour + ahead))
      <= room_in(state, now.hour + ahead, now)
  } by {
    // The plan's totals are the ones that were checked.
    school_totals_agree(plan, timetable, lessons, now, ahead)
  }
}

proof fn bookings_suit_pupil(
  state: State,
  name: Name,
  pupil: Pupil,
  demand: Demand,
  lessons: [Name],
  bookings: [Booking],
  appointments: [Appointment],
  now: Slot,
) {
  require describes_pupil(state, name, pupil, demand, lessons, now)
  require are_alike(bookings, appointments, lessons, now), suits(demand, bookings)
  require every booking in bookings { booking.pieces > 0 }
  claim suits_pupil(state, name, pupil, appointments, now)

  pupil_totals_agree(state, name, pupil, demand, lessons, bookings, appointments, now)
}

// ## The solver's hopeless needs are the hopeless downloads

spec fn are_marked(
  problem: Problem,
  demand: Demand,
  bookings: [Booking],
  appointments: [Appointment],
) -> Bool {
  bookings.size == appointments.size and every at in 0..bookings.size {
    bookings[at].need < demand.needs.size
      and appointments[at].is_hopeless
        == is_hopeless_need(problem, demand, demand.needs[bookings[at].need])
  }
}

proof fn marks_are_right(
  state: State,
  problem: Problem,
  lessons: [List<Name>],
  plan: [List<Booking>],
  timetable: [List<Appointment>],
  now: Slot,
) {
  require describes_school(state, problem, lessons, now)
  require timetable.size == plan.size, plan.size == lessons.size
  require every at in 0..plan.size { are_alike(plan[at], timetable[at], lessons[at], now) }
  require every at in 0..plan.size {
    are_marked(problem, problem.demands[at], plan[at], timetable[at])
  }

  claim marks_hopeless(state, timetable, now)

  pupils = state.pupils.entries()
  prove every at in 0..pupils.size {
    every each in timetable[at] {
      each.is_hopeless == is_hopeless(state, pupils[at].0, pupils[at].1, each.lesson, now)
    }
  } by {
    judgments_agree(
      state,
      pupils[at].0,
      pupils[at].1,
      problem,
      problem.demands[at],
      lessons[at],
      now,
    )
  }
}

proof fn judgments_agree(
  state: State,
  name: Name,
  pupil: Pupil,
  problem: Problem,
  demand: Demand,
  lessons: [Name],
  now: Slot,
) {
  require describes_pupil(state, name, pupil, demand, lessons, now), problem.room.size == horizon
  require every ahead in 0..horizon { problem.room[ahead] == room_in(state, now.hour + ahead, now) }
  claim demand.needs.size == lessons.size
  claim every at in 0..lessons.size {
    is_hopeless_need(problem, demand, demand.needs[at])
      == is_hopeless(state, name, pupil, lessons[at], now)
  }
}

// ## A rival timetable makes a rival plan

spec fn as_booking(appointment: Appointment, lessons: [Name], now: Slot) -> Booking {
  Booking {
    need: Size.of(lessons.find(appointment.lesson) else 0) else 0,
    hour: Size.of(appointment.hour - now.hour) else 0,
    pieces: appointment.pieces,
  }
}

spec fn as_bookings(appointments: [Appointment], lessons: [Name], now: Slot) -> [Booking] {
  claim result.size == appointments.size

  appointments.map(each => as_booking(each, lessons, now))
}

spec fn as_plan(
  timetable: [List<Appointment>],
  lessons: [List<Name>],
  now: Slot,
) -> [List<Booking>] {
  opaque

  claim result.size == timetable.size
  claim every at in 0..min(timetable.size, lessons.size) {
    result[at] == as_bookings(timetable[at], lessons[at], now)
  }

  range_list(0, timetable.size)
    .map(at => as_bookings(timetable.get(at) else [], lessons.get(at) else [], now))
}

proof fn appointments_suit_demand(
  state: State,
  name: Name,
  pupil: Pupil,
  demand: Demand,
  lessons: [Name],
  appointments: [Appointment],
  now: Slot,
) {
  require describes_pupil(state, name, pupil, demand, lessons, now)
  require suits_pupil(state, name, pupil, appointments, now)
  claim are_alike(as_bookings(appointments, lessons, now), appointments, lessons, now)
  claim suits(demand, as_bookings(appointments, lessons, now))
  claim if finishes_pupil(state, name, pupil, appointments, now) {
    has_all(demand, as_bookings(appointments, lessons, now))
  }

  claim demand.limits.size == horizon

  prove every each in appointments { lessons.has(each.lesson) }
}

proof fn rival_has_a_plan(
  state: State,
  problem: Problem,
  lessons: [List<Name>],
  rival: [List<Appointment>],
  now: Slot,
) {
  require describes_school(state, problem, lessons, now)
  require is_sound(state, rival, now)
  claim is_valid(problem, as_plan(rival, lessons, now))
  claim if finishes_all(state, rival, now) { is_complete(problem, as_plan(rival, lessons, now)) }
  claim every at in 0..rival.size {
    are_alike(as_plan(rival, lessons, now)[at], rival[at], lessons[at], now)
  }

  (pupils, plan) = (state.pupils.entries(), as_plan(rival, lessons, now))
  prove every at in 0..pupils.size {
    are_alike(plan[at], rival[at], lessons[at], now)
      and suits(problem.demands[at], plan[at])
      and (if finishes_pupil(state, pupils[at].0, pupils[at].1, rival[at], now) {
        has_all(problem.demands[at], plan[at])
      })
      and problem.demands[at].limits.size == horizon
  } by {
    appointments_suit_demand(
      state,
      pupils[at].0,
      pupils[at].1,
      problem.demands[at],
      lessons[at],
      rival[at],
      now,
    )
  }

  prove every ahead in 0..horizon {
    plan.sum(bookings => in_hour(bookings, ahead)) <= problem.room[ahead]
  } by {
    school_totals_agree(plan, rival, lessons, now, ahead)
  }
}

// ## A complete plan finishes every download

proof fn complete_finishes_all(
  state: State,
  problem: Problem,
  lessons: [List<Name>],
  plan: [List<Booking>],
  timetable: [List<Appointment>],
  now: Slot,
) {
  require describes_school(state, problem, lessons, now), is_complete(problem, plan)
  require timetable.size == plan.size
  require every at in 0..plan.size { are_alike(plan[at], timetable[at], lessons[at], now) }
  claim finishes_all(state, timetable, now)

  pupils = state.pupils.entries()
  prove every at in 0..pupils.size {
    finishes_pupil(state, pupils[at].0, pupils[at].1, timetable[at], now)
  } by {
    pupil_totals_agree(
      state,
      pupils[at].0,
      pupils[at].1,
      problem.demands[at],
      lessons[at],
      plan[at],
      timetable[at],
      now,
    )
  }
}

proof fn best_finishes_if_any_can(
  state: State,
  problem: Problem,
  lessons: [List<Name>],
  plan: [List<Booking>],
  timetable: [List<Appointment>],
  now: Slot,
) {
  require describes_school(state, problem, lessons, now), is_valid(problem, plan)
  require every other: List<List<Booking>> {
    if is_valid(problem, other) and is_complete(problem, other) { is_complete(problem, plan) }
  }

  require timetable.size == plan.size
  require every at in 0..plan.size { are_alike(plan[at], timetable[at], lessons[at], now) }
  claim finishes_if_any_can(state, timetable, now)

  prove every rival: List<List<Appointment>> {
    if is_sound(state, rival, now) and finishes_all(state, rival, now) {
      finishes_all(state, timetable, now)
    }
  } by {
    rival_has_a_plan(state, problem, lessons, rival, now)
    complete_finishes_all(state, problem, lessons, plan, timetable, now)
  }
}

// ## A timetable moves as many pieces as its plan

spec fn are_promises(state: State, promised: [List<Size>], now: Slot) -> Bool {
  stored = stored_timetable(state)
  promised.size == stored.size
    and every at in 0..stored.size { is_by_hour(promised[at], stored[at], now) }
}

spec fn is_by_hour(pieces: [Size], appointments: [Appointment], now: Slot) -> Bool {
  pieces.size == horizon
    and every ahead in 0..horizon { pieces[ahead] == pieces_in(appointments, now.hour + ahead) }
}

proof fn best_moves_least(
  state: State,
  problem: Problem,
  lessons: [List<Name>],
  promised: [List<Size>],
  plan: [List<Booking>],
  timetable: [List<Appointment>],
  now: Slot,
) {
  require describes_school(state, problem, lessons, now), are_promises(state, promised, now)
  require every other: List<List<Booking>> {
    if is_valid(problem, other) and has_same_shares(problem, plan, other) {
      moved(plan, promised) <= moved(other, promised)
    }
  }

  require timetable.size == plan.size, plan.size == lessons.size
  require every at in 0..plan.size { are_alike(plan[at], timetable[at], lessons[at], now) }
  claim moves_least(state, timetable, now)

  prove every rival: List<List<Appointment>> {
    if is_sound(state, rival, now) and gives_same_shares(timetable, rival) {
      pieces_moved(state, timetable, now) <= pieces_moved(state, rival, now)
    }
  } by {
    rival_has_a_plan(state, problem, lessons, rival, now)
    shares_agree(state, problem, lessons, plan, timetable, now)
    shares_agree(state, problem, lessons, as_plan(rival, lessons, now), rival, now)
    prove has_same_shares(problem, plan, as_plan(rival, lessons, now))
    moves_agree(state, lessons, promised, plan, timetable, now)
    moves_agree(state, lessons, promised, as_plan(rival, lessons, now), rival, now)
  }
}

proof fn shares_agree(
  state: State,
  problem: Problem,
  lessons: [List<Name>],
  plan: [List<Booking>],
  timetable: [List<Appointment>],
  now: Slot,
) {
  require describes_school(state, problem, lessons, now)
  require timetable.size == plan.size, plan.size == lessons.size
  require every at in 0..plan.size { are_alike(plan[at], timetable[at], lessons[at], now) }
  claim every at in 0..plan.size {
    problem.demands[at].needs.size == lessons[at].size and every need in 0..lessons[at].size {
      for_need(plan[at], need) == pieces_of(timetable[at], lessons[at][need])
    }
  }
}

proof fn moves_agree(
  state: State,
  lessons: [List<Name>],
  promised: [List<Size>],
  plan: [List<Booking>],
  timetable: [List<Appointment>],
  now: Slot,
) {
  require are_promises(state, promised, now)
  require timetable.size == plan.size, lessons.size == plan.size, promised.size == plan.size
  require every at in 0..plan.size { are_alike(plan[at], timetable[at], lessons[at], now) }
  claim pieces_moved(state, timetable, now) == moved(plan, promised)

  stored = stored_timetable(state)
  prove every at in 0..plan.size {
    pieces_beyond(timetable[at], stored[at], now) == moved_for(plan[at], promised[at])
  } by {
    pupil_moves_agree(lessons[at], promised[at], stored[at], plan[at], timetable[at], now)
  }
}

proof fn pupil_moves_agree(
  lessons: [Name],
  promised: [Size],
  last: [Appointment],
  bookings: [Booking],
  new: [Appointment],
  now: Slot,
) {
  require is_by_hour(promised, last, now), are_alike(bookings, new, lessons, now)
  claim pieces_beyond(new, last, now) == moved_for(bookings, promised)

  prove every ahead in 0..horizon { pieces_in(new, now.hour + ahead) == in_hour(bookings, ahead) }
}
