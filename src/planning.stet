// Turns the school's state into an allocation problem, and its solution into appointments.
part planning_proofs

import ./allocation {
  Booking, Demand, for_need, Grid, in_hour, is_hopeless_need, is_valid, Need, Problem, suits,
}
import ./bottleneck { has_all, is_complete }
import ./solver
import ./hours { horizon, Hour, Slot }
import ./prices { has_same_shares, moved, moved_for }
import ./state { Appointment, Call, Lesson, Line, Pupil, State }
import ./terms {
  adds_none_in_flight, expects_only_recent, has_power, is_in_time, keeps_meters, lists,
}
import ./timetable {
  finishes_all, finishes_if_any_can, finishes_pupil, gives_same_shares, is_hopeless, is_sound,
  limit_in, marks_hopeless, moves_least, pieces_beyond, pieces_in, pieces_moved, pieces_of, room_in,
  still_to_send, stored_timetable, suits_pupil,
}
import ./values { Name }

// What's left to send to a pupil of one lesson.
data Download { due: Hour, lesson: Name, pieces: Size }

Download is Ordered

// Makes a new plan, unless the current one is from this slot and covers the revision that the
// caller saw. When many devices call at once, one plan therefore serves all that were waiting.
pub fn catch_up(edit state: State, seen_revision: Int, now: Slot) {
  claim state.planned_slot == now and state.planned_revision >= min(seen_revision, state.revision)
  claim keeps_meters(old state, state)
  claim adds_none_in_flight(old state, state)
  claim identical(state.progress, (old state).progress)

  if state.planned_slot != now or state.planned_revision < seen_revision { replan(edit state, now) }
}

pub fn replan(edit state: State, now: Slot) {
  claim is_sound(state, stored_timetable(state), now)
  claim finishes_if_any_can(state, stored_timetable(state), now)
  claim marks_hopeless(state, stored_timetable(state), now)
  claim state.planned_slot == now and state.planned_revision == state.revision
  claim keeps_meters(old state, state)
  claim adds_none_in_flight(old state, state)
  claim every name: Name {
    if state.pupils.row(name) is not none { expects_only_recent(state, name, now) }
  }

  review_lines(edit state, now)
  timetable = best_timetable(state, now)
  state.save_plan(timetable, now)
}

// Counts the calling times that were missed, and gives up on pieces that weren't confirmed.
fn review_lines(edit state: State, now: Slot) {
  claim keeps_meters(old state, state)
  claim adds_none_in_flight(old state, state)
  claim every name: Name {
    if state.pupils.row(name) is not none { expects_only_recent(state, name, now) }
  }

  names = state.pupils.all().keys()
  for at, name in names {
    invariant every done in 0..at { expects_only_recent(state, names[done], now) }

    count_missed(edit state, name, state.appointments(name), now)
    if is_overdue(state.line(name), now) { _ = state.forget_in_flight(name) }
  }
}

fn best_timetable(state: State, now: Slot) -> List<List<Appointment>> {
  claim is_sound(state, result, now)
  claim finishes_if_any_can(state, result, now)
  claim marks_hopeless(state, result, now)
  claim moves_least(state, result, now)

  (problem, lessons) = problem_of(state, now)
  promised = promises_of(state, now)
  plan = solver.solve(problem, promised)
  timetable = timetable_of(problem, plan, lessons, now)
  proof valid_is_sound(state, problem, lessons, plan, timetable, now)
  proof best_finishes_if_any_can(state, problem, lessons, plan, timetable, now)
  proof marks_are_right(state, problem, lessons, plan, timetable, now)
  proof best_moves_least(state, problem, lessons, promised, plan, timetable, now)
  timetable
}

// A calling time is missed if its hour ends with nothing fetched.
fn count_missed(edit state: State, pupil: Name, appointments: [Appointment], now: Slot) {
  var line = state.line(pupil), missed = Set<Hour>()
  for each in appointments {
    if each.hour < now.hour and line.meter.sent_in(each.hour) == 0 { missed.add(each.hour) }
  }

  if missed.is_empty() { return }
  line.missed += missed.size
  state.lines.put(pupil, line)
}

// A piece has at least five minutes to be confirmed. After that, it's given another place. So is
// one that seems to be from the future, since the clock has been set back and its age is unknown.
fn is_overdue(line: Line, now: Slot) -> Bool {
  line.in_flight is some(piece) and now.slots_since(piece.since) is not 0..=1
}

// ## From the state to a problem

// Also returns the lesson of each pupil's each need.
fn problem_of(state: State, now: Slot) -> (Problem, List<List<Name>>) {
  claim describes_school(state, result.0, result.1, now)

  open_lessons = lessons_to_plan(state, now)
  pupils = state.pupils.all().to_list()
  var demands = List<Demand>(), lessons = List<List<Name>>()
  for at, (name, pupil) in pupils {
    invariant demands.size == at and lessons.size == at

    (demand, wanted) = demand_of(state, name, pupil, open_lessons, now)
    demands.push(demand)
    lessons.push(wanted)
  }

  (Problem { room: room_of(state, now), demands }, lessons)
}

pub fn room_of(state: State, now: Slot) -> List<Size> {
  claim result.size == horizon
  claim every ahead in 0..horizon { result[ahead] == room_in(state, now.hour + ahead, now) }

  var room = List.filled_by(horizon, at => Size(state.capacity(now.hour + at)))
  room[0] = state.meter(now.hour).left(room[0], now)
  room
}

fn lessons_to_plan(state: State, now: Slot) -> Map<Name, Lesson> {
  claim are_open_lessons(state, result, now)

  var lessons = state.coming_lessons(now)
  lessons.retain((_, lesson) => lesson.status is :ready)
  lessons
}

fn demand_of(
  state: State,
  name: Name,
  pupil: Pupil,
  open_lessons: Map<Name, Lesson>,
  now: Slot,
) -> (Demand, List<Name>) {
  proved require are_open_lessons(state, open_lessons, now)
  claim describes_pupil(state, name, pupil, result.0, result.1, now)

  limits = limits_of(state, name, pupil, now)
  call = pupil.call else return (Demand { limits, needs: [] }, [])
  needed = call.lessons + pupil.assigned_among(open_lessons)
  prove every lesson: Name {
    (needed.has(lesson) and open_lessons.has(lesson)) == is_in_time(state, pupil, lesson, now.hour)
  }

  wanted = downloads_of(state, name, needed, open_lessons)
  needs = wanted.map(each => Need { pieces: each.pieces, due: each.due - now.hour })
  (Demand { limits, needs }, wanted.map(each => each.lesson))
}

// In order of their deadlines, and then of their names.
fn downloads_of(
  state: State,
  pupil: Name,
  needed: [Name],
  open_lessons: Map<Name, Lesson>,
) -> List<Download> {
  proved require every name: Name {
    if open_lessons.get(name) is some(lesson) { state.lessons.row(name) == lesson }
  }

  claim result.all_distinct(each => each.lesson)
  claim every each in result { is_download(state, pupil, needed, open_lessons, each) }

  claim every name in needed {
    if open_lessons.has(name) and still_to_send(state, pupil, name) > 0 {
      any each in result { each.lesson == name }
    }
  }

  line = state.line(pupil)
  var wanted = List<Download>()
  names = Set.of(needed).keys()
  for at, name in names {
    invariant wanted.all_distinct(each => each.lesson)
    invariant every each in wanted {
      every later in at..names.size { names[later] != each.lesson }
    }

    invariant every each in wanted { is_download(state, pupil, needed, open_lessons, each) }
    invariant every done in 0..at {
      if open_lessons.has(names[done]) and still_to_send(state, pupil, names[done]) > 0 {
        any each in wanted { each.lesson == names[done] }
      }
    }

    lesson = open_lessons.get(name) else continue
    left = lesson.piece_count()
      - state.confirmed(pupil, name)
      - if line.is_carrying(name) { 1 } else { 0 }
    if left > 0 {
      wanted.push(Download { due: lesson.due, lesson: name, pieces: left })
    }
  }

  wanted.sort()
  wanted
}

// What a pupil's line can still carry in each hour, from the current one on.
pub fn limits_of(state: State, name: Name, pupil: Pupil, now: Slot) -> List<Size> {
  claim result.size == horizon
  claim every ahead in 0..horizon {
    result[ahead] == limit_in(state, name, pupil, now.hour + ahead, now)
  }

  call = pupil.call else return List.filled(horizon, Size(0))
  var limits = speed_by_hour(call, state.cuts(pupil.town), now)
  limits[0] = state.line(name).meter.left(limits[0], now)
  limits
}

// The same, if none of the current hour had gone.
fn speed_by_hour(call: Call, cuts: [Hour], now: Slot) -> List<Size> {
  claim result.size == horizon
  claim every at in 0..horizon {
    result[at]
      == if lists(call.online, now.hour + at) and not lists(cuts, now.hour + at) {
        call.speed
      } else {
        0
      }
  }

  var limits = List.filled(horizon, Size(0))
  for hour in call.online {
    if now.hours_until(hour) is some(at) { limits[at] = call.speed }
  }

  for hour in cuts {
    if now.hours_until(hour) is some(at) { limits[at] = 0 }
  }

  limits
}

fn promises_of(state: State, now: Slot) -> Grid {
  claim are_promises(state, result, now)

  state.pupils.all().keys().map(name => by_hour(state.appointments(name), now))
}

pub fn by_hour(appointments: [Appointment], now: Slot) -> List<Size> {
  claim result.size == horizon
  claim every ahead in 0..horizon { result[ahead] == pieces_in(appointments, now.hour + ahead) }

  var pieces = List.filled(horizon, Size(0))
  for appointment in appointments {
    if now.hours_until(appointment.hour) is some(at) { pieces[at] += appointment.pieces }
  }

  pieces
}

// ## From a plan to a timetable

fn timetable_of(
  problem: Problem,
  plan: [List<Booking>],
  lessons: [List<Name>],
  now: Slot,
) -> List<List<Appointment>> {
  claim result.size == plan.size
  claim every at in 0..plan.size {
    at < lessons.size and are_alike(plan[at], result[at], lessons[at], now)
  }

  claim every at in 0..plan.size {
    at < problem.demands.size and are_marked(problem, problem.demands[at], plan[at], result[at])
  }

  List.filled_by(
    plan.size,
    at => appointments_of(problem, problem.demands[at], plan[at], lessons[at], now),
  )
}

fn appointments_of(
  problem: Problem,
  demand: Demand,
  bookings: [Booking],
  lessons: [Name],
  now: Slot,
) -> List<Appointment> {
  claim are_alike(bookings, result, lessons, now)
  claim are_marked(problem, demand, bookings, result)

  hopeless = problem.hopeless_needs(demand)
  bookings.map(booking => Appointment {
    hour: now.hour + booking.hour,
    lesson: lessons[booking.need],
    pieces: booking.pieces,
    is_hopeless: hopeless[booking.need],
  })
}
