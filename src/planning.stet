// Turns the school's state into an allocation problem, and its solution into appointments.
import ./allocation { Demand, Need, Problem }
import ./flow
import ./hours { horizon, Hour, Slot }
import ./state { Appointment, Call, Lesson, Line, Schedule, State }
import ./terms { lists }
import ./values { Name }

// A pupil in the problem, and the lesson of each of their needs.
data Row { pupil: Name, lessons: List<Name> }

// Makes a new plan, unless the current one is from this slot and covers the revision that the
// caller saw. When many devices call at once, one plan therefore serves all that were waiting.
pub fn catch_up(edit state: State, seen_revision: Int, now: Slot) {
  if state.planned_slot != now or state.planned_revision < seen_revision { replan(edit state, now) }
}

pub fn replan(edit state: State, now: Slot) {
  open_lessons = lessons_to_plan(state, now)
  var rows = List<Row>(), demands = List<Demand>(), promised = flow.Grid()
  for (name, pupil) in state.pupils.all().to_list() {
    call = pupil.call else continue
    appointments = state.appointments(name)
    count_missed(edit state, name, appointments, now)
    if is_overdue(state.line(name), now) { _ = state.forget_in_flight(name) }
    wanted = needs_of(state, name, call, open_lessons, now)
    rows.push(Row { pupil: name, lessons: wanted.map(((lesson, _)) => lesson) })
    var limits = limits_of(call, state.cuts(pupil.town), now)
    limits[0] = state.line(name).meter.left(limits[0], now)
    demands.push(Demand { limits, needs: wanted.map(((_, need)) => need) })
    promised.push(by_hour(appointments, now))
  }

  var room = List.filled_by(horizon, at => Size(state.capacity(now.hour + at)))
  room[0] = state.meter(now.hour).left(room[0], now)
  plan = flow.solve(Problem { room, demands }, promised)
  for at, row in rows {
    appointments = plan[at].map(booking => Appointment {
      hour: now.hour + booking.hour,
      lesson: row.lessons[booking.need],
      pieces: booking.pieces,
    })

    if appointments != state.appointments(row.pupil) {
      state.schedules.put(row.pupil, Schedule { appointments })
    }
  }

  state.planned_slot = now
  state.planned_revision = state.revision
}

// A calling time is missed if its hour ends with nothing fetched.
fn count_missed(edit state: State, pupil: Name, appointments: [Appointment], now: Slot) {
  var line = state.line(pupil), missed = Set<Hour>()
  for each in appointments {
    if each.hour < now.hour and line.meter.sent_in(each.hour) == 0 { missed.add(each.hour) }
  }

  if missed.is_empty() { return }
  line.missed += missed.size
  state.lines.put(pupil, line)
}

// A piece has at least five minutes to be confirmed. After that, it's given another place.
fn is_overdue(line: Line, now: Slot) -> Bool {
  line.in_flight is some(piece) and now.slots_since(piece.since) >= 2
}

fn lessons_to_plan(state: State, now: Slot) -> Map<Name, Lesson> {
  var lessons = state.lessons.all().to_map()
  lessons.retain((_, lesson) => lesson.status is :ready and lesson.due > now.hour)
  lessons
}

// In order of their deadlines, and then of their names.
fn needs_of(
  state: State,
  pupil: Name,
  call: Call,
  open_lessons: Map<Name, Lesson>,
  now: Slot,
) -> List<(Name, Need)> {
  line = state.line(pupil)
  var wanted = List<(Hour, Name, Size)>()
  for name in call.lessons {
    lesson = open_lessons.get(name) else continue
    left = lesson.piece_count()
      - state.confirmed(pupil, name)
      - if line.is_carrying(name) { 1 } else { 0 }
    if left > 0 { wanted.push((lesson.due, name, left)) }
  }

  wanted.sort()

  // Nobody has declared an hour past the horizon, so a later deadline is as good as that one.
  wanted.map(((due, name, pieces)) => (name, Need { pieces, due: min(due - now.hour, horizon) }))
}

// What a pupil can take in each whole hour, from the current one on.
fn limits_of(call: Call, cuts: [Hour], now: Slot) -> List<Size> {
  claim result.size == horizon
  claim every at in 0..horizon {
    result[at]
      == if lists(call.online, now.hour + at) and not lists(cuts, now.hour + at) {
        call.speed
      } else {
        0
      }
  }

  var limits = List.filled(horizon, Size(0))
  for hour in call.online {
    if now.hours_until(hour) is some(at) { limits[at] = call.speed }
  }

  for hour in cuts {
    if now.hours_until(hour) is some(at) { limits[at] = 0 }
  }

  limits
}

fn by_hour(appointments: [Appointment], now: Slot) -> List<Size> {
  var pieces = List.filled(horizon, Size(0))
  for appointment in appointments {
    if now.hours_until(appointment.hour) is some(at) { pieces[at] += appointment.pieces }
  }

  pieces
}
