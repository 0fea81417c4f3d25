// The replies that list things. Each is "OK n" and then n lines.
import codec
import ./hours { Hour, Slot }
import ./lessons { stored_count }
import ./pupils { Device }
import ./rejection { Rejection }
import ./state { Lesson, max_groups, Pupil, State }
import ./terms { confirmed_by, is_needed, unconfirmed }
import ./timetable { booked_for, pieces_of, still_to_send }
import ./values { Name }

pub fn all_lessons(state: State) -> Text {
  listing(state.lessons.all().to_list().map(((name, lesson)) => {
    "{name} {lesson.size} {codec.hex(lesson.digest)} due {hours.format(lesson.due)}"
      + " stored {stored_count(lesson)}/{lesson.piece_count()}"
  }))
}

pub fn all_pupils(state: State) -> Text {
  listing(state.pupils.all().to_list().map(((name, pupil)) => {
    called = pupil.call.map(call => hours.format(call.made_in)) else "never"
    "{name} {pupil.town} called {called} missed {state.line(name).missed}"
  }))
}

pub fn all_groups(state: State, now: Slot) -> Text {
  var members = List.filled(max_groups, List<Name>())
  for (name, pupil) in state.pupils.all().to_list() {
    for id in pupil.groups { members[id].push(name) }
  }

  listing(state.groups.all().to_list().map(((name, id)) => {
    coming = state.coming_for_group(id, now).sorted()
    "{name} pupils {comma_list(members[id])} lessons {comma_list(coming)}"
  }))
}

// A pupil's calling times, and then how each of their lessons stands.
pub fn plan(state: State, device: Device, now: Slot) -> Text {
  call = device.pupil.call else return listing([])
  var lines = state.appointments(device.name)
    .map(each => "call {hours.format(each.hour)} {each.lesson} {each.pieces}")
  planned = planned_pieces(state, device.name)
  var names = Set.of(call.lessons)
  for id in device.pupil.groups { names.extend(state.coming_for_group(id, now)) }

  for name in names.keys().sorted() {
    lines.push(match state.lessons.get(name) {
      some(lesson) => "lesson {name} {outlook(state, device.name, name, lesson, planned).text()}"
      none => "lesson {name} unknown"
    })
  }

  listing(lines)
}

pub fn short_of(state: State, name: Name, now: Slot) -> Text {
  lesson = state.lessons.get(name) else fail Rejection.missing
  listing(pupils_short_of(state, name, lesson, now).map(((pupil, standing)) => match standing {
    some(found) => "{pupil} {found.text()} missed {state.line(pupil).missed}"
    none => "{pupil} silent"
  }))
}

// The pupils who may not have a lesson in time. One who has never called is listed with no outlook.
// If the lesson has no groups, any of those may need it.
fn pupils_short_of(state: State, name: Name, lesson: Lesson, now: Slot) -> List<(Name, Outlook?)> {
  proved require state.lessons.row(name) == lesson
  claim result.map(entry => entry.0)
    == state.pupils.entries()
      .filter(entry => may_be_short(state, entry.0, entry.1, name, now))
      .map(entry => entry.0)

  // Whatever the plan says, nobody who lacks a piece is hidden in the last hour before class.
  claim if 60 * (lesson.due - now.hour) - 5 * now.position <= 60 {
    every entry in state.pupils.entries() {
      if is_needed(state, entry.1, name) and unconfirmed(state, entry.0, name) > 0 {
        result.map(listed => listed.0).has(entry.0)
      }
    }
  }

  var short = List<(Name, Outlook?)>()
  everyone = state.pupils.all().to_list()
  for at, (pupil, row) in everyone {
    invariant short.map(entry => entry.0)
      == everyone[..at]
        .filter(entry => may_be_short(state, entry.0, entry.1, name, now))
        .map(entry => entry.0)

    is_assigned = lesson.is_assigned_to(row)
    call = row.call else {
      lacks_assigned = is_assigned and state.confirmed(pupil, name) < lesson.piece_count()
      if lesson.groups.is_empty() or lacks_assigned { short.push((pupil, none)) }
      continue
    }

    if not is_assigned and not call.lessons.has(name) { continue }
    found = outlook(state, pupil, name, lesson, planned_pieces(state, pupil))
    if found.is_at_risk(state.line(pupil).missed, lesson.due, now) { short.push((pupil, found)) }
  }

  short
}

// The lessons that aren't due yet and that someone may be short of, the soonest first.
pub fn all_shortages(state: State, now: Slot) -> Text {
  coming = state.coming_lessons(now)
  var counts = Map<(Hour, Name), Int>()
  for (pupil, row) in state.pupils.all().to_list() {
    (planned, missed) = (planned_pieces(state, pupil), state.line(pupil).missed)
    for name in Set.of((row.call?.lessons else []) + row.assigned_among(coming)) {
      lesson = coming.get(name) else continue
      if outlook(state, pupil, name, lesson, planned).is_at_risk(missed, lesson.due, now) {
        counts.increment((lesson.due, name))
      }
    }
  }

  listing(counts.entry_list().sorted_by(entry => entry.key).map(entry => {
    (due, name) = entry.key
    "{name} due {hours.format(due)} pupils {entry.value}"
  }))
}

// How a pupil stands with a lesson, in pieces.
data Outlook { confirmed: Size, planned: Size, short: Size }

fn Outlook.text(self) -> Text { "confirmed {@confirmed} planned {@planned} short {@short}" }

// A booking is no comfort once the pupil has missed one, or in the last hour before class.
fn Outlook.is_at_risk(self, missed: Size, due: Hour, now: Slot) -> Bool {
  @short > 0 or (@planned > 0 and (missed > 0 or due <= now.hour + 1))
}

fn outlook(
  state: State,
  pupil: Name,
  name: Name,
  lesson: Lesson,
  on_plan: Map<Name, Int>,
) -> Outlook {
  proved require state.lessons.row(name) == lesson, counts_planned(state, pupil, on_plan)
  claim result.confirmed == confirmed_by(state, pupil, name)
  claim result.short == unplanned(state, pupil, name)
  claim result.planned + result.short == unconfirmed(state, pupil, name)

  confirmed = state.confirmed(pupil, name)
  left = lesson.piece_count() - confirmed

  // A late confirmation that raced with this request leaves a place that's no longer needed.
  planned = min(on_plan.get(name) else 0, left)
  Outlook { confirmed, planned, short: left - planned }
}

// How many pieces of each lesson are booked for a pupil, or on their way.
fn planned_pieces(state: State, pupil: Name) -> Map<Name, Int> {
  claim counts_planned(state, pupil, result)

  var pieces = Map<Name, Int>()
  appointments = state.appointments(pupil)
  for at, each in appointments {
    invariant every lesson: Name {
      (pieces.get(lesson) else 0) == pieces_of(appointments[..at], lesson)
    }

    pieces.get_or_insert(each.lesson, 0) += each.pieces
  }

  if state.line(pupil).in_flight is some(piece) { pieces.get_or_insert(piece.lesson, 0) += 1 }
  pieces
}

fn comma_list(names: [Name]) -> Text {
  if names.is_empty() { "-" } else { names.join(",") }
}

fn listing(lines: [Text]) -> Text {
  var reply = "OK {lines.size}\n"
  for line in lines { reply.add("{line}\n") }

  reply
}

// ## What being short means

spec fn may_be_short(state: State, name: Name, pupil: Pupil, lesson: Name, now: Slot) -> Bool {
  if pupil.call is none {
    return state.lessons.row(lesson)?.groups.size == 0
      or (is_needed(state, pupil, lesson) and unconfirmed(state, name, lesson) > 0)
  }

  has_missed = (state.lines.row(name)?.missed else 0) >= 1
  is_nearly_due = state.lessons.row(lesson) is some(row) and row.due <= now.hour + 1
  is_needed(state, pupil, lesson)
    and unconfirmed(state, name, lesson) > 0
    and (unplanned(state, name, lesson) > 0 or has_missed or is_nearly_due)
}

// The pieces that the pupil hasn't confirmed, that aren't on their way, and that have no place.
spec fn unplanned(state: State, pupil: Name, lesson: Name) -> Int {
  max(still_to_send(state, pupil, lesson) - pieces_of(booked_for(state, pupil), lesson), 0)
}

spec fn counts_planned(state: State, pupil: Name, on_plan: Map<Name, Int>) -> Bool {
  every lesson: Name {
    (on_plan.get(lesson) else 0)
      == pieces_of(booked_for(state, pupil), lesson)
        + unconfirmed(state, pupil, lesson)
        - still_to_send(state, pupil, lesson)
  }
}
