// The replies that list things. Each is "OK n" and then n lines.
import codec
import ./hours
import ./lessons { stored_count }
import ./pupils { Device }
import ./state { Appointment, Lesson, State }
import ./values { Name }

pub fn all_lessons(state: State) -> Text {
  listing(state.lessons.all().to_list().map(((name, lesson)) => {
    "{name} {lesson.size} {codec.hex(lesson.digest)} due {hours.format(lesson.due)}"
      + " stored {stored_count(lesson)}/{lesson.piece_count()}"
  }))
}

// A pupil's calling times, and then how each of their lessons stands.
pub fn plan(state: State, device: Device) -> Text {
  appointments = state.appointments(device.name)
  var lines = appointments.map(each => "call {hours.format(each.hour)} {each.lesson} {each.pieces}")
  for name in device.pupil.call?.lessons else [] {
    lines.push(match state.lessons.get(name) {
      some(lesson) =>
        "lesson {name} {outlook(state, device.name, name, lesson, appointments).text()}"
      none => "lesson {name} unknown"
    })
  }

  listing(lines)
}

// How a pupil stands with a lesson, in pieces.
data Outlook { confirmed: Size, planned: Size, short: Size }

fn outlook(
  state: State,
  pupil: Name,
  name: Name,
  lesson: Lesson,
  appointments: [Appointment],
) -> Outlook {
  confirmed = state.confirmed(pupil, name)
  left = lesson.piece_count() - confirmed
  booked = appointments.sum(each => if each.lesson == name { each.pieces } else { 0 })
  in_flight = if state.line(pupil).is_carrying(name) { 1 } else { 0 }

  // A late confirmation that raced with this request leaves a place that's no longer needed.
  planned = min(booked + in_flight, left)
  Outlook { confirmed, planned, short: left - planned }
}

fn Outlook.text(self) -> Text { "confirmed {@confirmed} planned {@planned} short {@short}" }

fn listing(lines: [Text]) -> Text {
  var reply = "OK {lines.size}\n"
  for line in lines { reply.add("{line}\n") }

  reply
}
