// The replies that list things. Each is "OK n" and then n lines.
import codec
import ./hours
import ./lessons { stored_count }
import ./pupils { Device }
import ./state { Appointment, Lesson, State }
import ./values { Name }

pub fn all_lessons(state: State) -> Text {
  listing(state.lessons.all().to_list().map(((name, lesson)) => {
    "{name} {lesson.size} {codec.hex(lesson.digest)} due {hours.format(lesson.due)}"
      + " stored {stored_count(lesson)}/{lesson.piece_count()}"
  }))
}

// A pupil's calling times, and then how each of their lessons stands.
pub fn plan(state: State, device: Device) -> Text {
  appointments = state.appointments(device.name)
  var lines = appointments.map(each => "call {hours.format(each.hour)} {each.lesson} {each.pieces}")
  for name in device.pupil.call?.lessons else [] {
    lines.push(match state.lessons.get(name) {
      some(lesson) => "lesson {name} {outlook(name, lesson, appointments).text()}"
      none => "lesson {name} unknown"
    })
  }

  listing(lines)
}

// How a pupil stands with a lesson, in pieces.
data Outlook { planned: Int, short: Int }

fn outlook(name: Name, lesson: Lesson, appointments: [Appointment]) -> Outlook {
  planned = appointments.sum(each => if each.lesson == name { each.pieces } else { 0 })
  Outlook { planned, short: lesson.piece_count() - planned }
}

fn Outlook.text(self) -> Text { "planned {@planned} short {@short}" }

fn listing(lines: [Text]) -> Text {
  var reply = "OK {lines.size}\n"
  for line in lines { reply.add("{line}\n") }

  reply
}
