// The replies that list things. Each is "OK n" and then n lines.
import codec
import ./hours
import ./lessons { stored_count }
import ./state { State }

pub fn all_lessons(state: State) -> Text {
  listing(state.lessons.all().to_list().map(((name, lesson)) => {
    "{name} {lesson.size} {codec.hex(lesson.digest)} due {hours.format(lesson.due)}"
      + " stored {stored_count(lesson)}/{lesson.piece_count()}"
  }))
}

fn listing(lines: [Text]) -> Text {
  var reply = "OK {lines.size}\n"
  for line in lines { reply.add("{line}\n") }

  reply
}
