// Parses a line into a request. README.md lists the commands.
import arrays
import codec
import ./hours { Hour }
import ./rejection { Rejection }
import ./values { Digest, LessonSize, Name, PieceSize }

// The first line of a connection.
pub type Greeting = teacher(token: Text)

pub type TeacherRequest =
  | enroll(pupil: Name, town: Name)
  | announce(lesson: Name, size: LessonSize, digest: Digest, due: Hour)
  | put(lesson: Name, index: Size, size: PieceSize)
  | list_lessons

pub fn parse_greeting(line: [u8]) -> Greeting {
  match words_of(line)[..] {
    ["TEACHER", token] => :teacher(token)
    else => fail Rejection.unknown
  }
}

pub fn parse_teacher_request(line: [u8]) -> TeacherRequest {
  match words_of(line)[..] {
    ["ENROLL", pupil, town] => :enroll(parse_name(pupil), parse_name(town))
    ["LESSON", lesson, size, digest, due] => :announce(
      parse_name(lesson),
      LessonSize.of(parse_number(size)) else fail Rejection.bad,
      parse_digest(digest),
      parse_hour(due),
    )
    // If this line is bad, the bytes after it mustn't be read as commands.
    ["PUT", lesson, index, size] => parse_put(lesson, index, size) catch _ {
      fail Rejection.unknown
    }
    ["LESSONS"] => :list_lessons
    else => fail Rejection.unknown
  }
}

fn parse_put(lesson: Str, index: Str, size: Str) -> TeacherRequest {
  piece_size = PieceSize.of(parse_number(size)) else fail Rejection.bad
  :put(parse_name(lesson), parse_number(index), piece_size)
}

fn words_of(line: [u8]) -> List<Str> { (line.utf8() else fail Rejection.unknown).words().list() }

fn parse_name(word: Str) -> Name { Name.of(word) else fail Rejection.bad }

fn parse_number(word: Str) -> Size {
  Size.of(word.parse_digits(10) else fail Rejection.bad) else fail Rejection.bad
}

fn parse_hour(word: Str) -> Hour { hours.parse(word) else fail Rejection.bad }

fn parse_digest(word: Str) -> Digest {
  bytes = codec.from_hex(word) else fail Rejection.bad
  arrays.from_list<32, u8>(bytes) else fail Rejection.bad
}
