// Parses a line into a request. README.md lists the commands.
import ./rejection { Rejection }
import ./values { Name }

// The first line of a connection.
pub type Greeting = teacher(token: Text)

pub type TeacherRequest = enroll(pupil: Name, town: Name)

pub fn parse_greeting(line: [u8]) -> Greeting {
  match words_of(line)[..] {
    ["TEACHER", token] => :teacher(token)
    else => fail Rejection.unknown
  }
}

pub fn parse_teacher_request(line: [u8]) -> TeacherRequest {
  match words_of(line)[..] {
    ["ENROLL", pupil, town] => :enroll(parse_name(pupil), parse_name(town))
    else => fail Rejection.unknown
  }
}

fn words_of(line: [u8]) -> List<Str> { (line.utf8() else fail Rejection.unknown).words().list() }

fn parse_name(word: Str) -> Name { Name.of(word) else fail Rejection.bad }
