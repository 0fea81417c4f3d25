// Parses a line into a request. README.md lists the commands.
import codec
import ./hours { Hour, Span }
import ./rejection { Rejection }
import ./state { max_lessons_per_pupil }
import ./values { Digest, LessonSize, Name, PieceSize, Rate }

// The first line of a connection.
pub type Greeting = teacher(token: Text) | pupil(Credentials)

pub data Credentials { pupil: Name, token: Text }

pub type TeacherRequest =
  | enroll(pupil: Name, town: Name)
  | remove(pupil: Name)
  | announce(lesson: Name, size: LessonSize, digest: Digest, due: Hour)
  | put(lesson: Name, index: Size, size: PieceSize)
  | drop(lesson: Name)
  | set_group(group: Name, pupils: List<Name>)
  | remove_group(group: Name)
  | assign(lesson: Name, groups: List<Name>)
  | list_groups
  | list_lessons
  | list_pupils
  | list_shortages
  | list_short_pupils(lesson: Name)
  | set_usual_capacity(pieces: Rate)
  | set_special_capacity(pieces: Rate?, spans: List<Span>)
  | set_cuts(town: Name, spans: List<Span>)

pub type PupilRequest =
  | call(speed: Rate, lessons: List<Name>, online: List<Span>)
  | show_plan
  | get
  | confirm(lesson: Name, index: Size, digest: Digest)
  | again(lesson: Name, index: Size)
  | list_lessons

pub fn parse_greeting(line: [u8]) -> Greeting {
  match words_of(line)[..] {
    ["TEACHER", token] => :teacher(token)
    ["PUPIL", pupil, token] => :pupil(Credentials { pupil: parse_name(pupil), token })
    else => fail Rejection.unknown
  }
}

pub fn parse_teacher_request(line: [u8]) -> TeacherRequest {
  match words_of(line)[..] {
    ["ENROLL", pupil, town] => :enroll(parse_name(pupil), parse_name(town))
    ["REMOVE", pupil] => :remove(parse_name(pupil))
    ["LESSON", lesson, size, digest, due] => :announce(
      parse_name(lesson),
      LessonSize.of(parse_number(size)) else fail Rejection.bad,
      parse_digest(digest),
      parse_hour(due),
    )
    // If this line is bad, the bytes after it mustn't be read as commands.
    ["PUT", lesson, index, size] => parse_put(lesson, index, size) catch _ {
      fail Rejection.unknown
    }
    ["DROP", lesson] => :drop(parse_name(lesson))
    ["GROUP", group, "-"] => :remove_group(parse_name(group))
    ["GROUP", group, pupils] => :set_group(parse_name(group), parse_names(pupils))
    ["ASSIGN", lesson, groups] => :assign(parse_name(lesson), parse_names(groups))
    ["GROUPS"] => :list_groups
    ["LESSONS"] => :list_lessons
    ["PUPILS"] => :list_pupils
    ["SHORT"] => :list_shortages
    ["SHORT", lesson] => :list_short_pupils(parse_name(lesson))
    ["CAPACITY", pieces] => :set_usual_capacity(parse_rate(pieces))
    ["CAPACITY", "usual", spans] => :set_special_capacity(none, parse_spans(spans))
    ["CAPACITY", pieces, spans] => :set_special_capacity(parse_rate(pieces), parse_spans(spans))
    ["CUTS", town, spans] => :set_cuts(parse_name(town), parse_spans(spans))
    else => fail Rejection.unknown
  }
}

pub fn parse_pupil_request(line: [u8]) -> PupilRequest {
  match words_of(line)[..] {
    ["CALL", speed, lessons, online] =>
      :call(parse_rate(speed), parse_lessons(lessons), parse_spans(online))
    ["PLAN"] => :show_plan
    ["GET"] => :get
    ["GOT", lesson, index, digest] =>
      :confirm(parse_name(lesson), parse_number(index), parse_digest(digest))
    ["AGAIN", lesson, index] => :again(parse_name(lesson), parse_number(index))
    ["LESSONS"] => :list_lessons
    else => fail Rejection.unknown
  }
}

fn parse_put(lesson: Str, index: Str, size: Str) -> TeacherRequest {
  piece_size = PieceSize.of(parse_number(size)) else fail Rejection.bad
  :put(parse_name(lesson), parse_number(index), piece_size)
}

fn words_of(line: [u8]) -> List<Str> { (line.utf8() else fail Rejection.unknown).words().list() }

fn parse_name(word: Str) -> Name { Name.of(word) else fail Rejection.bad }

fn parse_number(word: Str) -> Size {
  Size.of(word.parse_digits(10) else fail Rejection.bad) else fail Rejection.bad
}

fn parse_hour(word: Str) -> Hour { hours.parse(word) else fail Rejection.bad }

fn parse_rate(word: Str) -> Rate { Rate.of(parse_number(word)) else fail Rejection.bad }

fn items_of(list: Str) -> List<Str> {
  if list == "-" { [] } else { list.split(',').list() }
}

fn parse_names(list: Str) -> List<Name> { items_of(list).map(name => parse_name(name)) }

fn parse_lessons(list: Str) -> List<Name> {
  names = parse_names(list)
  if names.size > max_lessons_per_pupil { fail Rejection.bad }
  names
}

fn parse_spans(list: Str) -> List<Span> {
  items_of(list).map(item => {
    (first, rest) = item.cut('/')
    (from, until) = (parse_hour(first), parse_hour(rest else fail Rejection.bad))
    if from >= until { fail Rejection.bad }
    Span { from, until }
  })
}

fn parse_digest(word: Str) -> Digest {
  bytes = codec.from_hex(word) else fail Rejection.bad
  var digest: Digest = [0; 32]
  if bytes.size != digest.size { fail Rejection.bad }
  for at, byte in bytes { digest[at] = byte }

  digest
}
