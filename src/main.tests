// These tests run the real main on a simulated network, disk and clock.
import codec
import sha256
import server/scenarios { checkpoint, close, power_loss, send_sigterm, start, write_bytes }

with scenarios

const teacher_token = "0123456789abcdef0123456789abcdef"

// Starts the server at 09:00 UTC on 2027-03-01, and signs in a connection named "teacher".
fn with_school(scene: fn()) {
  settings: List<Text> = ["--listen", "127.0.0.1:8090", "TEACHER_TOKENS=iryna:{teacher_token}"]
  scenarios.run(main, settings: settings, () => {
    expect send("teacher", "TEACHER {teacher_token}") == "OK"
    scene()
  })
}

// Sends a request on the named connection, which stays open. The reply is empty if there was none.
fn send(connection: Str, request: Str) -> Text {
  write_bytes(connection, "{request}\n", 10s).bytes().utf8_lossy().trim_end()
}

// Returns the pupil's token.
fn enroll(pupil: Str, town: Str) -> Text {
  send("teacher", "ENROLL {pupil} {town}").strip_prefix("OK ") else panic("not enrolled")
}

test "each enrollment gets a new token" {
  with_school(() => {
    first = enroll("Оксана", "Суми")
    expect first.size == 32
    expect enroll("Оксана", "Львів") != first
    expect send("teacher", "ENROLL a,b Суми") == "ERR bad"
  })
}

test "a stranger is turned away, and the lines after that aren't run" {
  with_school(() => {
    for (greeting, expected) in [
      ("TEACHER guess", "ERR denied\n"),
      ("ENROLL a b", "ERR unknown\n"),
    ] {
      reply = write_bytes(greeting, "{greeting}\nENROLL eve sumy\n", 1s)
      expect reply.bytes() == expected
      expect reply.is_closed()
    }
  })
}

test "a shutdown doesn't wait for an idle client" {
  with_school(() => {
    since = checkpoint()
    send_sigterm()
    expect since.exit_codes() == [0]
    expect checkpoint().at - since.at < 1000
  })
}

// ## Lessons

// Names an hour of the day on which a scene starts.
fn at(hour: Int) -> Text { "2027-03-01T{hour.zero_pad(2)}Z" }

// Each piece of each lesson is different, and the last is short.
fn piece_of(lesson: Str, index: Int, count: Int) -> Text {
  "{lesson} {index} ".pad_end(if index == count - 1 { 100 } else { 65_536 }, '.')
}

fn hash_of(text: Str) -> Text { codec.hex(sha256.sha256(text)) }

fn announce(lesson: Str, count: Int, due: Int) -> Text {
  whole = List.filled_by(count, index => piece_of(lesson, index, count)).join("")
  send("teacher", "LESSON {lesson} {whole.size} {hash_of(whole)} {at(due)}")
}

fn put(lesson: Str, index: Int, piece: Str) -> Text {
  request = "PUT {lesson} {index} {piece.size}\n{piece}"
  write_bytes("teacher", request, 10s).bytes().utf8_lossy().trim_end()
}

fn restart_after_power_loss() {
  power_loss()
  start([])
  close("teacher")
  expect send("teacher", "TEACHER {teacher_token}") == "OK"
}

test "an upload resumes after a power cut" {
  with_school(() => {
    expect announce("maths", 2, due: 12) == "OK 0"
    expect put("maths", 0, piece_of("maths", 0, 2)) == "OK 1"

    restart_after_power_loss()
    expect announce("maths", 2, due: 13) == "OK 1"
    expect put("maths", 0, piece_of("maths", 0, 2)) == "OK 1"
    expect put("maths", 1, piece_of("maths", 1, 2)) == "OK 2"
    hash = hash_of(piece_of("maths", 0, 2) + piece_of("maths", 1, 2))
    expect send("teacher", "LESSONS") == "OK 1\nmaths 65636 {hash} due {at(13)} stored 2/2"
  })
}

test "an upload takes only the pieces that were announced" {
  with_school(() => {
    expect put("maths", 0, "x") == "ERR missing"
    expect announce("maths", 2, due: 12) == "OK 0"
    expect announce("maths", 3, due: 12) == "ERR exists"
    expect put("maths", 1, piece_of("maths", 1, 2)) == "ERR order"
    expect put("maths", 0, "short") == "ERR bad"

    expect put("maths", 0, piece_of("wrong", 0, 2)) == "OK 1"
    expect put("maths", 0, piece_of("maths", 0, 2)) == "ERR exists"
    expect put("maths", 1, piece_of("maths", 1, 2)) == "ERR damaged"
    for index in 0..2 {
      expect put("maths", index, piece_of("maths", index, 2)) == "OK {index + 1}"
    }

    expect put("maths", 2, "x") == "ERR bad"
  })
}

test "the bytes after a malformed PUT aren't run as commands" {
  with_school(() => {
    reply = write_bytes("teacher", "PUT maths 0 65537\nLESSONS\n", 1s)
    expect reply.bytes() == "ERR unknown\n"
    expect reply.is_closed()
  })
}
