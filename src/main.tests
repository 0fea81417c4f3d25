// These tests run the real main on a simulated network, disk and clock.
import server/scenarios { checkpoint, send_sigterm, write_bytes }

with scenarios

const teacher_token = "0123456789abcdef0123456789abcdef"

// Starts the server at 09:00 UTC on 2027-03-01, and signs in a connection named "teacher".
fn with_school(scene: fn()) {
  settings: List<Text> = ["--listen", "127.0.0.1:8090", "TEACHER_TOKENS=iryna:{teacher_token}"]
  scenarios.run(main, settings: settings, () => {
    expect send("teacher", "TEACHER {teacher_token}") == "OK"
    scene()
  })
}

// Sends a request on the named connection, which stays open. The reply is empty if there was none.
fn send(connection: Str, request: Str) -> Text {
  write_bytes(connection, "{request}\n", 10s).bytes().utf8_lossy().trim_end()
}

// Returns the pupil's token.
fn enroll(pupil: Str, town: Str) -> Text {
  send("teacher", "ENROLL {pupil} {town}").strip_prefix("OK ") else panic("not enrolled")
}

test "each enrollment gets a new token" {
  with_school(() => {
    first = enroll("Оксана", "Суми")
    expect first.size == 32
    expect enroll("Оксана", "Львів") != first
    expect send("teacher", "ENROLL a,b Суми") == "ERR bad"
  })
}

test "a stranger is turned away, and the lines after that aren't run" {
  with_school(() => {
    for (greeting, expected) in [
      ("TEACHER guess", "ERR denied\n"),
      ("ENROLL a b", "ERR unknown\n"),
    ] {
      reply = write_bytes(greeting, "{greeting}\nENROLL eve sumy\n", 1s)
      expect reply.bytes() == expected
      expect reply.is_closed()
    }
  })
}

test "a shutdown doesn't wait for an idle client" {
  with_school(() => {
    since = checkpoint()
    send_sigterm()
    expect since.exit_codes() == [0]
    expect checkpoint().at - since.at < 1000
  })
}
