// Tokens, and who may sign in, through the protocol.
import server/scenarios { close, write_bytes }
import ./scenes {
  enroll, fetch, hash_of, join, listed, publish, send, set_capacity, span, times, with_school,
}

with scenarios

test "each enrollment gets a new token" {
  with_school(() => {
    first = enroll("Оксана", "Суми")
    expect first.size == 32
    expect enroll("Оксана", "Львів") != first
    expect send("teacher", "ENROLL a,b Суми") == "ERR bad"
  })
}

test "a stranger is turned away, and the lines after that aren't run" {
  with_school(() => {
    for (greeting, expected) in [
      ("TEACHER guess", "ERR denied\n"),
      ("ENROLL a b", "ERR unknown\n"),
    ] {
      reply = write_bytes(greeting, "{greeting}\nENROLL eve sumy\n", 1s)
      expect reply.bytes() == expected
      expect reply.is_closed()
    }
  })
}

test "a token is good for one pupil, until it's replaced" {
  with_school(() => {
    token = join("ann")
    _ = join("bo")
    expect send("as bo", "PUPIL bo {token}") == "ERR denied"
    expect send("as teacher", "TEACHER {token}") == "ERR denied"
    expect send("bo", "CAPACITY 0") == "ERR unknown"

    _ = enroll("ann", "sumy")
    expect send(
      "ann",
      each("PLAN", "LESSONS", "CALL 1 - -", "GET", "GOT maths 0 {hash_of("")}", "AGAIN maths 0"),
    ) == "ERR denied"
  })
}

test "a removed pupil is signed out, and leaves nothing behind" {
  with_school(() => {
    set_capacity(2)
    publish("maths", 2, due: 10)
    for pupil in ["ann", "bo"] {
      _ = join(pupil)
      _ = times(pupil, "CALL 9 maths {span(9, 10)}")
    }

    fetch("ann", "maths", 0, 2)
    expect send("teacher", "REMOVE ann") == "OK"
    expect send("teacher", "REMOVE ann") == "ERR missing"
    expect send("ann", "GET") == "ERR denied"
    expect times("bo") == ["09Z maths 1"]

    close("ann")
    _ = join("ann")
    expect listed("ann", "CALL 9 maths -") == ["lesson maths confirmed 0 planned 0 short 2"]
  })
}
