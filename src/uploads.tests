// Uploading and dropping lessons, through the protocol.
import server/scenarios { wait, write_bytes }
import ./scenes {
  announce, at, fetch, get, hash_of, join, listed, piece_of, publish, put, restart_after_power_loss,
  send, set_capacity, span, teacher_token, times, with_school,
}

with scenarios

test "an upload resumes after a power cut" {
  with_school(() => {
    expect announce("maths", 2, due: 12) == "OK 0"
    expect put("maths", 0, piece_of("maths", 0, 2)) == "OK 1"

    restart_after_power_loss()
    expect announce("maths", 2, due: 13) == "OK 1"
    expect put("maths", 0, piece_of("maths", 0, 2)) == "OK 1"
    expect put("maths", 1, piece_of("maths", 1, 2)) == "OK 2"
    hash = hash_of(piece_of("maths", 0, 2) + piece_of("maths", 1, 2))
    expect send("teacher", "LESSONS") == "OK 1\nmaths 65636 {hash} due {at(13)} stored 2/2"
  })
}

test "an upload takes only the pieces that were announced" {
  with_school(() => {
    expect put("maths", 0, "x") == "ERR missing"
    expect announce("maths", 2, due: 12) == "OK 0"
    expect announce("maths", 3, due: 12) == "ERR exists"
    expect put("maths", 1, piece_of("maths", 1, 2)) == "ERR order"
    expect put("maths", 0, "short") == "ERR bad"

    expect put("maths", 0, piece_of("wrong", 0, 2)) == "OK 1"
    expect put("maths", 0, piece_of("maths", 0, 2)) == "ERR exists"
    expect put("maths", 1, piece_of("maths", 1, 2)) == "ERR damaged"
    for index in 0..2 {
      expect put("maths", index, piece_of("maths", index, 2)) == "OK {index + 1}"
    }

    expect put("maths", 2, "x") == "ERR bad"
  })
}

test "the bytes after a malformed PUT aren't run as commands" {
  with_school(() => {
    reply = write_bytes("teacher", "PUT maths 0 65537\nLESSONS\n", 1s)
    expect reply.bytes() == "ERR unknown\n"
    expect reply.is_closed()
  })
}

test "a dropped lesson gives up its places, and a new one of that name starts afresh" {
  with_school(() => {
    set_capacity(3)
    publish("art", 3, due: 10)
    publish("maths", 1, due: 10)
    _ = join("ann")
    expect times("ann", "CALL 9 art,maths {span(9, 10)}") == ["09Z art 3"]
    fetch("ann", "art", 0, 3)
    get("ann", "art", 1, 3)

    expect send("teacher", "DROP art") == "OK"
    expect send("teacher", "DROP art") == "ERR missing"
    expect times("ann") == ["09Z maths 1"]
    publish("art", 1, due: 10)
    fetch("ann", "art", 0, 1)
  })
}

test "whatever fails, a half-dropped lesson is never served, and can be dropped again" {
  with_school(() => {
    set_capacity(3)
    publish("art", 1, due: 12)
    token = join("ann")
    expect times("ann", "CALL 9 art {span(9, 12)}") == ["09Z art 1"]
    reply = simulate(() => send("teacher", "DROP art"))
    wait(10s)  // A DROP that lost its connection may still be waiting for a slow disk.

    expect send("again", "TEACHER {teacher_token}") == "OK"
    expect send("back", "PUPIL ann {token}") == "OK"
    catalog = listed("again", "LESSONS")
    if reply == "OK" { expect catalog.is_empty() }
    is_whole = catalog.any(line => line.ends_with("stored 1/1"))
    if is_whole { get("back", "art", 0, 1) } else { expect send("back", "GET") == "WAIT -" }
    expect send("again", "DROP art") == if catalog.is_empty() { "ERR missing" } else { "OK" }
    expect listed("again", "LESSONS") == []
  })
}
