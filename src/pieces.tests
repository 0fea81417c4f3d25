// Fetching and confirming pieces, through the protocol.
import server/scenarios { move_clock }
import ./scenes {
  at, fetch, get, got, hash_of, join, listed, publish, race, restart_after_power_loss, send,
  set_capacity, span, times, with_school,
}

with scenarios

test "pieces are served only during an appointment, and only as many as it has" {
  with_school(() => {
    set_capacity(9)
    publish("maths", 3, due: 13)
    _ = join("ann")
    expect times("ann", "CALL 2 maths {span(10, 11)},{span(12, 13)}")
      == ["10Z maths 2", "12Z maths 1"]
    expect send("ann", "GET") == "WAIT {at(10)}"

    move_clock(1h)
    for index in 0..2 { fetch("ann", "maths", index, 3) }
    expect send("ann", "GET") == "WAIT {at(12)}"

    move_clock(2h)
    fetch("ann", "maths", 2, 3)
    expect send("ann", "GET") == "WAIT -"
    expect listed("ann", "PLAN") == ["lesson maths confirmed 3 planned 0 short 0"]
  })
}

test "a missed appointment is planned again, without the pieces that were confirmed" {
  with_school(() => {
    set_capacity(9)
    publish("maths", 3, due: 13)
    token = join("ann")
    expect times("ann", "CALL 3 maths {span(9, 10)},{span(12, 13)}") == ["09Z maths 3"]
    fetch("ann", "maths", 0, 3)
    get("ann", "maths", 1, 3)

    restart_after_power_loss()
    move_clock(1h)
    expect send("back", "PUPIL ann {token}") == "OK"
    expect listed("back", "PLAN")
      == ["call 12Z maths 2", "lesson maths confirmed 1 planned 2 short 0"]

    // The second piece did arrive before the cut.
    expect got("back", "maths", 1, 3) == "OK 2"
    expect times("back") == ["12Z maths 1"]
  })
}

test "a damaged piece is sent again, and both sends count against the hour" {
  with_school(() => {
    set_capacity(2)
    publish("maths", 2, due: 11)
    _ = join("ann")
    expect times("ann", "CALL 9 maths {span(9, 11)}") == ["09Z maths 2"]
    get("ann", "maths", 0, 2)
    expect send("ann", "GOT maths 0 {hash_of("noise")}") == "ERR damaged"
    fetch("ann", "maths", 0, 2)
    expect send("ann", "GET") == "WAIT {at(10)}"
  })
}

test "replanning late in an hour doesn't offer its last places twice" {
  with_school(() => {
    (capacity, speed) = each((4, 99), (99, 4))
    set_capacity(capacity)
    publish("maths", 3, due: 11)
    _ = join("ann")
    move_clock(45m)
    expect times("ann", "CALL {speed} maths {span(9, 10)}") == ["09Z maths 1"]
    fetch("ann", "maths", 0, 3)
    expect times("ann", "CALL {speed} maths {span(9, 11)}") == ["10Z maths 2"]
  })
}

test "a confirmation can be repeated, but can't skip a piece" {
  with_school(() => {
    _ = join("ann")
    expect got("ann", "maths", 0, 2) == "ERR missing"
    publish("maths", 2, due: 11)
    expect got("ann", "maths", 1, 2) == "ERR order"
    expect got("ann", "maths", 2, 2) == "ERR bad"
    for index in [0, 0] { expect got("ann", "maths", index, 2) == "OK 1" }
  })
}

test "a new plan counts on a piece that's on its way, and doesn't reuse its place" {
  with_school(() => {
    set_capacity(1)
    publish("maths", 1, due: 10)
    for pupil in ["bo", "ann"] { _ = join(pupil) }
    expect times("bo", "CALL 1 maths {span(9, 10)}") == ["09Z maths 1"]
    get("bo", "maths", 0, 1)

    expect listed("ann", "CALL 1 maths {span(9, 10)}")
      == ["lesson maths confirmed 0 planned 0 short 1"]
    expect listed("bo", "PLAN") == ["lesson maths confirmed 0 planned 1 short 0"]
    move_clock(10m)
    expect listed("bo", "PLAN") == ["lesson maths confirmed 0 planned 0 short 1"]
  })
}

test "fetches that race with a cut in capacity never exceed it" {
  with_school(() => {
    set_capacity(3)
    publish("maths", 1, due: 10)
    pupils = ["ann", "bo", "cy"]
    for pupil in pupils {
      _ = join(pupil)
      expect times(pupil, "CALL 1 maths {span(9, 10)}") == ["09Z maths 1"]
    }

    get("ann", "maths", 0, 1)
    requests = [("teacher", "CAPACITY 2"), ("bo", "GET"), ("cy", "GET")]
    replies = race(requests)

    // Both get a piece only if both came before the teacher. The store would refuse a later one.
    expect replies[0] == "OK"
    expect replies[1..].all(reply => reply.starts_with("PIECE maths 0 ") or reply == "WAIT -")
    expect replies[1..].any(reply => reply.starts_with("PIECE"))
  })
}

// This runs many times, with a crash, a power loss or a disk fault at each write and sync in turn.
test "whatever fails, a confirmation that was answered is kept" {
  with_school(() => {
    set_capacity(9)
    publish("maths", 1, due: 12)
    token = join("ann")
    expect times("ann", "CALL 9 maths {span(9, 12)}") == ["09Z maths 1"]
    reply = simulate(() => {
      _ = send("ann", "GET")
      got("ann", "maths", 0, 1)
    })

    expect send("back", "PUPIL ann {token}") == "OK"
    outlook = listed("back", "PLAN").last()
    was_kept = outlook == "lesson maths confirmed 1 planned 0 short 0"
    was_dropped = outlook == "lesson maths confirmed 0 planned 1 short 0"
    expect was_kept or (was_dropped and reply != "OK 1")
  })
}
