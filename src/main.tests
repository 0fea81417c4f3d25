// These tests run the real main on a simulated network, disk and clock.
import server/scenarios {
  checkpoint, close, kill, move_clock, send_sigterm, set_disk_fault, start, wait, write_bytes,
}
import ./scenes {
  announce, at, enroll, fetch, get, got, hash_of, join, listed, piece_of, publish, put, race,
  restart_after_power_loss, send, set_capacity, span, teacher_token, times, with_early_school,
  with_school,
}

with scenarios

test "each enrollment gets a new token" {
  with_school(() => {
    first = enroll("Оксана", "Суми")
    expect first.size == 32
    expect enroll("Оксана", "Львів") != first
    expect send("teacher", "ENROLL a,b Суми") == "ERR bad"
  })
}

test "a stranger is turned away, and the lines after that aren't run" {
  with_school(() => {
    for (greeting, expected) in [
      ("TEACHER guess", "ERR denied\n"),
      ("ENROLL a b", "ERR unknown\n"),
    ] {
      reply = write_bytes(greeting, "{greeting}\nENROLL eve sumy\n", 1s)
      expect reply.bytes() == expected
      expect reply.is_closed()
    }
  })
}

test "a shutdown doesn't wait for an idle client" {
  with_school(() => {
    since = checkpoint()
    send_sigterm()
    expect since.exit_codes() == [0]
    expect checkpoint().at - since.at < 1000
  })
}

test "the server starts on a full disk" {
  with_early_school(() => {
    kill()
    set_disk_fault(:full, checks_next_run: false)
    start([])
    expect send("back", "TEACHER {teacher_token}") == "OK"
    expect listed("back", "LESSONS").size == 1
  })
}

// ## Lessons

test "an upload resumes after a power cut" {
  with_school(() => {
    expect announce("maths", 2, due: 12) == "OK 0"
    expect put("maths", 0, piece_of("maths", 0, 2)) == "OK 1"

    restart_after_power_loss()
    expect announce("maths", 2, due: 13) == "OK 1"
    expect put("maths", 0, piece_of("maths", 0, 2)) == "OK 1"
    expect put("maths", 1, piece_of("maths", 1, 2)) == "OK 2"
    hash = hash_of(piece_of("maths", 0, 2) + piece_of("maths", 1, 2))
    expect send("teacher", "LESSONS") == "OK 1\nmaths 65636 {hash} due {at(13)} stored 2/2"
  })
}

test "an upload takes only the pieces that were announced" {
  with_school(() => {
    expect put("maths", 0, "x") == "ERR missing"
    expect announce("maths", 2, due: 12) == "OK 0"
    expect announce("maths", 3, due: 12) == "ERR exists"
    expect put("maths", 1, piece_of("maths", 1, 2)) == "ERR order"
    expect put("maths", 0, "short") == "ERR bad"

    expect put("maths", 0, piece_of("wrong", 0, 2)) == "OK 1"
    expect put("maths", 0, piece_of("maths", 0, 2)) == "ERR exists"
    expect put("maths", 1, piece_of("maths", 1, 2)) == "ERR damaged"
    for index in 0..2 {
      expect put("maths", index, piece_of("maths", index, 2)) == "OK {index + 1}"
    }

    expect put("maths", 2, "x") == "ERR bad"
  })
}

test "the bytes after a malformed PUT aren't run as commands" {
  with_school(() => {
    reply = write_bytes("teacher", "PUT maths 0 65537\nLESSONS\n", 1s)
    expect reply.bytes() == "ERR unknown\n"
    expect reply.is_closed()
  })
}

// ## Plans

test "a token is good for one pupil, until it's replaced" {
  with_school(() => {
    token = join("ann")
    _ = join("bo")
    expect send("as bo", "PUPIL bo {token}") == "ERR denied"
    expect send("as teacher", "TEACHER {token}") == "ERR denied"
    expect send("bo", "CAPACITY 0") == "ERR unknown"

    _ = enroll("ann", "sumy")
    expect send(
      "ann",
      each("PLAN", "LESSONS", "CALL 1 - -", "GET", "GOT maths 0 {hash_of("")}", "AGAIN maths 0"),
    ) == "ERR denied"
  })
}

// ## Pieces

test "pieces are served only during an appointment, and only as many as it has" {
  with_school(() => {
    set_capacity(9)
    publish("maths", 3, due: 13)
    _ = join("ann")
    expect times("ann", "CALL 2 maths {span(10, 11)},{span(12, 13)}")
      == ["10Z maths 2", "12Z maths 1"]
    expect send("ann", "GET") == "WAIT {at(10)}"

    move_clock(1h)
    for index in 0..2 { fetch("ann", "maths", index, 3) }
    expect send("ann", "GET") == "WAIT {at(12)}"

    move_clock(2h)
    fetch("ann", "maths", 2, 3)
    expect send("ann", "GET") == "WAIT -"
    expect listed("ann", "PLAN") == ["lesson maths confirmed 3 planned 0 short 0"]
  })
}

test "a missed appointment is planned again, without the pieces that were confirmed" {
  with_school(() => {
    set_capacity(9)
    publish("maths", 3, due: 13)
    token = join("ann")
    expect times("ann", "CALL 3 maths {span(9, 10)},{span(12, 13)}") == ["09Z maths 3"]
    fetch("ann", "maths", 0, 3)
    get("ann", "maths", 1, 3)

    restart_after_power_loss()
    move_clock(1h)
    expect send("back", "PUPIL ann {token}") == "OK"
    expect listed("back", "PLAN")
      == ["call 12Z maths 2", "lesson maths confirmed 1 planned 2 short 0"]

    // The second piece did arrive before the cut.
    expect got("back", "maths", 1, 3) == "OK 2"
    expect times("back") == ["12Z maths 1"]
  })
}

test "a damaged piece is sent again, and both sends count against the hour" {
  with_school(() => {
    set_capacity(2)
    publish("maths", 2, due: 11)
    _ = join("ann")
    expect times("ann", "CALL 9 maths {span(9, 11)}") == ["09Z maths 2"]
    get("ann", "maths", 0, 2)
    expect send("ann", "GOT maths 0 {hash_of("noise")}") == "ERR damaged"
    fetch("ann", "maths", 0, 2)
    expect send("ann", "GET") == "WAIT {at(10)}"
  })
}

test "replanning late in an hour doesn't offer its last places twice" {
  with_school(() => {
    (capacity, speed) = each((4, 99), (99, 4))
    set_capacity(capacity)
    publish("maths", 3, due: 11)
    _ = join("ann")
    move_clock(45m)
    expect times("ann", "CALL {speed} maths {span(9, 10)}") == ["09Z maths 1"]
    fetch("ann", "maths", 0, 3)
    expect times("ann", "CALL {speed} maths {span(9, 11)}") == ["10Z maths 2"]
  })
}

test "a confirmation can be repeated, but can't skip a piece" {
  with_school(() => {
    _ = join("ann")
    expect got("ann", "maths", 0, 2) == "ERR missing"
    publish("maths", 2, due: 11)
    expect got("ann", "maths", 1, 2) == "ERR order"
    expect got("ann", "maths", 2, 2) == "ERR bad"
    for index in [0, 0] { expect got("ann", "maths", index, 2) == "OK 1" }
  })
}

test "a new plan counts on a piece that's on its way, and doesn't reuse its place" {
  with_school(() => {
    set_capacity(1)
    publish("maths", 1, due: 10)
    for pupil in ["bo", "ann"] { _ = join(pupil) }
    expect times("bo", "CALL 1 maths {span(9, 10)}") == ["09Z maths 1"]
    get("bo", "maths", 0, 1)

    expect listed("ann", "CALL 1 maths {span(9, 10)}")
      == ["lesson maths confirmed 0 planned 0 short 1"]
    expect listed("bo", "PLAN") == ["lesson maths confirmed 0 planned 1 short 0"]
    move_clock(10m)
    expect listed("bo", "PLAN") == ["lesson maths confirmed 0 planned 0 short 1"]
  })
}

test "fetches that race with a cut in capacity never exceed it" {
  with_school(() => {
    set_capacity(3)
    publish("maths", 1, due: 10)
    pupils = ["ann", "bo", "cy"]
    for pupil in pupils {
      _ = join(pupil)
      expect times(pupil, "CALL 1 maths {span(9, 10)}") == ["09Z maths 1"]
    }

    get("ann", "maths", 0, 1)
    requests = [("teacher", "CAPACITY 2"), ("bo", "GET"), ("cy", "GET")]
    replies = race(requests)

    // Both get a piece only if both came before the teacher. The store would refuse a later one.
    expect replies[0] == "OK"
    expect replies[1..].all(reply => reply.starts_with("PIECE maths 0 ") or reply == "WAIT -")
    expect replies[1..].any(reply => reply.starts_with("PIECE"))
  })
}

// This runs many times, with a crash, a power loss or a disk fault at each write and sync in turn.
test "whatever fails, a confirmation that was answered is kept" {
  with_school(() => {
    set_capacity(9)
    publish("maths", 1, due: 12)
    token = join("ann")
    expect times("ann", "CALL 9 maths {span(9, 12)}") == ["09Z maths 1"]
    reply = simulate(() => {
      _ = send("ann", "GET")
      got("ann", "maths", 0, 1)
    })

    expect send("back", "PUPIL ann {token}") == "OK"
    outlook = listed("back", "PLAN").last()
    was_kept = outlook == "lesson maths confirmed 1 planned 0 short 0"
    was_dropped = outlook == "lesson maths confirmed 0 planned 1 short 0"
    expect was_kept or (was_dropped and reply != "OK 1")
  })
}

// ## What teachers see

test "a teacher sees who will be short, before and after the lesson is due" {
  with_school(() => {
    set_capacity(9)
    publish("maths", 3, due: 12)
    publish("art", 1, due: 11)
    for pupil in ["ann", "bo", "cy", "dee"] { _ = join(pupil) }
    _ = times("ann", "CALL 3 maths {span(9, 10)}")
    _ = times("bo", "CALL 1 maths,art {span(11, 14)}")
    _ = times("cy", "CALL 1 art -")
    for index in 0..3 { fetch("ann", "maths", index, 3) }

    expect listed("teacher", "SHORT") == ["art due 11Z pupils 2", "maths due 12Z pupils 1"]
    expect listed("teacher", "SHORT maths")
      == ["bo confirmed 0 planned 1 short 2 missed 0", "dee silent"]
    expect send("teacher", "SHORT music") == "ERR missing"

    move_clock(3h)
    expect listed("teacher", "SHORT") == []
    expect listed("teacher", "SHORT maths")
      == ["bo confirmed 0 planned 0 short 3 missed 1", "dee silent"]
  })
}

test "a pupil who doesn't turn up for the last chance is shown as short while it runs out" {
  with_school(() => {
    set_capacity(9)
    publish("maths", 4, due: 10)
    _ = join("ann")
    expect times("ann", "CALL 4 maths {span(9, 10)}") == ["09Z maths 4"]
    expect listed("teacher", "SHORT maths") == ["ann confirmed 0 planned 4 short 0 missed 0"]
    move_clock(30m)
    expect listed("teacher", "SHORT maths") == ["ann confirmed 0 planned 2 short 2 missed 0"]
  })
}

// Expects these lines from SHORT maths, and as many pupils in plain SHORT.
fn expect_short_of_maths(lines: [Text]) {
  expect listed("teacher", "SHORT maths") == lines
  summary: List<Text> = if lines.is_empty() { [] } else { ["maths due 10Z pupils {lines.size}"] }
  expect listed("teacher", "SHORT") == summary
}

test "a pupil who has missed a calling time is shown until she fetches again" {
  with_early_school(() => {
    _ = join("olia")
    _ = times("olia", "CALL 100 maths {span(6, 10)}")
    move_clock(55m)
    expect_short_of_maths([])
    move_clock(5m)
    expect_short_of_maths(["olia confirmed 0 planned 4 short 0 missed 1"])
    move_clock(5m)
    fetch("olia", "maths", 0, 4)
    expect_short_of_maths([])
  })
}

test "in the last hour before class, a pupil is shown until she has confirmed every piece" {
  with_early_school(() => {
    _ = join("olia")
    _ = times("olia", "CALL 100 maths {span(9, 10)}")
    move_clock(175m)
    expect_short_of_maths([])
    move_clock(5m)
    expect_short_of_maths(["olia confirmed 0 planned 4 short 0 missed 0"])
    for index in 0..3 { fetch("olia", "maths", index, 4) }
    get("olia", "maths", 3, 4)
    expect_short_of_maths(["olia confirmed 3 planned 1 short 0 missed 0"])
    expect got("olia", "maths", 3, 4) == "OK 4"
    expect_short_of_maths([])
  })
}

test "a piece that was lost while the clock was fast doesn't hide that a pupil is short" {
  with_school(() => {
    set_capacity(9)
    publish("maths", 1, due: 13)
    _ = join("ann")
    _ = times("ann", "CALL 1 maths {span(12, 13)}")
    move_clock(3h)
    get("ann", "maths", 0, 1)

    move_clock(-150m)
    expect announce("maths", 1, due: 11) == "OK 1"
    expect listed("teacher", "SHORT") == ["maths due 11Z pupils 1"]
  })
}

test "missed calling times are counted until the pupil fetches again" {
  with_school(() => {
    set_capacity(9)
    publish("maths", 2, due: 15)
    _ = join("ann")
    expect listed("teacher", "PUPILS") == ["ann sumy called never missed 0"]
    _ = times("ann", "CALL 2 maths {span(9, 15)}")
    for missed in 1..=2 {
      move_clock(1h)
      expect listed("teacher", "PUPILS") == ["ann sumy called 09Z missed {missed}"]
    }

    fetch("ann", "maths", 0, 2)
    move_clock(1h)
    expect listed("teacher", "PUPILS") == ["ann sumy called 09Z missed 0"]
  })
}

// ## Removals

test "a dropped lesson gives up its places, and a new one of that name starts afresh" {
  with_school(() => {
    set_capacity(3)
    publish("art", 3, due: 10)
    publish("maths", 1, due: 10)
    _ = join("ann")
    expect times("ann", "CALL 9 art,maths {span(9, 10)}") == ["09Z art 3"]
    fetch("ann", "art", 0, 3)
    get("ann", "art", 1, 3)

    expect send("teacher", "DROP art") == "OK"
    expect send("teacher", "DROP art") == "ERR missing"
    expect times("ann") == ["09Z maths 1"]
    publish("art", 1, due: 10)
    fetch("ann", "art", 0, 1)
  })
}

test "whatever fails, a half-dropped lesson is never served, and can be dropped again" {
  with_school(() => {
    set_capacity(3)
    publish("art", 1, due: 12)
    token = join("ann")
    expect times("ann", "CALL 9 art {span(9, 12)}") == ["09Z art 1"]
    reply = simulate(() => send("teacher", "DROP art"))
    wait(10s)  // A DROP that lost its connection may still be waiting for a slow disk.

    expect send("again", "TEACHER {teacher_token}") == "OK"
    expect send("back", "PUPIL ann {token}") == "OK"
    catalog = listed("again", "LESSONS")
    if reply == "OK" { expect catalog.is_empty() }
    is_whole = catalog.any(line => line.ends_with("stored 1/1"))
    if is_whole { get("back", "art", 0, 1) } else { expect send("back", "GET") == "WAIT -" }
    expect send("again", "DROP art") == if catalog.is_empty() { "ERR missing" } else { "OK" }
    expect listed("again", "LESSONS") == []
  })
}

test "a removed pupil is signed out, and leaves nothing behind" {
  with_school(() => {
    set_capacity(2)
    publish("maths", 2, due: 10)
    for pupil in ["ann", "bo"] {
      _ = join(pupil)
      _ = times(pupil, "CALL 9 maths {span(9, 10)}")
    }

    fetch("ann", "maths", 0, 2)
    expect send("teacher", "REMOVE ann") == "OK"
    expect send("teacher", "REMOVE ann") == "ERR missing"
    expect send("ann", "GET") == "ERR denied"
    expect times("bo") == ["09Z maths 1"]

    close("ann")
    _ = join("ann")
    expect listed("ann", "CALL 9 maths -") == ["lesson maths confirmed 0 planned 0 short 2"]
  })
}
