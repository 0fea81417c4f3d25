// These tests run the real main on a simulated network, disk and clock.
import server/scenarios {
  checkpoint, close, kill, move_clock, send_sigterm, set_disk_fault, start, wait, write_bytes,
}
import ./scenes {
  announce, at, enroll, fetch, get, got, hash_of, join, lines_of, listed, piece_of, publish, put,
  race, restart_after_power_loss, restart_with_old_data, send, send_many, set_capacity, span,
  teacher_token, times, with_early_school, with_school,
}
import ./state { Town }

with scenarios

test "each enrollment gets a new token" {
  with_school(() => {
    first = enroll("Оксана", "Суми")
    expect first.size == 32
    expect enroll("Оксана", "Львів") != first
    expect send("teacher", "ENROLL a,b Суми") == "ERR bad"
  })
}

test "a stranger is turned away, and the lines after that aren't run" {
  with_school(() => {
    for (greeting, expected) in [
      ("TEACHER guess", "ERR denied\n"),
      ("ENROLL a b", "ERR unknown\n"),
    ] {
      reply = write_bytes(greeting, "{greeting}\nENROLL eve sumy\n", 1s)
      expect reply.bytes() == expected
      expect reply.is_closed()
    }
  })
}

test "a shutdown doesn't wait for an idle client" {
  with_school(() => {
    since = checkpoint()
    send_sigterm()
    expect since.exit_codes() == [0]
    expect checkpoint().at - since.at < 1000
  })
}

test "the server starts on a full disk" {
  with_early_school(() => {
    kill()
    set_disk_fault(:full, checks_next_run: false)
    start([])
    expect send("back", "TEACHER {teacher_token}") == "OK"
    expect listed("back", "LESSONS").size == 1
  })
}

// ## Lessons

test "an upload resumes after a power cut" {
  with_school(() => {
    expect announce("maths", 2, due: 12) == "OK 0"
    expect put("maths", 0, piece_of("maths", 0, 2)) == "OK 1"

    restart_after_power_loss()
    expect announce("maths", 2, due: 13) == "OK 1"
    expect put("maths", 0, piece_of("maths", 0, 2)) == "OK 1"
    expect put("maths", 1, piece_of("maths", 1, 2)) == "OK 2"
    hash = hash_of(piece_of("maths", 0, 2) + piece_of("maths", 1, 2))
    expect send("teacher", "LESSONS") == "OK 1\nmaths 65636 {hash} due {at(13)} stored 2/2"
  })
}

test "an upload takes only the pieces that were announced" {
  with_school(() => {
    expect put("maths", 0, "x") == "ERR missing"
    expect announce("maths", 2, due: 12) == "OK 0"
    expect announce("maths", 3, due: 12) == "ERR exists"
    expect put("maths", 1, piece_of("maths", 1, 2)) == "ERR order"
    expect put("maths", 0, "short") == "ERR bad"

    expect put("maths", 0, piece_of("wrong", 0, 2)) == "OK 1"
    expect put("maths", 0, piece_of("maths", 0, 2)) == "ERR exists"
    expect put("maths", 1, piece_of("maths", 1, 2)) == "ERR damaged"
    for index in 0..2 {
      expect put("maths", index, piece_of("maths", index, 2)) == "OK {index + 1}"
    }

    expect put("maths", 2, "x") == "ERR bad"
  })
}

test "the bytes after a malformed PUT aren't run as commands" {
  with_school(() => {
    reply = write_bytes("teacher", "PUT maths 0 65537\nLESSONS\n", 1s)
    expect reply.bytes() == "ERR unknown\n"
    expect reply.is_closed()
  })
}

// ## Plans

test "a flexible pupil is moved aside for one with only one chance" {
  with_school(() => {
    set_capacity(3)
    publish("maths", 3, due: 14)
    for pupil in ["flexible", "once"] { _ = join(pupil) }

    expect times("flexible", "CALL 5 maths {span(10, 11)},{span(12, 13)}") == ["10Z maths 3"]
    expect listed("once", "CALL 5 maths {span(10, 11)}")
      == ["call 10Z maths 3", "lesson maths confirmed 0 planned 3 short 0"]
    expect times("flexible") == ["12Z maths 3"]
  })
}

test "a pupil has only one chance if the school's line is down in her other hours" {
  with_school(() => {
    set_capacity(2)
    expect send("teacher", "CAPACITY 0 {span(11, 13)}") == "OK"
    publish("art", 2, due: 15)
    publish("maths", 4, due: 15)
    for pupil in ["flexible", "once"] { _ = join(pupil) }

    _ = times("flexible", "CALL 2 maths {span(10, 11)},{span(14, 15)}")
    expect times("once", "CALL 2 art {span(10, 13)}") == ["10Z art 2"]
    expect times("flexible") == ["14Z maths 2"]
  })
}

test "a lesson that can't be finished gets only what's left by one that can" {
  with_early_school(() => {
    set_capacity(6)
    publish("big", 10, due: 8)
    publish("small", 6, due: 8)
    for pupil in ["petro", "olia"] { _ = join(pupil) }

    _ = times("petro", "CALL 100 small {span(7, 8)}")
    expect listed("olia", "CALL 100 big {span(7, 8)}")
      == ["lesson big confirmed 0 planned 0 short 10"]
    expect listed("petro", "PLAN").last() == "lesson small confirmed 0 planned 6 short 0"

    set_capacity(8)
    expect listed("petro", "PLAN").last() == "lesson small confirmed 0 planned 6 short 0"
    expect listed("olia", "PLAN").last() == "lesson big confirmed 0 planned 2 short 8"

    // Now either could be finished, so the order of names decides.
    set_capacity(10)
    expect listed("olia", "PLAN").last() == "lesson big confirmed 0 planned 10 short 0"
    expect listed("petro", "PLAN") == ["lesson small confirmed 0 planned 0 short 6"]
  })
}

test "a pupil's lesson that can't be finished doesn't spoil her other one" {
  with_early_school(() => {
    publish("big", 10, due: 8)
    publish("small", 6, due: 8)
    _ = join("olia")
    expect listed("olia", "CALL 7 big,small {span(7, 8)}").last_items(2)
      == ["lesson big confirmed 0 planned 1 short 9", "lesson small confirmed 0 planned 6 short 0"]
  })
}

test "a download that turns hopeless as pieces are sent gives way within five minutes" {
  with_school(() => {
    set_capacity(2)
    publish("art", 1, due: 12)
    publish("maths", 2, due: 12)
    for pupil in ["ann", "bo"] { _ = join(pupil) }
    expect times("ann", "CALL 2 art,maths {span(9, 10)}") == ["09Z art 1", "09Z maths 1"]
    expect times("bo", "CALL 1 maths {span(9, 11)}") == ["10Z maths 1"]

    fetch("ann", "art", 0, 1)
    expect times("ann") == ["09Z maths 1"]
    move_clock(5m)
    expect times("bo") == ["09Z maths 1", "10Z maths 1"]
    expect times("ann") == []
  })
}

test "a plan follows the lessons as they're uploaded and put off" {
  with_school(() => {
    set_capacity(9)
    _ = join("ann")
    expect listed("ann", "CALL 1 art,art {span(10, 15)}") == ["lesson art unknown"]
    expect announce("art", 2, due: 11) == "OK 0"
    expect listed("ann", "PLAN") == ["lesson art confirmed 0 planned 0 short 2"]

    publish("art", 2, due: 11)
    expect listed("ann", "PLAN") == ["call 10Z art 1", "lesson art confirmed 0 planned 1 short 1"]
    expect announce("art", 2, due: 12) == "OK 2"
    expect times("ann") == ["10Z art 1", "11Z art 1"]
  })
}

test "only what's left of the current hour is planned" {
  with_school(() => {
    set_capacity(9)
    publish("maths", 4, due: 12)
    _ = join("ann")
    expect times("ann", "CALL 4 maths {span(9, 11)}") == ["09Z maths 4"]
    move_clock(45m)
    expect times("ann") == ["09Z maths 1", "10Z maths 3"]
  })
}

test "pupils who call at once never share the last place" {
  with_school(() => {
    set_capacity(2)
    publish("maths", 1, due: 12)
    pupils = ["ann", "bo", "cy"]
    for pupil in pupils { _ = join(pupil) }

    call = "CALL 1 maths {span(10, 11)}"
    for reply in race(pupils.map(pupil => (pupil, call[..]))) { _ = lines_of(reply) }
    expect pupils.map(pupil => times(pupil).size) == [1, 1, 0]
  })
}

test "a call that's rejected leaves the last one in force" {
  with_school(() => {
    set_capacity(9)
    publish("maths", 1, due: 12)
    _ = join("ann")
    expect times("ann", "CALL 1 maths {span(10, 11)}") == ["10Z maths 1"]
    too_many = List.filled_by(101, number => "lesson-{number}").join(",")
    for call in ["-1 - -", "1000000001 - -", "1 a,,b -", "1 {too_many} -", "1 - {span(11, 11)}"] {
      expect send("ann", "CALL {call}") == "ERR bad"
    }

    expect send("ann", "CALL 1 - {at(9)}/2027-03-15T10Z") == "ERR far"
    expect times("ann") == ["10Z maths 1"]
  })
}

test "a device that calls without end is slowed, and can still see its plan" {
  with_school(() => {
    _ = join("ann")
    expect send_many("ann", "CALL 1 - -", 121).ends_with("OK 0\nERR busy")
    expect send("ann", "PLAN") == "OK 0"
  })
}

test "a token is good for one pupil, until it's replaced" {
  with_school(() => {
    token = join("ann")
    _ = join("bo")
    expect send("as bo", "PUPIL bo {token}") == "ERR denied"
    expect send("as teacher", "TEACHER {token}") == "ERR denied"
    expect send("bo", "CAPACITY 0") == "ERR unknown"

    _ = enroll("ann", "sumy")
    expect send(
      "ann",
      each("PLAN", "LESSONS", "CALL 1 - -", "GET", "GOT maths 0 {hash_of("")}", "AGAIN maths 0"),
    ) == "ERR denied"
  })
}

test "a replaced token can't use up the pupil's calls, or tell that they're used up" {
  with_school(() => {
    stolen = enroll("ann", "sumy")
    for thief in ["early", "late"] { expect send(thief, "PUPIL ann {stolen}") == "OK" }
    _ = join("ann")

    expect send("early", "CALL 1 - -") == "ERR denied"
    expect send_many("ann", "CALL 1 - -", 120).ends_with("OK 0")
    expect send("late", "CALL 1 - -") == "ERR denied"
  })
}

test "a town's power cut overrides what its devices expect, until it's lifted" {
  with_school(() => {
    set_capacity(9)
    publish("maths", 1, due: 14)
    call = "CALL 1 maths {span(10, 13)}"
    for (pupil, town) in [("ann", "sumy"), ("bo", "lviv")] {
      _ = join(pupil, town)
      expect times(pupil, call) == ["10Z maths 1"]
    }

    expect send("teacher", "CUTS sumy {span(8, 12)}") == "OK 1"
    expect times("ann", call) == ["12Z maths 1"]
    expect times("bo") == ["10Z maths 1"]
    expect send("teacher", "CUTS sumy {span(9, 14)}") == "OK 1"
    expect listed("ann", "PLAN") == ["lesson maths confirmed 0 planned 0 short 1"]
    expect send("teacher", "CUTS sumy -") == "OK 1"
    expect times("ann") == ["10Z maths 1"]
  })
}

test "a pupil who moves is under the new town's cuts" {
  with_school(() => {
    set_capacity(9)
    publish("maths", 1, due: 14)
    expect send("teacher", "CUTS lviv {span(10, 11)}") == "OK 0"
    _ = join("ann", "sumy")
    expect times("ann", "CALL 1 maths {span(10, 13)}") == ["10Z maths 1"]
    close("ann")
    _ = join("ann", "lviv")
    expect times("ann") == ["11Z maths 1"]
  })
}

test "a cut covers its town's pupils, whichever case or apostrophe was typed" {
  with_early_school(() => {
    for (pupil, town) in [("olia", "Кам'янське"), ("petro", "кам’янське"), ("ivan", "Камянське")] {
      _ = join(pupil, town)
    }

    expect send("teacher", "CUTS КАМʼЯНСЬКЕ {span(6, 8)}") == "OK 2"
    call = "CALL 100 maths {span(6, 10)}"
    expect times("ivan", call) == ["06Z maths 4"]
    for pupil in ["olia", "petro"] {
      expect times(pupil, call) == ["08Z maths 4"]
      expect send(pupil, "GET") == "WAIT {at(8)}"
    }

    expect listed("teacher", "PUPILS") == [
      "ivan Камянське called 06Z missed 0",
      "olia Кам'янське called 06Z missed 0",
      "petro кам’янське called 06Z missed 0",
    ]
  })
}

test "cuts that were saved under several spellings all hold, until the town's next CUTS" {
  with_early_school(() => {
    token = enroll("olia", "Суми")
    restart_with_old_data((state, now) => {
      state.towns.put("Суми", Town { cuts: [now.hour] })
      state.towns.put("суми", Town { cuts: [now.hour + 1] })
      state.ask_for_new_plan()
    })

    expect send("olia", "PUPIL olia {token}") == "OK"
    expect times("olia", "CALL 100 maths {span(6, 10)}") == ["08Z maths 4"]
    expect send("teacher", "CUTS СУМИ -") == "OK 1"
    expect times("olia", "CALL 2 maths {span(6, 8)}") == ["06Z maths 2", "07Z maths 2"]
  })
}

test "a plan that was saved with a booking in a misspelled cut isn't followed" {
  with_early_school(() => {
    token = join("olia", "Суми")
    expect times("olia", "CALL 100 maths {span(6, 10)}") == ["06Z maths 4"]
    restart_with_old_data((state, now) => {
      state.towns.put("суми", Town { cuts: [now.hour] })
      state.ask_for_new_plan()
      state.save_plan([state.appointments("olia")], now)
    })

    expect send("back", "PUPIL olia {token}") == "OK"
    if each(false, true) { expect times("back") == ["07Z maths 4"] }
    expect send("back", "GET") == "WAIT {at(7)}"
  })
}

test "an hour can have its own capacity" {
  with_school(() => {
    set_capacity(2)
    publish("maths", 4, due: 12)
    _ = join("ann")
    expect times("ann", "CALL 9 maths {span(10, 12)}") == ["10Z maths 2", "11Z maths 2"]
    expect send("teacher", "CAPACITY 0 {span(10, 11)}") == "OK"
    expect send("teacher", "CAPACITY 3 {span(11, 12)}") == "OK"
    expect listed("ann", "PLAN")
      == ["call 11Z maths 3", "lesson maths confirmed 0 planned 3 short 1"]
    expect send("teacher", "CAPACITY usual {span(10, 12)}") == "OK"
    expect times("ann") == ["10Z maths 2", "11Z maths 2"]
  })
}

// ## Pieces

test "pieces are served only during an appointment, and only as many as it has" {
  with_school(() => {
    set_capacity(9)
    publish("maths", 3, due: 13)
    _ = join("ann")
    expect times("ann", "CALL 2 maths {span(10, 11)},{span(12, 13)}")
      == ["10Z maths 2", "12Z maths 1"]
    expect send("ann", "GET") == "WAIT {at(10)}"

    move_clock(1h)
    for index in 0..2 { fetch("ann", "maths", index, 3) }
    expect send("ann", "GET") == "WAIT {at(12)}"

    move_clock(2h)
    fetch("ann", "maths", 2, 3)
    expect send("ann", "GET") == "WAIT -"
    expect listed("ann", "PLAN") == ["lesson maths confirmed 3 planned 0 short 0"]
  })
}

test "a missed appointment is planned again, without the pieces that were confirmed" {
  with_school(() => {
    set_capacity(9)
    publish("maths", 3, due: 13)
    token = join("ann")
    expect times("ann", "CALL 3 maths {span(9, 10)},{span(12, 13)}") == ["09Z maths 3"]
    fetch("ann", "maths", 0, 3)
    get("ann", "maths", 1, 3)

    restart_after_power_loss()
    move_clock(1h)
    expect send("back", "PUPIL ann {token}") == "OK"
    expect listed("back", "PLAN")
      == ["call 12Z maths 2", "lesson maths confirmed 1 planned 2 short 0"]

    // The second piece did arrive before the cut.
    expect got("back", "maths", 1, 3) == "OK 2"
    expect times("back") == ["12Z maths 1"]
  })
}

test "a damaged piece is sent again, and both sends count against the hour" {
  with_school(() => {
    set_capacity(2)
    publish("maths", 2, due: 11)
    _ = join("ann")
    expect times("ann", "CALL 9 maths {span(9, 11)}") == ["09Z maths 2"]
    get("ann", "maths", 0, 2)
    expect send("ann", "GOT maths 0 {hash_of("noise")}") == "ERR damaged"
    fetch("ann", "maths", 0, 2)
    expect send("ann", "GET") == "WAIT {at(10)}"
  })
}

test "replanning late in an hour doesn't offer its last places twice" {
  with_school(() => {
    (capacity, speed) = each((4, 99), (99, 4))
    set_capacity(capacity)
    publish("maths", 3, due: 11)
    _ = join("ann")
    move_clock(45m)
    expect times("ann", "CALL {speed} maths {span(9, 10)}") == ["09Z maths 1"]
    fetch("ann", "maths", 0, 3)
    expect times("ann", "CALL {speed} maths {span(9, 11)}") == ["10Z maths 2"]
  })
}

test "a confirmation can be repeated, but can't skip a piece" {
  with_school(() => {
    _ = join("ann")
    expect got("ann", "maths", 0, 2) == "ERR missing"
    publish("maths", 2, due: 11)
    expect got("ann", "maths", 1, 2) == "ERR order"
    expect got("ann", "maths", 2, 2) == "ERR bad"
    for index in [0, 0] { expect got("ann", "maths", index, 2) == "OK 1" }
  })
}

test "a new plan counts on a piece that's on its way, and doesn't reuse its place" {
  with_school(() => {
    set_capacity(1)
    publish("maths", 1, due: 10)
    for pupil in ["bo", "ann"] { _ = join(pupil) }
    expect times("bo", "CALL 1 maths {span(9, 10)}") == ["09Z maths 1"]
    get("bo", "maths", 0, 1)

    expect listed("ann", "CALL 1 maths {span(9, 10)}")
      == ["lesson maths confirmed 0 planned 0 short 1"]
    expect listed("bo", "PLAN") == ["lesson maths confirmed 0 planned 1 short 0"]
    move_clock(10m)
    expect listed("bo", "PLAN") == ["lesson maths confirmed 0 planned 0 short 1"]
  })
}

test "fetches that race with a cut in capacity never exceed it" {
  with_school(() => {
    set_capacity(3)
    publish("maths", 1, due: 10)
    pupils = ["ann", "bo", "cy"]
    for pupil in pupils {
      _ = join(pupil)
      expect times(pupil, "CALL 1 maths {span(9, 10)}") == ["09Z maths 1"]
    }

    get("ann", "maths", 0, 1)
    requests = [("teacher", "CAPACITY 2"), ("bo", "GET"), ("cy", "GET")]
    replies = race(requests)

    // Both get a piece only if both came before the teacher. The store would refuse a later one.
    expect replies[0] == "OK"
    expect replies[1..].all(reply => reply.starts_with("PIECE maths 0 ") or reply == "WAIT -")
    expect replies[1..].any(reply => reply.starts_with("PIECE"))
  })
}

test "a GET that races with a cut in its town is served before it or told to wait" {
  with_school(() => {
    set_capacity(9)
    publish("maths", 1, due: 12)
    _ = join("ann")
    expect times("ann", "CALL 9 maths {span(9, 12)}") == ["09Z maths 1"]
    get("ann", "maths", 0, 1)  // Asking again then takes several changes, which the cut can split.

    replies = race([("ann", "GET"), ("teacher", "CUTS sumy {span(9, 10)}")])
    expect replies[0].starts_with("PIECE maths 0 ") or replies[0] == "WAIT {at(10)}"
    expect replies[1] == "OK 1"
    expect send("ann", "GET") == "WAIT {at(10)}"
  })
}

// This runs many times, with a crash, a power loss or a disk fault at each write and sync in turn.
test "whatever fails, a confirmation that was answered is kept" {
  with_school(() => {
    set_capacity(9)
    publish("maths", 1, due: 12)
    token = join("ann")
    expect times("ann", "CALL 9 maths {span(9, 12)}") == ["09Z maths 1"]
    reply = simulate(() => {
      _ = send("ann", "GET")
      got("ann", "maths", 0, 1)
    })

    expect send("back", "PUPIL ann {token}") == "OK"
    outlook = listed("back", "PLAN").last()
    was_kept = outlook == "lesson maths confirmed 1 planned 0 short 0"
    was_dropped = outlook == "lesson maths confirmed 0 planned 1 short 0"
    expect was_kept or (was_dropped and reply != "OK 1")
  })
}

// A crash can come after the cut is saved and before its plan is.
test "whatever fails, no piece is sent during a cut that was saved" {
  with_school(() => {
    set_capacity(9)
    publish("maths", 1, due: 12)
    token = join("ann")
    expect times("ann", "CALL 9 maths {span(9, 12)}") == ["09Z maths 1"]
    reply = simulate(() => send("teacher", "CUTS sumy {span(9, 10)}"))

    expect send("back", "PUPIL ann {token}") == "OK"
    first = send("back", "GET")
    if first != "WAIT {at(10)}" {
      // Asking again makes a new plan, which shows that the cut wasn't saved.
      expect reply != "OK 1" and first.starts_with("PIECE maths 0 ")
      get("back", "maths", 0, 1)
    }
  })
}

// ## What teachers see

test "a teacher sees who will be short, before and after the lesson is due" {
  with_school(() => {
    set_capacity(9)
    publish("maths", 3, due: 12)
    publish("art", 1, due: 11)
    for pupil in ["ann", "bo", "cy", "dee"] { _ = join(pupil) }
    _ = times("ann", "CALL 3 maths {span(9, 10)}")
    _ = times("bo", "CALL 1 maths,art {span(11, 14)}")
    _ = times("cy", "CALL 1 art -")
    for index in 0..3 { fetch("ann", "maths", index, 3) }

    expect listed("teacher", "SHORT") == ["art due 11Z pupils 2", "maths due 12Z pupils 1"]
    expect listed("teacher", "SHORT maths")
      == ["bo confirmed 0 planned 1 short 2 missed 0", "dee silent"]
    expect send("teacher", "SHORT music") == "ERR missing"

    move_clock(3h)
    expect listed("teacher", "SHORT") == []
    expect listed("teacher", "SHORT maths")
      == ["bo confirmed 0 planned 0 short 3 missed 1", "dee silent"]
  })
}

test "a pupil who doesn't turn up for the last chance is shown as short while it runs out" {
  with_school(() => {
    set_capacity(9)
    publish("maths", 4, due: 10)
    _ = join("ann")
    expect times("ann", "CALL 4 maths {span(9, 10)}") == ["09Z maths 4"]
    expect listed("teacher", "SHORT maths") == ["ann confirmed 0 planned 4 short 0 missed 0"]
    move_clock(30m)
    expect listed("teacher", "SHORT maths") == ["ann confirmed 0 planned 2 short 2 missed 0"]
  })
}

// Expects these lines from SHORT maths, and as many pupils in plain SHORT.
fn expect_short_of_maths(lines: [Text]) {
  expect listed("teacher", "SHORT maths") == lines
  summary: List<Text> = if lines.is_empty() { [] } else { ["maths due 10Z pupils {lines.size}"] }
  expect listed("teacher", "SHORT") == summary
}

test "a pupil who has missed a calling time is shown until she fetches again" {
  with_early_school(() => {
    _ = join("olia")
    _ = times("olia", "CALL 100 maths {span(6, 10)}")
    move_clock(55m)
    expect_short_of_maths([])
    move_clock(5m)
    expect_short_of_maths(["olia confirmed 0 planned 4 short 0 missed 1"])
    move_clock(5m)
    fetch("olia", "maths", 0, 4)
    expect_short_of_maths([])
  })
}

test "in the last hour before class, a pupil is shown until she has confirmed every piece" {
  with_early_school(() => {
    _ = join("olia")
    _ = times("olia", "CALL 100 maths {span(9, 10)}")
    move_clock(175m)
    expect_short_of_maths([])
    move_clock(5m)
    expect_short_of_maths(["olia confirmed 0 planned 4 short 0 missed 0"])
    for index in 0..3 { fetch("olia", "maths", index, 4) }
    get("olia", "maths", 3, 4)
    expect_short_of_maths(["olia confirmed 3 planned 1 short 0 missed 0"])
    expect got("olia", "maths", 3, 4) == "OK 4"
    expect_short_of_maths([])
  })
}

test "a piece that was lost while the clock was fast doesn't hide that a pupil is short" {
  with_school(() => {
    set_capacity(9)
    publish("maths", 1, due: 13)
    _ = join("ann")
    _ = times("ann", "CALL 1 maths {span(12, 13)}")
    move_clock(3h)
    get("ann", "maths", 0, 1)

    move_clock(-150m)
    expect announce("maths", 1, due: 11) == "OK 1"
    expect listed("teacher", "SHORT") == ["maths due 11Z pupils 1"]
  })
}

test "missed calling times are counted until the pupil fetches again" {
  with_school(() => {
    set_capacity(9)
    publish("maths", 2, due: 15)
    _ = join("ann")
    expect listed("teacher", "PUPILS") == ["ann sumy called never missed 0"]
    _ = times("ann", "CALL 2 maths {span(9, 15)}")
    for missed in 1..=2 {
      move_clock(1h)
      expect listed("teacher", "PUPILS") == ["ann sumy called 09Z missed {missed}"]
    }

    fetch("ann", "maths", 0, 2)
    move_clock(1h)
    expect listed("teacher", "PUPILS") == ["ann sumy called 09Z missed 0"]
  })
}

// ## Removals

test "a dropped lesson gives up its places, and a new one of that name starts afresh" {
  with_school(() => {
    set_capacity(3)
    publish("art", 3, due: 10)
    publish("maths", 1, due: 10)
    _ = join("ann")
    expect times("ann", "CALL 9 art,maths {span(9, 10)}") == ["09Z art 3"]
    fetch("ann", "art", 0, 3)
    get("ann", "art", 1, 3)

    expect send("teacher", "DROP art") == "OK"
    expect send("teacher", "DROP art") == "ERR missing"
    expect times("ann") == ["09Z maths 1"]
    publish("art", 1, due: 10)
    fetch("ann", "art", 0, 1)
  })
}

test "whatever fails, a half-dropped lesson is never served, and can be dropped again" {
  with_school(() => {
    set_capacity(3)
    publish("art", 1, due: 12)
    token = join("ann")
    expect times("ann", "CALL 9 art {span(9, 12)}") == ["09Z art 1"]
    reply = simulate(() => send("teacher", "DROP art"))
    wait(10s)  // A DROP that lost its connection may still be waiting for a slow disk.

    expect send("again", "TEACHER {teacher_token}") == "OK"
    expect send("back", "PUPIL ann {token}") == "OK"
    catalog = listed("again", "LESSONS")
    if reply == "OK" { expect catalog.is_empty() }
    is_whole = catalog.any(line => line.ends_with("stored 1/1"))
    if is_whole { get("back", "art", 0, 1) } else { expect send("back", "GET") == "WAIT -" }
    expect send("again", "DROP art") == if catalog.is_empty() { "ERR missing" } else { "OK" }
    expect listed("again", "LESSONS") == []
  })
}

test "a removed pupil is signed out, and leaves nothing behind" {
  with_school(() => {
    set_capacity(2)
    publish("maths", 2, due: 10)
    for pupil in ["ann", "bo"] {
      _ = join(pupil)
      _ = times(pupil, "CALL 9 maths {span(9, 10)}")
    }

    fetch("ann", "maths", 0, 2)
    expect send("teacher", "REMOVE ann") == "OK"
    expect send("teacher", "REMOVE ann") == "ERR missing"
    expect send("ann", "GET") == "ERR denied"
    expect times("bo") == ["09Z maths 1"]

    close("ann")
    _ = join("ann")
    expect listed("ann", "CALL 9 maths -") == ["lesson maths confirmed 0 planned 0 short 2"]
  })
}
