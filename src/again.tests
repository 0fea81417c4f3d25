// Fetching a confirmed piece again, through the protocol.
import server/scenarios { close, move_clock }
import ./scenes {
  announce, at, confirm, copy_from_friend, fetch, fetch_all, get, get_again, got, join, listed,
  piece_reply, publish, race, restart_after_crash, send, set_capacity, span, times, with_olia,
  with_small_school,
}

with scenarios

test "a confirmed piece is sent again, and stays confirmed" {
  with_olia(_ => {
    fetch_all("olia", "maths", 4)
    for index in [1, 1, 3] { get_again("olia", "maths", index, 4) }
    expect listed("olia", "PLAN") == ["lesson maths confirmed 4 planned 0 short 0"]
    expect send("olia", "GET") == "WAIT -"
    expect listed("teacher", "SHORT maths") == ["petro silent"]
  })
}

test "a piece that's on its way isn't sent again, and stays on its way" {
  with_olia(_ => {
    fetch("olia", "maths", 0, 4)
    get("olia", "maths", 1, 4)
    expect send("olia", "AGAIN maths 1") == "ERR order"
    get_again("olia", "maths", 0, 4)
    expect listed("olia", "PLAN")
      == ["call 06Z maths 2", "lesson maths confirmed 1 planned 3 short 0"]
    confirm("olia", "maths", 1, 4)
    get("olia", "maths", 2, 4)
  })
}

test "a piece is sent again by the request whose plan gives up on an unconfirmed one" {
  with_olia(_ => {
    fetch("olia", "maths", 0, 4)
    get("olia", "maths", 1, 4)
    move_clock(10m)
    get_again("olia", "maths", 0, 4)
    expect times("olia") == ["06Z maths 3"]
  })
}

test "a friend's piece is sent after a restart, though its lesson is no longer needed" {
  with_olia(token => {
    copy_from_friend("olia", "maths", 4)
    _ = times("olia", "CALL 500 - {span(6, 12)}")
    restart_after_crash()
    close("olia")
    expect send("olia", "PUPIL olia {token}") == "OK"
    get_again("olia", "maths", 2, 4)
    expect listed("olia", "PLAN") == []
  })
}

test "a refusal gives the first reason that applies, and leaves the connection open" {
  with_olia(_ => {
    fetch("olia", "maths", 0, 4)
    expect send("olia", "AGAIN maths 4") == "ERR bad"
    expect send("olia", "AGAIN maths x") == "ERR bad"
    expect send("olia", "AGAIN art 4") == "ERR missing"
    expect announce("art", 2, due: 10) == "OK 0"
    expect send("olia", "AGAIN art 4") == "ERR missing"
    get_again("olia", "maths", 0, 4)

    expect send("petro", "AGAIN maths 0") == "ERR order"
    _ = times("petro", "CALL 500 maths {span(6, 12)}")
    expect send("petro", "AGAIN maths 0") == "ERR order"
    expect send("teacher", "AGAIN maths 0") == "ERR unknown"
  })
}

test "a piece isn't sent again once its lesson is due, or from a new lesson of that name" {
  with_olia(_ => {
    fetch_all("olia", "maths", 4)
    move_clock(4h)
    for index in [0, 4] { expect send("olia", "AGAIN maths {index}") == "ERR missing" }
    expect announce("maths", 4, due: 11) == "OK 4"
    get_again("olia", "maths", 0, 4)

    expect send("teacher", "DROP maths") == "OK"
    publish("maths", 4, due: 11)
    expect send("olia", "AGAIN maths 0") == "ERR order"
  })
}

fn expect_missed(count: Int) {
  expect listed("teacher", "PUPILS")[0] == "olia sumy called 06Z missed {count}"
}

test "a piece that's sent again counts as a fetch, whether or not the miss had been noticed" {
  with_olia(_ => {
    confirm("olia", "maths", 0, 4)
    expect times("olia") == ["06Z maths 3"]
    move_clock(1h)
    if each(true, false) {
      expect send("olia", "AGAIN maths 1") == "ERR order"
      expect_missed(1)
    }

    get_again("olia", "maths", 0, 4)
    expect_missed(0)
    move_clock(1h)
    expect_missed(0)
  })
}

test "whatever fails, asking again brings that piece or none, and leaves it confirmed" {
  with_olia(token => {
    copy_from_friend("olia", "maths", 4)
    reply = simulate(() => send("olia", "AGAIN maths 3"))
    expect piece_reply("maths", 3, 4).starts_with(reply) or reply == "ERR down"

    expect send("back", "PUPIL olia {token}") == "OK"
    expect listed("back", "PLAN") == ["lesson maths confirmed 4 planned 0 short 0"]
    get_again("back", "maths", 3, 4)
  })
}

// ## Power and places

test "a piece isn't sent again without power, or past a speed or a capacity" {
  with_olia(_ => {
    fetch_all("olia", "maths", 4)
    (who, obstacle, remedy) = each(
      ("teacher", "CUTS SUMY {span(6, 7)}", "CUTS sumy {span(7, 8)}"),
      ("teacher", "CAPACITY 4 {span(6, 7)}", "CAPACITY 5 {span(6, 7)}"),
      ("olia", "CALL 500 - {span(7, 12)}", "CALL 500 - {span(6, 7)}"),
      ("olia", "CALL 4 - {span(6, 12)}", "CALL 5 - {span(6, 12)}"),
    )

    expect send(who, obstacle).starts_with("OK")
    expect send("olia", "AGAIN maths 0") == "ERR busy"
    expect send(who, remedy).starts_with("OK")
    get_again("olia", "maths", 0, 4)
  })
}

test "a device has to have called, and each piece counts against its speed" {
  with_olia(_ => {
    confirm("petro", "maths", 0, 4)
    expect send("petro", "AGAIN maths 0") == "ERR busy"
    _ = times("petro", "CALL 1 - {span(6, 7)}")
    get_again("petro", "maths", 0, 4)
    expect send("petro", "AGAIN maths 0") == "ERR busy"
  })
}

test "a piece that's sent again takes nobody's only chance, not even the pupil's own" {
  with_olia(_ => {
    copy_from_friend("olia", "maths", 4)
    publish("art", 2, due: 10)
    (pupil, capacity) = each(("petro", 3), ("olia", 1_000))
    set_capacity(capacity)
    expect times(pupil, "CALL 3 art {span(6, 7)}") == ["06Z art 2"]
    get_again("olia", "maths", 3, 4)
    expect send("olia", "AGAIN maths 3") == "ERR busy"
    expect times(pupil) == ["06Z art 2"]
  })
}

test "in a full hour, a flexible pupil's piece is put off to an hour with power, room and time" {
  with_olia(_ => {
    copy_from_friend("olia", "maths", 4)
    set_capacity(4)
    expect times("petro", "CALL 9 maths {span(6, 12)}") == ["06Z maths 4"]
    expect send("teacher", "CUTS sumy {span(7, 8)}") == "OK 2"
    expect send("teacher", "CAPACITY 0 {span(8, 9)}") == "OK"
    expect send("teacher", "CAPACITY 2 {span(9, 10)}") == "OK"

    for moved in 1..=2 {
      get_again("olia", "maths", 3, 4)
      expect times("petro") == ["06Z maths {4 - moved}", "09Z maths {moved}"]
    }

    expect send("olia", "AGAIN maths 3") == "ERR busy"
    for index in 0..2 { fetch("petro", "maths", index, 4) }
    expect send("petro", "GET") == "WAIT {at(9)}"
  })
}

test "the asker's own piece is put off first, and it's the one that's due last" {
  with_olia(_ => {
    publish("art", 1, due: 7)
    publish("music", 1, due: 10)
    confirm("petro", "maths", 0, 4)
    (capacity, speed) = each((6, 9), (99, 2), (6, 2))
    set_capacity(capacity)
    expect times("petro", "CALL {speed} art,music {span(6, 12)}") == ["06Z art 1", "06Z music 1"]
    get_again("petro", "maths", 0, 4)
    expect times("petro") == ["06Z art 1", "07Z music 1"]
    expect times("olia") == ["06Z maths 4"]

    // Moving Olia helps only if it's the school's line that's full, and not his.
    if speed == 2 {
      expect send("petro", "AGAIN maths 0") == "ERR busy"
      expect times("olia") == ["06Z maths 4"]
    } else {
      get_again("petro", "maths", 0, 4)
      expect times("olia") == ["06Z maths 3", "07Z maths 1"]
    }
  })
}

test "a pupil's pieces keep their order when one is put off past her other lessons" {
  with_small_school(["olia"], () => {
    for (lesson, due) in [("art", 6), ("maths", 7), ("music", 8), ("sums", 9)] {
      publish(lesson, 4, due)
    }

    expect got("olia", "sums", 0, 4) == "OK 1"
    expect times("olia", "CALL 4 art,maths,music {span(0, 4)}")
      == ["00Z art 4", "01Z maths 4", "02Z music 4"]
    expect send("olia", "AGAIN sums 0").starts_with("PIECE sums 0 ")
    expect times("olia")
      == ["00Z art 3", "01Z art 1", "01Z maths 3", "02Z maths 1", "02Z music 3", "03Z music 1"]
  })
}

test "a GET and an AGAIN that race for a booked place don't both get it" {
  with_olia(_ => {
    copy_from_friend("olia", "maths", 4)
    set_capacity(1)
    publish("art", 1, due: 10)
    expect times("petro", "CALL 9 art {span(6, 12)}") == ["06Z art 1"]

    requests = [("olia", "AGAIN maths 3"), ("petro", "GET")]
    replies = race(requests)
    expect replies == [piece_reply("maths", 3, 4), "WAIT {at(7)}"]
      or (replies[0] == "ERR busy" and replies[1].starts_with("PIECE art 0 "))
  })
}

test "pupils who ask again at once never share the last place" {
  with_olia(_ => {
    pupils = ["olia", "petro"]
    for pupil in pupils {
      confirm(pupil, "maths", 0, 4)
      _ = times(pupil, "CALL 500 - {span(6, 12)}")
    }

    set_capacity(1)
    replies = race(pupils.map(pupil => (pupil, "AGAIN maths 0")))
    expect replies.sorted() == ["ERR busy", piece_reply("maths", 0, 4)]
  })
}

// ## Hopeless downloads

test "a pupil's hopeless film gives up a place for her to mend maths" {
  with_small_school(["olia"], () => {
    set_capacity(1_000)
    publish("maths", 4, due: 4)
    publish("film", 30, due: 6)
    _ = times("olia", "CALL 4 film,maths {span(0, 6)}")
    fetch_all("olia", "maths", 4)
    expect send("olia", "AGAIN maths 0") == "ERR busy"

    move_clock(1h)
    get_again("olia", "maths", 0, 4)
    expect times("olia").first() == "01Z film 3"
    expect listed("teacher", "SHORT film") == ["olia confirmed 0 planned 19 short 11 missed 0"]
  })
}

// It's 00:00, and Olia has maths from a friend. She's online until it's due.
fn with_copied_maths(due: Int, scene: fn()) {
  with_small_school(["anna", "olia", "petro"], () => {
    publish("maths", 4, due)
    copy_from_friend("olia", "maths", 4)
    _ = times("olia", "CALL 4 - {span(0, due)}")
    scene()
  })
}

test "another pupil's hopeless film gives up a place" {
  with_copied_maths(due: 4, () => {
    publish("film", 17, due: 4)
    _ = times("petro", "CALL 4 film {span(0, 4)}")
    get_again("olia", "maths", 0, 4)
    expect listed("petro", "PLAN").last() == "lesson film confirmed 0 planned 15 short 2"
  })
}

test "a film that can just be finished gives up nothing" {
  with_copied_maths(due: 4, () => {
    publish("film", 16, due: 4)
    _ = times("petro", "CALL 4 film {span(0, 4)}")
    expect send("olia", "AGAIN maths 0") == "ERR busy"
    expect listed("petro", "PLAN").last() == "lesson film confirmed 0 planned 16 short 0"
  })
}

test "a piece is put off into a hopeless film's place" {
  with_copied_maths(due: 1, () => {
    publish("art", 4, due: 2)
    publish("film", 5, due: 2)
    _ = times("anna", "CALL 4 art {span(0, 2)}")
    _ = times("petro", "CALL 4 film {span(1, 2)}")
    get_again("olia", "maths", 0, 4)
    expect times("anna") == ["00Z art 3", "01Z art 1"]
    expect listed("petro", "PLAN").last() == "lesson film confirmed 0 planned 3 short 2"
  })
}

test "a download that has turned hopeless gives up nothing until a plan has judged it" {
  with_copied_maths(due: 1, () => {
    set_capacity(2)
    publish("art", 1, due: 1)
    publish("film", 2, due: 1)
    expect times("petro", "CALL 4 art,film {span(0, 1)}") == ["00Z art 1", "00Z film 1"]
    get("petro", "art", 0, 1)
    expect send("olia", "AGAIN maths 0") == "ERR busy"
    move_clock(5m)
    get_again("olia", "maths", 0, 4)
    expect times("petro") == []
  })
}

test "the asker's hopeless places are all taken before another pupil's" {
  with_small_school(["anna", "olia"], () => {
    set_capacity(6)
    publish("sums", 4, due: 1)
    publish("film", 5, due: 1)
    copy_from_friend("olia", "sums", 4)
    expect times("anna", "CALL 4 film {span(0, 1)}") == ["00Z film 4"]
    expect times("olia", "CALL 4 film {span(0, 1)}") == ["00Z film 2"]

    get_again("olia", "sums", 0, 4)
    expect times("olia") == ["00Z film 1"] and times("anna") == ["00Z film 4"]
    get_again("olia", "sums", 0, 4)
    expect times("olia") == [] and times("anna") == ["00Z film 4"]
    get_again("olia", "sums", 0, 4)
    expect times("anna") == ["00Z film 3"]
  })
}

test "a GET and two AGAINs that race for a hopeless download's last place don't share it" {
  with_copied_maths(due: 1, () => {
    set_capacity(1)
    publish("film", 2, due: 1)
    confirm("anna", "maths", 0, 4)
    _ = times("anna", "CALL 4 - {span(0, 1)}")
    expect times("petro", "CALL 4 film {span(0, 1)}") == ["00Z film 1"]

    requests = [("anna", "AGAIN maths 0"), ("olia", "AGAIN maths 0"), ("petro", "GET")]
    replies = race(requests)
    expect replies.count(reply => reply.starts_with("PIECE ")) == 1
    expect replies.count(reply => reply == "ERR busy" or reply == "WAIT -") == 2
  })
}

// ## No chain of moves

// It's 00:00, and Olia has only this hour to mend sums. Petro is booked in it for maths, and could
// move to 01:00 only if Anna moved on from there.
fn with_petro_in_the_way(maths_pieces: Int, scene: fn()) {
  with_small_school(["anna", "olia", "petro"], () => {
    publish("sums", 4, due: 1)
    publish("maths", maths_pieces, due: 3)
    publish("art", 4, due: 3)
    copy_from_friend("olia", "sums", 4)
    _ = times("olia", "CALL 4 - {span(0, 1)}")
    _ = times("petro", "CALL 4 maths {span(0, 2)}")
    _ = times("anna", "CALL 4 art {span(1, 3)}")
    scene()
  })
}

test "AGAIN is refused a place that would take a chain of moves, and SHORT doesn't show that" {
  with_petro_in_the_way(maths_pieces: 4, () => {
    expect send("olia", "AGAIN sums 0") == "ERR busy"
    expect times("petro") == ["00Z maths 4"]
    expect times("anna") == ["01Z art 4"]
    expect listed("teacher", "SHORT sums") == []
  })
}

test "a hopeless place that AGAIN took comes back by a chain of moves in the next plan" {
  with_petro_in_the_way(maths_pieces: 2, () => {
    publish("film", 5, due: 1)
    _ = join("ivan")
    expect times("ivan", "CALL 2 film {span(0, 1)}") == ["00Z film 2"]

    get_again("olia", "sums", 0, 4)
    expect times("ivan") == ["00Z film 1"]
    expect times("petro") == ["00Z maths 2"]
    expect times("anna") == ["01Z art 4"]

    set_capacity(4)
    expect times("ivan") == ["00Z film 2"]
    expect times("petro") == ["00Z maths 1", "01Z maths 1"]
    expect times("anna") == ["01Z art 3", "02Z art 1"]
  })
}
