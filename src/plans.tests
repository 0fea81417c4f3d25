// Who gets a place, and when, through the protocol.
import random
import server/scenarios { move_clock }
import ./scenes {
  announce, announce_for, at, fetch, get, join, lines_of, listed, publish, race, send, set_capacity,
  span, times, with_early_school, with_school, with_small_school,
}

with scenarios

// ## What a plan goes by

test "a flexible pupil is moved aside for one with only one chance" {
  with_school(() => {
    set_capacity(3)
    publish("maths", 3, due: 14)
    for pupil in ["flexible", "once"] { _ = join(pupil) }

    expect times("flexible", "CALL 5 maths {span(10, 11)},{span(12, 13)}") == ["10Z maths 3"]
    expect listed("once", "CALL 5 maths {span(10, 11)}")
      == ["call 10Z maths 3", "lesson maths confirmed 0 planned 3 short 0"]
    expect times("flexible") == ["12Z maths 3"]
  })
}

test "a plan follows the lessons as they're uploaded and put off" {
  with_school(() => {
    set_capacity(9)
    _ = join("ann")
    expect listed("ann", "CALL 1 art,art {span(10, 15)}") == ["lesson art unknown"]
    expect announce("art", 2, due: 11) == "OK 0"
    expect listed("ann", "PLAN") == ["lesson art confirmed 0 planned 0 short 2"]

    publish("art", 2, due: 11)
    expect listed("ann", "PLAN") == ["call 10Z art 1", "lesson art confirmed 0 planned 1 short 1"]
    expect announce("art", 2, due: 12) == "OK 2"
    expect times("ann") == ["10Z art 1", "11Z art 1"]
  })
}

test "only what's left of the current hour is planned" {
  with_school(() => {
    set_capacity(9)
    publish("maths", 4, due: 12)
    _ = join("ann")
    expect times("ann", "CALL 4 maths {span(9, 11)}") == ["09Z maths 4"]
    move_clock(45m)
    expect times("ann") == ["09Z maths 1", "10Z maths 3"]
  })
}

test "an hour can have its own capacity" {
  with_school(() => {
    set_capacity(2)
    publish("maths", 4, due: 12)
    _ = join("ann")
    expect times("ann", "CALL 9 maths {span(10, 12)}") == ["10Z maths 2", "11Z maths 2"]
    expect send("teacher", "CAPACITY 0 {span(10, 11)}") == "OK"
    expect send("teacher", "CAPACITY 3 {span(11, 12)}") == "OK"
    expect listed("ann", "PLAN")
      == ["call 11Z maths 3", "lesson maths confirmed 0 planned 3 short 1"]
    expect send("teacher", "CAPACITY usual {span(10, 12)}") == "OK"
    expect times("ann") == ["10Z maths 2", "11Z maths 2"]
  })
}

test "a call that's rejected leaves the last one in force" {
  with_school(() => {
    set_capacity(9)
    publish("maths", 1, due: 12)
    _ = join("ann")
    expect times("ann", "CALL 1 maths {span(10, 11)}") == ["10Z maths 1"]
    too_many = List.filled_by(101, number => "lesson-{number}").join(",")
    for call in ["-1 - -", "1000000001 - -", "1 a,,b -", "1 {too_many} -", "1 - {span(11, 11)}"] {
      expect send("ann", "CALL {call}") == "ERR bad"
    }

    expect send("ann", "CALL 1 - {at(9)}/2027-03-15T10Z") == "ERR far"
    expect times("ann") == ["10Z maths 1"]
  })
}

test "pupils who call at once never share the last place" {
  with_school(() => {
    set_capacity(2)
    publish("maths", 1, due: 12)
    pupils = ["ann", "bo", "cy"]
    for pupil in pupils { _ = join(pupil) }

    call = "CALL 1 maths {span(10, 11)}"
    for reply in race(pupils.map(pupil => (pupil, call[..]))) { _ = lines_of(reply) }
    expect pupils.map(pupil => times(pupil).size) == [1, 1, 0]
  })
}

// ## Who goes short

test "next week's lesson doesn't cost a pupil today's, though its device lists only one hour" {
  with_small_school(["olia", "petro"], () => {
    publish("maths", 8, due: 9)
    publish("art", 4, due: 10 * 24)
    _ = times("olia", "CALL 4 maths {span(7, 10)}")
    expect listed("petro", "CALL 4 art {span(7, 8)}")
      == ["lesson art confirmed 0 planned 0 short 4"]
    expect times("olia") == ["07Z maths 4", "08Z maths 4"]
  })
}

test "a pupil is short of next week's lesson until his device lists another day" {
  with_small_school(["olia", "petro"], () => {
    publish("maths", 4, due: 9)
    publish("art", 4, due: 10 * 24)
    _ = times("olia", "CALL 4 maths {span(7, 8)}")
    _ = times("petro", "CALL 4 art {span(7, 8)}")
    expect listed("teacher", "SHORT art") == ["petro confirmed 0 planned 0 short 4 missed 0"]

    expect times("petro", "CALL 4 art {span(7, 8)},{span(24 + 7, 24 + 8)}")
      == ["2027-03-02T07Z art 4"]
    expect times("olia") == ["07Z maths 4"]
    expect listed("teacher", "SHORT") == []
  })
}

test "with the same deadline, the pupil with fewer hours wins" {
  with_small_school(["olia", "petro"], () => {
    publish("maths", 8, due: 9)
    publish("art", 4, due: 9)
    _ = times("olia", "CALL 4 maths {span(7, 10)}")
    expect times("petro", "CALL 4 art {span(7, 8)}") == ["07Z art 4"]
    expect listed("olia", "PLAN")
      == ["call 08Z maths 4", "lesson maths confirmed 0 planned 4 short 4"]
  })
}

test "a pupil has only one chance if the school's line is down in her other hours" {
  with_school(() => {
    set_capacity(2)
    expect send("teacher", "CAPACITY 0 {span(11, 13)}") == "OK"
    publish("art", 2, due: 15)
    publish("maths", 4, due: 15)
    for pupil in ["flexible", "once"] { _ = join(pupil) }

    _ = times("flexible", "CALL 2 maths {span(10, 11)},{span(14, 15)}")
    expect times("once", "CALL 2 art {span(10, 13)}") == ["10Z art 2"]
    expect times("flexible") == ["14Z maths 2"]
  })
}

test "an earlier lesson still makes way if it can" {
  with_small_school(["olia", "petro"], () => {
    publish("maths", 8, due: 10)
    publish("art", 4, due: 10 * 24)
    _ = times("olia", "CALL 4 maths {span(7, 10)}")
    expect times("petro", "CALL 4 art {span(7, 8)}") == ["07Z art 4"]
    expect times("olia") == ["08Z maths 4", "09Z maths 4"]
  })
}

test "a lesson that's due in 15 days keeps its places from one that's due in 30" {
  with_small_school(["anna", "olia"], () => {
    publish("maths", 4, due: 15 * 24)
    publish("art", 4, due: 30 * 24)
    _ = times("olia", "CALL 4 maths {span(7, 8)}")
    expect listed("anna", "CALL 4 art {span(7, 8)}") == ["lesson art confirmed 0 planned 0 short 4"]
    expect times("olia") == ["07Z maths 4"]
  })
}

test "a lesson whose hour is brought forward takes the places of one that's now due later" {
  with_small_school(["olia", "petro"], () => {
    publish("maths", 4, due: 9)
    publish("art", 4, due: 10)
    _ = times("olia", "CALL 4 maths {span(7, 8)}")
    expect times("petro", "CALL 4 art {span(7, 8)}") == []
    expect times("olia") == ["07Z maths 4"]

    expect announce_for("art", 4, hour: "2027-03-01T10+02") == "OK 4"
    expect times("petro") == ["07Z art 4"]
    expect listed("teacher", "SHORT") == ["maths due 09Z pupils 1"]
  })
}

// The deadlines are from hours to centuries away, and from an hour to centuries apart.
test "the earliest deadline wins, however far off they all are" (seed: u64) {
  pupils = ["anna", "ivan", "olia"]
  with_small_school(pupils, () => {
    var rng = random.new(seed), due = 7, ranked = copy pupils[..]
    rng.shuffle(edit ranked)
    for pupil in ranked {
      due += 1 + rng.below(1 << rng.below(22))
      publish("for-{pupil}", 1, due)
      _ = times(pupil, "CALL 1 for-{pupil} {span(7, 8)}")
    }

    for capacity in 1..3 {
      set_capacity(capacity)
      for rank, pupil in ranked { expect times(pupil).is_empty() == (rank >= capacity) }
    }
  })
}

// ## Hopeless downloads

test "a lesson that can't be finished gets only what's left by one that can" {
  with_early_school(() => {
    set_capacity(6)
    publish("big", 10, due: 8)
    publish("small", 6, due: 8)
    for pupil in ["petro", "olia"] { _ = join(pupil) }

    _ = times("petro", "CALL 100 small {span(7, 8)}")
    expect listed("olia", "CALL 100 big {span(7, 8)}")
      == ["lesson big confirmed 0 planned 0 short 10"]
    expect listed("petro", "PLAN").last() == "lesson small confirmed 0 planned 6 short 0"

    set_capacity(8)
    expect listed("petro", "PLAN").last() == "lesson small confirmed 0 planned 6 short 0"
    expect listed("olia", "PLAN").last() == "lesson big confirmed 0 planned 2 short 8"

    // Now either could be finished, so the order of names decides.
    set_capacity(10)
    expect listed("olia", "PLAN").last() == "lesson big confirmed 0 planned 10 short 0"
    expect listed("petro", "PLAN") == ["lesson small confirmed 0 planned 0 short 6"]
  })
}

test "a pupil's lesson that can't be finished doesn't spoil her other one" {
  with_early_school(() => {
    publish("big", 10, due: 8)
    publish("small", 6, due: 8)
    _ = join("olia")
    expect listed("olia", "CALL 7 big,small {span(7, 8)}").last_items(2)
      == ["lesson big confirmed 0 planned 1 short 9", "lesson small confirmed 0 planned 6 short 0"]
  })
}

test "a download that turns hopeless as pieces are sent gives way within five minutes" {
  with_school(() => {
    set_capacity(2)
    publish("art", 1, due: 12)
    publish("maths", 2, due: 12)
    for pupil in ["ann", "bo"] { _ = join(pupil) }
    expect times("ann", "CALL 2 art,maths {span(9, 10)}") == ["09Z art 1", "09Z maths 1"]
    expect times("bo", "CALL 1 maths {span(9, 11)}") == ["10Z maths 1"]

    fetch("ann", "art", 0, 1)
    expect times("ann") == ["09Z maths 1"]
    move_clock(5m)
    expect times("bo") == ["09Z maths 1", "10Z maths 1"]
    expect times("ann") == []
  })
}

// ## The order of a pupil's pieces

test "a hopeless film doesn't push a lesson that can be finished to the end of the last hour" {
  with_small_school(["olia"], () => {
    set_capacity(1_000)
    publish("maths", 4, due: each(2, 3))
    publish("film", 400, due: 2)
    expect times("olia", "CALL 100 film,maths {span(0, 2)}")
      == ["00Z maths 4", "00Z film 96", "01Z film 100"]
    get("olia", "maths", 0, 4)
  })
}

test "a hopeless film still comes first where its booked pieces would otherwise be late" {
  with_small_school(["olia"], () => {
    set_capacity(1_000)
    publish("maths", 4, due: 3)
    publish("film", 400, due: 2)
    expect times("olia", "CALL 100 film,maths {span(0, 3)}")
      == ["00Z film 100", "01Z film 100", "02Z maths 4"]
    get("olia", "film", 0, 400)
  })
}

// ## How little is moved

test "a pupil who loses one lesson's hour keeps her other lesson's" {
  with_small_school(["anna", "olia"], () => {
    publish("maths", 4, due: 8)
    publish("art", 4, due: 12)
    _ = times("olia", "CALL 4 art {span(11, 12)}")
    _ = times("olia", "CALL 4 art,maths {span(7, 12)}")
    expect times("anna", "CALL 4 maths {span(7, 8)}") == ["07Z maths 4"]
    expect times("olia") == ["11Z art 4"]
  })
}

test "a cut in another town doesn't move a pupil who is in nobody's way" {
  with_small_school(["anna", "ivan"], () => {
    publish("art", 4, due: 12)
    _ = join("olia", "lviv")
    expect times("anna", "CALL 4 art {span(7, 8)},{span(10, 12)}") == ["07Z art 4"]
    expect times("ivan", "CALL 4 art {span(8, 11)}") == ["08Z art 4"]
    expect times("olia", "CALL 4 art {span(7, 8)},{span(9, 10)}") == ["09Z art 4"]
    expect send("teacher", "CUTS sumy {span(7, 9)}") == "OK 2"
    expect times("anna") == ["11Z art 4"]
    expect times("ivan") == ["10Z art 4"]
    expect times("olia") == ["09Z art 4"]
  })
}

test "a booking isn't brought forward just because room opens up" {
  with_small_school(["anna", "olia"], () => {
    publish("maths", 4, due: 12)
    expect times("anna", "CALL 4 maths {span(7, 9)}") == ["07Z maths 4"]
    expect times("olia", "CALL 4 maths {span(7, 9)}") == ["08Z maths 4"]
    for request in ["CAPACITY 100", "REMOVE anna"] {
      expect send("teacher", request) == "OK"
      expect times("olia") == ["08Z maths 4"]
    }
  })
}
