// Who gets a place, and when, through the protocol.
import random
import server/scenarios
import ./scenes {
  get, got, join, listed, publish, send, set_capacity, span, times, with_small_school,
}

with scenarios

// ## Who goes short

test "next week's lesson doesn't cost a pupil today's, though its device lists only one hour" {
  with_small_school(["olia", "petro"], () => {
    publish("maths", 8, due: 9)
    publish("art", 4, due: 10 * 24)
    _ = times("olia", "CALL 4 maths {span(7, 10)}")
    expect listed("petro", "CALL 4 art {span(7, 8)}")
      == ["lesson art confirmed 0 planned 0 short 4"]
    expect times("olia") == ["07Z maths 4", "08Z maths 4"]
  })
}

test "with the same deadline, the pupil with fewer hours wins" {
  with_small_school(["olia", "petro"], () => {
    publish("maths", 8, due: 9)
    publish("art", 4, due: 9)
    _ = times("olia", "CALL 4 maths {span(7, 10)}")
    expect times("petro", "CALL 4 art {span(7, 8)}") == ["07Z art 4"]
    expect listed("olia", "PLAN")
      == ["call 08Z maths 4", "lesson maths confirmed 0 planned 4 short 4"]
  })
}

test "an earlier lesson still makes way if it can" {
  with_small_school(["olia", "petro"], () => {
    publish("maths", 8, due: 10)
    publish("art", 4, due: 10 * 24)
    _ = times("olia", "CALL 4 maths {span(7, 10)}")
    expect times("petro", "CALL 4 art {span(7, 8)}") == ["07Z art 4"]
    expect times("olia") == ["08Z maths 4", "09Z maths 4"]
  })
}

test "a lesson that's due in 15 days keeps its places from one that's due in 30" {
  with_small_school(["anna", "olia"], () => {
    publish("maths", 4, due: 15 * 24)
    publish("art", 4, due: 30 * 24)
    _ = times("olia", "CALL 4 maths {span(7, 8)}")
    expect listed("anna", "CALL 4 art {span(7, 8)}") == ["lesson art confirmed 0 planned 0 short 4"]
    expect times("olia") == ["07Z maths 4"]
  })
}

// The deadlines are from hours to centuries away, and from an hour to centuries apart.
test "the earliest deadline wins, however far off they all are" (seed: u64) {
  pupils = ["anna", "ivan", "olia"]
  with_small_school(pupils, () => {
    var rng = random.new(seed), due = 7, ranked = copy pupils[..]
    rng.shuffle(edit ranked)
    for pupil in ranked {
      due += 1 + rng.below(1 << rng.below(22))
      publish("for-{pupil}", 1, due)
      _ = times(pupil, "CALL 1 for-{pupil} {span(7, 8)}")
    }

    for capacity in 1..3 {
      set_capacity(capacity)
      for rank, pupil in ranked { expect times(pupil).is_empty() == (rank >= capacity) }
    }
  })
}

// ## The order of a pupil's pieces

test "a hopeless film doesn't push a lesson that can be finished to the end of the last hour" {
  with_small_school(["olia"], () => {
    set_capacity(1_000)
    publish("maths", 4, due: each(2, 3))
    publish("film", 400, due: 2)
    expect times("olia", "CALL 100 film,maths {span(0, 2)}")
      == ["00Z maths 4", "00Z film 96", "01Z film 100"]
    get("olia", "maths", 0, 4)
  })
}

test "a hopeless film still comes first where its booked pieces would otherwise be late" {
  with_small_school(["olia"], () => {
    set_capacity(1_000)
    publish("maths", 4, due: 3)
    publish("film", 400, due: 2)
    expect times("olia", "CALL 100 film,maths {span(0, 3)}")
      == ["00Z film 100", "01Z film 100", "02Z maths 4"]
    get("olia", "film", 0, 400)
  })
}

test "a pupil's pieces keep their order when one is put off past her other lessons" {
  with_small_school(["olia"], () => {
    for (lesson, due) in [("art", 6), ("maths", 7), ("music", 8), ("sums", 9)] {
      publish(lesson, 4, due)
    }

    expect got("olia", "sums", 0, 4) == "OK 1"
    expect times("olia", "CALL 4 art,maths,music {span(0, 4)}")
      == ["00Z art 4", "01Z maths 4", "02Z music 4"]
    expect send("olia", "AGAIN sums 0").starts_with("PIECE sums 0 ")
    expect times("olia")
      == ["00Z art 3", "01Z art 1", "01Z maths 3", "02Z maths 1", "02Z music 3", "03Z music 1"]
  })
}

// ## How little is moved

test "a pupil who loses one lesson's hour keeps her other lesson's" {
  with_small_school(["anna", "olia"], () => {
    publish("maths", 4, due: 8)
    publish("art", 4, due: 12)
    _ = times("olia", "CALL 4 art {span(11, 12)}")
    _ = times("olia", "CALL 4 art,maths {span(7, 12)}")
    expect times("anna", "CALL 4 maths {span(7, 8)}") == ["07Z maths 4"]
    expect times("olia") == ["11Z art 4"]
  })
}

test "a cut in another town doesn't move a pupil who is in nobody's way" {
  with_small_school(["anna", "ivan"], () => {
    publish("art", 4, due: 12)
    _ = join("olia", "lviv")
    expect times("anna", "CALL 4 art {span(7, 8)},{span(10, 12)}") == ["07Z art 4"]
    expect times("ivan", "CALL 4 art {span(8, 11)}") == ["08Z art 4"]
    expect times("olia", "CALL 4 art {span(7, 8)},{span(9, 10)}") == ["09Z art 4"]
    expect send("teacher", "CUTS sumy {span(7, 9)}") == "OK 2"
    expect times("anna") == ["11Z art 4"]
    expect times("ivan") == ["10Z art 4"]
    expect times("olia") == ["09Z art 4"]
  })
}
