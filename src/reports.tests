// What teachers see of who will be short, through the protocol.
import server/scenarios { move_clock }
import ./scenes {
  announce, copy_from_friend, fetch, get, got, join, listed, publish, send, set_capacity, span,
  times, with_early_school, with_school, with_small_school,
}

with scenarios

test "a teacher sees who will be short, before and after the lesson is due" {
  with_school(() => {
    set_capacity(9)
    publish("maths", 3, due: 12)
    publish("art", 1, due: 11)
    for pupil in ["ann", "bo", "cy", "dee"] { _ = join(pupil) }
    _ = times("ann", "CALL 3 maths {span(9, 10)}")
    _ = times("bo", "CALL 1 maths,art {span(11, 14)}")
    _ = times("cy", "CALL 1 art -")
    for index in 0..3 { fetch("ann", "maths", index, 3) }

    expect listed("teacher", "SHORT") == ["art due 11Z pupils 2", "maths due 12Z pupils 1"]
    expect listed("teacher", "SHORT maths")
      == ["bo confirmed 0 planned 1 short 2 missed 0", "dee silent"]
    expect send("teacher", "SHORT music") == "ERR missing"

    move_clock(3h)
    expect listed("teacher", "SHORT") == []
    expect listed("teacher", "SHORT maths")
      == ["bo confirmed 0 planned 0 short 3 missed 1", "dee silent"]
  })
}

test "a pupil who doesn't turn up for the last chance is shown as short while it runs out" {
  with_school(() => {
    set_capacity(9)
    publish("maths", 4, due: 10)
    _ = join("ann")
    expect times("ann", "CALL 4 maths {span(9, 10)}") == ["09Z maths 4"]
    expect listed("teacher", "SHORT maths") == ["ann confirmed 0 planned 4 short 0 missed 0"]
    move_clock(30m)
    expect listed("teacher", "SHORT maths") == ["ann confirmed 0 planned 2 short 2 missed 0"]
  })
}

// Expects these lines from SHORT maths, and as many pupils in plain SHORT.
fn expect_short_of_maths(lines: [Text]) {
  expect listed("teacher", "SHORT maths") == lines
  summary: List<Text> = if lines.is_empty() { [] } else { ["maths due 10Z pupils {lines.size}"] }
  expect listed("teacher", "SHORT") == summary
}

test "a pupil who has missed a calling time is shown until she fetches again" {
  with_early_school(() => {
    _ = join("olia")
    _ = times("olia", "CALL 100 maths {span(6, 10)}")
    move_clock(55m)
    expect_short_of_maths([])
    move_clock(5m)
    expect_short_of_maths(["olia confirmed 0 planned 4 short 0 missed 1"])
    move_clock(5m)
    fetch("olia", "maths", 0, 4)
    expect_short_of_maths([])
  })
}

test "in the last hour before class, a pupil is shown until she has confirmed every piece" {
  with_early_school(() => {
    _ = join("olia")
    _ = times("olia", "CALL 100 maths {span(9, 10)}")
    move_clock(175m)
    expect_short_of_maths([])
    move_clock(5m)
    expect_short_of_maths(["olia confirmed 0 planned 4 short 0 missed 0"])
    for index in 0..3 { fetch("olia", "maths", index, 4) }
    get("olia", "maths", 3, 4)
    expect_short_of_maths(["olia confirmed 3 planned 1 short 0 missed 0"])
    expect got("olia", "maths", 3, 4) == "OK 4"
    expect_short_of_maths([])
  })
}

test "a piece that was lost while the clock was fast doesn't hide that a pupil is short" {
  with_school(() => {
    set_capacity(9)
    publish("maths", 1, due: 13)
    _ = join("ann")
    _ = times("ann", "CALL 1 maths {span(12, 13)}")
    move_clock(3h)
    get("ann", "maths", 0, 1)

    move_clock(-150m)
    expect announce("maths", 1, due: 11) == "OK 1"
    expect listed("teacher", "SHORT") == ["maths due 11Z pupils 1"]
  })
}

test "missed calling times are counted until the pupil fetches again" {
  with_school(() => {
    set_capacity(9)
    publish("maths", 2, due: 15)
    _ = join("ann")
    expect listed("teacher", "PUPILS") == ["ann sumy called never missed 0"]
    _ = times("ann", "CALL 2 maths {span(9, 15)}")
    for missed in 1..=2 {
      move_clock(1h)
      expect listed("teacher", "PUPILS") == ["ann sumy called 09Z missed {missed}"]
    }

    fetch("ann", "maths", 0, 2)
    move_clock(1h)
    expect listed("teacher", "PUPILS") == ["ann sumy called 09Z missed 0"]
  })
}

test "a calling time counts as missed even if the lesson has since come from a friend" {
  with_small_school(["olia"], () => {
    publish("maths", 4, due: 12)
    expect times("olia", "CALL 4 maths {span(0, 3)}") == ["00Z maths 4"]
    move_clock(1h)
    copy_from_friend("olia", "maths", 4)
    expect listed("teacher", "PUPILS") == ["olia sumy called 00Z missed 1"]
    expect listed("teacher", "SHORT maths") == []
  })
}
