// Towns' power cuts, through the protocol.
import server/scenarios { close }
import ./scenes {
  at, enroll, get, join, listed, publish, race, restart_with_old_data, send, set_capacity, span,
  times, with_early_school, with_school,
}
import ./state { Town }

with scenarios

test "a town's power cut overrides what its devices expect, until it's lifted" {
  with_school(() => {
    set_capacity(9)
    publish("maths", 1, due: 14)
    call = "CALL 1 maths {span(10, 13)}"
    for (pupil, town) in [("ann", "sumy"), ("bo", "lviv")] {
      _ = join(pupil, town)
      expect times(pupil, call) == ["10Z maths 1"]
    }

    expect send("teacher", "CUTS sumy {span(8, 12)}") == "OK 1"
    expect times("ann", call) == ["12Z maths 1"]
    expect times("bo") == ["10Z maths 1"]
    expect send("teacher", "CUTS sumy {span(9, 14)}") == "OK 1"
    expect listed("ann", "PLAN") == ["lesson maths confirmed 0 planned 0 short 1"]
    expect send("teacher", "CUTS sumy -") == "OK 1"
    expect times("ann") == ["10Z maths 1"]
  })
}

test "a pupil who moves is under the new town's cuts" {
  with_school(() => {
    set_capacity(9)
    publish("maths", 1, due: 14)
    expect send("teacher", "CUTS lviv {span(10, 11)}") == "OK 0"
    _ = join("ann", "sumy")
    expect times("ann", "CALL 1 maths {span(10, 13)}") == ["10Z maths 1"]
    close("ann")
    _ = join("ann", "lviv")
    expect times("ann") == ["11Z maths 1"]
  })
}

test "a cut covers its town's pupils, whichever case or apostrophe was typed" {
  with_early_school(() => {
    for (pupil, town) in [("olia", "Кам'янське"), ("petro", "кам’янське"), ("ivan", "Камянське")] {
      _ = join(pupil, town)
    }

    expect send("teacher", "CUTS КАМʼЯНСЬКЕ {span(6, 8)}") == "OK 2"
    call = "CALL 100 maths {span(6, 10)}"
    expect times("ivan", call) == ["06Z maths 4"]
    for pupil in ["olia", "petro"] {
      expect times(pupil, call) == ["08Z maths 4"]
      expect send(pupil, "GET") == "WAIT {at(8)}"
    }

    expect listed("teacher", "PUPILS") == [
      "ivan Камянське called 06Z missed 0",
      "olia Кам'янське called 06Z missed 0",
      "petro кам’янське called 06Z missed 0",
    ]
  })
}

test "cuts that were saved under several spellings all hold, until the town's next CUTS" {
  with_early_school(() => {
    token = enroll("olia", "Суми")
    restart_with_old_data((state, now) => {
      state.towns.put("Суми", Town { cuts: [now.hour] })
      state.towns.put("суми", Town { cuts: [now.hour + 1] })
      state.ask_for_new_plan()
    })

    expect send("olia", "PUPIL olia {token}") == "OK"
    expect times("olia", "CALL 100 maths {span(6, 10)}") == ["08Z maths 4"]
    expect send("teacher", "CUTS СУМИ -") == "OK 1"
    expect times("olia", "CALL 2 maths {span(6, 8)}") == ["06Z maths 2", "07Z maths 2"]
  })
}

test "a plan that was saved with a booking in a misspelled cut isn't followed" {
  with_early_school(() => {
    token = join("olia", "Суми")
    expect times("olia", "CALL 100 maths {span(6, 10)}") == ["06Z maths 4"]
    restart_with_old_data((state, now) => {
      state.towns.put("суми", Town { cuts: [now.hour] })
      state.ask_for_new_plan()
      state.save_plan([state.appointments("olia")], now)
    })

    expect send("back", "PUPIL olia {token}") == "OK"
    if each(false, true) { expect times("back") == ["07Z maths 4"] }
    expect send("back", "GET") == "WAIT {at(7)}"
  })
}

test "a GET that races with a cut in its town is served before it or told to wait" {
  with_school(() => {
    set_capacity(9)
    publish("maths", 1, due: 12)
    _ = join("ann")
    expect times("ann", "CALL 9 maths {span(9, 12)}") == ["09Z maths 1"]
    get("ann", "maths", 0, 1)  // Asking again then takes several changes, which the cut can split.

    replies = race([("ann", "GET"), ("teacher", "CUTS sumy {span(9, 10)}")])
    expect replies[0].starts_with("PIECE maths 0 ") or replies[0] == "WAIT {at(10)}"
    expect replies[1] == "OK 1"
    expect send("ann", "GET") == "WAIT {at(10)}"
  })
}

// A crash can come after the cut is saved and before its plan is.
test "whatever fails, no piece is sent during a cut that was saved" {
  with_school(() => {
    set_capacity(9)
    publish("maths", 1, due: 12)
    token = join("ann")
    expect times("ann", "CALL 9 maths {span(9, 12)}") == ["09Z maths 1"]
    reply = simulate(() => send("teacher", "CUTS sumy {span(9, 10)}"))

    expect send("back", "PUPIL ann {token}") == "OK"
    first = send("back", "GET")
    if first != "WAIT {at(10)}" {
      // Asking again makes a new plan, which shows that the cut wasn't saved.
      expect reply != "OK 1" and first.starts_with("PIECE maths 0 ")
      get("back", "maths", 0, 1)
    }
  })
}
