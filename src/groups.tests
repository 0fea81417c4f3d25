// Groups and their assigned lessons, through the protocol.
import server/scenarios { close, move_clock, wait, write_bytes }
import ./lessons
import ./scenes {
  announce, confirm, enroll, fetch, get, got, join, listed, publish, race, restart_after_power_loss,
  restart_with_old_data, send, set_capacity, span, teacher_token, times, with_early_school,
  with_school,
}

with scenarios

// It's 06:00, four pieces of "maths" are due at 10:00, and three pupils are signed in.
fn with_class(scene: fn()) {
  with_early_school(() => {
    for pupil in ["ivan", "olia", "petro"] { _ = join(pupil) }
    scene()
  })
}

fn teach(request: Str) -> Text { send("teacher", request) }

fn all_groups() -> List<Text> { listed("teacher", "GROUPS") }

// ## Members

test "a group is made, replaced and removed" {
  with_class(() => {
    expect teach("GROUP club olia") == "OK 1"
    expect teach("GROUP 7a petro,olia,petro") == "OK 2"
    expect all_groups() == ["7a pupils olia,petro lessons -", "club pupils olia lessons -"]

    expect teach("GROUP 7a ivan,petro") == "OK 2"
    for _ in 0..2 { expect teach("GROUP club -") == "OK 0" }
    expect teach("GROUP 7A petro") == "OK 1"
    restart_after_power_loss()
    expect all_groups() == ["7A pupils petro lessons -", "7a pupils ivan,petro lessons -"]
  })
}

test "a GROUP that's refused changes nothing" {
  with_class(() => {
    expect teach("GROUP 7a olia") == "OK 1"
    for group in ["7a", "7b"] { expect teach("GROUP {group} ivan,nobody") == "ERR missing" }
    for words in ["- ivan", "a,b ivan", "7a ivan,", "7a ivan,-", "{"x".repeat(65)} ivan"] {
      expect teach("GROUP {words}") == "ERR bad"
    }

    expect all_groups() == ["7a pupils olia lessons -"]
  })
}

test "a pupil keeps her groups until she's removed, and they stay when they're empty" {
  with_class(() => {
    expect teach("GROUP 7a olia,petro") == "OK 2"
    expect teach("GROUP club petro") == "OK 1"
    expect send("olia", "CALL 1 - -") == "OK 0"
    expect teach("REMOVE petro") == "OK"
    for pupil in ["olia", "petro"] { _ = enroll(pupil, "lviv") }
    expect all_groups() == ["7a pupils olia lessons -", "club pupils - lessons -"]
  })
}

test "only a teacher's GROUP may be longer than other lines" {
  with_class(() => {
    longest = "GROUP 7a olia".pad_end(131_072, ' ')
    expect teach(longest) == "OK 1"
    (caller, line) = each(
      ("teacher", longest + " "),
      ("teacher", "GROUPS".pad_end(32_769, ' ')),
      ("olia", longest),
    )

    reply = write_bytes(caller, "{line}\n", 1s)
    expect reply.bytes() == "" and reply.is_closed()
  })
}

test "a school may have 200 groups" {
  with_class(() => {
    for number in 0..200 { expect teach("GROUP g{number} olia") == "OK 1" }
    expect teach("GROUP extra ivan") == "ERR full"
    expect teach("GROUP extra nobody") == "ERR missing"
    expect teach("GROUP extra -") == "OK 0"
    expect teach("GROUP g0 petro") == "OK 1"

    expect teach("GROUP g7 -") == "OK 0"
    expect teach("GROUP extra ivan") == "OK 1"
    expect all_groups().size == 200
    expect all_groups()[..2] == ["extra pupils ivan lessons -", "g0 pupils petro lessons -"]
  })
}

// ## Assignments

// Makes 7a of these pupils, and assigns it "maths".
fn assign_maths_to(pupils: Str) {
  for request in ["GROUP 7a {pupils}", "ASSIGN maths 7a"] {
    expect teach(request) == "OK {pupils.split(',').count()}"
  }
}

test "GROUPS lists the lessons that aren't yet due, in order of names" {
  with_class(() => {
    expect teach("GROUP 7a olia,petro") == "OK 2"
    expect teach("GROUP club olia") == "OK 1"
    for (lesson, due) in [("old", 6), ("art", 12), ("music", 7)] {
      expect announce(lesson, 1, due) == "OK 0"
      expect teach("ASSIGN {lesson} 7a") == "OK 2"
    }

    expect teach("ASSIGN maths club,7a,club") == "OK 2"
    restart_after_power_loss()
    expect all_groups()
      == ["7a pupils olia,petro lessons art,maths,music", "club pupils olia lessons maths"]

    move_clock(1h)
    expect announce("old", 1, due: 8) == "OK 0"
    expect teach("ASSIGN maths club") == "OK 1"
    expect all_groups()
      == ["7a pupils olia,petro lessons art,old", "club pupils olia lessons maths"]
  })
}

test "assignments outlast refusals and enrollments, and end with their lesson or group" {
  with_class(() => {
    assign_maths_to("olia,petro")
    for request in ["GROUP 7a ivan,nobody", "ASSIGN maths 7A", "ASSIGN art 7a"] {
      expect teach(request) == "ERR missing"
    }

    expect send("ivan", "ASSIGN maths -") == "ERR unknown"
    expect teach("REMOVE petro") == "OK"
    for pupil in ["olia", "petro"] { _ = enroll(pupil, "sumy") }
    expect all_groups() == ["7a pupils olia lessons maths"]

    expect teach("DROP maths") == "OK"
    publish("maths", 4, due: 10)
    expect all_groups() == ["7a pupils olia lessons -"]

    expect teach("ASSIGN maths 7a") == "OK 1"
    expect teach("GROUP 7a -") == "OK 0"
    expect all_groups() == []
    expect listed("teacher", "SHORT maths") == ["ivan silent", "olia silent", "petro silent"]
  })
}

test "a new group has nothing of one that was removed" {
  with_class(() => {
    assign_maths_to("olia")
    expect teach("GROUP 7a -") == "OK 0"
    group = each("7a", "7b")
    expect teach("GROUP {group} ivan") == "OK 1"
    expect all_groups() == ["{group} pupils ivan lessons -"]
  })
}

test "a lesson whose DROP was cut short has no groups, and can't be given any" {
  with_class(() => {
    assign_maths_to("olia")
    restart_with_old_data((state, _) => {
      lessons.begin_drop(edit state, "maths") catch _ { panic("it was published") }
    })

    expect teach("ASSIGN maths 7a") == "ERR missing"
    expect all_groups() == ["7a pupils olia lessons -"]
  })
}

// ## Plans

test "an assigned lesson is planned without another call, and no call takes it away" {
  with_class(() => {
    set_capacity(4)
    close("olia")
    token = join("olia")
    call = "CALL 100 - {span(7, 8)}"
    expect listed("olia", call) == []
    expect times("petro", "CALL 100 maths {span(7, 9)}") == ["07Z maths 4"]

    assign_maths_to("olia")
    plan: List<Text> = ["call 07Z maths 4", "lesson maths confirmed 0 planned 4 short 0"]
    expect listed("olia", "PLAN") == plan
    expect times("petro") == ["08Z maths 4"]
    expect listed("olia", call) == plan

    restart_after_power_loss()
    move_clock(1h)
    expect send("back", "PUPIL olia {token}") == "OK"
    get("back", "maths", 0, 4)
  })
}

test "a lesson is needed once, however many ways it's needed" {
  with_class(() => {
    expect teach("GROUP club olia") == "OK 1"
    expect teach("GROUP 7a petro,olia,petro") == "OK 2"
    expect teach("ASSIGN maths club,7a") == "OK 2"
    expect all_groups() == ["7a pupils olia,petro lessons maths", "club pupils olia lessons maths"]

    plan: List<Text> = ["call 06Z maths 4", "lesson maths confirmed 0 planned 4 short 0"]
    expect listed("olia", "CALL 100 maths {span(6, 10)}") == plan
    expect teach("ASSIGN maths -") == "OK 0"
    expect listed("olia", "PLAN") == plan
  })
}

test "a pupil who leaves a group is sent no more, and keeps what she has confirmed" {
  with_class(() => {
    assign_maths_to("olia")
    _ = times("olia", "CALL 100 - {span(6, 10)}")
    fetch("olia", "maths", 0, 4)
    get("olia", "maths", 1, 4)

    expect teach("GROUP 7a petro") == "OK 1"
    expect listed("olia", "PLAN") == []
    expect got("olia", "maths", 1, 4) == "OK 2"
    expect send("olia", "GET") == "WAIT -"

    expect teach("GROUP 7a olia,petro") == "OK 2"
    expect listed("olia", "PLAN")
      == ["call 06Z maths 2", "lesson maths confirmed 2 planned 2 short 0"]
  })
}

test "an assigned lesson is ranked like any other, once it's uploaded" {
  with_class(() => {
    publish("small", 6, due: 8)
    expect announce("big", 10, due: 8) == "OK 0"
    for request in ["GROUP 7a olia", "ASSIGN big 7a"] { expect teach(request) == "OK 1" }

    small = "lesson small confirmed 0 planned 6 short 0"
    expect listed("olia", "CALL 7 small {span(7, 8)}").last_items(2)
      == ["lesson big confirmed 0 planned 0 short 10", small]
    publish("big", 10, due: 8)
    expect listed("olia", "PLAN").last_items(2)
      == ["lesson big confirmed 0 planned 1 short 9", small]
  })
}

test "a GET that races with changes to its group is served before them or not at all" {
  with_class(() => {
    assign_maths_to("olia,petro")
    for pupil in ["olia", "petro"] { _ = times(pupil, "CALL 100 - {span(6, 10)}") }
    expect send("other", "TEACHER {teacher_token}") == "OK"

    requests = [
      ("teacher", "GROUP 7a petro"),
      ("other", "GROUP 7b ivan"),
      ("olia", "GET"),
      ("petro", "GET"),
    ]
    replies = race(requests)
    expect replies[..2] == ["OK 1", "OK 1"]
    expect replies[2].starts_with("PIECE maths 0 ") or replies[2] == "WAIT -"
    expect replies[3].starts_with("PIECE maths 0 ")
    expect send("olia", "GET") == "WAIT -"
    expect all_groups() == ["7a pupils petro lessons maths", "7b pupils ivan lessons -"]
  })
}

// A crash can come after the assignment is saved and before its plan is.
test "whatever fails, an assignment that was answered is kept, and one that's kept is planned" {
  with_school(() => {
    set_capacity(9)
    publish("maths", 1, due: 12)
    token = join("olia")
    _ = times("olia", "CALL 9 - {span(9, 12)}")
    expect teach("GROUP 7a olia") == "OK 1"
    reply = simulate(() => teach("ASSIGN maths 7a"))
    wait(10s)  // An ASSIGN that lost its connection may still be waiting for a slow disk.

    expect send("again", "TEACHER {teacher_token}") == "OK"
    expect send("back", "PUPIL olia {token}") == "OK"
    if listed("again", "GROUPS") == ["7a pupils olia lessons maths"] {
      get("back", "maths", 0, 1)
    } else {
      expect reply != "OK 1" and send("back", "GET") == "WAIT -"
    }
  })
}

// ## Reports

fn short_of_maths() -> List<Text> { listed("teacher", "SHORT maths") }

test "a lesson's groups say which silent pupils are short of it" {
  with_class(() => {
    _ = times("olia", "CALL 100 - {span(11, 12)}")
    expect teach("GROUP 7a olia,petro") == "OK 2"
    expect short_of_maths() == ["ivan silent", "petro silent"]
    expect listed("teacher", "SHORT") == []

    expect teach("ASSIGN maths 7a") == "OK 2"
    olia = "olia confirmed 0 planned 0 short 4 missed 0"
    expect listed("petro", "PLAN") == []
    for index in 0..4 {
      expect short_of_maths() == [olia, "petro silent"]
      expect listed("teacher", "SHORT") == ["maths due 10Z pupils 2"]
      confirm("petro", "maths", index, 4)
    }

    expect short_of_maths() == [olia]
    expect listed("teacher", "SHORT") == ["maths due 10Z pupils 1"]
  })
}

test "once an assigned lesson is due, only SHORT lesson shows it, until it's put off" {
  with_class(() => {
    assign_maths_to("olia")
    _ = times("olia", "CALL 100 - {span(11, 12)}")
    move_clock(4h)
    expect listed("olia", "PLAN") == []
    expect listed("teacher", "SHORT") == []
    expect all_groups() == ["7a pupils olia lessons -"]
    expect short_of_maths() == ["olia confirmed 0 planned 0 short 4 missed 0"]

    expect announce("maths", 4, due: 12) == "OK 4"
    expect times("olia") == ["11Z maths 4"]
  })
}

test "in the last hour before class, an assigned pupil is shown even if she's fully booked" {
  with_class(() => {
    assign_maths_to("olia,petro")
    _ = times("olia", "CALL 100 {each("-", "maths")} {span(9, 10)}")
    move_clock(175m)
    expect short_of_maths() == ["petro silent"]
    move_clock(5m)
    expect short_of_maths() == ["olia confirmed 0 planned 4 short 0 missed 0", "petro silent"]
    expect listed("teacher", "SHORT") == ["maths due 10Z pupils 2"]
  })
}

test "nobody is silent about a lesson whose only group is empty" {
  with_class(() => {
    assign_maths_to("olia")
    expect teach("REMOVE olia") == "OK"
    expect short_of_maths() == []
    expect teach("ASSIGN maths -") == "OK 0"
    expect short_of_maths() == ["ivan silent", "petro silent"]
  })
}

// ## The limit on a pupil's lessons

// Puts Olia alone in 7a, and gives it this many lessons from a0 on, all due at 10:00.
fn load_olia(count: Int) {
  expect teach("GROUP 7a olia") == "OK 1"
  for number in 0..count {
    expect announce("a{number}", 1, due: 10) == "OK 0"
    expect teach("ASSIGN a{number} 7a") == "OK 1"
  }
}

test "a pupil may have 100 assigned lessons that aren't due, besides those she asks for" {
  with_class(() => {
    load_olia(100)
    expect teach("GROUP 7b petro") == "OK 1"
    expect teach("ASSIGN maths 7a") == "ERR full"
    expect teach("ASSIGN maths 7b") == "OK 1"
    expect teach("GROUP 7b olia,petro") == "ERR full"
    expect all_groups()[1] == "7b pupils petro lessons maths"

    expect announce("old", 1, due: 5) == "OK 0"
    expect teach("ASSIGN old 7a") == "OK 1"
    for due in [10, 7] { expect announce("old", 1, due) == "ERR full" }
    expect listed("teacher", "LESSONS").last()?.ends_with(" due 05Z stored 0/1") == true
    expect announce("old", 1, due: 6) == "OK 0"

    asked = List.filled_by(100, number => "b{number}").join(",")
    expect listed("olia", "CALL 100 {asked} -").count(line => line.starts_with("lesson ")) == 200
  })
}

test "a lesson that a pupil has already doesn't count again" {
  with_class(() => {
    load_olia(99)
    expect teach("GROUP 7b petro") == "OK 1"
    for lesson in ["maths", "a0"] { expect teach("ASSIGN {lesson} 7b") == "OK 1" }
    expect teach("ASSIGN a0 7a,7b") == "OK 2"
    for _ in 0..2 { expect teach("GROUP 7b olia,petro") == "OK 2" }

    expect teach("ASSIGN a1 7a,7b") == "OK 2"
    expect teach("ASSIGN a2 7b") == "OK 2"
    expect announce("a3", 1, due: 12) == "OK 0"
    expect announce("art", 1, due: 12) == "OK 0"
    expect teach("ASSIGN art 7b") == "ERR full"
  })
}

test "a pupil whom the clock has put over the limit is refused only another lesson" {
  with_class(() => {
    load_olia(100)
    move_clock(4h)
    expect announce("art", 1, due: 12) == "OK 0"
    expect teach("ASSIGN art 7a") == "OK 1"
    move_clock(-4h)
    expect listed("olia", "CALL 100 - -").size == 101

    expect teach("GROUP 7b petro") == "OK 1"
    expect teach("ASSIGN art 7a,7b") == "OK 2"
    expect teach("GROUP 7b olia,petro") == "OK 2"
    expect announce("art", 1, due: 13) == "OK 0"
    expect teach("ASSIGN maths 7b") == "ERR full"
  })
}

test "teachers who act at once never share a pupil's last place" {
  with_class(() => {
    load_olia(99)
    expect teach("GROUP 7b petro") == "OK 1"
    expect announce("art", 1, due: 12) == "OK 0"
    expect teach("ASSIGN art 7b") == "OK 1"
    expect send("other", "TEACHER {teacher_token}") == "OK"

    requests = [("teacher", "ASSIGN maths 7a"), ("other", "GROUP 7b olia")]
    replies = race(requests)
    expect replies.sorted() == ["ERR full", "OK 1"]
    expect listed("olia", "CALL 100 - -").size == 100
  })
}
