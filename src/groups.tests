// These tests run the real main on a simulated network, disk and clock.
import server/scenarios { move_clock }
import ./lessons
import ./scenes {
  announce, enroll, join, listed, publish, restart_after_power_loss, restart_with_old_data, send,
  with_early_school,
}

with scenarios

// It's 06:00, four pieces of "maths" are due at 10:00, and three pupils are signed in.
fn with_class(scene: fn()) {
  with_early_school(() => {
    for pupil in ["ivan", "olia", "petro"] { _ = join(pupil) }
    scene()
  })
}

fn teach(request: Str) -> Text { send("teacher", request) }

fn all_groups() -> List<Text> { listed("teacher", "GROUPS") }

// ## Members

test "a group is made, replaced and removed" {
  with_class(() => {
    expect teach("GROUP club olia") == "OK 1"
    expect teach("GROUP 7a petro,olia,petro") == "OK 2"
    expect all_groups() == ["7a pupils olia,petro lessons -", "club pupils olia lessons -"]

    expect teach("GROUP 7a ivan,petro") == "OK 2"
    for _ in 0..2 { expect teach("GROUP club -") == "OK 0" }
    expect teach("GROUP 7A petro") == "OK 1"
    restart_after_power_loss()
    expect all_groups() == ["7A pupils petro lessons -", "7a pupils ivan,petro lessons -"]
  })
}

test "a GROUP that's refused changes nothing" {
  with_class(() => {
    expect teach("GROUP 7a olia") == "OK 1"
    for group in ["7a", "7b"] { expect teach("GROUP {group} ivan,nobody") == "ERR missing" }
    for words in ["- ivan", "a,b ivan", "7a ivan,", "7a ivan,-", "{"x".repeat(65)} ivan"] {
      expect teach("GROUP {words}") == "ERR bad"
    }

    expect all_groups() == ["7a pupils olia lessons -"]
  })
}

test "a pupil keeps her groups until she's removed, and they stay when they're empty" {
  with_class(() => {
    expect teach("GROUP 7a olia,petro") == "OK 2"
    expect teach("GROUP club petro") == "OK 1"
    expect send("olia", "CALL 1 - -") == "OK 0"
    expect teach("REMOVE petro") == "OK"
    for pupil in ["olia", "petro"] { _ = enroll(pupil, "lviv") }
    expect all_groups() == ["7a pupils olia lessons -", "club pupils - lessons -"]
  })
}

test "a school may have 200 groups" {
  with_class(() => {
    for number in 0..200 { expect teach("GROUP g{number} olia") == "OK 1" }
    expect teach("GROUP extra ivan") == "ERR full"
    expect teach("GROUP extra nobody") == "ERR missing"
    expect teach("GROUP extra -") == "OK 0"
    expect teach("GROUP g0 petro") == "OK 1"

    expect teach("GROUP g7 -") == "OK 0"
    expect teach("GROUP extra ivan") == "OK 1"
    expect all_groups().size == 200
    expect all_groups()[..2] == ["extra pupils ivan lessons -", "g0 pupils petro lessons -"]
  })
}

// ## Assignments

// Makes 7a of these pupils, and assigns it "maths".
fn assign_maths_to(pupils: Str) {
  for request in ["GROUP 7a {pupils}", "ASSIGN maths 7a"] {
    expect teach(request) == "OK {pupils.split(',').count()}"
  }
}

test "GROUPS lists the lessons that aren't yet due, in order of names" {
  with_class(() => {
    expect teach("GROUP 7a olia,petro") == "OK 2"
    expect teach("GROUP club olia") == "OK 1"
    for (lesson, due) in [("old", 6), ("art", 12), ("music", 7)] {
      expect announce(lesson, 1, due) == "OK 0"
      expect teach("ASSIGN {lesson} 7a") == "OK 2"
    }

    expect teach("ASSIGN maths club,7a,club") == "OK 2"
    restart_after_power_loss()
    expect all_groups()
      == ["7a pupils olia,petro lessons art,maths,music", "club pupils olia lessons maths"]

    move_clock(1h)
    expect announce("old", 1, due: 8) == "OK 0"
    expect teach("ASSIGN maths club") == "OK 1"
    expect all_groups()
      == ["7a pupils olia,petro lessons art,old", "club pupils olia lessons maths"]
  })
}

test "assignments outlast refusals and enrollments, and end with their lesson or group" {
  with_class(() => {
    assign_maths_to("olia,petro")
    for request in ["GROUP 7a ivan,nobody", "ASSIGN maths 7A", "ASSIGN art 7a"] {
      expect teach(request) == "ERR missing"
    }

    expect send("ivan", "ASSIGN maths -") == "ERR unknown"
    expect teach("REMOVE petro") == "OK"
    for pupil in ["olia", "petro"] { _ = enroll(pupil, "sumy") }
    expect all_groups() == ["7a pupils olia lessons maths"]

    expect teach("DROP maths") == "OK"
    publish("maths", 4, due: 10)
    expect all_groups() == ["7a pupils olia lessons -"]

    expect teach("ASSIGN maths 7a") == "OK 1"
    expect teach("GROUP 7a -") == "OK 0"
    expect all_groups() == []
    expect listed("teacher", "SHORT maths") == ["ivan silent", "olia silent", "petro silent"]
  })
}

test "a new group has nothing of one that was removed" {
  with_class(() => {
    assign_maths_to("olia")
    expect teach("GROUP 7a -") == "OK 0"
    group = each("7a", "7b")
    expect teach("GROUP {group} ivan") == "OK 1"
    expect all_groups() == ["{group} pupils ivan lessons -"]
  })
}

test "a lesson whose DROP was cut short has no groups, and can't be given any" {
  with_class(() => {
    assign_maths_to("olia")
    restart_with_old_data((state, _) => {
      lessons.begin_drop(edit state, "maths") catch _ { panic("it was published") }
    })

    expect teach("ASSIGN maths 7a") == "ERR missing"
    expect all_groups() == ["7a pupils olia lessons -"]
  })
}
