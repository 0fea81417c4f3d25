// These tests run the real main on a simulated network, disk and clock.
import server/scenarios
import ./scenes { enroll, join, listed, restart_after_power_loss, send, with_early_school }

with scenarios

// It's 06:00, four pieces of "maths" are due at 10:00, and three pupils are signed in.
fn with_class(scene: fn()) {
  with_early_school(() => {
    for pupil in ["ivan", "olia", "petro"] { _ = join(pupil) }
    scene()
  })
}

fn teach(request: Str) -> Text { send("teacher", request) }

fn all_groups() -> List<Text> { listed("teacher", "GROUPS") }

// ## Members

test "a group is made, replaced and removed" {
  with_class(() => {
    expect teach("GROUP club olia") == "OK 1"
    expect teach("GROUP 7a petro,olia,petro") == "OK 2"
    expect all_groups() == ["7a pupils olia,petro lessons -", "club pupils olia lessons -"]

    expect teach("GROUP 7a ivan,petro") == "OK 2"
    for _ in 0..2 { expect teach("GROUP club -") == "OK 0" }
    expect teach("GROUP 7A petro") == "OK 1"
    restart_after_power_loss()
    expect all_groups() == ["7A pupils petro lessons -", "7a pupils ivan,petro lessons -"]
  })
}

test "a GROUP that's refused changes nothing" {
  with_class(() => {
    expect teach("GROUP 7a olia") == "OK 1"
    for group in ["7a", "7b"] { expect teach("GROUP {group} ivan,nobody") == "ERR missing" }
    for words in ["- ivan", "a,b ivan", "7a ivan,", "7a ivan,-", "{"x".repeat(65)} ivan"] {
      expect teach("GROUP {words}") == "ERR bad"
    }

    expect all_groups() == ["7a pupils olia lessons -"]
  })
}

test "a pupil keeps her groups until she's removed, and they stay when they're empty" {
  with_class(() => {
    expect teach("GROUP 7a olia,petro") == "OK 2"
    expect teach("GROUP club petro") == "OK 1"
    expect send("olia", "CALL 1 - -") == "OK 0"
    expect teach("REMOVE petro") == "OK"
    for pupil in ["olia", "petro"] { _ = enroll(pupil, "lviv") }
    expect all_groups() == ["7a pupils olia lessons -", "club pupils - lessons -"]
  })
}

test "a school may have 200 groups" {
  with_class(() => {
    for number in 0..200 { expect teach("GROUP g{number} olia") == "OK 1" }
    expect teach("GROUP extra ivan") == "ERR full"
    expect teach("GROUP extra nobody") == "ERR missing"
    expect teach("GROUP extra -") == "OK 0"
    expect teach("GROUP g0 petro") == "OK 1"

    expect teach("GROUP g7 -") == "OK 0"
    expect teach("GROUP extra ivan") == "OK 1"
    expect all_groups().size == 200
    expect all_groups()[..2] == ["extra pupils ivan lessons -", "g0 pupils petro lessons -"]
  })
}
