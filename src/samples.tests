// A small school as a plain State, for tests that stop between a change and the plan that follows.
import sha256
import ./hours { Slot }
import ./lessons
import ./planning
import ./protocol { Credentials }
import ./pupils { Device }
import ./state { empty_school, State }
import ./supply
import ./values { Name }

pub const nine = Slot { hour: 9, position: 0 }

// The lesson "art" has three pieces, and is due at 12.
pub fn art_piece(index: Int) -> List<u8> { List.filled(65_536, u8(index)) }

pub fn announce_art(edit state: State, due: hours.Hour) {
  whole = art_piece(0) + art_piece(1) + art_piece(2)
  _ = lessons.announce(edit state, "art", 3 * 65_536, sha256.sha256(whole), due, nine)
}

pub fn credentials_of(pupil: Name) -> Credentials {
  Credentials { pupil, token: "token of {pupil}" }
}

pub fn device_of(state: State, pupil: Name) -> Device {
  pupils.sign_in(state, credentials_of(pupil))
}

// Ann in Sumy and Bo in Lviv are both booked all of "art" at nine.
pub fn planned_school() -> State {
  var state = empty_school()
  supply.set_usual_capacity(edit state, 9)
  announce_art(edit state, due: 12)
  for index in 0..3 { _ = lessons.put(edit state, "art", index, art_piece(index)) }

  for (pupil, town) in [(Name("ann"), Name("sumy")), (Name("bo"), Name("lviv"))] {
    pupils.enroll(edit state, pupil, town, credentials_of(pupil).token)
    pupils.record_call(edit state, device_of(state, pupil), 3, ["art"], [9, 10], nine)
  }

  planning.replan(edit state, nine)
  state
}
