// The school's pupils, and the tokens that their devices sign in with.
import codec
import sha256
import ./hours { Hour, Slot }
import ./protocol { Credentials }
import ./rejection { Rejection }
import ./state { Call, max_pupils, Pupil, State }
import ./values { Name, Rate }

// Enrolling a pupil again replaces their town and their token, and keeps everything else.
pub fn enroll(edit state: State, name: Name, town: Name, token: Str) {
  claim if succeeds { state.pupils.row(name)?.token_digest == sha256.sha256(token) }
  claim if succeeds { state.pupils.row(name)?.town == town }
  claim if succeeds {
    state.pupils.row(name)?.groups == ((old state).pupils.row(name)?.groups else [])
  }

  token_digest = sha256.sha256(token)
  if state.pupils.get(name) is some(pupil) {
    state.pupils.put(name, Pupil { ..pupil, town, token_digest })
    if town != pupil.town { state.ask_for_new_plan() }
    return
  }

  if state.pupils.size() >= max_pupils { fail Rejection.full }
  state.pupils.insert(name, Pupil { town, token_digest })
}

// Removes all that's stored about a pupil.
pub fn remove(edit state: State, name: Name) {
  if not state.pupils.has(name) { fail Rejection.missing }
  state.pupils.remove(name)
  state.remove_schedule(name)
  state.lines.remove(name)
  for (_, lesson) in state.progress.all().under(name).keys() {
    invariant every key: (Name, Name) {
      key.0 == name or state.progress.row(key) == (old state).progress.row(key)
    }

    state.progress.remove((name, lesson))
  }

  state.ask_for_new_plan()
}

// Shows that a request came with this pupil's current token.
pub check Device { pub name: Name, pub pupil: Pupil }

pub fn sign_in(state: State, credentials: Credentials) -> Device {
  claim succeeds
    == (state.pupils.row(credentials.pupil)?.token_digest == sha256.sha256(credentials.token))
  claim if succeeds {
    result.name == credentials.pupil and state.pupils.row(result.name) == result.pupil
  }

  pupil = state.pupils.get(credentials.pupil) else fail Rejection.denied
  if sha256.sha256(credentials.token) != pupil.token_digest { fail Rejection.denied }
  Device { name: credentials.pupil, pupil }
}

// What a device's limits are counted under. A new token starts afresh, whoever had the last.
pub fn Device.limit_key(self) -> Text { codec.hex(@pupil.token_digest) }

// Replaces all that the device said before. A lesson needn't have been uploaded yet.
pub fn record_call(
  edit state: State,
  device: Device,
  speed: Rate,
  lessons: [Name],
  online: [Hour],
  now: Slot,
) {
  claim if (old state).pupils.row(device.name) == device.pupil {
    state.pupils.row(device.name)?.call is some(saved)
      and saved.speed == speed
      and saved.online == online
      and every name: Name { saved.lessons.has(name) == lessons.has(name) }
  }

  call = Call {
    speed,
    lessons: Set.of(lessons).keys().sorted(),
    online: copy online,
    made_in: now.hour,
  }

  if device.pupil.call == call { return }
  state.pupils.put(device.name, Pupil { ..device.pupil, call })
  state.ask_for_new_plan()
}
