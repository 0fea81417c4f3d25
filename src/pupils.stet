// The school's pupils, and the tokens that their devices sign in with.
import sha256
import ./rejection { Rejection }
import ./state { max_pupils, Pupil, State }
import ./values { Name }

// Enrolling a pupil again replaces their town and their token, and keeps everything else.
pub fn enroll(edit state: State, name: Name, town: Name, token: Str) {
  token_digest = sha256.sha256(token)
  if state.pupils.get(name) is some(pupil) {
    state.pupils.put(name, Pupil { ..pupil, town, token_digest })
    return
  }

  if state.pupils.size() >= max_pupils { fail Rejection.full }
  state.pupils.insert(name, Pupil { town, token_digest })
}
