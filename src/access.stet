// Rule 7 of NOTES.md: what a pupil's request may change.
import sha256
import server/marks
import ./hours { Slot }
import ./protocol { Credentials }
import ./pupils { Device }
import ./rejection { Rejection }
import ./state { State }
import ./terms { pupil_meter }
import ./values { Name }

// Checks the token, and runs `apply` for its pupil. The claim is proved for each function that's
// passed, including any that's added later.
pub fn act_as_pupil<T: Copy + Owned>(
  edit state: State,
  credentials: Credentials,
  now: Slot,
  apply: pure fn(edit State, Device, Slot) -> T fails Rejection allowing marks.Rows,
) -> T {
  claim if succeeds {
    (old state).pupils.row(credentials.pupil)?.token_digest == sha256.sha256(credentials.token)
      and changes_only_own(old state, state, credentials.pupil)
  }

  apply(edit state, pupils.sign_in(state, credentials), now)
}

// Any request may lead to a new plan, so this leaves out appointments, and what a plan notes about
// missed times and lost pieces. It also leaves out the school's count of what has been sent.
spec fn changes_only_own(before: State, after: State, pupil: Name) -> Bool {
  keeps_what_teachers_set(before, after)
    and (every other: Name {
      other == pupil
        or (after.pupils.row(other)?.call == before.pupils.row(other)?.call
          and pupil_meter(after, other) == pupil_meter(before, other))
    })
    and (every key: (Name, Name) {
      key.0 == pupil or after.progress.row(key) == before.progress.row(key)
    })
}

spec fn keeps_what_teachers_set(before: State, after: State) -> Bool {
  identical(after.lessons, before.lessons)
    and identical(after.groups, before.groups)
    and identical(after.pieces, before.pieces)
    and identical(after.piece_digests, before.piece_digests)
    and identical(after.towns, before.towns)
    and identical(after.special_capacities, before.special_capacities)
    and after.usual_capacity == before.usual_capacity
    and every name: Name {
      (old_row, new_row) = (before.pupils.row(name), after.pupils.row(name))
      new_row?.town == old_row?.town
        and new_row?.groups == old_row?.groups
        and new_row?.token_digest == old_row?.token_digest
    }
}
