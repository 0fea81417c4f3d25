// These tests break each rule in `State.rules` on purpose, which the commands never do.

fn sent_at_seven(pieces: Size) -> Meter {
  Meter { latest: Slot { hour: 7, position: 0 }, in_hour: pieces }
}

fn ann() -> Pupil {
  call = Call { speed: 2, lessons: ["art"], online: [7, 8, 9], made_in: 7 }
  Pupil { town: "sumy", token_digest: [0; 32], call }
}

fn art() -> Lesson {
  Lesson { size: 200_000, digest: [0; 32], due: 9, status: :ready }
}

// Returns whether the rules allow this edit. Ann starts with two pieces confirmed, and the school
// has sent two of the three that it can in hour 7, which is now. One of those was hers.
fn is_allowed(make_edit: fn(edit State), asks_for_plan: Bool = true) -> Bool {
  var before = State { usual_capacity: 3 }
  before.pupils.put("ann", ann())
  before.lessons.put("art", art())
  before.progress.put(("ann", "art"), 2)
  before.piece_digests.put(("art", 0), [1; 32])
  before.sent.put(7, sent_at_seven(2))
  before.lines.put("ann", Line { meter: sent_at_seven(1) })

  var after = copy before, tx = saved_state.fake_tx("", Moment.from_seconds(7 * 3_600))
  make_edit(edit after)
  if asks_for_plan { after.ask_for_new_plan() }
  saved_state.run_rules(before, after, edit tx)
  tx.broken_rule is none
}

test "progress can't go back" {
  expect is_allowed(state => state.progress.put(("ann", "art"), 3))
  expect not is_allowed(state => state.progress.put(("ann", "art"), 1))
  expect not is_allowed(state => state.progress.remove(("ann", "art")))
}

test "an hour's count can't pass its capacity, or be wound back" {
  expect is_allowed(state => state.sent.put(7, sent_at_seven(3)))
  expect not is_allowed(state => state.sent.put(7, sent_at_seven(4)))
  expect not is_allowed(state => state.sent.remove(7))
}

fn send_to_ann(edit state: State, count: Size) {
  in_flight = InFlight { lesson: "art", since: Slot { hour: 7, position: 0 } }
  state.lines.put("ann", Line { meter: sent_at_seven(count), in_flight })
}

fn set_call(edit state: State, speed: Rate, online: [Hour]) {
  call = Call { speed, lessons: ["art"], online: copy online, made_in: 7 }
  state.pupils.put("ann", Pupil { ..ann(), call })
}

test "a pupil's count goes up by one at a time, and is never wound back" {
  expect is_allowed(state => send_to_ann(edit state, 2))
  expect not is_allowed(state => send_to_ann(edit state, 0))
  expect not is_allowed(state => state.lines.remove("ann"))
  expect not is_allowed(state => {
    set_call(edit state, 9, [7])
    send_to_ann(edit state, 3)
  })
}

type Obstacle = offline | cut | respelled_cut | too_slow | too_late

test "a piece can't go to a pupil who has no power, speed or time for it" {
  (obstacle, is_sent_again) = (each(Obstacle.all), each(false, true))
  expect not is_allowed(state => {
    match obstacle {
      :offline => set_call(edit state, 2, [8])
      :cut => state.towns.put("sumy", Town { cuts: [7] })
      :respelled_cut => state.towns.put("SUMY", Town { cuts: [7] })
      :too_slow => set_call(edit state, 1, [7])
      :too_late => state.lessons.put("art", Lesson { ..art(), due: 7 })
    }

    if is_sent_again { send_again_to_ann(edit state) } else { send_to_ann(edit state, 2) }
  })
}

fn send_again_to_ann(edit state: State) { state.lines.put("ann", Line { meter: sent_at_seven(2) }) }

test "a piece that needs no confirmation goes only to a pupil who has confirmed one" {
  expect is_allowed(state => send_again_to_ann(edit state))
  expect not is_allowed(state => {
    state.pupils.put("bo", ann())
    state.lines.put("bo", Line { meter: sent_at_seven(1) })
  })
}

test "an uploaded lesson can be put off or dropped, but not altered" {
  expect is_allowed(state => state.lessons.put("art", Lesson { ..art(), due: 10 }))
  expect is_allowed(state => state.lessons.put("art", Lesson { ..art(), status: :dropping }))
  for altered in [
    Lesson { ..art(), size: 1 },
    Lesson { ..art(), digest: [1; 32] },
    Lesson { ..art(), status: :uploading(0, []) },
  ] {
    expect not is_allowed(state => state.lessons.put("art", altered))
  }

  expect not is_allowed(state => state.lessons.remove("art"))
  expect not is_allowed(state => state.piece_digests.put(("art", 0), [2; 32]))
  expect not is_allowed(state => state.piece_digests.remove(("art", 0)))
}

type Fact =
  | usual_capacity
  | special_capacity
  | cuts
  | call
  | town
  | groups
  | assignment
  | pupil
  | due
  | progress

fn Fact.change(self, edit state: State) {
  match self {
    :usual_capacity => state.usual_capacity = 4
    :special_capacity => state.special_capacities.put(8, 0)
    :cuts => state.towns.put("sumy", Town { cuts: [8] })
    :call => state.pupils.put("ann", Pupil { ..ann(), call: none })
    :town => state.pupils.put("ann", Pupil { ..ann(), town: "lviv" })
    :groups => state.pupils.put("ann", Pupil { ..ann(), groups: [0] })
    :assignment => state.lessons.put("art", Lesson { ..art(), groups: [0] })
    :pupil => state.pupils.remove("ann")
    :due => state.lessons.put("art", Lesson { ..art(), due: 8 })
    :progress => state.progress.put(("ann", "art"), 3)
  }
}

test "a fact that the plan rests on can't change without a new plan" {
  fact = each(Fact.all)
  expect is_allowed(state => fact.change(edit state))
  expect not is_allowed(state => fact.change(edit state), asks_for_plan: false)
}

// Only this module can build a State, so the other modules' tests start from this.
pub fn empty_school() -> State { State {} }
