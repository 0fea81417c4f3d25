// These tests break each rule in `State.rules` on purpose, which the commands never do.

fn sent_at_seven(pieces: Size) -> Meter {
  Meter { latest: Slot { hour: 7, position: 0 }, in_hour: pieces }
}

fn ann() -> Pupil {
  call = Call { speed: 2, lessons: ["art"], online: [7, 8, 9], made_in: 7 }
  Pupil { town: "sumy", token_digest: [0; 32], call }
}

fn art() -> Lesson {
  Lesson { size: 200_000, digest: [0; 32], due: 9, status: :ready }
}

// Returns whether the rules allow this edit. Ann starts with two pieces confirmed, and the school
// has sent two of the three that it can in hour 7.
fn is_allowed(make_edit: fn(edit State), asks_for_plan: Bool = true) -> Bool {
  var before = State { usual_capacity: 3 }
  before.pupils.put("ann", ann())
  before.lessons.put("art", art())
  before.progress.put(("ann", "art"), 2)
  before.sent.put(7, sent_at_seven(2))

  var after = copy before, tx = saved_state.fake_tx("", Moment.epoch())
  make_edit(edit after)
  if asks_for_plan { after.ask_for_new_plan() }
  saved_state.run_rules(before, after, edit tx)
  tx.broken_rule is none
}

test "progress can't go back" {
  expect is_allowed(state => state.progress.put(("ann", "art"), 3))
  expect not is_allowed(state => state.progress.put(("ann", "art"), 1))
  expect not is_allowed(state => state.progress.remove(("ann", "art")))
}

test "an hour's count can't pass its capacity, or be wound back" {
  expect is_allowed(state => state.sent.put(7, sent_at_seven(3)))
  expect not is_allowed(state => state.sent.put(7, sent_at_seven(4)))
  expect not is_allowed(state => state.sent.remove(7))
}

type Fact = usual_capacity | special_capacity | cuts | call | town | pupil | due | progress

fn Fact.change(self, edit state: State) {
  match self {
    :usual_capacity => state.usual_capacity = 4
    :special_capacity => state.special_capacities.put(8, 0)
    :cuts => state.towns.put("sumy", Town { cuts: [8] })
    :call => state.pupils.put("ann", Pupil { ..ann(), call: none })
    :town => state.pupils.put("ann", Pupil { ..ann(), town: "lviv" })
    :pupil => state.pupils.remove("ann")
    :due => state.lessons.put("art", Lesson { ..art(), due: 8 })
    :progress => state.progress.put(("ann", "art"), 3)
  }
}

test "a fact that the plan rests on can't change without a new plan" {
  fact = each(Fact.all)
  expect is_allowed(state => fact.change(edit state))
  expect not is_allowed(state => fact.change(edit state), asks_for_plan: false)
}

// Only this module can build a State, so the other modules' tests start from this.
pub fn empty_school() -> State { State {} }
