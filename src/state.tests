pub fn empty_school() -> State { State {} }

// These tests break each rule in `State.rules` on purpose, which the commands never do.

fn sent_at_seven(pieces: Size) -> Meter {
  Meter { latest: Slot { hour: 7, position: 0 }, in_hour: pieces }
}

// Returns whether the rules allow this edit. Ann starts with two pieces confirmed, and the school
// has sent two of the three that it can in hour 7.
fn is_allowed(make_edit: fn(edit State)) -> Bool {
  var before = State { usual_capacity: 3 }
  before.pupils.put("ann", Pupil { town: "sumy", token_digest: [0; 32] })
  before.lessons.put("art", Lesson { size: 200_000, digest: [0; 32], due: 9, status: :ready })
  before.progress.put(("ann", "art"), 2)
  before.sent.put(7, sent_at_seven(2))

  var after = copy before, tx = saved_state.fake_tx("", Moment.epoch())
  make_edit(edit after)
  saved_state.run_rules(before, after, edit tx)
  tx.broken_rule is none
}

test "progress can't go back" {
  expect is_allowed(state => state.progress.put(("ann", "art"), 3))
  expect not is_allowed(state => state.progress.put(("ann", "art"), 1))
  expect not is_allowed(state => state.progress.remove(("ann", "art")))
}

test "an hour's count can't pass its capacity, or be wound back" {
  expect is_allowed(state => state.sent.put(7, sent_at_seven(3)))
  expect not is_allowed(state => state.sent.put(7, sent_at_seven(4)))
  expect not is_allowed(state => state.sent.remove(7))
}
