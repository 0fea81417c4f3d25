import ./pupils
import ./samples { device_of, nine, planned_school }

test "a plan marks the appointments of a download that it judges hopeless" {
  var state = planned_school()
  pupils.record_call(edit state, device_of(state, "bo"), 1, ["art"], [9, 10], nine)
  replan(edit state, nine)
  expect state.appointments("ann").map(each => each.is_hopeless) == [false]
  expect state.appointments("bo").map(each => each.is_hopeless) == [true, true]
}
