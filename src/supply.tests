import ./state { empty_school }

test "a town can be respelled when no more towns fit" {
  var state = empty_school()
  for number in 0..max_towns { _ = set_cuts(edit state, Name("town-{number}"), [9]) }

  expect set_cuts(edit state, "another", [9]) fails :full
  _ = set_cuts(edit state, "TOWN-0", [10])
  expect state.cuts("town-0") == [10] and state.cuts("town-1") == [9]
}

test "the longest name may take more bytes in lower case" {
  var state = empty_school()
  _ = set_cuts(edit state, Name("Ⱥ".repeat(31) + "A"), [9])
  expect state.cuts(Name("Ⱥ".repeat(31) + "a")) == [9]
}
