import ./allocation { Need }

// A flexible pupil and one with only hour 0 each need a piece, and each hour has room for one.
fn sample() -> Problem {
  needs: List<Need> = [Need { pieces: 1, due: 2 }]
  Problem {
    room: [1, 1],
    demands: [Demand { limits: [1, 1], needs: copy needs }, Demand { limits: [1, 0], needs }],
  }
}

fn piece_in(hour: Size) -> List<Booking> { [Booking { need: 0, hour, pieces: 1 }] }

test "the best plan has a bottleneck to show for it" {
  cut = Bottleneck { jammed: [true, true], cutoffs: [2, 2] }
  expect check_best(sample(), [piece_in(1), piece_in(0)], cut)
}

test "no bottleneck excuses leaving the flexible pupil in the way" {
  cut = Bottleneck {
    jammed: [each(false, true), each(false, true)],
    cutoffs: [Size(each(0..4)), Size(each(0..4))],
  }

  expect not check_best(sample(), [piece_in(0), []], cut)
}
