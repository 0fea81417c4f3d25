// Two pupils and three hours. The first has no power in hour 1, and a lesson that's due at hour 2.
fn sample() -> Problem {
  Problem {
    room: [4, 4, 4],
    demands: [
      Demand { limits: [3, 0, 3], needs: [Need { pieces: 9, due: 2 }, Need { pieces: 2, due: 3 }] },
      Demand { limits: [3, 3, 3], needs: [Need { pieces: 9, due: 3 }] },
    ],
  }
}

// Each booking is (need, hour, pieces).
fn accepts(first: [(Size, Size, Size)], second: [(Size, Size, Size)]) -> Bool {
  plan = [copy first, copy second].map(bookings => {
    bookings.map(((need, hour, pieces)) => Booking { need, hour, pieces })
  })

  check_valid(sample(), plan)
}

test "a plan may use all that its limits allow" {
  expect accepts([], [])
  expect accepts([(0, 0, 3), (1, 2, 2)], [(0, 0, 1), (0, 1, 3), (0, 2, 2)])
}

test "a plan that breaks any one rule is refused" {
  expect not accepts([(0, 1, 1)], [])             // In an outage.
  expect not accepts([(0, 2, 1)], [])             // Too late.
  expect not accepts([(0, 0, 2), (1, 0, 2)], [])  // Too fast.
  expect not accepts([(1, 0, 1), (1, 2, 2)], [])  // More than the lesson.
  expect not accepts([(0, 0, 3)], [(0, 0, 2)])    // Overbooked.
  expect not accepts([(2, 0, 1)], [])             // No such need.
  expect not accepts([(0, 3, 1)], [])             // No such hour.
  expect not check_valid(sample(), [])
}
