import ./allocation { Need }

// One pupil needs a piece, and could have it in either hour. She was promised the second.
fn accepts(hour: Size, prices: Prices) -> Bool {
  demand = Demand { limits: [1, 1], needs: [Need { pieces: 1, due: 2 }] }
  plan: List<List<Booking>> = [[Booking { need: 0, hour, pieces: 1 }]]
  check_least_moved(Problem { room: [1, 1], demands: [demand] }, [[0, 1]], plan, prices)
}

test "a plan that keeps a promise has prices to show for it" {
  expect accepts(1, Prices { hours: [0, 0], worths: [[1, 1]] })
}

test "no prices excuse moving a pupil who is in nobody's way" {
  hours: List<Size> = [Size(each(0..3)), Size(each(0..3))]
  expect not accepts(0, Prices { hours, worths: [[Size(each(0..4)), Size(each(0..4))]] })
}
