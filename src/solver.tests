import graph
import random
import ./allocation { Demand, Need }

// Each need is (pieces, due).
fn demand(limits: [Size], needs: [(Size, Size)]) -> Demand {
  Demand { limits: copy limits, needs: needs.map(((pieces, due)) => Need { pieces, due }) }
}

// Returns the plan as each pupil's pieces in each hour.
fn timetable(problem: Problem) -> Grid {
  revised(problem, problem.demands.map(_ => List.filled(problem.room.size, Size(0))))
}

fn revised(problem: Problem, promised: Grid) -> Grid {
  plan = solve(problem, promised)
  expect check_valid(problem, plan)
  plan.map(bookings => {
    List.filled_by(problem.room.size, hour => {
      Size(bookings.filter(booking => booking.hour == hour).sum(booking => booking.pieces))
    })
  })
}

test "a flexible pupil makes way for one with only one chance" {
  demands = [demand([5, 5], [(5, 2)]), demand([5, 0], [(5, 2)])]
  expect timetable(Problem { room: [5, 5], demands: copy demands }) == [[0, 5], [5, 0]]
}

test "several pupils move in a chain" {
  demands = [
    demand([0, 1, 1, 0], [(1, 3)]),
    demand([0, 0, 1, 1], [(1, 4)]),
    demand([1, 1, 0, 0], [(1, 4)]),
    demand([1, 1, 0, 0], [(1, 4)]),
  ]
  expect timetable(Problem { room: [1, 1, 1, 1], demands: copy demands })
    == [[0, 0, 1, 0], [0, 0, 0, 1], [1, 0, 0, 0], [0, 1, 0, 0]]
}

test "in a shortage, the pupil with one chance is served first" {
  demands = [demand([5, 5], [(10, 2)]), demand([5, 0], [(5, 2)])]
  expect timetable(Problem { room: [5, 5], demands: copy demands }) == [[0, 5], [5, 0]]
}

test "a newcomer moves only the pupil who is in the way, and to a later hour" {
  flexible = demand([5, 5, 5, 5], [(5, 4)])
  demands = [copy flexible, flexible, demand([0, 5, 0, 0], [(3, 4)])]
  promised: Grid = [[0, 5, 0, 0], [0, 0, 0, 5], [0, 0, 0, 0]]
  expect revised(Problem { room: [5, 5, 5, 5], demands: copy demands }, promised)
    == [[0, 2, 3, 0], [0, 0, 0, 5], [0, 3, 0, 0]]
}

test "an urgent lesson pushes its own pupil's later one back" {
  demands = [demand([2, 2], [(2, 1), (2, 2)])]
  expect revised(Problem { room: [9, 9], demands: copy demands }, [[2, 0]]) == [[2, 2]]
}

test "a hopeless lesson gets what's left, and stays there, though it's due before one that isn't" {
  problem = Problem { room: [9, 9, 9], demands: [demand([2, 2, 2], [(3, 1), (2, 3)])] }
  expect timetable(problem) == [[2, 2, 0]]
  expect revised(problem, [[2, 0, 2]]) == [[2, 0, 2]]
}

test "an empty problem has an empty plan" {
  expect timetable(Problem { room: [], demands: [] }) == []
  expect timetable(Problem { room: [], demands: [demand([], [(3, 0)])] }) == [[]]
}

// ## Against the library's maximum flow

// The amounts are close enough for pupils to compete, and for about half of the needs to be met.
fn random_problem(edit rng: random.Rng) -> Problem {
  hours = Size(1 + rng.below(8))
  var demands = List<Demand>()
  for _ in 0..1 + rng.below(6) {
    limits = List.filled_by(hours, _ => Size(rng.below(2) * rng.below(7)))
    needs = List.filled_by(rng.below(5), _ => (Size(rng.below(6)), Size(rng.below(hours + 3))))
    demands.push(demand(limits, needs.sorted_by(need => need.1)))
  }

  Problem { room: List.filled_by(hours, _ => Size(rng.below(8))), demands }
}

// These needn't fit the problem, which may have changed since they were made.
fn random_promises(edit rng: random.Rng, problem: Problem) -> Grid {
  problem.demands.map(
    _ => List.filled_by(problem.room.size, _ => Size(rng.below(2) * rng.below(7)))
  )
}

// The most that any plan can deliver of the chosen needs, from the whole network written out.
fn most_deliverable(problem: Problem, chosen: [(Size, Size)]) -> Int {
  hours = problem.room.size
  (source, sink, first_hour, first_line) = (0, 1, 2, 2 + hours)
  first_need = first_line + problem.demands.size * hours
  var edges = List<(Int, Int, Int)>()
  for hour, room in problem.room {
    edges.push((first_hour + hour, sink, room))
    for pupil, each in problem.demands {
      edges.push((first_line + pupil * hours + hour, first_hour + hour, each.limits[hour]))
    }
  }

  for at, (pupil, index) in chosen {
    need = problem.demands[pupil].needs[index]
    edges.push((source, first_need + at, need.pieces))
    for hour in 0..min(need.due, hours) {
      edges.push((first_need + at, first_line + pupil * hours + hour, need.pieces))
    }
  }

  network = graph.Network.from_edges(first_need + chosen.size, edges.map(edge => (edge.0, edge.1)))
    else panic("every edge joins two nodes")
  network.max_flow(source, sink, edges.map(edge => u32(edge.2))).total
}

// The hours in which a piece of this need could really be sent.
fn usable_hours(problem: Problem, pupil: Size, need: Size) -> List<Size> {
  each = problem.demands[pupil]
  List
    .filled_by(min(each.needs[need].due, problem.room.size), hour => Size(hour))
    .filter(hour => min(each.limits[hour], problem.room[hour]) > 0)
}

// It couldn't be finished even as the school's only download.
fn is_hopeless(problem: Problem, pupil: Size, need: Size) -> Bool {
  most_deliverable(problem, [(pupil, need)]) < problem.demands[pupil].needs[need].pieces
}

// The order of README.md: hopeless last, then earliest deadline, fewest usable hours and position.
fn needs_in_order(problem: Problem) -> List<(Size, Size)> {
  var all = List<(Size, Size)>()
  for pupil, each in problem.demands {
    for index in 0..each.needs.size { all.push((pupil, index)) }
  }

  all.sorted_by(((pupil, index)) => {
    due = problem.demands[pupil].needs[index].due
    (is_hopeless(problem, pupil, index), due, usable_hours(problem, pupil, index).size)
  })
}

test "each need gets all that those ahead of it leave, so the total is the most possible" (
  seed: u64,
) {
  var rng = random.new(seed)
  for _ in 0..20 {
    problem = random_problem(edit rng)
    plan = solve(problem, random_promises(edit rng, problem))
    expect check_valid(problem, plan)

    order = needs_in_order(problem)
    var delivered = 0
    for at, (pupil, need) in order {
      delivered += plan[pupil]
        .filter(booking => booking.need == need)
        .sum(booking => booking.pieces)
      expect delivered == most_deliverable(problem, order[..at + 1])
    }
  }
}

test "a pupil with one chance gives way to one with more only if theirs is more urgent" (
  seed: u64,
) {
  var rng = random.new(seed)
  for _ in 0..20 {
    problem = random_problem(edit rng)
    plan = solve(problem, random_promises(edit rng, problem))
    for (pupil, need) in needs_in_order(problem) {
      [hour] = usable_hours(problem, pupil, need) else continue
      (own, wants) = (plan[pupil], problem.demands[pupil])
      has_all =
        own.sum(it => if it.need == need { it.pieces } else { 0 }) == wants.needs[need].pieces
      is_full = own.sum(it => if it.hour == hour { it.pieces } else { 0 }) == wants.limits[hour]
      if has_all or is_full { continue }
      for other, bookings in plan {
        for booking in bookings {
          if booking.hour != hour { continue }
          due = problem.demands[other].needs[booking.need].due
          outranks = (is_hopeless(problem, other, booking.need), due)
            < (is_hopeless(problem, pupil, need), wants.needs[need].due)
          expect outranks or usable_hours(problem, other, booking.need) == [hour]
        }
      }
    }
  }
}

fn pieces_for(bookings: [Booking], need: Size) -> Int {
  bookings.filter(booking => booking.need == need).sum(booking => booking.pieces)
}

test "a download that isn't hopeless gets all that it would without those that are" (seed: u64) {
  var rng = random.new(seed)
  for _ in 0..20 {
    problem = random_problem(edit rng)
    var without = copy problem, hopeful = List<(Size, Size)>()
    for (pupil, need) in needs_in_order(problem) {
      if is_hopeless(problem, pupil, need) {
        without.demands[pupil].needs[need].pieces = 0
      } else {
        hopeful.push((pupil, need))
      }
    }

    promised = random_promises(edit rng, problem)
    (plan, undisturbed) = (solve(problem, promised), solve(without, promised))
    for (pupil, need) in hopeful {
      expect pieces_for(plan[pupil], need) == pieces_for(undisturbed[pupil], need)
    }
  }
}

// Most of these downloads need several hours, and could be finished alone but not together.
fn random_shortage(edit rng: random.Rng) -> Problem {
  hours = Size(2 + rng.below(6))
  demands = List.filled_by(2 + rng.below(4), _ => {
    limits = List.filled_by(hours, _ => Size(rng.below(3)))
    needs =
      List.filled_by(1 + rng.below(2), _ => (Size(1 + rng.below(4)), Size(1 + rng.below(hours))))
    demand(limits, needs.sorted_by(need => need.1))
  })

  Problem { room: List.filled_by(hours, _ => Size(1 + rng.below(3))), demands }
}

test "unless it's hopeless, a download never goes short for one that's due later" (seed: u64) {
  var rng = random.new(seed)
  for _ in 0..20 {
    problem = random_shortage(edit rng)
    last_due = 1 + rng.below(problem.room.size - 1)
    var without = copy problem, urgent = List<(Size, Size)>()
    for (pupil, need) in needs_in_order(problem) {
      if problem.demands[pupil].needs[need].due > last_due {
        without.demands[pupil].needs[need].pieces = 0
      } else if not is_hopeless(problem, pupil, need) {
        urgent.push((pupil, need))
      }
    }

    promised = random_promises(edit rng, problem)
    (plan, undisturbed) = (solve(problem, promised), solve(without, promised))
    for (pupil, need) in urgent {
      expect pieces_for(plan[pupil], need) == pieces_for(undisturbed[pupil], need)
    }
  }
}

test "when nothing has changed, nobody is moved" (seed: u64) {
  var rng = random.new(seed)
  for _ in 0..20 {
    problem = random_problem(edit rng)
    first = revised(problem, random_promises(edit rng, problem))
    expect revised(problem, first) == first
  }
}

// `solve` checks its own answer. Here the room is close to the demand, where chains are longest.
test "a crowded week is solved" (seed: u64) {
  var rng = random.new(seed), demands = List<Demand>()
  for _ in 0..40 {
    speed = 1 + rng.below(30)
    limits = List.filled_by(48, _ => if rng.below(4) == 0 { Size(speed) } else { Size(0) })
    needs = List.filled_by(6, _ => (Size(rng.below(20)), Size(1 + rng.below(48))))
    demands.push(demand(limits, needs.sorted_by(need => need.1)))
  }

  problem = Problem { room: List.filled(48, Size(30 + rng.below(30))), demands }
  expect check_valid(problem, solve(problem, random_promises(edit rng, problem)))
}

// ## The order of a pupil's pieces

// Trading the two pieces' places would change nothing else, unless it made the hopeless one late.
test "no piece waits for a hopeless one that could have come after it" (seed: u64) {
  var rng = random.new(seed)
  for _ in 0..20 {
    problem = random_problem(edit rng)
    for pupil, bookings in solve(problem, random_promises(edit rng, problem)) {
      hopeless = bookings.map(booking => is_hopeless(problem, pupil, booking.need))
      for at, waiting in bookings {
        for before, ahead in bookings[..at] {
          expect ahead.hour <= waiting.hour
          if hopeless[before] and not hopeless[at] {
            expect waiting.hour >= problem.demands[pupil].needs[ahead.need].due
          }
        }
      }
    }
  }
}

// ## How little is moved

fn pieces_moved(plan: [List<Booking>], promised: Grid) -> Int {
  var total = 0
  for pupil, bookings in plan {
    for hour, promise in promised[pupil] {
      total += max(bookings.filter(it => it.hour == hour).sum(it => it.pieces) - promise, 0)
    }
  }

  total
}

// The least that any plan with these shares moves, by the library's minimum-cost flow.
fn fewest_moves(problem: Problem, plan: [List<Booking>], promised: Grid) -> Int {
  (source, sink, first_hour, hours) = (0, 1, 2, problem.room.size)
  var edges = List<(Int, Int, Int, Int)>(), nodes = 2 + hours  // From, to, capacity and cost.
  for hour, room in problem.room { edges.push((first_hour + hour, sink, room, 0)) }

  for pupil, each in problem.demands {
    (line, first_need) = (nodes, nodes + hours)
    nodes += hours + each.needs.size
    for hour, limit in each.limits {
      kept = min(limit, promised[pupil][hour])
      edges.push((line + hour, first_hour + hour, kept, 0))
      edges.push((line + hour, first_hour + hour, limit - kept, 1))
    }

    for index, need in each.needs {
      share = pieces_for(plan[pupil], index)
      edges.push((source, first_need + index, share, 0))
      for hour in 0..min(need.due, hours) {
        edges.push((first_need + index, line + hour, share, 0))
      }
    }
  }

  network = graph.Network.from_edges(nodes, edges.map(edge => (edge.0, edge.1)))
    else panic("every edge joins two nodes")
  (capacities, costs) = (edges.map(edge => u32(edge.2)), edges.map(edge => u32(edge.3)))
  Int(network.min_cost_flow(source, sink, capacities, costs, Int.max_value()).cost(costs))
}

fn expect_fewest_moves(problem: Problem, promised: Grid) {
  plan = solve(problem, promised)
  expect pieces_moved(plan, promised) == fewest_moves(problem, plan, promised)
}

test "whatever was promised, a plan moves no more pieces than it has to" (seed: u64) {
  var rng = random.new(seed)
  for _ in 0..20 {
    problem = random_problem(edit rng)
    expect_fewest_moves(problem, random_promises(edit rng, problem))
  }
}

// Each pupil has a few hours close together, and the school is nearly full, so chains are long.
test "each plan moves the fewest pieces, through one cut after another" (seed: u64) {
  var rng = random.new(seed), demands = List<Demand>()
  for number in 0..24 {
    first = number / 2
    limits =
      List.filled_by(16, hour => Size(if first <= hour < first + 4 { rng.below(4) } else { 0 }))
    needs = List.filled_by(2, _ => (Size(1 + rng.below(2)), Size(first + 2 + rng.below(4))))
    demands.push(demand(limits, needs.sorted_by(need => need.1)))
  }

  var problem = Problem { room: List.filled(16, Size(4 + rng.below(3))), demands }
  var promised = timetable(problem)
  for _ in 0..4 {
    problem.room[rng.below(16)] = rng.below(7)
    problem.demands[rng.below(24)].limits[rng.below(16)] = rng.below(4)
    expect_fewest_moves(problem, promised)
    promised = revised(problem, promised)
  }
}

// Each pupil has two hours, and the only room is in the last. The pupils fill more than one batch
// of `Movers`, and the search meets enough dead ends to measure its distances.
test "a plan moves the fewest pieces when a lost hour moves pupils all through two days" (
  seed: u64,
) {
  var rng = random.new(seed), demands = List<Demand>(), promised = List<List<Size>>()
  var room = List.filled(48, Size(0)), firsts = List.filled_by(94, number => Size(number / 2))
  rng.shuffle(edit firsts)
  for first in firsts {
    (pieces, second) = (Size(1 + rng.below(9)), min(first + 1 + rng.below(2), 47))
    limits = List.filled_by(48, hour => if hour == first or hour == second { pieces } else { 0 })
    demands.push(demand(limits, [(pieces, 48)]))
    promised.push(List.filled_by(48, hour => if hour == first { pieces } else { 0 }))
    room[first] += pieces
  }

  room.swap(0, 47)
  expect_fewest_moves(Problem { room, demands }, promised)
}
