// Finds a maximum flow by augmenting paths. Pieces flow from each need, through its pupil's hours,
// to the school's room in those hours.
//
// The network is never built. A path is a chain of moves, in which one pupil takes a place in a
// full hour, someone who was there moves to another, and so on until an hour has room. A pupil's
// pieces aren't tied to lessons until the end, since it's enough that each deadline has as many
// pieces booked before it as are due by then.
//
// A piece costs 1 if it's beyond those that its pupil was promised in its hour. Each path is a
// cheapest one, so the flow costs the least of any that gives each need the same share.
import ./allocation { Booking, check_valid, Demand, is_valid, Need, Problem }
import ./bottleneck { Bottleneck, check_best, delivered, is_complete }
import ./prices { check_least_moved, has_same_shares, moved, Prices }
import ./search/movers { Movers }
import ./search/ordering
import ./search/ranking

// A number of pieces for each pupil and hour, or for each pupil and need.
pub type Grid = List<List<Size>>

// `shares` is how much of each need is booked. `slack` is, for each need, how many pieces are
// booked before its deadline for later lessons, and so could be moved past it.
type Flow {
  problem: read Problem,
  promised: read Grid,
  free: List<Size>,
  booked: Grid,
  shares: Grid,
  slack: Grid,
  // For each pupil, the first hour in which `keep` may still find a place, and the same for `fill`.
  keep_from: List<Size>,
  fill_from: List<Size>,
  movers: Movers,
  // For each hour, a lower bound on the length of a chain that frees a place there. A move never
  // lowers the distance by more than its own length. Distances only grow, so each search builds on
  // the last: `next_mover` is the first pupil who may still have a way down.
  distances: List<Distance>,
  next_mover: List<Size>,
  dead_ends: Size = 0,  // How many the searches have met since the distances were last measured.
}

// A pupil puts pieces of `need` in the hour `to`. They come out of the hour `from`, or are new.
data Move { pupil: Size, need: Size, from: Size?, to: Size }

// The length of a chain. A cheaper one is shorter, and the number of moves only settles a tie.
data Distance { cost: Int = 0, moves: Int = 0 }

Distance is Ordered

fn Distance.after_move(self, cost: Int) -> Distance {
  Distance { cost: @cost + cost, moves: @moves + 1 }
}

fn Distance.minus(self, other: Distance) -> Distance {
  Distance { cost: @cost - other.cost, moves: @moves - other.moves }
}

// No chain costs more than this, as it enters no hour twice and each move costs at most 1. So a
// higher price marks an hour that no chain can free.
fn any_cost(problem: Problem) -> Size { problem.room.size }

// Measuring every distance takes about as long as running into this many dead ends.
const dead_ends_per_measure = 500

// Returns a plan that delivers as much as any can, and moves as little as its shares allow. Each
// pupil's needs have to be in order of their deadlines. `promised` is what the last plan left each
// pupil in each hour. It only affects when pieces are booked, and never how many.
pub fn solve(problem: Problem, promised: Grid) -> List<List<Booking>> {
  claim is_valid(problem, result)
  claim every bookings in result {
    every booking in bookings { booking.pieces > 0 }
  }

  claim every rival: List<List<Booking>> {
    if is_valid(problem, rival) { delivered(rival) <= delivered(result) }
  }

  // If any plan finishes every download on time, this one does.
  claim every rival: List<List<Booking>> {
    if is_valid(problem, rival) and is_complete(problem, rival) { is_complete(problem, result) }
  } by {
    if is_valid(problem, rival) and is_complete(problem, rival) {
      bottleneck.the_most_is_complete(problem, result, rival)
    }
  }

  claim every rival: List<List<Booking>> {
    if is_valid(problem, rival) and has_same_shares(problem, result, rival) {
      moved(result, promised) <= moved(rival, promised)
    }
  }

  (plan, cut, evidence) = propose(problem, promised)
  if not check_valid(problem, plan) { panic("the search made a plan that isn't valid") }
  if plan.any(bookings => bookings.any(booking => booking.pieces == 0)) {
    panic("the search made an empty booking")
  }

  if not check_best(problem, plan, cut) { panic("the search missed a better plan") }
  if not check_least_moved(problem, promised, plan, evidence) {
    panic("the search moved too many pieces")
  }

  plan
}

// A first flow, from nothing, decides each need's share. With no promises, every path costs 1. A
// second books those shares: it keeps as many promises as it can, and then pays what the rest cost.
fn propose(problem: Problem, promised: Grid) -> (List<List<Booking>>, Bottleneck, Prices) {
  (order, no_promises) = (ranking.by_priority(problem), empty_grid(problem))
  var fresh = Flow(problem, no_promises)
  for (pupil, need) in order {
    fresh.fill(pupil, need, problem.demands[pupil].needs[need].pieces, max_cost: 1)
  }

  var kept = Flow(problem, promised)
  goals = order.map(((pupil, need)) => (pupil, need, fresh.shares[pupil][need]))
  for (pupil, need, goal) in goals { kept.keep(pupil, need, goal) }

  // A path that costs nothing has to begin with a promise that hasn't been kept.
  is_owed = List.filled_by(problem.demands.size, pupil => kept.booked[pupil] != promised[pupil])
  for (pupil, need, goal) in goals {
    if is_owed[pupil] { kept.follow_paths(pupil, need, goal, max_cost: 0) }
  }

  for (pupil, need, goal) in goals { kept.fill(pupil, need, goal, max_cost: any_cost(problem)) }

  plan = List.filled_by(
    problem.demands.size,
    pupil => ordering.bookings_of(
      problem,
      problem.demands[pupil],
      kept.booked[pupil],
      kept.shares[pupil],
      kept.slack[pupil],
    ),
  )
  (plan, fresh.bottleneck(), kept.prices())
}

fn empty_grid(problem: Problem) -> Grid {
  problem.demands.map(_ => List.filled(problem.room.size, Size(0)))
}

fn Flow.new(problem: read Problem, promised: read Grid) -> Flow {
  for_each_need: Grid = problem.demands.map(demand => List.filled(demand.needs.size, Size(0)))
  var movers = Movers(problem.demands.size, problem.room.size)
  for pupil, demand in problem.demands {
    for hour, limit in demand.limits {
      movers.set_booked(pupil, hour, 0, promised[pupil][hour], limit)
    }

    for need in demand.needs { movers.set_barred(pupil, need.due, true) }
  }

  Flow {
    problem,
    promised,
    free: problem.room,
    booked: empty_grid(problem),
    shares: for_each_need,
    slack: for_each_need,
    keep_from: List.filled(problem.demands.size, Size(0)),
    fill_from: List.filled(problem.demands.size, Size(0)),
    movers,
    distances: List.filled(problem.room.size, Distance {}),
    next_mover: List.filled(problem.room.size, Size(0)),
  }
}

// Books up to `goal` pieces of a need in the hours that were promised, as far as they still fit.
// A hopeless need may find its own taken by the pupil's later lessons, and has to trade with them.
fn Flow.keep(edit self, pupil: Size, need: Size, goal: Size) {
  for hour in @keep_from[pupil]..@reach(pupil, need) {
    if @shares[pupil][need] == goal { return }
    if hour < @problem.demands[pupil].needs[need].due { @keep_from[pupil] = hour }
    unused = @promised[pupil][hour] - @booked[pupil][hour]
    @book(pupil, need, hour, min(unused, goal - @shares[pupil][need]))
  }
}

// Books up to `goal` pieces of a need. It takes the earliest free hours first, which leaves time
// to recover from a missed appointment, and only then moves other pieces aside. A free hour may
// cost 1, so any paths that cost nothing have to have been followed already.
fn Flow.fill(edit self, pupil: Size, need: Size, goal: Size, max_cost: Size) {
  for hour in @fill_from[pupil]..@problem.hours_for(@problem.demands[pupil].needs[need]) {
    if @shares[pupil][need] == goal { return }
    @fill_from[pupil] = hour
    @book(pupil, need, hour, goal - @shares[pupil][need])
  }

  @follow_paths(pupil, need, goal, max_cost)
}

// Books up to `goal` pieces of a need, along paths that each cost no more than `max_cost`.
fn Flow.follow_paths(edit self, pupil: Size, need: Size, goal: Size, max_cost: Size) {
  while @shares[pupil][need] < goal and @find_path(pupil, need, max_cost) is some(path) {
    var pieces = min(goal - @shares[pupil][need], @free[path[0].to])
    for move in path { pieces = min(pieces, @most_for(move)) }
    for move in path { @apply(move, pieces) }
  }
}

// Books as many of `wanted` as fit in the hour without moving anything.
fn Flow.book(edit self, pupil: Size, need: Size, hour: Size, wanted: Size) {
  pieces = min(wanted, min(@free[hour], @headroom(pupil, hour)))
  if pieces == 0 { return }
  move = Move { pupil, need, from: none, to: hour }
  @apply(move, min(pieces, @most_for(move)))
}

// How many more pieces the pupil's line can take in the hour.
fn Flow.headroom(self, pupil: Size, hour: Size) -> Size {
  @problem.demands[pupil].limits[hour] - @booked[pupil][hour]
}

// What one more of the pupil's pieces in the hour would cost.
fn Flow.cost_in(self, pupil: Size, hour: Size) -> Size {
  if @booked[pupil][hour] >= @promised[pupil][hour] { 1 } else { 0 }
}

// A lower bound on what it costs to free a place in the hour.
fn Flow.price(self, hour: Size) -> Size { @distances[hour].cost }

// The most pieces that a move can carry at the same cost each, if its hour has room for them.
fn Flow.most_for(self, move: Move) -> Size {
  var most = @headroom(move.pupil, move.to)
  unused = @promised[move.pupil][move.to] - @booked[move.pupil][move.to]
  if unused > 0 { most = min(most, unused) }
  if move.from is some(from) {
    unpromised = @booked[move.pupil][from] - @promised[move.pupil][from]
    most = min(most, if unpromised > 0 { unpromised } else { @booked[move.pupil][from] })
  }

  for passed in move.need..@problem.demands[move.pupil].next_due(move.to) {
    most = min(most, @slack[move.pupil][passed])
  }

  most
}

fn Flow.apply(edit self, move: Move, pieces: Size) {
  Move { pupil, need, from, to } = move
  @add_booked(pupil, to, pieces)
  if from is some(hour) {
    @add_booked(pupil, hour, -pieces)
  } else {
    @shares[pupil][need] += pieces
  }

  demand = @problem.demands[pupil]
  landing = demand.next_due(to)
  edit slack = @slack[pupil]
  for passed in need..landing {
    slack[passed] -= pieces
    if slack[passed] == 0 { @movers.set_barred(pupil, demand.needs[passed].due, true) }
  }

  // A deadline that this need shares gains no slack for the lessons after it.
  for passed in landing..need {
    if slack[passed] == 0 and demand.needs[passed].due < demand.needs[need].due {
      @movers.set_barred(pupil, demand.needs[passed].due, false)
    }

    slack[passed] += pieces
  }
}

fn Flow.add_booked(edit self, pupil: Size, hour: Size, pieces: Int) {
  @free[hour] -= pieces
  @booked[pupil][hour] += pieces
  limit = @problem.demands[pupil].limits[hour]
  @movers.set_booked(pupil, hour, @booked[pupil][hour], @promised[pupil][hour], limit)
}

// ## Searching

// Finds a cheapest chain that makes room for more of a need, in the fewest moves. It begins with
// the move into the hour that has room, so that each move makes way for the next.
fn Flow.find_path(edit self, pupil: Size, need: Size, max_cost: Size) -> List<Move>? {
  var path = List<Move>()
  loop {
    last = path.last() else {
      path.push(try @first_move(pupil, need, max_cost))
      continue
    }

    if @free[last.to] > 0 { return path.reversed() }
    if @move_out_of(last.to) is some(move) {
      path.push(move)
    } else if @dead_ends == dead_ends_per_measure {
      @measure()
      path.clear()
    } else {
      has_raised_others = @raise_distance(last.to)
      path.truncate(if has_raised_others { 0 } else { path.size - 1 })
    }
  }
}

// Puts new pieces in the pupil's hour that's closest to having room.
fn Flow.first_move(self, pupil: Size, need: Size, max_cost: Size) -> Move? {
  var best: Size? = none, least = Distance { cost: max_cost + 1 }
  for hour in 0..@reach(pupil, need) {
    onward = @distances[hour]
    if onward >= least or @headroom(pupil, hour) == 0 { continue }
    length = Distance { ..onward, cost: @cost_in(pupil, hour) + onward.cost }
    if length < least {
      best = hour
      least = length
    }
  }

  Move { pupil, need, from: none, to: try best }
}

// Finds someone who can leave a full hour for one that's closer to having room. Later hours come
// first, as a device that's offline only hears of a move when it next calls.
fn Flow.move_out_of(edit self, from: Size) -> Move? {
  // Each target is an hour, and the cost at which a move there would lead straight down.
  var targets = List<(Size, Int)>()
  Distance { cost, moves } = @distances[from]
  for to, onward in @distances {
    if onward.moves != moves - 1 { continue }
    if -1 <= cost - onward.cost <= 1 { targets.push((to, cost - onward.cost)) }
  }

  (pupil, to) = try @movers.first(@next_mover[from], from, targets)
  @next_mover[from] = pupil
  Move { pupil, need: @problem.demands[pupil].next_due(from), from, to }
}

// If that leaves no hour with its old number of moves, then no chain leads down from any hour with
// more, except at a higher cost. Returns whether it raised those too.
fn Flow.raise_distance(edit self, hour: Size) -> Bool {
  moves = @distances[hour].moves
  @distances[hour].moves += 1
  @next_mover[hour] = 0
  @dead_ends += 1
  if @distances.any(distance => distance.moves == moves) { return false }
  for other in 0..@distances.size {
    if @distances[other].moves < moves { continue }
    @distances[other] = Distance { cost: @price(other) + 1 }
    @next_mover[other] = 0
  }

  true
}

// Makes every distance exact, by Dijkstra's method, from the hours that have room. A move's length
// may be negative, so hours are settled in order of how much their distances grow.
fn Flow.measure(edit self) {
  costs = List.filled_by(@free.size, from => @movers.costs(from, @free.size))
  before = copy @distances
  for hour, free in @free {
    if free == 0 {
      @distances[hour] = Distance { cost: @price(hour) + any_cost(@problem) + 1 }
    }
  }

  var unsettled = List.filled_by(@free.size, hour => Size(hour))
  while unsettled.find_min_by(hour => @distances[hour].minus(before[hour])) is some(at) {
    to = unsettled.swap_remove(at)
    for from in unsettled {
      cost = costs[from][to] else continue
      @distances[from] = min(@distances[from], @distances[to].after_move(cost))
    }
  }

  @next_mover = List.filled(@free.size, Size(0))
  @dead_ends = 0
}

// A piece of this need can go in any hour before the result.
fn Flow.reach(self, pupil: Size, need: Size) -> Size {
  @problem.hours_for(@last_to_trade_with(pupil, need))
}

// A piece can go past its own deadline by trading places with an early piece of a later lesson.
fn Flow.last_to_trade_with(self, pupil: Size, need: Size) -> Need {
  var last = need
  while @slack[pupil][last] > 0 { last += 1 }  // The pupil's last need never has slack.
  @problem.demands[pupil].needs[last]
}

// ## The result

// A minimum cut, once every need has been filled as far as it can be. With no promises, moves cost
// nothing, so an hour has a price only if no chain can free it.
fn Flow.bottleneck(self) -> Bottleneck {
  Bottleneck {
    jammed: List.filled_by(@free.size, hour => @price(hour) > 0),
    cutoffs: List.filled_by(@booked.size, pupil => @cutoff(pupil)),
  }
}

// The furthest that any of a pupil's missing or jammed pieces could go. Before that, every hour is
// either jammed or has all that the pupil can take.
fn Flow.cutoff(self, pupil: Size) -> Size {
  demand = @problem.demands[pupil]
  var cutoff: Size = 0
  for index, need in demand.needs {
    if @shares[pupil][index] < need.pieces and need.due > cutoff {
      cutoff = @last_to_trade_with(pupil, index).due
    }
  }

  for hour, pieces in @booked[pupil] {
    if pieces > 0 and @price(hour) > 0 and hour >= cutoff {
      cutoff = @last_to_trade_with(pupil, demand.next_due(hour)).due
    }
  }

  cutoff
}

fn Flow.prices(self) -> Prices {
  hours = List.filled_by(@free.size, hour => @price(hour))
  most = 1 + (hours.max() else 0)
  Prices { hours, worths: List.filled_by(@booked.size, pupil => @worths(pupil, most)) }
}

// For each hour, the least that the pupil would pay for another place that a piece from there could
// reach, or `most` if there's none.
fn Flow.worths(self, pupil: Size, most: Size) -> List<Size> {
  var worths = List<Size>(), least = most
  for index, need in @problem.demands[pupil].needs {
    if @slack[pupil][index] > 0 { continue }
    for hour in worths.size..@problem.hours_for(need) {
      if @headroom(pupil, hour) > 0 { least = min(least, @cost_in(pupil, hour) + @price(hour)) }
    }

    worths.grow_to(@problem.hours_for(need), least)
  }

  worths.grow_to(@free.size, 0)
  worths
}
