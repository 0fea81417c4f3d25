// Makes room in a flow by chains of moves, which are its augmenting paths. One pupil takes a place
// in a full hour, someone who was there moves to another, and so on until an hour has room.
//
// Each chain is a cheapest one, so the flow costs the least of any that gives each need the same
// share.
import ../allocation { Problem }
import ./distance { Distance }
import ./flow { Flow, Move }

pub type Search {
  pub readonly flow: Flow,
  // For each hour, a lower bound on the length of a chain that frees a place there. A move never
  // lowers the distance by more than its own length. Distances only grow, so each search builds on
  // the last: `next_mover` is the first pupil who may still have a way down.
  distances: List<Distance>,
  next_mover: List<Size>,
  dead_ends: Size = 0,  // How many the searches have met since the distances were last measured.
}

// Measuring every distance takes about as long as running into this many dead ends.
const dead_ends_per_measure = 500

// No chain costs more than this, as it enters no hour twice and each move costs at most 1. So a
// higher price marks an hour that no chain can free.
pub fn any_cost(problem: Problem) -> Size { problem.room.size }

// The flow has to cost nothing so far, as it does if it has only kept promises.
pub fn Search.new(take flow: Flow) -> Search {
  hours = flow.free.size
  Search {
    flow,
    distances: List.filled(hours, Distance {}),
    next_mover: List.filled(hours, Size(0)),
  }
}

// Books up to `goal` pieces of a need, in free hours first, and only then by moving others aside. A
// free hour may cost 1, so any chains that cost nothing have to have been followed already.
pub fn Search.fill(edit self, pupil: Size, need: Size, goal: Size, max_cost: Size) {
  @flow.fill_free_hours(pupil, need, goal)
  @follow_chains(pupil, need, goal, max_cost)
}

// Books up to `goal` pieces of a need, along chains that each cost no more than `max_cost`.
pub fn Search.follow_chains(edit self, pupil: Size, need: Size, goal: Size, max_cost: Size) {
  while @flow.shares[pupil][need] < goal and @find_chain(pupil, need, max_cost) is some(chain) {
    var pieces = min(goal - @flow.shares[pupil][need], @flow.free[chain[0].to])
    for move in chain { pieces = min(pieces, @flow.most_for(move)) }
    for move in chain { @flow.apply(move, pieces) }
  }
}

// A lower bound on what it costs to free a place in the hour.
pub fn Search.price(self, hour: Size) -> Size { @distances[hour].cost }

// ## Finding a chain

// Finds a cheapest chain that makes room for more of a need, in the fewest moves. It begins with
// the move into the hour that has room, so that each move makes way for the next.
fn Search.find_chain(edit self, pupil: Size, need: Size, max_cost: Size) -> List<Move>? {
  var chain = List<Move>()
  loop {
    last = chain.last() else {
      chain.push(try @first_move(pupil, need, max_cost))
      continue
    }

    if @flow.free[last.to] > 0 { return chain.reversed() }
    if @move_out_of(last.to) is some(move) {
      chain.push(move)
    } else if @dead_ends == dead_ends_per_measure {
      @measure()
      chain.clear()
    } else {
      has_raised_others = @raise_distance(last.to)
      chain.truncate(if has_raised_others { 0 } else { chain.size - 1 })
    }
  }
}

// Puts new pieces in the pupil's hour that's closest to having room.
fn Search.first_move(self, pupil: Size, need: Size, max_cost: Size) -> Move? {
  var best: Size? = none, least = Distance { cost: max_cost + 1 }
  for hour, onward in @distances[..@flow.reach(pupil, need)] {
    length = Distance { ..onward, cost: @flow.cost_in(pupil, hour) + onward.cost }
    if length < least and @flow.headroom(pupil, hour) > 0 {
      best = hour
      least = length
    }
  }

  Move { pupil, need, from: none, to: try best }
}

// Finds someone who can leave a full hour for one that's closer to having room. Later hours come
// first, as a device that's offline only hears of a move when it next calls.
fn Search.move_out_of(edit self, from: Size) -> Move? {
  // Each target is an hour, and the cost at which a move there would lead straight down.
  var targets = List<(Size, Int)>()
  Distance { cost, moves } = @distances[from]
  for to, onward in @distances {
    if onward.moves == moves - 1 and -1 <= cost - onward.cost <= 1 {
      targets.push((to, cost - onward.cost))
    }
  }

  (pupil, to) = try @flow.movers.first(@next_mover[from], from, targets)
  @next_mover[from] = pupil
  Move { pupil, need: @flow.problem.demands[pupil].next_due(from), from, to }
}

// ## Keeping the distances

// Adds a move to the distance of an hour that was a dead end. If that leaves no hour with its old
// number of moves, then no chain leads down from any hour with more, except at a higher cost.
// Returns whether it raised those too.
fn Search.raise_distance(edit self, hour: Size) -> Bool {
  moves = @distances[hour].moves
  @distances[hour].moves += 1
  @next_mover[hour] = 0
  @dead_ends += 1
  if @distances.any(distance => distance.moves == moves) { return false }
  for other in 0..@distances.size {
    if @distances[other].moves < moves { continue }
    @distances[other] = Distance { cost: @price(other) + 1 }
    @next_mover[other] = 0
  }

  true
}

// Makes every distance exact, by Dijkstra's method, from the hours that have room. A move's length
// may be negative, so hours are settled in order of how much their distances grow.
fn Search.measure(edit self) {
  costs = List.filled_by(@flow.free.size, from => @flow.movers.costs(from, @flow.free.size))
  before = copy @distances
  for hour, free in @flow.free {
    if free == 0 {
      @distances[hour] = Distance { cost: @price(hour) + any_cost(@flow.problem) + 1 }
    }
  }

  var unsettled = List.filled_by(@flow.free.size, hour => Size(hour))
  while unsettled.find_min_by(hour => @distances[hour].growth_since(before[hour])) is some(at) {
    to = unsettled.swap_remove(at)
    for from in unsettled {
      cost = costs[from][to] else continue
      @distances[from] = min(@distances[from], @distances[to].after_move(cost))
    }
  }

  @next_mover = List.filled(@flow.free.size, Size(0))
  @dead_ends = 0
}
