// Finds a maximum flow by augmenting paths. Pieces flow from each need, through its pupil's hours,
// to the school's room in those hours.
//
// The network is never built. A path is a chain of moves, in which one pupil takes a place in a
// full hour, someone who was there moves to another, and so on until an hour has room. A pupil's
// pieces aren't tied to lessons until the end, since it's enough that each deadline has as many
// pieces booked before it as are due by then.
import ./allocation { Booking, check_valid, Demand, is_valid, Need, Problem }
import ./bottleneck { Bottleneck, check_best, delivered, is_complete }

// A number of pieces for each pupil and hour, or for each pupil and need.
pub type Grid = List<List<Size>>

// `shares` is how much of each need is booked. `slack` is, for each need, how many pieces are
// booked before its deadline for later lessons, and so could be moved past it.
type Flow {
  problem: read Problem,
  free: List<Size>,
  booked: Grid,
  shares: Grid,
  slack: Grid,
  // For each hour, a lower bound on the moves that it takes to free a place there, or `jammed` if
  // no chain can. A move never lowers the distance by more than 1. Distances only grow, so each
  // search builds on the last: `next_mover` is the first pupil who may still have a way down.
  distances: List<Size>,
  next_mover: List<Size>,
}

// A pupil puts pieces of `need` in the hour `to`. They come out of the hour `from`, or are new.
data Move { pupil: Size, need: Size, from: Size?, to: Size }

const jammed: Size = 1 << 40

// Returns a plan that delivers as much as any can. Each pupil's needs have to be in order of their
// deadlines. `promised` is what the last plan gave each pupil in each hour. It only affects when
// pieces are booked, and never how many.
pub fn solve(problem: Problem, promised: Grid) -> List<List<Booking>> {
  claim is_valid(problem, result)
  claim every bookings in result {
    every booking in bookings { booking.pieces > 0 }
  }

  claim every rival: List<List<Booking>> {
    if is_valid(problem, rival) { delivered(rival) <= delivered(result) }
  }

  // If any plan finishes every download on time, this one does.
  claim every rival: List<List<Booking>> {
    if is_valid(problem, rival) and is_complete(problem, rival) { is_complete(problem, result) }
  } by {
    if is_valid(problem, rival) and is_complete(problem, rival) {
      bottleneck.the_most_is_complete(problem, result, rival)
    }
  }

  (plan, cut) = propose(problem, promised)
  if not check_valid(problem, plan) { panic("the search made a plan that isn't valid") }
  if plan.any(bookings => bookings.any(booking => booking.pieces == 0)) {
    panic("the search made an empty booking")
  }

  if not check_best(problem, plan, cut) { panic("the search missed a better plan") }
  plan
}

// A first flow, from nothing, decides each need's share. A second starts from the promises and
// books those shares, so that a pupil is moved only to make way for another.
fn propose(problem: Problem, promised: Grid) -> (List<List<Booking>>, Bottleneck) {
  order = by_priority(problem)
  var fresh = Flow(problem)
  for (pupil, need) in order {
    fresh.fill(pupil, need, problem.demands[pupil].needs[need].pieces)
  }

  var kept = Flow(problem)
  for (pupil, need) in order {
    kept.keep(pupil, need, fresh.shares[pupil][need], promised[pupil])
  }

  for (pupil, need) in order { kept.fill(pupil, need, fresh.shares[pupil][need]) }

  plan = List.filled_by(problem.demands.size, pupil => kept.bookings_of(pupil))
  (plan, fresh.bottleneck())
}

// Lists each (pupil, need), by deadline, and then from the fewest chances to the most. A hopeless
// need, which couldn't be met even with the school to itself, comes after all that aren't. Filling
// a need moves the earlier ones but never shrinks them, so this order decides who goes short.
fn by_priority(problem: Problem) -> List<(Size, Size)> {
  // A rank has three digits, each of which is less than this.
  base = 1 + (problem.demands.filter_map(demand => demand.needs.last()?.due).max() else 0)
  var ranked = List<(Int, (Size, Size))>()
  for pupil, demand in problem.demands {
    is_hopeless = problem.hopeless_needs(demand)
    var chances = 0, counted: Size = 0
    for index, need in demand.needs {
      for hour in counted..problem.hours_for(need) {
        if demand.limits[hour] > 0 and problem.room[hour] > 0 { chances += 1 }
      }

      counted = problem.hours_for(need)
      hopeless = if is_hopeless[index] { 1 } else { 0 }
      ranked.push(((hopeless * base + need.due) * base + chances, (pupil, index)))
    }
  }

  ranked.sort_by_int(entry => entry.0)
  ranked.map(entry => entry.1)
}

fn Flow.new(problem: read Problem) -> Flow {
  for_each_need: Grid = problem.demands.map(demand => List.filled(demand.needs.size, Size(0)))
  Flow {
    problem,
    free: problem.room,
    booked: problem.demands.map(_ => List.filled(problem.room.size, Size(0))),
    shares: for_each_need,
    slack: for_each_need,
    distances: List.filled(problem.room.size, Size(0)),
    next_mover: List.filled(problem.room.size, Size(0)),
  }
}

// Books up to `goal` pieces of a need in the hours that were promised, as far as they still fit.
// A hopeless need may find its own taken by the pupil's later lessons, and has to trade with them.
fn Flow.keep(edit self, pupil: Size, need: Size, goal: Size, promised: [Size]) {
  for hour in 0..@reach(pupil, need) {
    if @shares[pupil][need] == goal { return }
    unused = promised[hour] - @booked[pupil][hour]
    @book(pupil, need, hour, min(unused, goal - @shares[pupil][need]))
  }
}

// Books up to `goal` pieces of a need. It takes the earliest free hours first, which leaves time
// to recover from a missed appointment, and only then moves other pieces aside.
fn Flow.fill(edit self, pupil: Size, need: Size, goal: Size) {
  for hour in 0..@problem.hours_for(@problem.demands[pupil].needs[need]) {
    if @shares[pupil][need] == goal { return }
    @book(pupil, need, hour, goal - @shares[pupil][need])
  }

  while @shares[pupil][need] < goal and @find_path(pupil, need) is some(path) {
    var pieces = min(goal - @shares[pupil][need], @free[path[0].to])
    for move in path { pieces = min(pieces, @most_for(move)) }
    for move in path { @apply(move, pieces) }
  }
}

// Books as many of `wanted` as fit in the hour without moving anything.
fn Flow.book(edit self, pupil: Size, need: Size, hour: Size, wanted: Size) {
  pieces = min(wanted, min(@free[hour], @headroom(pupil, hour)))
  if pieces == 0 { return }
  move = Move { pupil, need, from: none, to: hour }
  @apply(move, min(pieces, @most_for(move)))
}

// How many more pieces the pupil's line can take in the hour.
fn Flow.headroom(self, pupil: Size, hour: Size) -> Size {
  @problem.demands[pupil].limits[hour] - @booked[pupil][hour]
}

// The most pieces that a move can carry, if its hour has room for them.
fn Flow.most_for(self, move: Move) -> Size {
  var most = @headroom(move.pupil, move.to)
  if move.from is some(from) { most = min(most, @booked[move.pupil][from]) }
  for passed in move.need..next_due(@problem.demands[move.pupil], move.to) {
    most = min(most, @slack[move.pupil][passed])
  }

  most
}

fn Flow.apply(edit self, move: Move, pieces: Size) {
  Move { pupil, need, from, to } = move
  @free[to] -= pieces
  @booked[pupil][to] += pieces
  if from is some(hour) {
    @free[hour] += pieces
    @booked[pupil][hour] -= pieces
  } else {
    @shares[pupil][need] += pieces
  }

  landing = next_due(@problem.demands[pupil], to)
  for passed in need..landing { @slack[pupil][passed] -= pieces }
  for passed in landing..need { @slack[pupil][passed] += pieces }
}

// The first need for which this hour is in time.
fn next_due(demand: Demand, hour: Size) -> Size {
  demand.needs.partition_point(need => need.due <= hour)
}

// ## Searching

// Finds a shortest chain of moves that makes room for more of a need. It begins with the move into
// the hour that has room, so that each move makes way for the next.
fn Flow.find_path(edit self, pupil: Size, need: Size) -> List<Move>? {
  var path = List<Move>()
  loop {
    last = path.last() else {
      path.push(try @first_move(pupil, need))
      continue
    }

    if @free[last.to] > 0 { return path.reversed() }
    if @move_out_of(last.to) is some(move) {
      path.push(move)
    } else {
      @raise_distance(last.to)
      path.truncate(if @distances[last.to] == jammed { 0 } else { path.size - 1 })
    }
  }
}

// Puts new pieces in the pupil's hour that's closest to having room.
fn Flow.first_move(self, pupil: Size, need: Size) -> Move? {
  var best: Size? = none, least = jammed
  for hour in 0..@reach(pupil, need) {
    if @distances[hour] < least and @headroom(pupil, hour) > 0 {
      best = hour
      least = @distances[hour]
    }
  }

  Move { pupil, need, from: none, to: try best }
}

// Finds someone who can leave a full hour for one that's closer to having room. Later hours come
// first, as a device that's offline only hears of a move when it next calls.
fn Flow.move_out_of(edit self, from: Size) -> Move? {
  closer = try Size.of(@distances[from] - 1)
  for pupil in @next_mover[from]..@booked.size {
    if @booked[pupil][from] == 0 { continue }
    need = next_due(@problem.demands[pupil], from)
    for (start, end) in [(from, @reach(pupil, need)), (Size(0), from)] {
      for to in start..end {
        if @distances[to] != closer or @headroom(pupil, to) == 0 { continue }
        @next_mover[from] = pupil
        return Move { pupil, need, from, to }
      }
    }
  }

  none
}

// If that leaves no hour at its old distance, then no chain leads down from any hour above it.
fn Flow.raise_distance(edit self, hour: Size) {
  was = @distances[hour]
  @distances[hour] += 1
  @next_mover[hour] = 0
  if @distances.has(was) { return }
  for edit distance in @distances {
    if distance > was { distance = jammed }
  }
}

// A piece of this need can go in any hour before the result.
fn Flow.reach(self, pupil: Size, need: Size) -> Size {
  @problem.hours_for(@last_to_trade_with(pupil, need))
}

// A piece can go past its own deadline by trading places with an early piece of a later lesson.
fn Flow.last_to_trade_with(self, pupil: Size, need: Size) -> Need {
  var last = need
  while @slack[pupil][last] > 0 { last += 1 }  // The pupil's last need never has slack.
  @problem.demands[pupil].needs[last]
}

// ## The result

// Hands each of a pupil's places, from the earliest on, to the first of their needs that leaves the
// rest in time. Those that aren't hopeless come first.
fn Flow.bookings_of(self, pupil: Size) -> List<Booking> {
  demand = @problem.demands[pupil]
  var left = copy @shares[pupil], slack = copy @slack[pupil]
  var queues = [Deque<Size>(), Deque<Size>()]
  for need, is_hopeless in @problem.hopeless_needs(demand) {
    if left[need] > 0 {
      queues[if is_hopeless { 1 } else { 0 }].push_back(need)
    }
  }

  var bookings = List<Booking>()
  for hour, booked in @booked[pupil] {
    var places = booked
    for edit queue in queues {
      while places > 0 and not queue.is_empty() {
        need = queue[0]

        // A piece that goes ahead of earlier needs uses up their slack.
        edit overtaken = slack[next_due(demand, hour)..need]
        pieces = min(min(places, left[need]), overtaken.min() else places)
        if pieces == 0 { break }
        for edit each in overtaken { each -= pieces }

        bookings.push(Booking { need, hour, pieces })
        places -= pieces
        left[need] -= pieces
        if left[need] == 0 { _ = queue.pop_front() }
      }
    }
  }

  bookings
}

// A minimum cut, once every need has been filled as far as it can be.
fn Flow.bottleneck(self) -> Bottleneck {
  Bottleneck {
    jammed: @distances.map(distance => distance == jammed),
    cutoffs: List.filled_by(@booked.size, pupil => @cutoff(pupil)),
  }
}

// The furthest that any of a pupil's missing or jammed pieces could go. Before that, every hour is
// either jammed or has all that the pupil can take.
fn Flow.cutoff(self, pupil: Size) -> Size {
  demand = @problem.demands[pupil]
  var cutoff: Size = 0
  for index, need in demand.needs {
    if @shares[pupil][index] < need.pieces and need.due > cutoff {
      cutoff = @last_to_trade_with(pupil, index).due
    }
  }

  for hour, pieces in @booked[pupil] {
    if pieces > 0 and @distances[hour] == jammed and hour >= cutoff {
      cutoff = @last_to_trade_with(pupil, next_due(demand, hour)).due
    }
  }

  cutoff
}
