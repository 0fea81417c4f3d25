// Finds a maximum flow by augmenting paths. Pieces flow from each need, through its pupil's hours,
// to the school's room in those hours.
//
// The network is never built. A path is a chain of moves, in which one pupil takes a place in a
// full hour, someone who was there moves to another, and so on until an hour has room. A pupil's
// pieces aren't tied to lessons until the end, since it's enough that each deadline has as many
// pieces booked before it as are due by then.
import ./allocation { Booking, check_valid, Demand, is_valid, Problem }
import ./bottleneck { Bottleneck, check_best, delivered, is_complete }

// A number of pieces for each pupil and hour, or for each pupil and need.
pub type Grid = List<List<Size>>

// `shares` is how much of each need is booked. `slack` is, for each need, how many pieces are
// booked before its deadline for later lessons, and so could be moved past it.
type Flow {
  problem: read Problem,
  free: List<Size>,
  booked: Grid,
  shares: Grid,
  slack: Grid,
  // What failed searches have reached: full hours, and each pupil's hours up to a cutoff. No later
  // path can lead out of those, so they're never searched again, and they end as a minimum cut.
  jammed: List<Bool>,
  cutoffs: List<Size>,
}

// A pupil puts pieces of `need` in the hour `to`. They come out of the hour `from`, or are new.
data Move { pupil: Size, need: Size, from: Size?, to: Size }

// `reached_by` has the move that led to each hour, and `scanned` how far each pupil's hours have
// been tried. `full_hours` is the queue of a breadth-first search.
type Search { reached_by: List<Move?>, scanned: List<Size>, full_hours: List<Size> = [] }

// Returns a plan that delivers as much as any can. Each pupil's needs have to be in order of their
// deadlines, none of which is past the problem's last hour.
pub fn solve(problem: Problem) -> List<List<Booking>> {
  claim is_valid(problem, result)
  claim every rival: List<List<Booking>> {
    if is_valid(problem, rival) { delivered(rival) <= delivered(result) }
  }

  // If any plan finishes every download on time, this one does.
  claim every rival: List<List<Booking>> {
    if is_valid(problem, rival) and is_complete(problem, rival) { is_complete(problem, result) }
  } by {
    if is_valid(problem, rival) and is_complete(problem, rival) {
      bottleneck.the_most_is_complete(problem, result, rival)
    }
  }

  (plan, cut) = propose(problem)
  if not check_valid(problem, plan) { panic("the search made a plan that isn't valid") }
  if not check_best(problem, plan, cut) { panic("the search missed a better plan") }
  plan
}

fn propose(problem: Problem) -> (List<List<Booking>>, Bottleneck) {
  var flow = Flow(problem)
  for (pupil, need) in by_priority(problem) {
    flow.fill(pupil, need, problem.demands[pupil].needs[need].pieces)
  }

  plan = List.filled_by(problem.demands.size, pupil => flow.bookings_of(pupil))
  (plan, Bottleneck { jammed: flow.jammed, cutoffs: flow.cutoffs })
}

// Lists each (pupil, need), from the fewest chances to the most, and then by deadline. Filling a
// need moves the earlier ones but never shrinks them, so this order decides who goes short.
fn by_priority(problem: Problem) -> List<(Size, Size)> {
  var ranked = List<(Int, (Size, Size))>()
  for pupil, demand in problem.demands {
    var chances = 0, counted: Size = 0
    for index, need in demand.needs {
      chances += demand.limits[counted..need.due].count(limit => limit > 0)
      counted = need.due
      ranked.push((chances * (problem.room.size + 1) + need.due, (pupil, index)))
    }
  }

  ranked.sort_by_int(entry => entry.0)
  ranked.map(entry => entry.1)
}

fn Flow.new(problem: read Problem) -> Flow {
  for_each_need: Grid = problem.demands.map(demand => List.filled(demand.needs.size, Size(0)))
  Flow {
    problem,
    free: problem.room,
    booked: problem.demands.map(_ => List.filled(problem.room.size, Size(0))),
    shares: for_each_need,
    slack: for_each_need,
    jammed: List.filled(problem.room.size, false),
    cutoffs: List.filled(problem.demands.size, Size(0)),
  }
}

// Books up to `goal` pieces of a need. It takes the earliest free hours first, which leaves time
// to recover from a missed appointment, and only then moves other pieces aside.
fn Flow.fill(edit self, pupil: Size, need: Size, goal: Size) {
  for hour in 0..@problem.demands[pupil].needs[need].due {
    if @shares[pupil][need] == goal { return }
    @book(pupil, need, hour, goal - @shares[pupil][need])
  }

  while @shares[pupil][need] < goal and @find_path(pupil, need) is some(path) {
    var pieces = min(goal - @shares[pupil][need], @free[path[0].to])
    for move in path { pieces = min(pieces, @most_for(move)) }
    for move in path { @apply(move, pieces) }
  }
}

// Books as many of `wanted` as fit in the hour without moving anything.
fn Flow.book(edit self, pupil: Size, need: Size, hour: Size, wanted: Size) {
  pieces = min(wanted, min(@free[hour], @headroom(pupil, hour)))
  if pieces > 0 { @apply(Move { pupil, need, from: none, to: hour }, pieces) }
}

// How many more pieces the pupil's line can take in the hour.
fn Flow.headroom(self, pupil: Size, hour: Size) -> Size {
  @problem.demands[pupil].limits[hour] - @booked[pupil][hour]
}

// The most pieces that a move can carry, if its hour has room for them.
fn Flow.most_for(self, move: Move) -> Size {
  var most = @headroom(move.pupil, move.to)
  if move.from is some(from) { most = min(most, @booked[move.pupil][from]) }
  for passed in move.need..next_due(@problem.demands[move.pupil], move.to) {
    most = min(most, @slack[move.pupil][passed])
  }

  most
}

fn Flow.apply(edit self, move: Move, pieces: Size) {
  Move { pupil, need, from, to } = move
  @free[to] -= pieces
  @booked[pupil][to] += pieces
  if from is some(hour) {
    @free[hour] += pieces
    @booked[pupil][hour] -= pieces
  } else {
    @shares[pupil][need] += pieces
  }

  landing = next_due(@problem.demands[pupil], to)
  for passed in need..landing { @slack[pupil][passed] -= pieces }
  for passed in landing..need { @slack[pupil][passed] += pieces }
}

// The first need for which this hour is in time.
fn next_due(demand: Demand, hour: Size) -> Size {
  demand.needs.partition_point(need => need.due <= hour)
}

// ## Searching

// Finds a shortest chain of moves that makes room for more of a need. It begins with the move into
// the hour that has room, so that each move makes way for the next.
fn Flow.find_path(edit self, pupil: Size, need: Size) -> List<Move>? {
  if @reach(pupil, need) <= @cutoffs[pupil] { return none }
  var search = Search { reached_by: List.filled(@free.size, none), scanned: copy @cutoffs }
  if @find_room(edit search, pupil, need) is some(hour) { return search.path_to(hour) }

  for hour in search.full_hours { @jammed[hour] = true }
  @cutoffs = search.scanned
  none
}

fn Flow.find_room(self, edit search: Search, pupil: Size, need: Size) -> Size? {
  if @try_moves(edit search, pupil, need, none) is some(hour) { return hour }
  var next = 0
  while search.full_hours.get(next) is some(full) {
    next += 1
    for other, demand in @problem.demands {
      if @booked[other][full] == 0 { continue }
      if @try_moves(edit search, other, next_due(demand, full), full) is some(hour) { return hour }
    }
  }

  none
}

// Tries the hours that a pupil could move a piece to. Returns one that has room, or else queues
// them. Later hours come first, as a device that's offline only hears of a move when it next calls.
fn Flow.try_moves(self, edit search: Search, pupil: Size, need: Size, from: Size?) -> Size? {
  start = search.scanned[pupil]
  end = @reach(pupil, need)
  if end <= start { return none }
  search.scanned[pupil] = end

  middle = max(start, from else 0)
  for (first, stop) in [(middle, end), (start, middle)] {
    for to in first..stop {
      if search.reached_by[to] is not none or @jammed[to] or @headroom(pupil, to) == 0 { continue }
      search.reached_by[to] = Move { pupil, need, from, to }
      if @free[to] > 0 { return to }
      search.full_hours.push(to)
    }
  }

  none
}

// A piece of this need can go in any hour before the result. That may be past its own deadline, if
// it can trade places with an early piece of a later lesson.
fn Flow.reach(self, pupil: Size, need: Size) -> Size {
  var last = need
  while @slack[pupil][last] > 0 { last += 1 }  // The pupil's last need never has slack.
  @problem.demands[pupil].needs[last].due
}

fn Search.path_to(self, end: Size) -> List<Move> {
  var path = List<Move>(), next: Size? = end
  while next is some(hour) {
    move = @reached_by[hour] else panic("a move starts from an hour that was reached")
    path.push(move)
    next = move.from
  }

  path
}

// ## The result

// Hands a pupil's pieces to their lessons, the earliest pieces to the earliest deadline.
fn Flow.bookings_of(self, pupil: Size) -> List<Booking> {
  var bookings = List<Booking>(), unassigned = copy @booked[pupil], hour: Size = 0
  for need, share in @shares[pupil] {
    var left = share
    while left > 0 {
      while unassigned[hour] == 0 { hour += 1 }
      pieces = min(left, unassigned[hour])
      bookings.push(Booking { need, hour, pieces })
      unassigned[hour] -= pieces
      left -= pieces
    }
  }

  bookings
}
