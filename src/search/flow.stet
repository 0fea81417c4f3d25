// The pieces that are booked so far, and the moves that change them. Pieces flow from each need,
// through its pupil's hours, to the school's room in those hours.
//
// The network is never built. A pupil's pieces aren't tied to lessons here, since it's enough that
// each deadline has as many pieces booked before it as are due by then.
import ../allocation { Grid, Need, Problem }
import ./movers { Movers }

// `shares` is how much of each need is booked. `slack` is, for each need, how many pieces are
// booked before its deadline for later lessons, and so could be moved past it.
pub type Flow {
  pub readonly problem: read Problem,
  promised: read Grid,
  pub readonly free: List<Size>,
  pub readonly booked: Grid,
  pub readonly shares: Grid,
  pub readonly slack: Grid,
  pub readonly movers: Movers,
  // For each pupil, the first hour in which `keep` may still find a place, and the same for
  // `fill_free_hours`.
  keep_from: List<Size>,
  fill_from: List<Size>,
}

// A pupil puts pieces of `need` in the hour `to`. They come out of the hour `from`, or are new.
pub data Move { pupil: Size, need: Size, from: Size?, to: Size }

pub fn Flow.new(problem: read Problem, promised: read Grid) -> Flow {
  for_each_need: Grid = problem.demands.map(demand => List.filled(demand.needs.size, Size(0)))
  var movers = Movers(problem.demands.size, problem.room.size)
  for pupil, demand in problem.demands {
    for hour, limit in demand.limits {
      movers.set_booked(pupil, hour, 0, promised[pupil][hour], limit)
    }

    for need in demand.needs { movers.set_barred(pupil, need.due, true) }
  }

  Flow {
    problem,
    promised,
    free: problem.room,
    booked: problem.empty_grid(),
    shares: for_each_need,
    slack: for_each_need,
    keep_from: List.filled(problem.demands.size, Size(0)),
    fill_from: List.filled(problem.demands.size, Size(0)),
    movers,
  }
}

// ## Booking

// Books up to `goal` pieces of a need in the hours that were promised, as far as they still fit.
// A hopeless need may find its own taken by the pupil's later lessons, and has to trade with them.
pub fn Flow.keep(edit self, pupil: Size, need: Size, goal: Size) {
  for hour in @keep_from[pupil]..@reach(pupil, need) {
    if @shares[pupil][need] == goal { return }
    if hour < @problem.demands[pupil].needs[need].due { @keep_from[pupil] = hour }
    unused = @promised[pupil][hour] - @booked[pupil][hour]
    if unused > 0 {
      @book(pupil, need, hour, min(unused, goal - @shares[pupil][need]))
    }
  }
}

// Books up to `goal` pieces of a need without moving any. It takes the earliest free hours, which
// leaves time to recover from a missed appointment.
pub fn Flow.fill_free_hours(edit self, pupil: Size, need: Size, goal: Size) {
  for hour in @fill_from[pupil]..@problem.hours_for(@problem.demands[pupil].needs[need]) {
    if @shares[pupil][need] == goal { return }
    @fill_from[pupil] = hour
    @book(pupil, need, hour, goal - @shares[pupil][need])
  }
}

// Books as many of `wanted` as fit in the hour without moving anything.
fn Flow.book(edit self, pupil: Size, need: Size, hour: Size, wanted: Size) {
  pieces = min(wanted, min(@free[hour], @headroom(pupil, hour)))
  if pieces == 0 { return }
  move = Move { pupil, need, from: none, to: hour }
  @apply(move, min(pieces, @most_for(move)))
}

pub fn Flow.apply(edit self, move: Move, pieces: Size) {
  Move { pupil, need, from, to } = move
  @add_booked(pupil, to, pieces)
  if from is some(hour) {
    @add_booked(pupil, hour, -pieces)
  } else {
    @shares[pupil][need] += pieces
  }

  demand = @problem.demands[pupil]
  landing = demand.next_due(to)
  edit slack = @slack[pupil]
  for passed in need..landing {
    slack[passed] -= pieces
    if slack[passed] == 0 { @movers.set_barred(pupil, demand.needs[passed].due, true) }
  }

  // A deadline that this need shares gains no slack for the lessons after it.
  for passed in landing..need {
    if slack[passed] == 0 and demand.needs[passed].due < demand.needs[need].due {
      @movers.set_barred(pupil, demand.needs[passed].due, false)
    }

    slack[passed] += pieces
  }
}

fn Flow.add_booked(edit self, pupil: Size, hour: Size, pieces: Int) {
  @free[hour] -= pieces
  @booked[pupil][hour] += pieces
  limit = @problem.demands[pupil].limits[hour]
  @movers.set_booked(pupil, hour, @booked[pupil][hour], @promised[pupil][hour], limit)
}

// ## Where a piece can go, and at what cost

// How many more pieces the pupil's line can take in the hour.
pub fn Flow.headroom(self, pupil: Size, hour: Size) -> Size {
  @problem.demands[pupil].limits[hour] - @booked[pupil][hour]
}

// What one more of the pupil's pieces in the hour would cost: 1 if it's beyond those promised.
pub fn Flow.cost_in(self, pupil: Size, hour: Size) -> Size {
  if @booked[pupil][hour] >= @promised[pupil][hour] { 1 } else { 0 }
}

// The most pieces that a move can carry at the same cost each, if its hour has room for them.
pub fn Flow.most_for(self, move: Move) -> Size {
  var most = @headroom(move.pupil, move.to)
  unused = @promised[move.pupil][move.to] - @booked[move.pupil][move.to]
  if unused > 0 { most = min(most, unused) }
  if move.from is some(from) {
    unpromised = @booked[move.pupil][from] - @promised[move.pupil][from]
    most = min(most, if unpromised > 0 { unpromised } else { @booked[move.pupil][from] })
  }

  for passed in move.need..@problem.demands[move.pupil].next_due(move.to) {
    most = min(most, @slack[move.pupil][passed])
  }

  most
}

// A piece of this need can go in any hour before the result.
pub fn Flow.reach(self, pupil: Size, need: Size) -> Size {
  @problem.hours_for(@last_to_trade_with(pupil, need))
}

// A piece can go past its own deadline by trading places with an early piece of a later lesson.
pub fn Flow.last_to_trade_with(self, pupil: Size, need: Size) -> Need {
  var last = need
  while @slack[pupil][last] > 0 { last += 1 }  // The pupil's last need never has slack.
  @problem.demands[pupil].needs[last]
}
