// Finds the best plan for a problem. The code in search/ isn't proved, so it only proposes a plan,
// with evidence for it, and proved checks decide whether to accept that.
import ./allocation { Booking, check_valid, Grid, is_valid, Problem }
import ./bottleneck { Bottleneck, check_best, delivered, is_complete }
import ./prices { check_least_moved, has_same_shares, moved, Prices }
import ./search/chains { any_cost, Search }
import ./search/evidence { bottleneck_of, prices_of }
import ./search/flow { Flow }
import ./search/ordering
import ./search/ranking

// Returns a plan that delivers as much as any can, and moves as little as its shares allow. Each
// pupil's needs have to be in order of their deadlines. `promised` is what the last plan left each
// pupil in each hour. It only affects when pieces are booked, and never how many.
pub fn solve(problem: Problem, promised: Grid) -> List<List<Booking>> {
  claim is_valid(problem, result)
  claim every bookings in result {
    every booking in bookings { booking.pieces > 0 }
  }

  claim every rival: List<List<Booking>> {
    if is_valid(problem, rival) { delivered(rival) <= delivered(result) }
  }

  // If any plan finishes every download on time, this one does.
  claim every rival: List<List<Booking>> {
    if is_valid(problem, rival) and is_complete(problem, rival) { is_complete(problem, result) }
  } by {
    if is_valid(problem, rival) and is_complete(problem, rival) {
      bottleneck.the_most_is_complete(problem, result, rival)
    }
  }

  claim every rival: List<List<Booking>> {
    if is_valid(problem, rival) and has_same_shares(problem, result, rival) {
      moved(result, promised) <= moved(rival, promised)
    }
  }

  (plan, cut, best_prices) = propose(problem, promised)
  if not check_valid(problem, plan) { panic("the search made a plan that isn't valid") }
  if plan.any(bookings => bookings.any(booking => booking.pieces == 0)) {
    panic("the search made an empty booking")
  }

  if not check_best(problem, plan, cut) { panic("the search missed a better plan") }
  if not check_least_moved(problem, promised, plan, best_prices) {
    panic("the search moved too many pieces")
  }

  plan
}

// A first flow decides each need's share, and a second decides when those pieces are booked.
fn propose(problem: Problem, promised: Grid) -> (List<List<Booking>>, Bottleneck, Prices) {
  // With no promises, every chain costs 1.
  (order, no_promises) = (ranking.by_priority(problem), problem.empty_grid())
  var fresh = Search(Flow(problem, no_promises))
  for (pupil, need) in order {
    fresh.fill(pupil, need, problem.demands[pupil].needs[need].pieces, max_cost: 1)
  }

  goals = order.map(((pupil, need)) => (pupil, need, fresh.flow.shares[pupil][need]))
  cheapest = book_cheaply(problem, promised, goals)
  plan = List.filled_by(problem.demands.size, pupil => ordering.bookings_of(cheapest.flow, pupil))
  (plan, bottleneck_of(fresh), prices_of(cheapest))
}

// Books each (pupil, need, pieces). It keeps as many promises as it can, and then pays what the
// rest cost.
fn book_cheaply(problem: read Problem, promised: read Grid, goals: [(Size, Size, Size)]) -> Search {
  var kept = Flow(problem, promised)
  for (pupil, need, goal) in goals { kept.keep(pupil, need, goal) }

  // A chain that costs nothing has to begin with a promise that hasn't been kept.
  is_owed = List.filled_by(problem.demands.size, pupil => kept.booked[pupil] != promised[pupil])
  var search = Search(kept)
  for (pupil, need, goal) in goals {
    if is_owed[pupil] { search.follow_chains(pupil, need, goal, max_cost: 0) }
  }

  for (pupil, need, goal) in goals { search.fill(pupil, need, goal, max_cost: any_cost(problem)) }

  search
}
