// Evidence that no plan can do better: a minimum cut of the flow network. It's much easier to check
// than a plan is to find, so the search for plans needs no proof of its own.
import ./allocation { Booking, Demand, for_need, in_hour, is_valid, Problem, suits }

// Every piece of any plan goes through a jammed hour, or through its pupil's line in another hour
// before their cutoff, or is for a lesson that's due after that cutoff. Those three have limits,
// whichever hours and cutoffs are chosen, so the limits' total bounds every plan.
pub data Bottleneck { jammed: List<Bool>, cutoffs: List<Size> }

pub spec fn delivered(plan: [List<Booking>]) -> Int {
  plan.sum(bookings => bookings.sum(booking => booking.pieces))
}

// Returns true only if no valid plan delivers more than this one.
pub fn check_best(problem: Problem, plan: [List<Booking>], bottleneck: Bottleneck) -> Bool {
  claim if result {
    every rival: List<List<Booking>> {
      if is_valid(problem, rival) { delivered(rival) <= delivered(plan) }
    }
  }

  Bottleneck { jammed, cutoffs } = bottleneck
  if jammed.size != problem.room.size or cutoffs.size != problem.demands.size { return false }
  if problem.demands.any(demand => demand.limits.size != jammed.size) { return false }

  prove every rival: List<List<Booking>> {
    if is_valid(problem, rival) { delivered(rival) <= bound(problem, jammed, cutoffs) }
  } by {
    if is_valid(problem, rival) { plans_are_bounded(problem, rival, jammed, cutoffs) }
  }

  total = plan.sum(bookings => bookings.sum(booking => booking.pieces))
  total == add_up_bound(problem, jammed, cutoffs)
}

// ## The bound

spec fn bound(problem: Problem, jammed: [Bool], cutoffs: [Size]) -> Int {
  range_list(0, jammed.size).sum(hour => jammed_room(problem, jammed, hour))
    + range_list(0, cutoffs.size).sum(pupil => own_bound(problem, jammed, cutoffs, pupil))
}

spec fn is_jammed(jammed: [Bool], hour: Int) -> Bool { jammed.get(hour) == true }

spec fn jammed_room(problem: Problem, jammed: [Bool], hour: Int) -> Int {
  if is_jammed(jammed, hour) { problem.room.get(hour) else 0 } else { 0 }
}

// The most that a pupil can get outside the jammed hours.
spec fn own_bound(problem: Problem, jammed: [Bool], cutoffs: [Size], pupil: Int) -> Int {
  demand = problem.demands.get(pupil) else return 0
  cutoff = cutoffs.get(pupil) else return 0
  range_list(0, demand.limits.size).sum(hour => early_limit(demand, jammed, cutoff, hour))
    + range_list(0, demand.needs.size).sum(need => late_pieces(demand, cutoff, need))
}

spec fn is_early(jammed: [Bool], cutoff: Int, hour: Int) -> Bool {
  hour < cutoff and not is_jammed(jammed, hour)
}

spec fn early_limit(demand: Demand, jammed: [Bool], cutoff: Int, hour: Int) -> Int {
  if is_early(jammed, cutoff, hour) { demand.limits.get(hour) else 0 } else { 0 }
}

spec fn is_late(demand: Demand, cutoff: Int, need: Int) -> Bool {
  demand.needs.get(need) is some(found) and found.due > cutoff
}

spec fn late_pieces(demand: Demand, cutoff: Int, need: Int) -> Int {
  if is_late(demand, cutoff, need) { demand.needs[need].pieces } else { 0 }
}

fn add_up_bound(problem: Problem, jammed: [Bool], cutoffs: [Size]) -> Int {
  require jammed.size == problem.room.size, cutoffs.size == problem.demands.size
  claim result == bound(problem, jammed, cutoffs)

  var school = 0, pupils = 0
  for at in 0..jammed.size {
    if jammed[at] { school += problem.room[at] }
  }

  for at in 0..cutoffs.size {
    invariant pupils == range_list(0, at).sum(pupil => own_bound(problem, jammed, cutoffs, pupil))

    pupils += add_up_own_bound(problem, jammed, cutoffs, at)
  }

  school + pupils
}

fn add_up_own_bound(problem: Problem, jammed: [Bool], cutoffs: [Size], pupil: Size) -> Int {
  require pupil < problem.demands.size, pupil < cutoffs.size
  claim result == own_bound(problem, jammed, cutoffs, pupil)

  (demand, cutoff) = (problem.demands[pupil], cutoffs[pupil])
  var early = 0, late = 0
  for at, limit in demand.limits {
    if at < cutoff and not jammed[at] { early += limit }
  }

  for each in demand.needs {
    if each.due > cutoff { late += each.pieces }
  }

  early + late
}

// ## Why it bounds every plan

spec fn in_jam(bookings: [Booking], jammed: [Bool]) -> Int {
  bookings.sum(booking => if is_jammed(jammed, booking.hour) { booking.pieces } else { 0 })
}

proof fn plans_are_bounded(
  problem: Problem,
  plan: [List<Booking>],
  jammed: [Bool],
  cutoffs: [Size],
) {
  require is_valid(problem, plan), jammed.size == problem.room.size, cutoffs.size == plan.size
  claim delivered(plan) <= bound(problem, jammed, cutoffs)

  first_hours_are_bounded(problem, plan, jammed, jammed.size)
  first_pupils_are_bounded(problem, plan, jammed, cutoffs, plan.size)
}

proof fn first_hours_are_bounded(
  problem: Problem,
  plan: [List<Booking>],
  jammed: [Bool],
  count: Int,
) {
  require is_valid(problem, plan), 0 <= count <= problem.room.size
  decreases count
  claim plan.sum(bookings => in_jam_before(bookings, jammed, count))
    <= range_list(0, count).sum(hour => jammed_room(problem, jammed, hour))

  if count == 0 { return }
  last = count - 1
  first_hours_are_bounded(problem, plan, jammed, last)
  add_jammed_hour(plan, jammed, last)
}

proof fn add_jammed_hour(plan: [List<Booking>], jammed: [Bool], hour: Int) {
  decreases plan.size
  claim plan.sum(bookings => in_jam_before(bookings, jammed, hour + 1))
    == plan.sum(bookings => in_jam_before(bookings, jammed, hour))
      + if is_jammed(jammed, hour) { plan.sum(bookings => in_hour(bookings, hour)) } else { 0 }

  final = plan.last() else return
  add_jammed_hour(plan[..plan.size - 1], jammed, hour)
  prove in_jam_before(final, jammed, hour + 1)
    == in_jam_before(final, jammed, hour)
      + if is_jammed(jammed, hour) { in_hour(final, hour) } else { 0 }
}

spec fn in_jam_before(bookings: [Booking], jammed: [Bool], end: Int) -> Int {
  bookings.sum(booking => if booking.hour < end and is_jammed(jammed, booking.hour) {
    booking.pieces
  } else {
    0
  })
}

proof fn first_pupils_are_bounded(
  problem: Problem,
  plan: [List<Booking>],
  jammed: [Bool],
  cutoffs: [Size],
  count: Int,
) {
  require is_valid(problem, plan), cutoffs.size == plan.size, 0 <= count <= plan.size
  decreases count
  claim delivered(plan[..count])
    <= plan[..count].sum(bookings => in_jam(bookings, jammed))
      + range_list(0, count).sum(pupil => own_bound(problem, jammed, cutoffs, pupil))

  if count == 0 { return }
  first_pupils_are_bounded(problem, plan, jammed, cutoffs, count - 1)
  pupil_is_bounded(problem, plan[count - 1], jammed, cutoffs, count - 1)
}

proof fn pupil_is_bounded(
  problem: Problem,
  bookings: [Booking],
  jammed: [Bool],
  cutoffs: [Size],
  pupil: Int,
) {
  require 0 <= pupil < problem.demands.size, pupil < cutoffs.size
  require suits(problem.demands[pupil], bookings)
  claim bookings.sum(booking => booking.pieces)
    <= in_jam(bookings, jammed) + own_bound(problem, jammed, cutoffs, pupil)

  (demand, cutoff) = (problem.demands[pupil], cutoffs[pupil])
  groups_are_bounded(
    bookings,
    demand.limits.size,
    booking => booking.hour,
    hour => is_early(jammed, cutoff, hour),
    hour => early_limit(demand, jammed, cutoff, hour),
  )
  groups_are_bounded(
    bookings,
    demand.needs.size,
    booking => booking.need,
    need => is_late(demand, cutoff, need),
    need => late_pieces(demand, cutoff, need),
  )
}

// If each chosen group of bookings is within its limit, then together they're within the limits.
proof fn groups_are_bounded(
  bookings: [Booking],
  count: Int,
  group_of: fn(Booking) -> Int,
  is_chosen: fn(Int) -> Bool,
  limit: fn(Int) -> Int,
) {
  require count >= 0
  require every group in 0..count {
    limit(group)
      >= if is_chosen(group) {
        bookings.sum(booking => if group_of(booking) == group { booking.pieces } else { 0 })
      } else {
        0
      }
  }

  decreases count
  claim bookings.sum(booking => if 0 <= group_of(booking) < count and is_chosen(group_of(booking)) {
    booking.pieces
  } else {
    0
  }) <= range_list(0, count).sum(limit)

  if count > 0 {
    groups_are_bounded(bookings, count - 1, group_of, is_chosen, limit)
  }
}

// ## Delivering the most means finishing, if that's possible

// Every pupil is booked all of every lesson.
pub spec fn is_complete(problem: Problem, plan: [List<Booking>]) -> Bool {
  plan.size == problem.demands.size
    and (every pupil in 0..plan.size { has_all(problem.demands[pupil], plan[pupil]) })
}

pub spec fn has_all(demand: Demand, bookings: [Booking]) -> Bool {
  every need in 0..demand.needs.size { for_need(bookings, need) == demand.needs[need].pieces }
}

pub proof fn the_most_is_complete(problem: Problem, plan: [List<Booking>], rival: [List<Booking>]) {
  require is_valid(problem, plan), is_valid(problem, rival), is_complete(problem, rival)
  claim if delivered(rival) <= delivered(plan) { is_complete(problem, plan) }

  compare_pupils(problem, plan, rival, plan.size)
}

proof fn compare_pupils(
  problem: Problem,
  plan: [List<Booking>],
  rival: [List<Booking>],
  count: Int,
) {
  require is_valid(problem, plan), is_valid(problem, rival), is_complete(problem, rival)
  require 0 <= count <= plan.size
  decreases count
  claim delivered(plan[..count]) <= delivered(rival[..count])
  claim if delivered(plan[..count]) == delivered(rival[..count]) {
    every pupil in 0..count { has_all(problem.demands[pupil], plan[pupil]) }
  }

  if count == 0 { return }
  compare_pupils(problem, plan, rival, count - 1)
  demand = problem.demands[count - 1]
  compare_needs(demand, plan[count - 1], rival[count - 1], demand.needs.size)
}

spec fn for_needs_before(bookings: [Booking], end: Int) -> Int {
  bookings.sum(booking => if booking.need < end { booking.pieces } else { 0 })
}

proof fn compare_needs(demand: Demand, bookings: [Booking], whole: [Booking], count: Int) {
  require suits(demand, bookings), has_all(demand, whole), 0 <= count <= demand.needs.size
  decreases count
  claim for_needs_before(bookings, count) <= for_needs_before(whole, count)
  claim if for_needs_before(bookings, count) == for_needs_before(whole, count) {
    every need in 0..count { for_need(bookings, need) == demand.needs[need].pieces }
  }

  if count == 0 { return }
  compare_needs(demand, bookings, whole, count - 1)

  // Both sides grow by their pieces of the last need.
  add_need(bookings, count - 1)

  // The whole plan has at least as many of those.
  add_need(whole, count - 1)
}

proof fn add_need(bookings: [Booking], need: Int) {
  claim for_needs_before(bookings, need + 1)
    == for_needs_before(bookings, need) + for_need(bookings, need)
}
