// Evidence that no plan with the same shares moves fewer pieces: prices at which no pupil would
// gain by moving any. Like a bottleneck, it's much easier to check than a plan is to find.
import ./allocation {
  Booking, Demand, for_need, in_hour, is_valid, Problem, suits, take_from_hours,
}

// `hours` has the price of a place in each hour, which is 0 unless the hour is full. For each pupil
// and hour, `worths` has what it would cost them to put a piece from there anywhere else.
pub data Prices { hours: List<Size>, worths: List<List<Size>> }

// The pieces beyond those that were promised, for each pupil and hour.
pub spec fn moved(plan: [List<Booking>], promised: [List<Size>]) -> Int {
  range_list(0, plan.size)
    .sum(pupil => moved_for(plan.get(pupil) else [], promised.get(pupil) else []))
}

pub spec fn moved_for(bookings: [Booking], promised: [Size]) -> Int {
  range_list(0, promised.size).sum(hour => max(in_hour(bookings, hour) - at(promised, hour), 0))
}

pub spec fn has_same_shares(
  problem: Problem,
  plan: [List<Booking>],
  rival: [List<Booking>],
) -> Bool {
  plan.size == problem.demands.size and rival.size == plan.size and every pupil in 0..plan.size {
    are_same_shares(problem.demands[pupil], plan[pupil], rival[pupil])
  }
}

pub spec fn are_same_shares(demand: Demand, bookings: [Booking], rival: [Booking]) -> Bool {
  every need in 0..demand.needs.size { for_need(rival, need) == for_need(bookings, need) }
}

// Returns true only if no valid plan with the same shares moves fewer pieces than this one.
pub fn check_least_moved(
  problem: Problem,
  promised: [List<Size>],
  plan: [List<Booking>],
  prices: Prices,
) -> Bool {
  proved require is_valid(problem, plan)
  claim if result {
    every rival: List<List<Booking>> {
      if is_valid(problem, rival) and has_same_shares(problem, plan, rival) {
        moved(plan, promised) <= moved(rival, promised)
      }
    }
  }

  if promised.size != plan.size or prices.worths.size != plan.size { return false }
  var room_left = copy problem.room
  for pupil, bookings in plan {
    invariant every hour in 0..room_left.size {
      room_left[hour] == problem.room[hour] - plan[..pupil].sum(each => in_hour(each, hour))
    }

    invariant every done in 0..pupil {
      is_content(
        problem.demands[done],
        promised[done],
        plan[done],
        prices.hours,
        prices.worths[done],
      )
    }

    if not check_content(
      problem.demands[pupil],
      promised[pupil],
      bookings,
      prices.hours,
      prices.worths[pupil],
    ) {
      return false
    }

    if not take_from_hours(edit room_left, bookings) { return false }
  }

  if prices.hours.size != room_left.size { return false }
  for hour, price in prices.hours {
    if price > 0 and room_left[hour] > 0 { return false }
  }

  prove every rival: List<List<Booking>> {
    if is_valid(problem, rival) and has_same_shares(problem, plan, rival) {
      moved(plan, promised) <= moved(rival, promised)
    }
  } by {
    no_rival_moves_less(problem, promised, plan, rival, prices)
  }

  true
}

// ## A pupil who wouldn't gain by moving

spec fn at(amounts: [Size], hour: Int) -> Int { amounts.get(hour) else 0 }

// What a piece of this need is worth in the last hour that's in time for it.
spec fn worth_of(demand: Demand, worths: [Size], need: Int) -> Int {
  at(worths, min(demand.needs.get(need)?.due else 0, worths.size) - 1)
}

// An earlier place is worth no less than a later one, and no piece has a better one than it needs.
spec fn is_content(
  demand: Demand,
  promised: [Size],
  bookings: [Booking],
  prices: [Size],
  worths: [Size],
) -> Bool {
  opaque
  hours = demand.limits.size
  promised.size == hours
    and prices.size == hours
    and worths.size == hours
    and (every later in 0..hours {
      every hour in 0..later { worths[hour] >= worths[later] }
    })
    and (every booking in bookings {
      at(worths, booking.hour) == worth_of(demand, worths, booking.need)
    })
    and (every hour in 0..hours {
      is_best_amount(
        in_hour(bookings, hour),
        promised[hour],
        demand.limits[hour],
        worths[hour] - prices[hour],
      )
    })
}

// Each piece in an hour gains this much, less 1 if it wasn't promised. Neither one more nor one
// fewer would be better.
spec fn is_best_amount(booked: Int, promised: Int, limit: Int, gain: Int) -> Bool {
  (booked == limit or gain <= if booked >= promised { 1 } else { 0 })
    and (booked == 0 or gain >= if booked > promised { 1 } else { 0 })
}

fn check_content(
  demand: Demand,
  promised: [Size],
  bookings: [Booking],
  prices: [Size],
  worths: [Size],
) -> Bool {
  claim if result { is_content(demand, promised, bookings, prices, worths) }

  hours = demand.limits.size
  if promised.size != hours or prices.size != hours or worths.size != hours { return false }
  var left = copy demand.limits
  if not take_from_hours(edit left, bookings) { return false }
  for hour in 0..hours {
    invariant every later in 0..hour {
      every done in 0..later { worths[done] >= worths[later] }
    }

    (booked, gain) = (demand.limits[hour] - left[hour], worths[hour] - prices[hour])
    if hour > 0 and worths[hour] > worths[hour - 1] { return false }
    if left[hour] > 0 and gain > (if booked >= promised[hour] { 1 } else { 0 }) { return false }
    if booked > 0 and gain < (if booked > promised[hour] { 1 } else { 0 }) { return false }
  }

  bookings.all(
    booking => worths[booking.hour] == worths[min(demand.needs[booking.need].due, hours) - 1]
  )
}

// ## Why no rival moves less

// What a pupil's places come to, at so much for each hour.
spec fn total_at(amounts: [Size], bookings: [Booking]) -> Int {
  range_list(0, amounts.size).sum(hour => at(amounts, hour) * in_hour(bookings, hour))
}

// Each pupil's moves and payments together are no less in the rival. The payments can't be more, as
// every hour with a price is full.
proof fn no_rival_moves_less(
  problem: Problem,
  promised: [List<Size>],
  plan: [List<Booking>],
  rival: [List<Booking>],
  prices: Prices,
) {
  require is_valid(problem, plan), is_valid(problem, rival), has_same_shares(problem, plan, rival)
  require promised.size == plan.size,
    prices.worths.size == plan.size,
    prices.hours.size == problem.room.size
  require every pupil in 0..plan.size {
    is_content(
      problem.demands[pupil],
      promised[pupil],
      plan[pupil],
      prices.hours,
      prices.worths[pupil],
    )
  }

  require every hour in 0..problem.room.size {
    prices.hours[hour] == 0 or plan.sum(each => in_hour(each, hour)) == problem.room[hour]
  }

  claim moved(plan, promised) <= moved(rival, promised)

  prove every pupil in 0..plan.size {
    outlay(plan[pupil], promised[pupil], prices.hours)
      <= outlay(rival[pupil], promised[pupil], prices.hours)
  } by {
    no_pupil_gains(
      problem.demands[pupil],
      promised[pupil],
      plan[pupil],
      rival[pupil],
      prices.hours,
      prices.worths[pupil],
    )
  }

  add_outlays(promised, plan, rival, prices.hours, plan.size)
  total_by_hours(plan, prices.hours)
  total_by_hours(rival, prices.hours)
  sum_le(
    range_list(0, prices.hours.size),
    hour => paid_in(rival, prices.hours, hour),
    hour => paid_in(plan, prices.hours, hour),
  )
}

spec fn outlay(bookings: [Booking], promised: [Size], prices: [Size]) -> Int {
  moved_for(bookings, promised) + total_at(prices, bookings)
}

spec fn paid_in(plan: [List<Booking>], prices: [Size], hour: Int) -> Int {
  at(prices, hour) * plan.sum(each => in_hour(each, hour))
}

proof fn add_outlays(
  promised: [List<Size>],
  plan: [List<Booking>],
  rival: [List<Booking>],
  prices: [Size],
  count: Int,
) {
  require 0 <= count <= plan.size, rival.size == plan.size, promised.size == plan.size
  require every pupil in 0..plan.size {
    outlay(plan[pupil], promised[pupil], prices) <= outlay(rival[pupil], promised[pupil], prices)
  }

  decreases count
  claim moved(plan[..count], promised) + plan[..count].sum(each => total_at(prices, each))
    <= moved(rival[..count], promised) + rival[..count].sum(each => total_at(prices, each))

  if count > 0 { add_outlays(promised, plan, rival, prices, count - 1) }
}

proof fn total_by_hours(plan: [List<Booking>], prices: [Size]) {
  claim plan.sum(each => total_at(prices, each))
    == range_list(0, prices.size).sum(hour => paid_in(plan, prices, hour))

  sum_by_rows_or_columns(
    plan,
    range_list(0, prices.size),
    (each, hour) => at(prices, hour) * in_hour(each, hour),
    each => total_at(prices, each),
    hour => paid_in(plan, prices, hour),
  )
}

proof fn no_pupil_gains(
  demand: Demand,
  promised: [Size],
  bookings: [Booking],
  rival: [Booking],
  prices: [Size],
  worths: [Size],
) {
  require is_content(demand, promised, bookings, prices, worths)
  require suits(demand, bookings), suits(demand, rival), are_same_shares(demand, bookings, rival)
  claim outlay(bookings, promised, prices) <= outlay(rival, promised, prices)

  rival_is_worth_as_much(demand, bookings, rival, worths)
  prove every hour in 0..worths.size {
    loss_in(bookings, promised, prices, worths, hour)
      <= loss_in(rival, promised, prices, worths, hour)
  }

  sum_le(
    range_list(0, worths.size),
    hour => loss_in(bookings, promised, prices, worths, hour),
    hour => loss_in(rival, promised, prices, worths, hour),
  )
  add_losses(bookings, promised, prices, worths)
  add_losses(rival, promised, prices, worths)
}

proof fn add_losses(bookings: [Booking], promised: [Size], prices: [Size], worths: [Size]) {
  require promised.size == worths.size, prices.size == worths.size
  claim range_list(0, worths.size).sum(hour => loss_in(bookings, promised, prices, worths, hour))
    == outlay(bookings, promised, prices) - total_at(worths, bookings)
}

// The rival's places serve the same needs, and each is in time for its own.
proof fn rival_is_worth_as_much(
  demand: Demand,
  bookings: [Booking],
  rival: [Booking],
  worths: [Size],
) {
  require suits(demand, bookings), suits(demand, rival), are_same_shares(demand, bookings, rival)
  require worths.size == demand.limits.size
  require every later in 0..worths.size {
    every hour in 0..later { worths[hour] >= worths[later] }
  }

  require every booking in bookings {
    at(worths, booking.hour) == worth_of(demand, worths, booking.need)
  }

  claim total_at(worths, bookings) <= total_at(worths, rival)

  weigh_both_ways(demand, bookings, worths)
  weigh_both_ways(demand, rival, worths)
  sum_same(
    bookings,
    each => worth_of(demand, worths, each.need) * each.pieces,
    each => at(worths, each.hour) * each.pieces,
  )
  sum_same(
    range_list(0, demand.needs.size),
    need => worth_of(demand, worths, need) * for_need(bookings, need),
    need => worth_of(demand, worths, need) * for_need(rival, need),
  )
}

proof fn weigh_both_ways(demand: Demand, bookings: [Booking], worths: [Size]) {
  require every each in bookings { each.hour < worths.size and each.need < demand.needs.size }
  claim bookings.sum(each => at(worths, each.hour) * each.pieces) == total_at(worths, bookings)
  claim bookings.sum(each => worth_of(demand, worths, each.need) * each.pieces)
    == range_list(0, demand.needs.size)
      .sum(need => worth_of(demand, worths, need) * for_need(bookings, need))

  weigh_groups(bookings, worths.size, each => each.hour, hour => at(worths, hour))
  weigh_groups(
    bookings,
    demand.needs.size,
    each => each.need,
    need => worth_of(demand, worths, need),
  )
}

spec fn loss_in(
  bookings: [Booking],
  promised: [Size],
  prices: [Size],
  worths: [Size],
  hour: Int,
) -> Int {
  booked = in_hour(bookings, hour)
  max(booked - at(promised, hour), 0) + at(prices, hour) * booked - at(worths, hour) * booked
}

// Pieces can be weighed one booking at a time, or one group at a time.
proof fn weigh_groups(
  bookings: [Booking],
  count: Int,
  group_of: fn(Booking) -> Int,
  weight: fn(Int) -> Int,
) {
  require every each in bookings { 0 <= group_of(each) < count }
  decreases bookings.size
  claim bookings.sum(each => weight(group_of(each)) * each.pieces) == range_list(0, count).sum(
    group => weight(group)
      * bookings.sum(each => if group_of(each) == group { each.pieces } else { 0 })
  )

  last = bookings.last() else return
  rest = bookings[..bookings.size - 1]
  weigh_groups(rest, count, group_of, weight)
  sum_differs_at(
    range_list(0, count),
    group_of(last),
    group => weight(group)
      * bookings.sum(each => if group_of(each) == group { each.pieces } else { 0 }),
    group => weight(group)
      * rest.sum(each => if group_of(each) == group { each.pieces } else { 0 }),
  )
}
