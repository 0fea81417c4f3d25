// The allocation problem, and what makes a plan for it valid. Pupils, their needs and the hours
// are all numbered from 0, and every amount is in pieces.

// What's left to download of one lesson. Only the hours before `due` are in time. It may be past
// the problem's last hour, and still decides which of two needs is the more urgent.
pub data Need { pieces: Size, due: Size }

// One pupil's part. `limits` has the most that they can take in each hour, which is 0 in an outage.
pub data Demand { limits: List<Size>, needs: List<Need> }

// The first need for which this hour is in time, if they're in order of their deadlines.
pub fn Demand.next_due(self, hour: Size) -> Size {
  @needs.partition_point(need => need.due <= hour)
}

// `room` has the most that the school can send in each hour.
pub data Problem { room: List<Size>, demands: List<Demand> }

// How many of the problem's hours are in time for a need.
pub fn Problem.hours_for(self, need: Need) -> Size { min(need.due, @room.size) }

// A plan is a list of these for each pupil.
pub data Booking { need: Size, hour: Size, pieces: Size }

// A number of pieces for each pupil and hour, or for each pupil and need.
pub type Grid = List<List<Size>>

pub fn Problem.empty_grid(self) -> Grid { @demands.map(_ => List.filled(@room.size, Size(0))) }

// ## Hopeless needs

// The need couldn't be met even with the school to itself.
pub spec fn is_hopeless_need(problem: Problem, demand: Demand, need: Need) -> Bool {
  most_alone(problem, demand, min(need.due, problem.room.size)) < need.pieces
}

pub spec fn most_alone(problem: Problem, demand: Demand, hours: Int) -> Int {
  range_list(0, hours)
    .sum(hour => min(demand.limits.get(hour) else 0, problem.room.get(hour) else 0))
}

// Whether each of a pupil's needs is hopeless.
pub fn Problem.hopeless_needs(self, demand: Demand) -> List<Bool> {
  claim result.size == demand.needs.size
  claim every at, need in demand.needs { result[at] == is_hopeless_need(self, demand, need) }

  var most_before: List<Int> = [0]
  for hour, room in @room {
    invariant every end, most in most_before { most == most_alone(self, demand, end) }

    most_before.push(most_before[hour] + min(demand.limits[hour], room))
  }

  demand.needs.map(need => most_before[@hours_for(need)] < need.pieces)
}

// ## What a valid plan is

pub spec fn in_hour(bookings: [Booking], hour: Int) -> Int {
  bookings.sum(booking => if booking.hour == hour { booking.pieces } else { 0 })
}

pub spec fn for_need(bookings: [Booking], need: Int) -> Int {
  bookings.sum(booking => if booking.need == need { booking.pieces } else { 0 })
}

// Every booking is in time, and the pupil gets no more than they can take or than they need.
pub spec fn suits(demand: Demand, bookings: [Booking]) -> Bool {
  (every booking in bookings {
    booking.need < demand.needs.size
      and booking.hour < demand.limits.size
      and booking.hour < demand.needs[booking.need].due
  })
    and (every hour in 0..demand.limits.size { in_hour(bookings, hour) <= demand.limits[hour] })
    and (every need in 0..demand.needs.size {
      for_need(bookings, need) <= demand.needs[need].pieces
    })
}

// The plan suits every pupil, and no hour is overbooked.
pub spec fn is_valid(problem: Problem, plan: [List<Booking>]) -> Bool {
  plan.size == problem.demands.size
    and (every pupil in 0..plan.size {
      problem.demands[pupil].limits.size == problem.room.size
        and suits(problem.demands[pupil], plan[pupil])
    })
    and (every hour in 0..problem.room.size {
      plan.sum(bookings => in_hour(bookings, hour)) <= problem.room[hour]
    })
}

// ## Checking a plan

pub fn check_valid(problem: Problem, plan: [List<Booking>]) -> Bool {
  claim if result { is_valid(problem, plan) }

  if plan.size != problem.demands.size { return false }
  var room_left = copy problem.room
  for pupil, bookings in plan {
    invariant every hour in 0..room_left.size {
      room_left[hour] == problem.room[hour] - plan[..pupil].sum(each => in_hour(each, hour))
    }

    demand = problem.demands[pupil]
    if demand.limits.size != problem.room.size or not check_suits(demand, bookings) { return false }
    if not take_from_hours(edit room_left, bookings) { return false }
  }

  true
}

fn check_suits(demand: Demand, bookings: [Booking]) -> Bool {
  claim if result { suits(demand, bookings) }

  var limits_left = copy demand.limits
  var needs_left: List<Size> = demand.needs.map(need => need.pieces)
  take_from_hours(edit limits_left, bookings)
    and take_from_needs(edit needs_left, bookings)
    and bookings.all(booking => booking.hour < demand.needs[booking.need].due)
}

// Subtracts each booking from its hour. Returns false if one doesn't fit.
pub fn take_from_hours(edit left: List<Size>, bookings: [Booking]) -> Bool {
  claim left.size == old left.size
  claim if result {
    (every booking in bookings { booking.hour < left.size })
      and (every hour in 0..left.size { left[hour] == (old left)[hour] - in_hour(bookings, hour) })
  }

  for booking in bookings {
    if booking.hour >= left.size or booking.pieces > left[booking.hour] { return false }
    left[booking.hour] -= booking.pieces
  }

  true
}

// Subtracts each booking from its need. Returns false if one doesn't fit.
fn take_from_needs(edit left: List<Size>, bookings: [Booking]) -> Bool {
  claim left.size == old left.size
  claim if result {
    (every booking in bookings { booking.need < left.size })
      and (every need in 0..left.size { left[need] == (old left)[need] - for_need(bookings, need) })
  }

  for booking in bookings {
    if booking.need >= left.size or booking.pieces > left[booking.need] { return false }
    left[booking.need] -= booking.pieces
  }

  true
}
