// The order of a pupil's pieces: which lesson gets each of the places that they've been booked.
import ../allocation { Booking, Demand }
import ./flow { Flow }

// For each need, `left` has the pieces that have no place yet, and `slack` has how many of the
// places before its deadline can still go to later needs.
data Handout {
  demand: read Demand,
  left: List<Size>,
  slack: List<Size>,
  bookings: List<Booking> = [],
}

// Hands each place, from the earliest on, to the first need that leaves the rest in time. Those
// that aren't hopeless come first.
pub fn bookings_of(flow: Flow, pupil: Size) -> List<Booking> {
  demand = flow.problem.demands[pupil]
  var handout = Handout { demand, left: copy flow.shares[pupil], slack: copy flow.slack[pupil] }
  var hopeful = Deque<Size>(), hopeless = Deque<Size>()
  for need, is_hopeless in flow.problem.hopeless_needs(demand) {
    if handout.left[need] == 0 { continue }
    if is_hopeless { hopeless.push_back(need) } else { hopeful.push_back(need) }
  }

  for hour, places in flow.booked[pupil] {
    if places == 0 { continue }
    left_over = handout.serve(edit hopeful, hour, places)
    _ = handout.serve(edit hopeless, hour, left_over)
  }

  handout.bookings
}

// Gives places in an hour to the needs at the front of a queue. Returns how many are left over.
fn Handout.serve(edit self, edit queue: Deque<Size>, hour: Size, offered: Size) -> Size {
  var places = offered
  while places > 0 and not queue.is_empty() {
    need = queue[0]

    // A piece that goes ahead of earlier needs uses up their slack.
    edit overtaken = @slack[@demand.next_due(hour)..need]
    pieces = min(min(places, @left[need]), overtaken.min() else places)
    if pieces == 0 { break }
    for edit each in overtaken { each -= pieces }

    @bookings.push(Booking { need, hour, pieces })
    places -= pieces
    @left[need] -= pieces
    if @left[need] == 0 { _ = queue.pop_front() }
  }

  places
}
