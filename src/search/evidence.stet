// Reads the two kinds of evidence off a finished search, for the proved checks to judge.
import ../bottleneck { Bottleneck }
import ../prices { Prices }
import ./chains { Search }

// A minimum cut, once every need has been filled as far as it can be. With no promises, moves cost
// nothing, so an hour has a price only if no chain can free it.
pub fn bottleneck_of(search: Search) -> Bottleneck {
  Bottleneck {
    jammed: List.filled_by(search.flow.free.size, hour => search.price(hour) > 0),
    cutoffs: List.filled_by(search.flow.booked.size, pupil => cutoff_of(search, pupil)),
  }
}

// The furthest that any of a pupil's missing or jammed pieces could go. Before that, every hour is
// either jammed or has all that the pupil can take.
fn cutoff_of(search: Search, pupil: Size) -> Size {
  flow = search.flow
  demand = flow.problem.demands[pupil]
  var cutoff: Size = 0
  for index, need in demand.needs {
    if flow.shares[pupil][index] < need.pieces and need.due > cutoff {
      cutoff = flow.last_to_trade_with(pupil, index).due
    }
  }

  for hour, pieces in flow.booked[pupil] {
    if pieces > 0 and search.price(hour) > 0 and hour >= cutoff {
      cutoff = flow.last_to_trade_with(pupil, demand.next_due(hour)).due
    }
  }

  cutoff
}

// The prices at which no pupil would gain by moving, once every need has its share.
pub fn prices_of(search: Search) -> Prices {
  hours = List.filled_by(search.flow.free.size, hour => search.price(hour))
  most = 1 + (hours.max() else 0)
  Prices {
    hours,
    worths: List.filled_by(search.flow.booked.size, pupil => worths_of(search, pupil, most)),
  }
}

// For each hour, the least that the pupil would pay for another place that a piece from there could
// reach, or `most` if there's none.
fn worths_of(search: Search, pupil: Size, most: Size) -> List<Size> {
  flow = search.flow
  var worths = List<Size>(), least = most
  for index, need in flow.problem.demands[pupil].needs {
    if flow.slack[pupil][index] > 0 { continue }
    for hour in worths.size..flow.problem.hours_for(need) {
      if flow.headroom(pupil, hour) > 0 {
        least = min(least, flow.cost_in(pupil, hour) + search.price(hour))
      }
    }

    worths.grow_to(flow.problem.hours_for(need), least)
  }

  worths.grow_to(flow.free.size, 0)
  worths
}
