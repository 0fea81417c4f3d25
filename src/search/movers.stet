// An index of who could move a piece from one hour to another, and at what cost. It has one bit for
// each pupil, so that a search can try 64 pupils at once.

// How a batch of 64 pupils stand in one hour.
data Standing {
  booked: u64 = 0,      // They have a piece in it.
  unpromised: u64 = 0,  // They have more there than they were promised.
  open: u64 = 0,        // Their line could take another.
  owed: u64 = 0,        // It could, and they have fewer than they were promised.
  barred: u64 = 0,      // A deadline keeps all their earlier pieces from going this late.
}

// For each batch, its standing in each hour.
pub type Movers { batches: List<List<Standing>> }

pub fn Movers.new(pupils: Size, hours: Size) -> Movers {
  Movers { batches: List.filled_by(pupils.ceil_div(64), _ => List.filled(hours, Standing {})) }
}

pub fn Movers.set_booked(
  edit self,
  pupil: Size,
  hour: Size,
  booked: Size,
  promised: Size,
  limit: Size,
) {
  edit standing = @batches[pupil / 64][hour]
  set_bit(edit standing.booked, pupil, booked > 0)
  set_bit(edit standing.unpromised, pupil, booked > promised)
  set_bit(edit standing.open, pupil, booked < limit)
  set_bit(edit standing.owed, pupil, booked < min(limit, promised))
}

// A deadline that's past the last hour bars nothing.
pub fn Movers.set_barred(edit self, pupil: Size, due: Size, is_barred: Bool) {
  edit standing = @batches[pupil / 64].get(due) else return
  set_bit(edit standing.barred, pupil, is_barred)
}

fn set_bit(edit pupils: u64, pupil: Size, is_set: Bool) {
  bit = u64(1) << (pupil % 64)
  pupils = if is_set { pupils | bit } else { pupils & ~bit }
}

// Finds the first pupil who can leave `from` for one of the `targets`, at no more than the cost
// that's given with it. Their first such hour after `from` is chosen, or else their earliest. The
// targets have to be in order, and nobody before `start` may be able to move.
pub fn Movers.first(self, start: Size, from: Size, targets: [(Size, Int)]) -> (Size, Size)? {
  later = targets.partition_point(target => target.0 < from)
  for batch in start / 64..@batches.size {
    hours = @batches[batch][..]
    if hours[from].booked == 0 { continue }
    var first: Size = 64, chosen: Size = 0
    for side in [targets[later..], targets[..later]] {
      var in_time = hours[from].booked, reached = from
      for (to, cost) in side {
        while reached < to and in_time != 0 {
          reached += 1
          in_time &= ~hours[reached].barred
        }

        if in_time == 0 { break }
        pupil = (in_time & able(hours[from], hours[to], cost)).trailing_zeros()
        if pupil < first {
          first = pupil
          chosen = to
        }
      }
    }

    if first < 64 { return (batch * 64 + first, chosen) }
  }

  none
}

// For each hour, the least that it costs anyone to move a piece there from `from`.
pub fn Movers.costs(self, from: Size, count: Size) -> List<Int?> {
  var pupils = List.filled(count, [u64(0); 3])
  for hours in @batches {
    var in_time = hours[from].booked
    for to, standing in hours {
      if to > from { in_time &= ~standing.barred }
      if in_time == 0 { break }
      for cost in -1..=1 {
        pupils[to][cost + 1] |= in_time & able(hours[from], standing, cost)
      }
    }
  }

  pupils.map(by_cost => by_cost.find_where(found => found != 0).map(at => at - 1))
}

// Those whose move would cost no more than `cost`, which is -1, 0 or 1, were it not for deadlines.
fn able(from: Standing, to: Standing, cost: Int) -> u64 {
  match cost {
    -1 => from.unpromised & to.owed
    0 => (from.unpromised & to.open) | (from.booked & to.owed)
    else => from.booked & to.open
  }
}
