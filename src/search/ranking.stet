// Who goes short. Needs are filled in the order of their ranks, and filling one may move those
// before it but never shrinks them.
import ../allocation { Problem }

// Ranks are compared field by field, and the least comes first. `chances` counts the hours before
// `due` in which both the pupil and the school can work.
data Rank { is_hopeless: Bool, due: Size, chances: Size }

// A number that sorts as the rank does, with a digit for each field. A school may have 400,000
// needs, and numbers sort several times faster than records.
fn Rank.sort_key(self, last_due: Size) -> Int {
  require @chances <= @due <= last_due

  base = last_due + 1
  hopeless = if @is_hopeless { 1 } else { 0 }
  (hopeless * base + @due) * base + @chances
}

// Lists each (pupil, need) by rank. Those of equal rank stay in the problem's order.
pub fn by_priority(problem: Problem) -> List<(Size, Size)> {
  last_due = problem.demands.filter_map(demand => demand.needs.last()?.due).max() else 0
  var ranked = List<(Int, (Size, Size))>()
  for pupil, demand in problem.demands {
    hopeless = problem.hopeless_needs(demand)
    var chances: Size = 0, counted: Size = 0
    for index, need in demand.needs {
      for hour in counted..problem.hours_for(need) {
        if demand.limits[hour] > 0 and problem.room[hour] > 0 { chances += 1 }
      }

      counted = problem.hours_for(need)
      rank = Rank { is_hopeless: hopeless[index], due: need.due, chances }
      ranked.push((rank.sort_key(last_due), (pupil, index)))
    }
  }

  ranked.sort_by_int(entry => entry.0)
  ranked.map(entry => entry.1)
}
