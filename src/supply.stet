// What teachers declare about the supply of power and bandwidth.
import ./hours { Hour }
import ./rejection { Rejection }
import ./spelling { town_key }
import ./state { max_towns, State, Town }
import ./terms { capacity_in }
import ./values { Name, Rate }

pub fn set_usual_capacity(edit state: State, pieces: Rate) {
  claim state.usual_capacity == pieces

  state.usual_capacity = pieces
  state.ask_for_new_plan()
}

// With none, the hours go back to the usual capacity.
pub fn set_special_capacity(edit state: State, pieces: Rate?, hours: [Hour]) {
  claim every hour: Hour {
    capacity_in(state, hour)
      == if hours.has(hour) {
        pieces else state.usual_capacity
      } else {
        capacity_in(old state, hour)
      }
  }

  for hour in hours {
    match pieces {
      some(special) => state.special_capacities.put(hour, special)
      none => state.special_capacities.remove(hour)
    }
  }

  state.ask_for_new_plan()
}

// Replaces a town's timetable. Returns how many pupils live there, which shows up a misspelling.
pub fn set_cuts(edit state: State, town: Name, cuts: [Hour]) -> Size {
  claim if succeeds { (state.towns.row(town)?.cuts else []) == cuts }

  // No other spelling of the town keeps a timetable, and no other town's is touched.
  claim if succeeds {
    every other: Name {
      if other != town and town_key(other) == town_key(town) { state.towns.row(other) is none }
    }
  }

  claim every other: Name {
    if town_key(other) != town_key(town) { state.towns.row(other) == (old state).towns.row(other) }
  }

  for name in state.spellings(town) { state.towns.remove(name) }

  if not cuts.is_empty() {
    if state.towns.size() >= max_towns { fail Rejection.full }
    state.towns.put(town, Town { cuts: copy cuts })
  }

  state.ask_for_new_plan()
  key = town_key(town)
  state.pupils.all().values().count(pupil => town_key(pupil.town) == key)
}
