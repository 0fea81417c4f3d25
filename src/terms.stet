// The words that the claims use for the stored facts. They read the tables' rows themselves, and
// share no helper with the code that they judge, apart from `town_key`.
import ./hours { Hour, Slot }
import ./meter { Meter }
import ./spelling { town_key }
import ./state { Lesson, Pupil, State }
import ./values { Name, piece_size }

pub spec fn lists(hours: [Hour], wanted: Int) -> Bool {
  any hour in hours { hour == wanted }
}

// A teacher has declared a cut in this hour, under some spelling of the town.
pub spec fn is_cut(state: State, town: Name, hour: Int) -> Bool {
  opaque
  any spelling: Name {
    state.towns.row(spelling) is some(saved)
      and town_key(spelling) == town_key(town)
      and lists(saved.cuts, hour)
  }
}

// The device listed this hour, and no teacher has declared a cut in it.
pub spec fn has_power(state: State, pupil: Pupil, hour: Int) -> Bool {
  pupil.call is some(call) and lists(call.online, hour) and not is_cut(state, pupil.town, hour)
}

pub spec fn speed_of(pupil: Pupil) -> Int { pupil.call?.speed else 0 }

pub spec fn capacity_in(state: State, hour: Hour) -> Int {
  state.special_capacities.row(hour) else state.usual_capacity
}

// The pupil is in one of the lesson's groups.
pub spec fn is_assigned(lesson: Lesson, pupil: Pupil) -> Bool {
  any id in lesson.groups { pupil.groups.has(id) }
}

// The pupil's device last asked for the lesson, or it's assigned to them.
pub spec fn is_needed(state: State, pupil: Pupil, name: Name) -> Bool {
  (pupil.call is some(call) and call.lessons.has(name))
    or (state.lessons.row(name) is some(lesson) and is_assigned(lesson, pupil))
}

// The pupil has called and needs the lesson, it's wholly uploaded, and this hour ends before it's
// due.
pub spec fn is_in_time(state: State, pupil: Pupil, name: Name, hour: Int) -> Bool {
  pupil.call is not none
    and is_needed(state, pupil, name)
    and state.lessons.row(name) is some(lesson)
    and lesson.status is :ready
    and hour < lesson.due
}

pub spec fn confirmed_by(state: State, pupil: Name, lesson: Name) -> Int {
  state.progress.row((pupil, lesson)) else 0
}

// How many of a lesson's pieces the pupil hasn't confirmed.
pub spec fn unconfirmed(state: State, pupil: Name, name: Name) -> Int {
  lesson = state.lessons.row(name) else return 0
  (lesson.size + piece_size - 1) / piece_size - confirmed_by(state, pupil, name)
}

// A piece counts as on its way only if it was sent in these five minutes or the last five.
pub spec fn expects_only_recent(state: State, pupil: Name, now: Slot) -> Bool {
  piece = state.lines.row(pupil)?.in_flight else return true
  minutes_ago = 60 * (now.hour - piece.since.hour) + 5 * (now.position - piece.since.position)
  0 <= minutes_ago < 10
}

pub spec fn pupil_meter(state: State, pupil: Name) -> Meter {
  state.lines.row(pupil)?.meter else Meter {}
}

pub spec fn school_meter(state: State, hour: Hour) -> Meter { state.sent.row(hour) else Meter {} }

// The pupil has power, and neither their line nor the school's has sent all that it can this hour.
pub spec fn can_carry(state: State, name: Name, hour: Hour) -> Bool {
  pupil = state.pupils.row(name) else return false
  has_power(state, pupil, hour)
    and pupil_meter(state, name).count_for(hour) < speed_of(pupil)
    and school_meter(state, hour).count_for(hour) < capacity_in(state, hour)
}

// Every pupil's count of sent pieces is as it was.
pub spec fn keeps_meters(before: State, after: State) -> Bool {
  every pupil: Name { pupil_meter(after, pupil) == pupil_meter(before, pupil) }
}

// Any piece that's on its way already was.
pub spec fn adds_none_in_flight(before: State, after: State) -> Bool {
  every pupil: Name {
    piece = after.lines.row(pupil)?.in_flight
    piece is none or piece == before.lines.row(pupil)?.in_flight
  }
}
