// The stored data, and ways to look things up in it. Its parts have the rules that every change
// has to follow, and the changes to appointments.
part state_rules, state_schedules

import server/saved_state
import server/store
import ./hours { Hour, Slot }
import ./meter { Meter }
import ./spelling { town_key }
import ./terms { is_assigned, is_cut, lists }
import ./timetable {
  finishes_if_any_can, booked_for, has_spare, is_sound, marks_hopeless, moves_least, pieces_in,
  pieces_of, stored_timetable,
}
import ./values { Digest, LessonSize, Name, piece_size, Rate }

pub const max_pupils = 2_000
pub const max_towns = 10_000
pub const max_lessons = 10_000
pub const max_lessons_per_pupil = 100
pub const max_assigned_per_pupil = 100  // Only lessons that aren't yet due count.
pub const max_groups = 200

// Rows name a group by a number, which keeps them small and quick to compare. A removed group's
// number is used again, so no row may keep it.
pub type GroupId = u8 where it < max_groups

// `call` is none until the pupil's device first calls.
pub data Pupil { town: Name, token_digest: Digest, call: Call? = none, groups: List<GroupId> = [] }

// What a device last said. Any hour that it didn't list counts as an outage.
pub data Call { speed: Rate, lessons: List<Name>, online: List<Hour>, made_in: Hour }

// The hours in which a teacher has said that a town has no power, whatever its devices expect.
pub data Town { cuts: List<Hour> }

// A timetable is saved under the name as it was typed. Older data may have several for one town.
pub data TownIndexes { town: store.Index<Text> }

pub TownIndexes is store.Indexes<Name, Town> {
  fn add_keys(edit self, name: Name, _town: Town) { @town.add(town_key(name)) }
}

// A calling time, and how many pieces of a lesson are left to fetch in it. `is_hopeless` is how
// the plan judged the download.
pub data Appointment { hour: Hour, lesson: Name, pieces: Size, is_hopeless: Bool = false }

// A pupil's appointments, in order.
pub data Schedule { appointments: List<Appointment> }

// What a pupil was last sent, and how many calling times they've missed since.
pub data Line { meter: Meter = Meter {}, in_flight: InFlight? = none, missed: Size = 0 }

// A piece that has been sent but not yet confirmed. The plan expects it to arrive.
pub data InFlight { lesson: Name, since: Slot }

pub fn Line.is_carrying(self, lesson: Name) -> Bool { @in_flight?.lesson == lesson }

// `due` is the hour by whose start the pupils have to have it.
pub data Lesson {
  size: LessonSize,
  digest: Digest,
  due: Hour,
  status: LessonStatus,
  groups: List<GroupId> = [],
}

// This finds a group's coming lessons without going through its past ones.
pub data LessonIndexes { group_and_due: store.Index<(GroupId, Hour)> }

pub LessonIndexes is store.Indexes<Name, Lesson> {
  fn add_keys(edit self, _name: Name, lesson: Lesson) {
    for id in lesson.groups { @group_and_due.add((id, lesson.due)) }
  }
}

// An upload keeps the state of the hash of its pieces so far, so that it can resume after a cut.
pub type LessonStatus = uploading(stored: Size, hash_state: List<u8>) | ready | dropping

pub fn Lesson.piece_count(self) -> Size { @size.ceil_div(piece_size) }

pub fn Lesson.is_assigned_to(self, pupil: Pupil) -> Bool {
  claim result == is_assigned(self, pupil)

  @groups.any(id => pupil.groups.has(id))
}

// Those of these lessons that are assigned to the pupil.
pub fn Pupil.assigned_among(self, lessons: Map<Name, Lesson>) -> List<Name> {
  claim every name: Name {
    result.has(name) == (lessons.get(name) is some(lesson) and is_assigned(lesson, self))
  }

  var names = List<Name>()
  if @groups.is_empty() { return names }
  for name, lesson in lessons {
    if lesson.is_assigned_to(self) { names.push(name) }
  }

  names
}

// A lesson's name, and a position in it from 0.
pub type PieceKey = (Name, Size)

pub data Piece { bytes: List<u8> }

pub type State {
  pub pupils: store.Table<Name, Pupil> = store.Table(max_rows: max_pupils),
  pub lessons: store.Table<Name, Lesson, store.InMemory, LessonIndexes> =
    store.Table(max_rows: max_lessons),
  pub groups: store.Table<Name, GroupId> = store.Table(max_rows: max_groups),
  pub pieces: store.Table<PieceKey, Piece, store.OnDisk> = store.Table(),
  // These are apart from the pieces so that a confirmation doesn't have to read the disk.
  pub piece_digests: store.Table<PieceKey, Digest> = store.Table(),
  pub readonly schedules: store.Table<Name, Schedule> = store.Table(),
  // How many pieces each pupil has confirmed of each lesson.
  pub progress: store.Table<(Name, Name), Size> = store.Table(),
  pub lines: store.Table<Name, Line> = store.Table(),
  // How many pieces the school has sent in each hour.
  pub sent: store.Table<Hour, Meter> = store.Table(),
  pub towns: store.Table<Name, Town, store.InMemory, TownIndexes> =
    store.Table(max_rows: max_towns),
  pub usual_capacity: Rate = 0,
  pub special_capacities: store.Table<Hour, Rate> = store.Table(),
  // This counts the changes that call for a new plan.
  pub readonly revision: Int = 0,
  pub readonly planned_revision: Int = 0,
  pub readonly planned_slot: Slot? = none,
}

pub State is store.Tables

pub const database = saved_state.Database<State>.new()

pub fn State.ask_for_new_plan(edit self) { @revision += 1 }

// Unlike one that's merely out of date, an expired plan isn't followed even until the next is made.
pub fn State.expire_plan(edit self) { @planned_slot = none }

pub fn State.appointments(self, pupil: Name) -> List<Appointment> {
  @schedules.get(pupil)?.appointments else []
}

// The names under which a town has a timetable.
pub fn State.spellings(self, town: Name) -> List<Name> {
  claim every name: Name {
    result.has(name) == (@towns.row(name) is not none and town_key(name) == town_key(town))
  }

  @towns.all_with_key(it => it.town, town_key(town)).keys()
}

pub fn State.cuts(self, town: Name) -> List<Hour> {
  claim every hour: Int { lists(result, hour) == is_cut(self, town, hour) }

  @spellings(town).flat_map(name => @towns.get(name)?.cuts else [])
}

fn is_coming(state: State, name: Name, hour: Hour) -> Bool {
  state.lessons.get(name) is some(lesson) and hour < lesson.due
}

// The lessons that aren't yet due.
pub fn State.coming_lessons(self, now: Slot) -> Map<Name, Lesson> {
  var coming = @lessons.all().to_map()
  coming.retain((_, lesson) => lesson.due > now.hour)
  coming
}

// The group's lessons that aren't yet due.
pub fn State.coming_for_group(self, id: GroupId, now: Slot) -> List<Name> {
  @lessons.all_by(it => it.group_and_due).under(id).after((id, now.hour)).keys()
}

pub fn State.capacity(self, hour: Hour) -> Rate {
  @special_capacities.get(hour) else @usual_capacity
}

pub fn State.meter(self, hour: Hour) -> Meter { @sent.get(hour) else Meter {} }

pub fn State.confirmed(self, pupil: Name, lesson: Name) -> Size {
  @progress.get((pupil, lesson)) else 0
}

pub fn State.line(self, pupil: Name) -> Line { @lines.get(pupil) else Line {} }

// Returns whether a piece was in flight.
pub fn State.forget_in_flight(edit self, pupil: Name) -> Bool {
  line = @line(pupil)
  if line.in_flight is none { return false }
  @lines.put(pupil, Line { ..line, in_flight: none })
  true
}
