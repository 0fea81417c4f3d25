// The stored data, and the rules that every change to it has to follow.
import server/saved_state
import server/store
import ./hours { Hour, Slot }
import ./values { Digest, LessonSize, Name, piece_size, Rate }

pub const max_pupils = 2_000
pub const max_towns = 10_000
pub const max_lessons = 10_000
pub const max_lessons_per_pupil = 100

// `call` is none until the pupil's device first calls.
pub data Pupil { town: Name, token_digest: Digest, call: Call? = none }

// What a device last said. Any hour that it didn't list counts as an outage.
pub data Call { speed: Rate, lessons: List<Name>, online: List<Hour> }

// The hours in which a teacher has said that a town has no power, whatever its devices expect.
pub data Town { cuts: List<Hour> }

// A calling time, and how many pieces of a lesson are left to fetch in it.
pub data Appointment { hour: Hour, lesson: Name, pieces: Size }

// A pupil's appointments, in order.
pub data Schedule { appointments: List<Appointment> }

// `due` is the hour by whose start the pupils have to have it.
pub data Lesson { size: LessonSize, digest: Digest, due: Hour, status: LessonStatus }

// An upload keeps the state of the hash of its pieces so far, so that it can resume after a cut.
pub type LessonStatus = uploading(stored: Size, hash_state: List<u8>) | ready

pub fn Lesson.piece_count(self) -> Size { @size.ceil_div(piece_size) }

// A lesson's name, and a position in it from 0.
pub type PieceKey = (Name, Size)

pub data Piece { bytes: List<u8> }

pub type State {
  pub pupils: store.Table<Name, Pupil> = store.Table(max_rows: max_pupils),
  pub lessons: store.Table<Name, Lesson> = store.Table(max_rows: max_lessons),
  pub pieces: store.Table<PieceKey, Piece, store.OnDisk> = store.Table(),
  // These are apart from the pieces so that a confirmation doesn't have to read the disk.
  pub piece_digests: store.Table<PieceKey, Digest> = store.Table(),
  pub schedules: store.Table<Name, Schedule> = store.Table(),
  pub towns: store.Table<Name, Town> = store.Table(max_rows: max_towns),
  pub usual_capacity: Rate = 0,
  pub special_capacities: store.Table<Hour, Rate> = store.Table(),
  // This counts the changes that call for a new plan.
  pub readonly revision: Int = 0,
  pub planned_revision: Int = 0,
  pub planned_slot: Slot? = none,
}

pub State is store.Tables

pub const database = saved_state.Database<State>.new()

pub State is saved_state.Stored {
  fn rules(_before: State, _after: State, edit _tx: saved_state.Tx) {}
}

pub fn State.ask_for_new_plan(edit self) { @revision += 1 }

pub fn State.appointments(self, pupil: Name) -> List<Appointment> {
  @schedules.get(pupil)?.appointments else []
}

pub fn State.cuts(self, town: Name) -> List<Hour> { @towns.get(town)?.cuts else [] }

pub fn State.capacity(self, hour: Hour) -> Rate {
  @special_capacities.get(hour) else @usual_capacity
}
