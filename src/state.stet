// The stored data, and the rules that every change to it has to follow.
import server/saved_state
import server/store
import ./hours { Hour, Slot }
import ./meter { Meter }
import ./values { Digest, LessonSize, Name, piece_size, Rate }

pub const max_pupils = 2_000
pub const max_towns = 10_000
pub const max_lessons = 10_000
pub const max_lessons_per_pupil = 100

// `call` is none until the pupil's device first calls.
pub data Pupil { town: Name, token_digest: Digest, call: Call? = none }

// What a device last said. Any hour that it didn't list counts as an outage.
pub data Call { speed: Rate, lessons: List<Name>, online: List<Hour>, made_in: Hour }

// The hours in which a teacher has said that a town has no power, whatever its devices expect.
pub data Town { cuts: List<Hour> }

// A calling time, and how many pieces of a lesson are left to fetch in it.
pub data Appointment { hour: Hour, lesson: Name, pieces: Size }

// A pupil's appointments, in order.
pub data Schedule { appointments: List<Appointment> }

// What a pupil was last sent, and how many calling times they've missed since.
pub data Line { meter: Meter = Meter {}, in_flight: InFlight? = none, missed: Size = 0 }

// A piece that has been sent but not yet confirmed. The plan expects it to arrive.
pub data InFlight { lesson: Name, since: Slot }

pub fn Line.is_carrying(self, lesson: Name) -> Bool { @in_flight?.lesson == lesson }

// `due` is the hour by whose start the pupils have to have it.
pub data Lesson { size: LessonSize, digest: Digest, due: Hour, status: LessonStatus }

// An upload keeps the state of the hash of its pieces so far, so that it can resume after a cut.
pub type LessonStatus = uploading(stored: Size, hash_state: List<u8>) | ready | dropping

pub fn Lesson.piece_count(self) -> Size { @size.ceil_div(piece_size) }

// A lesson's name, and a position in it from 0.
pub type PieceKey = (Name, Size)

pub data Piece { bytes: List<u8> }

pub type State {
  pub pupils: store.Table<Name, Pupil> = store.Table(max_rows: max_pupils),
  pub lessons: store.Table<Name, Lesson> = store.Table(max_rows: max_lessons),
  pub pieces: store.Table<PieceKey, Piece, store.OnDisk> = store.Table(),
  // These are apart from the pieces so that a confirmation doesn't have to read the disk.
  pub piece_digests: store.Table<PieceKey, Digest> = store.Table(),
  pub schedules: store.Table<Name, Schedule> = store.Table(),
  // How many pieces each pupil has confirmed of each lesson.
  pub progress: store.Table<(Name, Name), Size> = store.Table(),
  pub lines: store.Table<Name, Line> = store.Table(),
  // How many pieces the school has sent in each hour.
  pub sent: store.Table<Hour, Meter> = store.Table(),
  pub towns: store.Table<Name, Town> = store.Table(max_rows: max_towns),
  pub usual_capacity: Rate = 0,
  pub special_capacities: store.Table<Hour, Rate> = store.Table(),
  // This counts the changes that call for a new plan.
  pub readonly revision: Int = 0,
  pub planned_revision: Int = 0,
  pub planned_slot: Slot? = none,
}

pub State is store.Tables

pub const database = saved_state.Database<State>.new()

pub State is saved_state.Stored {
  // This runs after every change, and nothing is saved if a rule is broken.
  fn rules(before: State, after: State, edit tx: saved_state.Tx) {
    keeps_progress = after.progress.all_changes(before.progress, (key, was, now) => {
      is_gone = not after.pupils.has(key.0) or after.lessons.get(key.1)?.status is some(:dropping)
      is_gone or (now else 0) >= (was else 0)
    })

    kept_progress =
      tx.keeps_rule("a confirmed piece is kept while its pupil and lesson are", keeps_progress)
    proved require kept_progress

    within_capacity = after.sent.all_changes(before.sent, (hour, was, now) => {
      (was?.sent_in(hour) else 0) <= (now?.sent_in(hour) else 0) <= after.capacity(hour)
    })

    kept_within_capacity =
      tx.keeps_rule("no piece is sent beyond an hour's capacity", within_capacity)
    proved require kept_within_capacity
  }
}

pub fn State.ask_for_new_plan(edit self) { @revision += 1 }

pub fn State.appointments(self, pupil: Name) -> List<Appointment> {
  @schedules.get(pupil)?.appointments else []
}

pub fn State.cuts(self, town: Name) -> List<Hour> { @towns.get(town)?.cuts else [] }

pub fn State.capacity(self, hour: Hour) -> Rate {
  @special_capacities.get(hour) else @usual_capacity
}

pub fn State.meter(self, hour: Hour) -> Meter { @sent.get(hour) else Meter {} }

pub fn State.confirmed(self, pupil: Name, lesson: Name) -> Size {
  @progress.get((pupil, lesson)) else 0
}

pub fn State.line(self, pupil: Name) -> Line { @lines.get(pupil) else Line {} }

// Returns whether a piece was in flight.
pub fn State.forget_in_flight(edit self, pupil: Name) -> Bool {
  line = @line(pupil)
  if line.in_flight is none { return false }
  @lines.put(pupil, Line { ..line, in_flight: none })
  true
}
