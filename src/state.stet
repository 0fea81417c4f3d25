// The stored data, and the rules that every change to it has to follow.
import server/saved_state
import server/store
import ./hours { Hour }
import ./values { Digest, LessonSize, Name, piece_size }

pub const max_pupils = 2_000
pub const max_lessons = 10_000

pub data Pupil { town: Name, token_digest: Digest }

// `due` is the hour by whose start the pupils have to have it.
pub data Lesson { size: LessonSize, digest: Digest, due: Hour, status: LessonStatus }

// An upload keeps the state of the hash of its pieces so far, so that it can resume after a cut.
pub type LessonStatus = uploading(stored: Size, hash_state: List<u8>) | ready

pub fn Lesson.piece_count(self) -> Size { @size.ceil_div(piece_size) }

// A lesson's name, and a position in it from 0.
pub type PieceKey = (Name, Size)

pub data Piece { bytes: List<u8> }

pub type State {
  pub pupils: store.Table<Name, Pupil> = store.Table(max_rows: max_pupils),
  pub lessons: store.Table<Name, Lesson> = store.Table(max_rows: max_lessons),
  pub pieces: store.Table<PieceKey, Piece, store.OnDisk> = store.Table(),
  // These are apart from the pieces so that a confirmation doesn't have to read the disk.
  pub piece_digests: store.Table<PieceKey, Digest> = store.Table(),
}

pub State is store.Tables

pub const database = saved_state.Database<State>.new()

pub State is saved_state.Stored {
  fn rules(_before: State, _after: State, edit _tx: saved_state.Tx) {}
}
