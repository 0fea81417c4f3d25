// The stored data, and the rules that every change to it has to follow.
import server/saved_state
import server/store
import ./values { Digest, Name }

pub const max_pupils = 2_000

pub data Pupil { town: Name, token_digest: Digest }

pub type State { pub pupils: store.Table<Name, Pupil> = store.Table(max_rows: max_pupils) }

pub State is store.Tables

pub const database = saved_state.Database<State>.new()

pub State is saved_state.Stored {
  fn rules(_before: State, _after: State, edit _tx: saved_state.Tx) {}
}
