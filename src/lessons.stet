// Uploading and dropping lessons. A teacher announces a lesson's size and hash, and then sends its
// pieces in order. It's ready for pupils once the whole matches that hash.
import sha256 { Sha256 }
import ./groups
import ./hours { Hour, Slot }
import ./rejection { Rejection }
import ./state { Lesson, LessonStatus, max_lessons, Piece, PieceKey, State }
import ./terms { keeps_meters }
import ./values { Digest, LessonSize, Name, piece_size }

// Removed pieces are held in memory until their change is saved.
const pieces_per_removal = 64

// Returns how many pieces are stored. Announcing a lesson again changes only when it's due.
pub fn announce(
  edit state: State,
  name: Name,
  size: LessonSize,
  digest: Digest,
  due: Hour,
  now: Slot,
) -> Size {
  claim if succeeds {
    state.lessons.row(name) is some(saved)
      and (saved.size, saved.digest, saved.due) == (size, digest, due)
      and saved.groups == ((old state).lessons.row(name)?.groups else [])
  }

  if state.lessons.get(name) is some(lesson) {
    if lesson.status is :dropping { fail Rejection.exists }
    if lesson.size != size or lesson.digest != digest { fail Rejection.exists }
    moved = Lesson { ..lesson, due }
    if groups.lesson_overloads(state, lesson, moved, now) { fail Rejection.full }
    state.lessons.put(name, moved)
    if lesson.due != due { state.ask_for_new_plan() }
    return stored_count(lesson)
  }

  if state.lessons.size() >= max_lessons { fail Rejection.full }
  state.lessons.insert(name, Lesson { size, digest, due, status: nothing_uploaded() })
  0
}

// Returns how many pieces are now stored, or none if this was the last and the lesson doesn't match
// its hash. The upload then starts again. A piece that's sent twice is only compared.
pub fn put(edit state: State, name: Name, index: Size, bytes: [u8]) -> Size? {
  // Once a piece has been accepted, the hash on record is that of the teacher's bytes.
  claim if succeeds {
    state.piece_digests.row((name, index)) == sha256.sha256(bytes)
  }

  var lesson = state.lessons.get(name) else fail Rejection.missing
  digest = sha256.sha256(bytes)
  if index < stored_count(lesson) {
    if state.piece_digests.get((name, index)) != digest { fail Rejection.exists }
    return stored_count(lesson)
  }

  :uploading(stored, hash_state) = lesson.status else fail Rejection.bad
  if index > stored { fail Rejection.order }
  if bytes.size != min(piece_size, lesson.size - index * piece_size) { fail Rejection.bad }
  state.pieces.put((name, index), Piece { bytes: copy bytes })
  state.piece_digests.put((name, index), digest)

  var hash = Sha256.restore_state(hash_state) else panic("it came from save_state")
  hash.add(bytes)
  is_last = index + 1 == lesson.piece_count()
  is_damaged = is_last and hash.digest() != lesson.digest
  lesson.status = if is_damaged {
    nothing_uploaded()
  } else if is_last {
    :ready
  } else {
    :uploading(index + 1, copy hash.save_state()[..])
  }

  if lesson.status is :ready { state.ask_for_new_plan() }
  state.lessons.put(name, lesson)
  if is_damaged { none } else { index + 1 }
}

// Takes a lesson out of the plan and its groups, and forgets who has it. `remove_some` does the
// rest.
pub fn begin_drop(edit state: State, name: Name) {
  claim if succeeds {
    every pupil: Name {
      if state.pupils.row(pupil) is not none { state.progress.row((pupil, name)) is none }
    }
  }

  lesson = state.lessons.get(name) else fail Rejection.missing
  state.lessons.put(name, Lesson { ..lesson, status: :dropping, groups: [] })
  for pupil in state.pupils.all().keys() {
    invariant every key: (Name, Name) {
      key.1 == name or state.progress.row(key) == (old state).progress.row(key)
    }

    invariant keeps_meters(old state, state)

    state.progress.remove((pupil, name))
    if state.line(pupil).is_carrying(name) { _ = state.forget_in_flight(pupil) }
  }

  state.ask_for_new_plan()
}

// Removes some of a dropped lesson's pieces, or else the lesson. Returns whether there's more to
// do.
pub fn remove_some(edit state: State, name: Name) -> Bool {
  claim every key: PieceKey {
    state.piece_digests.row(key) == (old state).piece_digests.row(key)
      or (old state).lessons.row(key.0)?.status is some(:dropping)
  }

  // Another teacher may have finished the job, and even used the name again.
  if state.lessons.get(name)?.status is not some(:dropping) { return false }
  keys = state.piece_digests.all().under(name).limit(pieces_per_removal).keys()
  prove every key in keys { key.0 == name }
  for key in keys {
    state.pieces.remove(key)
    state.piece_digests.remove(key)
  }

  if keys.is_empty() { state.lessons.remove(name) }
  not keys.is_empty()
}

pub fn stored_count(lesson: Lesson) -> Size {
  match lesson.status {
    :uploading(stored, _) => stored
    :ready => lesson.piece_count()
    :dropping => 0
  }
}

fn nothing_uploaded() -> LessonStatus { :uploading(0, copy Sha256().save_state()[..]) }
