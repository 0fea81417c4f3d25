// The rules that every change to the stored data has to follow.
part of state

pub State is saved_state.Stored {
  // This runs after every change, and nothing is saved if a rule is broken.
  fn rules(before: State, after: State, edit tx: saved_state.Tx) {
    kept_progress = tx.keeps_rule(
      "a confirmed piece is kept while its pupil and lesson are",
      keeps_progress(before, after),
    )
    proved require kept_progress

    kept_within_capacity =
      tx.keeps_rule("no piece is sent beyond an hour's capacity", is_within_capacity(before, after))
    proved require kept_within_capacity

    kept_sends_fairly = tx.keeps_rule(
      "a piece is sent only in time, with power and within a speed",
      sends_fairly(before, after, Slot.at(tx.now).hour),
    )
    proved require kept_sends_fairly

    kept_lessons = tx.keeps_rule(
      "an uploaded lesson stays as it is until it's dropped",
      keeps_lessons(before, after),
    )
    proved require kept_lessons

    kept_replanned = tx.keeps_rule(
      "a change to a plan's facts calls for a new one",
      after.revision > before.revision or keeps_facts(before, after),
    )
    proved require kept_replanned
  }
}

inline fn keeps_progress(before: State, after: State) -> Bool {
  after.progress.all_changes(before.progress, (key, old_row, new_row) => {
    is_gone = not after.pupils.has(key.0) or after.lessons.get(key.1)?.status is some(:dropping)
    is_gone or (new_row else 0) >= (old_row else 0)
  })
}

inline fn is_within_capacity(before: State, after: State) -> Bool {
  after.sent.all_changes(before.sent, (hour, old_row, new_row) => {
    (old_row?.sent_in(hour) else 0) <= (new_row?.sent_in(hour) else 0) <= after.capacity(hour)
  })
}

// A pupil's count changes only by one piece that their line could carry, from GET or from AGAIN.
inline fn sends_fairly(before: State, after: State, hour: Hour) -> Bool {
  after.lines.all_changes(before.lines, (name, old_row, new_row) => {
    pupil = after.pupils.get(name) else return true
    (earlier, later) = (old_row else Line {}, new_row else Line {})
    if later.meter == earlier.meter { return true }
    later.meter.sent_in(hour) == earlier.meter.sent_in(hour) + 1
      and has_power_and_speed(after, pupil, later.meter.sent_in(hour), hour)
      and (is_new_piece_in_time(after, later, hour)
        or is_repeat_in_time(after, name, earlier, later, hour))
  })
}

inline fn has_power_and_speed(state: State, pupil: Pupil, pieces: Size, hour: Hour) -> Bool {
  call = pupil.call else return false
  pieces <= call.speed and call.online.has(hour) and not state.cuts(pupil.town).has(hour)
}

inline fn is_new_piece_in_time(state: State, line: Line, hour: Hour) -> Bool {
  line.in_flight is some(piece) and is_coming(state, piece.lesson, hour)
}

// A piece that's sent again isn't in flight, so its line doesn't say which lesson it's from.
inline fn is_repeat_in_time(
  state: State,
  pupil: Name,
  earlier: Line,
  later: Line,
  hour: Hour,
) -> Bool {
  adds_none_in_flight = later.in_flight is none or later.in_flight == earlier.in_flight
  adds_none_in_flight and has_piece_to_repeat(state, pupil, hour)
}

fn has_piece_to_repeat(state: State, pupil: Name, hour: Hour) -> Bool {
  claim every name: Name {
    if state.progress.row((pupil, name)) is not none and is_coming(state, name, hour) { result }
  }

  state.progress.all().under(pupil).keys().any(key => is_coming(state, key.1, hour))
}

// `delivery.send` checks each piece against the hash that this keeps fixed.
inline fn keeps_lessons(before: State, after: State) -> Bool {
  after.piece_digests.all_changes(before.piece_digests, (key, _, _) => {
    before.lessons.get(key.0)?.status is not some(:ready)
  })
    and after.lessons.all_changes(before.lessons, (_, old_row, new_row) => {
      earlier = old_row else return true
      later = new_row else return earlier.status is :dropping
      later.size == earlier.size
        and later.digest == earlier.digest
        and (later.status is :dropping
          or earlier.status is :uploading(..)
          or later.status == earlier.status)
    })
}

// Whether a plan that was made before a change still has the right hours, speeds and needs.
inline fn keeps_facts(before: State, after: State) -> Bool {
  after.usual_capacity == before.usual_capacity
    and after.special_capacities.all_changes(before.special_capacities, (_, _, _) => false)
    and after.towns.all_changes(before.towns, (_, _, _) => false)
    and after.pupils.all_changes(before.pupils, (_, old_row, new_row) => {
      old_row?.call == new_row?.call
        and (new_row?.call is none
          or (old_row?.town == new_row?.town and old_row?.groups == new_row?.groups))
    })
    and after.lessons.all_changes(before.lessons, (_, old_row, new_row) => {
      old_row?.status is not some(:ready) and new_row?.status is not some(:ready)
    })
    // The plan already expects the piece that's on its way.
    and after.progress.all_changes(before.progress, (key, old_row, new_row) => {
      before.line(key.0).is_carrying(key.1) and new_row == (old_row else 0) + 1
    })
}
