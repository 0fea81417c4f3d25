// Carries out each request, and returns its reply once its changes are safely on disk.
import codec
import error
import tasks
import server/listener { Connection }
import server/marks
import server/rate
import server/rules
import server/saved_state
import server/slots
import ./access
import ./delivery { Delivery }
import ./groups
import ./hours { Slot }
import ./lessons
import ./planning
import ./protocol { Credentials, PupilRequest, TeacherRequest }
import ./pupils { Device }
import ./rejection { Rejection }
import ./reports
import ./state { database, State }
import ./supply
import ./values { Name }

// Each call can cost a new plan, so one faulty device mustn't make them without end.
const call_rate = rate.Rate { name: "calls", n: 120, per: 1h }

// Each piece that a device gives up on costs a new plan too, and a place that another could use.
// One that's sent again counts as lost too.
const lost_piece_rate = rate.Rate { name: "lost pieces", n: 120, per: 1h }

// When power returns to a town, its devices all call together. Waiting a moment before planning
// lets them share one plan. A larger school's plans take longer, so it waits longer.
const gathering_per_pupil = 250us

// The saved plan may be an earlier release's, which followed other rules. A full disk mustn't stop
// the server from starting, and the plan expires by itself within five minutes.
pub fn expire_saved_plan() {
  change((state, _) => state.expire_plan()) catch error.Error(failure) {
    Log.line("couldn't expire the saved plan: {failure}")
  }
}

pub fn run_for_teacher(edit connection: Connection, request: TeacherRequest) -> Text {
  // Every plan comes after a pause to gather changes, so plans can't crowd out downloads.
  claim never uses State.save_plan except [planning.catch_up]
  claim before planning.catch_up(_, seen, _) { gather_changes() returned seen }

  // No report shows a plan without bringing it up to date.
  claim before reports.all_pupils(_) { planning.catch_up returned _ }
  claim before reports.all_shortages(_, _) { planning.catch_up returned _ }
  claim before reports.short_of(_, _, _) { planning.catch_up returned _ }

  match request {
    :enroll(name, town) => {
      token = codec.hex(Random.bytes(16))
      change_and_plan((state, _) => pupils.enroll(edit state, name, town, token))
      "OK {token}\n"
    }
    :remove(name) => {
      change_and_plan((state, _) => pupils.remove(edit state, name))
      "OK\n"
    }
    :announce(name, size, digest, due) => {
      stored =
        change_and_plan((state, now) => lessons.announce(edit state, name, size, digest, due, now))
      "OK {stored}\n"
    }
    :put(name, index, size) => {
      bytes = connection.read_exact(size)
      stored = change_and_plan((state, _) => lessons.put(edit state, name, index, bytes))
      "OK {stored else fail Rejection.damaged}\n"
    }
    :drop(name) => {
      change_and_plan((state, _) => lessons.begin_drop(edit state, name))
      while change((state, _) => lessons.remove_some(edit state, name)) {}

      "OK\n"
    }
    :set_group(name, members) => {
      count = change_and_plan((state, now) => groups.set_members(edit state, name, members, now))
      "OK {count}\n"
    }
    :remove_group(name) => {
      change_and_plan((state, _) => groups.remove(edit state, name))
      "OK 0\n"
    }
    :assign(lesson, names) => {
      count = change_and_plan((state, now) => groups.assign(edit state, lesson, names, now))
      "OK {count}\n"
    }
    :list_groups => reports.all_groups(database.state(), Slot.at(Clock.now()))
    :list_lessons => reports.all_lessons(database.state())
    :list_pupils => with_fresh_plan((state, _) => reports.all_pupils(state))
    :list_shortages => with_fresh_plan((state, now) => reports.all_shortages(state, now))
    :list_short_pupils(lesson) =>
      with_fresh_plan((state, now) => reports.short_of(state, lesson, now))
    :set_usual_capacity(pieces) => {
      change_and_plan((state, _) => supply.set_usual_capacity(edit state, pieces))
      "OK\n"
    }
    :set_special_capacity(pieces, spans) => {
      change_and_plan(
        (state, now) => supply.set_special_capacity(edit state, pieces, hours_in(spans, now))
      )
      "OK\n"
    }
    :set_cuts(town, spans) => {
      residents =
        change_and_plan((state, now) => supply.set_cuts(edit state, town, hours_in(spans, now)))
      "OK {residents}\n"
    }
  }
}

// The token is checked again for each request, since a connection can outlive it.
pub fn run_for_pupil(credentials: Credentials, request: PupilRequest) -> List<u8> {
  claim never uses State.save_plan except [planning.catch_up]
  claim before planning.catch_up(_, seen, _) { gather_changes() returned seen }
  claim before reports.plan(_, _, _) { planning.catch_up returned _ }
  claim before delivery.next_piece(_, _, _) { planning.catch_up returned _ }
  claim before delivery.send_again(_, _, _, _, _) { planning.catch_up returned _ }
  claim never uses saved_state.Database.change except [change_as_pupil]
  claim before change_as_pupil(used, _) { used == credentials }
  claim if succeeds { pupils.sign_in(credentials: credentials) returned _ }
  claim before reply_with(next) {
    if request is :again(..) {
      any piece_again_for(_, _, _) returned found { identical(found, next) }
    } else {
      any next_piece_for(_) returned found { identical(found, next) }
    }
  }

  claim if succeeds and request is :get | :again(..) {
    any reply_with(_) returned reply { identical(reply, result) }
  }

  match request {
    :call(speed, wanted, online) => {
      spend(call_rate, credentials)
      change_as_pupil(credentials, (state, device, now) => {
        pupils.record_call(edit state, device, speed, wanted, hours_in(online, now), now)
      })

      plan_for(credentials)
    }
    :show_plan => plan_for(credentials)
    :get => reply_with(next_piece_for(credentials))
    :confirm(lesson, index, digest) => {
      confirmed = change_as_pupil(credentials, (state, device, _) => {
        delivery.confirm(edit state, device, lesson, index, digest)
      })

      "OK {confirmed}\n".into_bytes()
    }
    :again(lesson, index) => reply_with(piece_again_for(credentials, lesson, index))
    :list_lessons => {
      state = database.state()
      _ = pupils.sign_in(state, credentials)
      reports.all_lessons(state).into_bytes()
    }
  }
}

fn spend(limit: rate.Rate, credentials: Credentials) {
  device = pupils.sign_in(database.state(), credentials)
  if not rate.spend(limit, device.limit_key(), 1) { fail Rejection.busy }
}

fn plan_for(credentials: Credentials) -> List<u8> {
  with_fresh_plan_as_pupil(credentials, (state, device, now) => reports.plan(state, device, now))
    .into_bytes()
}

fn next_piece_for(credentials: Credentials) -> Delivery {
  // A piece that's handed out is one that `send` has counted.
  claim if succeeds and result is :piece(..) {
    any delivery.send(_, _, _, _) returned sent { identical(sent, result) }
  }

  booked = change_as_pupil(credentials, (state, device, now) => {
    delivery.send_if_booked(edit state, device, now)
  })

  if booked is some(piece) { return piece }
  loop {
    attempt = with_fresh_plan_as_pupil(credentials, (state, device, now) => {
      delivery.next_piece(edit state, device, now)
    })

    match attempt {
      :answered(next) => return next
      :unconfirmed => {
        with_lost_piece_lock(credentials, _ => spend(lost_piece_rate, credentials))
        change_as_pupil(credentials, (state, device, _) => delivery.give_up(edit state, device))
      }
      :outdated => {}  // The next turn waits for the new plan.
    }
  }
}

fn piece_again_for(credentials: Credentials, lesson: Name, index: Size) -> Delivery {
  claim if succeeds {
    any delivery.send_again(_, _, name, number, _) returned sent {
      (name, number) == (lesson, index) and identical(sent, some(result))
    }
  }

  with_lost_piece_lock(credentials, key => {
    // A change that fails throws away the plan that it made, so refuse what we can beforehand.
    check_confirmed(credentials, lesson, index)
    if rate.remaining(lost_piece_rate, key).n == 0 { fail Rejection.busy }
    piece = with_fresh_plan_as_pupil(credentials, (state, device, now) => {
      delivery.send_again(edit state, device, lesson, index, now)
    }) else fail Rejection.busy

    if not rate.spend(lost_piece_rate, key, 1) {
      panic("a lost piece was counted without the lock")
    }

    piece
  })
}

// A spend can't be refunded, so AGAIN spends only once it has its piece. This stops the device's
// other connections from spending in the meantime. `work` is given the key of the device's limits.
fn with_lost_piece_lock<T: Owned, E>(credentials: Credentials, work: fn(Str) -> T fails E) -> T {
  key = pupils.sign_in(database.state(), credentials).limit_key()
  slots.run_when_free("lost pieces {key}", () => 1, forever, () => work(key))
    else fail Rejection.busy
}

fn check_confirmed(credentials: Credentials, lesson: Name, index: Size) {
  state = database.state()
  device = pupils.sign_in(state, credentials)
  delivery.check_confirmed(state, device, lesson, index, Slot.at(Clock.now()))
}

fn reply_with(next: Delivery) -> List<u8> {
  claim if next is :piece(_, _, _, bytes) {
    result.starts_with("PIECE ") and result.ends_with(bytes)
  } else {
    result.starts_with("WAIT ")
  }

  match next {
    :piece(lesson, index, digest, bytes) =>
      concat(["PIECE {lesson} {index} {bytes.size} {codec.hex(digest)}\n", bytes])
    :wait(some(hour)) => "WAIT {hours.format(hour)}\n".into_bytes()
    :wait(none) => copy "WAIT -\n".bytes
  }
}

fn hours_in(spans: [hours.Span], now: Slot) -> List<hours.Hour> {
  now.hours_in(spans) else fail Rejection.far
}

// Runs `apply` on a draft of the State. If it fails, its edits are discarded.
fn change<T: Copy + Owned>(
  apply: pure fn(edit State, Slot) -> T fails Rejection allowing marks.Rows,
) -> T {
  database.change(rules.no_caller(), (state, tx) => apply(edit state, Slot.at(tx.now)))
}

// If the change calls for a new plan, this makes it too, so that downloads follow it by the time
// the teacher has a reply.
fn change_and_plan<T: Copy + Owned>(
  apply: pure fn(edit State, Slot) -> T fails Rejection allowing marks.Rows,
) -> T {
  (value, needs_plan) = change((state, now) => {
    revision = state.revision
    applied = apply(edit state, now)
    (applied, state.revision != revision)
  })

  if needs_plan {
    with_fresh_plan((_, _) => {})
  }

  value
}

// Whatever shows the plan goes through here, or through the same for a pupil. So the plan is
// brought up to date before anyone can see that it isn't, and no timer has to notice a missed
// appointment.
fn with_fresh_plan<T: Copy + Owned>(
  apply: pure fn(edit State, Slot) -> T fails Rejection allowing marks.Rows,
) -> T {
  seen_revision = gather_changes()
  change((state, now) => {
    planning.catch_up(edit state, seen_revision, now)
    apply(edit state, now)
  })
}

// Returns the revision that a plan has to cover, once others have had a moment to add to it.
fn gather_changes() -> Int {
  seen_revision = database.state().revision
  if database.state().planned_revision < seen_revision {
    _ = tasks.sleep(gathering_per_pupil * database.state().pupils.size())
  }

  seen_revision
}

// Every change that a pupil makes goes through here, and is proved to touch only what's theirs.
fn change_as_pupil<T: Copy + Owned>(
  credentials: Credentials,
  apply: pure fn(edit State, Device, Slot) -> T fails Rejection allowing marks.Rows,
) -> T {
  change((state, now) => access.act_as_pupil(edit state, credentials, now, apply))
}

fn with_fresh_plan_as_pupil<T: Copy + Owned>(
  credentials: Credentials,
  apply: pure fn(edit State, Device, Slot) -> T fails Rejection allowing marks.Rows,
) -> T {
  seen_revision = gather_changes()
  change_as_pupil(credentials, (state, device, now) => {
    planning.catch_up(edit state, seen_revision, now)
    apply(edit state, device, now)
  })
}
