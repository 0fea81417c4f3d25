import sim
import tasks
import ./groups
import ./lessons
import ./planning
import ./samples { announce_art, art_piece, credentials_of, device_of, nine, planned_school }
import ./state { Piece }
import ./supply

fn get(edit state: State) -> Attempt { next_piece(edit state, device_of(state, "ann"), nine) }

fn confirm_art(edit state: State, index: Size) {
  _ = confirm(edit state, device_of(state, "ann"), "art", index, sha256.sha256(art_piece(index)))
}

// Each of these takes away Ann's booking at nine, once she has had one piece.
table Setback    | next_call: Hour? {
  goes_offline   | 10
  town_is_cut    | 10
  moves_to_a_cut | 10
  slows_down     | 10
  capacity_falls | 10
  stops_asking   | none
  falls_due      | none
  is_dropped     | none
  got_elsewhere  | none
}

fn Setback.happen(self, edit state: State) {
  ann = device_of(state, "ann")
  match self {
    :goes_offline => pupils.record_call(edit state, ann, 3, ["art"], [10], nine)
    :town_is_cut => _ = supply.set_cuts(edit state, "sumy", [9])
    :moves_to_a_cut => {
      _ = supply.set_cuts(edit state, "odesa", [9])
      pupils.enroll(edit state, "ann", "odesa", credentials_of("ann").token)
    }
    :slows_down => pupils.record_call(edit state, ann, 1, ["art"], [9, 10], nine)
    :capacity_falls => supply.set_special_capacity(edit state, 1, [9])
    :stops_asking => pupils.record_call(edit state, ann, 3, [], [9, 10], nine)
    :falls_due => announce_art(edit state, due: 9)
    :is_dropped => lessons.begin_drop(edit state, "art")
    :got_elsewhere => for index in 1..3 { confirm_art(edit state, index) }
  }
}

test "a GET that comes between a change and its plan follows the change" {
  var state = planned_school()
  expect get(edit state) is :answered(:piece("art", 0, _, _))
  confirm_art(edit state, 0)

  setback = each(Setback.all)
  setback.happen(edit state)
  expect state.appointments("ann").first()?.hour == 9
  expect get(edit state) == :outdated
  planning.catch_up(edit state, state.revision, nine)
  expect get(edit state) == :answered(:wait(setback.next_call))
  expect state.meter(9).sent_in(9) == 1
}

test "an AGAIN that comes between a change and its plan follows the change" {
  var state = planned_school()
  expect get(edit state) is :answered(:piece("art", 0, _, _))
  confirm_art(edit state, 0)

  setback: Setback =
    each(:goes_offline, :town_is_cut, :moves_to_a_cut, :slows_down, :capacity_falls)
  setback.happen(edit state)
  booked = state.appointments("ann")
  expect send_again(edit state, device_of(state, "ann"), "art", 0, nine) is none
  expect state.appointments("ann") == booked and state.meter(9).sent_in(9) == 1
}

type Unassignment = leaves_group | lesson_leaves_group | group_is_removed

test "a GET that comes between the end of an assignment and its plan gets no piece" {
  var state = planned_school()
  _ = groups.set_members(edit state, "7a", ["ann"], nine)
  _ = groups.assign(edit state, "art", ["7a"], nine)
  Setback.stops_asking.happen(edit state)
  planning.replan(edit state, nine)
  expect get(edit state) is :answered(:piece("art", 0, _, _))
  confirm_art(edit state, 0)

  match each(Unassignment.all) {
    :leaves_group => _ = groups.set_members(edit state, "7a", ["bo"], nine)
    :lesson_leaves_group => _ = groups.assign(edit state, "art", [], nine)
    :group_is_removed => groups.remove(edit state, "7a")
  }

  expect get(edit state) == :outdated
  planning.catch_up(edit state, state.revision, nine)
  expect get(edit state) == :answered(:wait(none))
}

test "a download doesn't wait for the plan that someone else's change calls for" {
  var state = planned_school()
  _ = supply.set_cuts(edit state, "lviv", [9])
  expect send_if_booked(edit state, device_of(state, "ann"), nine)
    == some(:piece("art", 0, sha256.sha256(art_piece(0)), art_piece(0)))
}

test "a GET that needs a new plan doesn't make one on the spot" {
  var state = planned_school()
  expect get(edit state) is :answered(:piece("art", 0, _, _))
  if each(false, true) {
    confirm_art(edit state, 0)
    Setback.town_is_cut.happen(edit state)
  }

  planned_revision = state.planned_revision
  _ = get(edit state)
  expect state.planned_revision == planned_revision
}

test "a piece that has changed on the disk isn't sent" {
  sim.allow_panics(1)
  var state = planned_school(), bytes = art_piece(0)
  bytes[each(0, 65_535)] = 1
  state.pieces.put(("art", 0), Piece { bytes })
  was_sent = tasks.isolated(() => {
    var draft = copy state
    get(edit draft) is :answered(:piece(..))
  }) catch _ {
    false
  }

  expect not was_sent
}

test "a piece that has changed on the disk since it was confirmed isn't sent again" {
  sim.allow_panics(1)
  var state = planned_school()
  confirm_art(edit state, 0)
  planning.replan(edit state, nine)
  is_damaged = each(false, true)
  if is_damaged { state.pieces.put(("art", 0), Piece { bytes: art_piece(1) }) }
  was_sent = tasks.isolated(() => {
    var draft = copy state
    send_again(edit draft, device_of(draft, "ann"), "art", 0, nine) is not none
  }) catch _ {
    false
  }

  expect was_sent == not is_damaged
}
