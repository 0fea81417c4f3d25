// Draws crowded schools, and judges what's given up for AGAIN by a slow reading of README.md.
import random
import ./samples { credentials_of, device_of, nine }
import ./state { Line, empty_school, Lesson }
import ./supply

const pupil_names: List<Name> = ["ann", "bo", "cy", "dee"]
const lesson_names: List<Name> = ["art", "film", "maths", "music", "sums"]
const school_hours: List<hours.Hour> = [9, 10, 11, 12, 13]

// Some lessons are short and some are too long, so most places are booked, many of them hopelessly.
fn crowded_school(edit rng: random.Rng) -> State {
  var state = empty_school()
  for hour in school_hours {
    supply.set_special_capacity(edit state, 1 + rng.below(5), [hour])
  }

  for name in lesson_names {
    pieces = if rng.below(3) == 0 { 20 } else { 1 + rng.below(3) }
    due = 10 + max(rng.below(5), rng.below(5))
    state.lessons.put(name, Lesson { size: pieces * 65_536, digest: [0; 32], due, status: :ready })
  }

  for name in pupil_names {
    pupils.enroll(edit state, name, "sumy", credentials_of(name).token)
    wanted = lesson_names.filter(_ => rng.below(2) == 0)
    online = school_hours.filter(_ => rng.below(4) > 0)
    pupils.record_call(edit state, device_of(state, name), 1 + rng.below(3), wanted, online, nine)
  }

  planning.replan(edit state, nine)
  state
}

// One booked piece.
data Place { pupil: Name, hour: Int, lesson: Name, is_hopeless: Bool }

fn all_places(state: State) -> List<Place> {
  pupil_names.flat_map(pupil => state.appointments(pupil).flat_map(each => {
    place = Place { pupil, hour: each.hour, lesson: each.lesson, is_hopeless: each.is_hopeless }
    List.filled_by(each.pieces, _ => copy place)
  }))
}

fn is_free(state: State, places: [Place], pupil: Name, hour: hours.Hour) -> Bool {
  call = state.pupils.get(pupil)?.call else panic("everyone has called")
  taken = places.filter(place => place.hour == hour)
  own = taken.count(place => place.pupil == pupil)
  call.online.has(hour)
    and not state.cuts("sumy").has(hour)
    and taken.size + state.meter(hour).sent_in(hour) < state.capacity(hour)
    and own + state.line(pupil).meter.sent_in(hour) < call.speed
}

fn without(places: [Place], place: Place) -> List<Place> {
  var rest = copy places
  _ = rest.remove(places.find(place) else panic("it's booked"))
  rest
}

// The places that are booked once the asker has been given one, or none if they can't be.
fn after_making_way(state: State, asker: Name) -> List<Place>? {
  places = all_places(state).reversed().sorted_by(place => (place.pupil != asker, place.pupil[..]))
  if is_free(state, places, asker, 9) { return places }
  if after_putting_off(state, asker, places, [none]) is some(rest) { return rest }

  hopeless = places.filter(place => place.is_hopeless)
  for lost in hopeless {
    if is_free(state, without(places, lost), asker, 9) { return without(places, lost) }
  }

  after_putting_off(state, asker, places, hopeless.map(place => some(copy place)))
}

// `losses` has what may be given up to make room for the piece that's put off.
fn after_putting_off(state: State, asker: Name, places: [Place], losses: [Place?]) -> List<Place>? {
  for moved in places {
    others = without(places, moved)
    if not is_free(state, others, asker, 9) { continue }
    for hour in 10..(state.lessons.get(moved.lesson)?.due else panic("it's booked")) {
      for loss in losses {
        rest = loss.map(lost => without(others, lost)) else copy others
        if is_free(state, rest, moved.pupil, hour) { return rest + [Place { ..moved, hour }] }
      }
    }
  }

  none
}

fn hours_of(places: [Place]) -> List<(Name, Int)> {
  places.map(place => (copy place.pupil, place.hour)).sorted()
}

fn shares_of(places: [Place]) -> List<(Name, Name, Bool)> {
  places.map(place => (copy place.pupil, copy place.lesson, place.is_hopeless)).sorted()
}

// A new plan that gives a pupil the same hours and shares puts their pieces in the same order.
fn expect_planned_order(state: State) {
  var replanned = copy state
  planning.replan(edit replanned, nine)
  for pupil in pupil_names {
    kept = all_places(state).filter(place => place.pupil == pupil)
    fresh = all_places(replanned).filter(place => place.pupil == pupil)
    if hours_of(kept) == hours_of(fresh) and shares_of(kept) == shares_of(fresh) {
      expect kept == fresh
    }
  }
}

test "AGAIN takes the first place that it may, and is refused only if there's none" (seed: u64) {
  var rng = random.new(seed)
  for _ in 0..5 {
    var state = crowded_school(edit rng)
    for _ in 0..4 {
      asker = pupil_names[rng.below(pupil_names.size)]
      (before, expected) = (all_places(state), after_making_way(state, asker))
      expect make_spare(edit state, device_of(state, asker), nine) == (expected is not none)
      right = expected else {
        expect all_places(state) == before
        continue
      }

      expect hours_of(all_places(state)) == hours_of(right)
      expect shares_of(all_places(state)) == shares_of(right)
      state.sent.put(9, state.meter(9).plus_one(nine))
      state.lines.put(asker, Line { meter: state.line(asker).meter.plus_one(nine) })
      expect_planned_order(state)
    }
  }
}

test "between a change and its plan, a piece is put off only to an hour that still suits it" (
  seed: u64,
) {
  var rng = random.new(seed)
  for _ in 0..5 {
    var state = crowded_school(edit rng)
    changed = school_hours[1..].filter(_ => rng.below(2) == 0)
    name = lesson_names[rng.below(lesson_names.size)]
    lesson = state.lessons.get(name) else panic("it was just put")
    match rng.below(3) {
      0 => supply.set_special_capacity(edit state, rng.below(2), changed)
      1 => _ = supply.set_cuts(edit state, "sumy", changed)
      else => state.lessons.put(name, Lesson { ..lesson, due: 10 + rng.below(lesson.due - 9) })
    }

    before = copy state
    _ = make_spare(edit state, device_of(state, pupil_names[rng.below(pupil_names.size)]), nine)
    for place in all_places(state) {
      if all_places(before).has(place) { continue }
      expect state.lessons.get(place.lesson) is some(moved) and place.hour < moved.due
      if hours_of(all_places(before)).has((place.pupil, place.hour)) { continue }
      expect is_free(state, without(all_places(state), place), place.pupil, place.hour)
    }
  }
}
