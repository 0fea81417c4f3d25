// The groups that teachers put pupils in, and assign lessons to.
import ./hours { Slot }
import ./rejection { Rejection }
import ./state { GroupId, Lesson, max_assigned_per_pupil, max_groups, Pupil, State }
import ./values { Name }

// Makes a group, or replaces its members. Returns how many it has.
pub fn set_members(edit state: State, name: Name, pupils: [Name], now: Slot) -> Size {
  claim if succeeds {
    state.groups.row(name) is some(id) and every pupil: Name {
      is_in(state, pupil, id) == pupils.has(pupil) and keeps_others(old state, state, pupil, id)
    }
  }

  // A group keeps its number, and a new one doesn't take another's.
  claim if succeeds {
    match (old state).groups.row(name) {
      some(id) => state.groups.row(name) == id
      none => every other: Name { (old state).groups.row(other) != state.groups.row(name) }
    }
  }

  claim identical(state.lessons, (old state).lessons) and only_regroups_pupils(old state, state)

  if pupils.any(pupil => not state.pupils.has(pupil)) { fail Rejection.missing }
  id = state.groups.get(name) else unused_id(state)
  members = Set.of(pupils)
  if group_overloads(state, id, members, now) { fail Rejection.full }
  state.groups.put(name, id)
  regroup(edit state, id, members)
  members.size
}

// Removes a group and its assignments. It's no error if there's no such group.
pub fn remove(edit state: State, name: Name) {
  claim state.groups.row(name) is none
  claim if (old state).groups.row(name) is some(id) {
    every pupil: Name {
      not is_in(state, pupil, id) and keeps_others(old state, state, pupil, id)
    }
  }

  // Every lesson loses this group, and keeps its others.
  claim every title: Name {
    every id: GroupId {
      is_given(state, title, id)
        == (is_given(old state, title, id) and (old state).groups.row(name) != id)
    }
  }

  claim only_regroups_pupils(old state, state) and only_regroups_lessons(old state, state)

  id = state.groups.get(name) else return
  state.groups.remove(name)
  regroup(edit state, id, Set())
  end_assignments(edit state, id)
}

// Replaces a lesson's groups. Returns how many pupils are in them.
pub fn assign(edit state: State, name: Name, groups: [Name], now: Slot) -> Size {
  claim if succeeds {
    every id: GroupId {
      is_given(state, name, id) == any group in groups { state.groups.row(group) == id }
    }
  }

  claim every other: Name {
    other == name or state.lessons.row(other) == (old state).lessons.row(other)
  }

  was = state.lessons.get(name) else fail Rejection.missing
  if was.status is :dropping { fail Rejection.missing }
  ids = groups.map(group => state.groups.get(group) else fail Rejection.missing)
  lesson = Lesson { ..was, groups: Set.of(ids).keys() }
  if lesson_overloads(state, was, lesson, now) { fail Rejection.full }
  state.lessons.put(name, lesson)
  state.ask_for_new_plan()
  state.pupils.all().values().count(pupil => lesson.is_assigned_to(pupil))
}

fn unused_id(state: State) -> GroupId {
  claim if succeeds {
    every name: Name { state.groups.row(name) != result }
  }

  used = state.groups.all().values()
  for number in 0..max_groups {
    id = GroupId(number)
    if not used.has(id) { return id }
  }

  fail Rejection.full
}

fn regroup(edit state: State, id: GroupId, members: Set<Name>) {
  names = state.pupils.all().keys()
  for at, name in names {
    invariant every done in 0..at { is_in(state, names[done], id) == members.has(names[done]) }
    invariant every other: Name { keeps_others(old state, state, other, id) }
    invariant only_regroups_pupils(old state, state)

    pupil = state.pupils.get(name) else panic("it was just listed")
    if pupil.groups.has(id) == members.has(name) { continue }
    groups = if members.has(name) { pupil.groups + [id] } else { without(pupil.groups, id) }
    state.pupils.put(name, Pupil { ..pupil, groups })
    if pupil.call is not none { state.ask_for_new_plan() }
  }
}

fn end_assignments(edit state: State, id: GroupId) {
  names = state.lessons.all().keys()
  for at, name in names {
    invariant every done in 0..at { not is_given(state, names[done], id) }
    invariant every title: Name {
      every other: GroupId {
        other == id or is_given(state, title, other) == is_given(old state, title, other)
      }
    }

    invariant only_regroups_lessons(old state, state)

    lesson = state.lessons.get(name) else panic("it was just listed")
    if not lesson.groups.has(id) { continue }
    state.lessons.put(name, Lesson { ..lesson, groups: without(lesson.groups, id) })
    state.ask_for_new_plan()
  }
}

fn without(groups: [GroupId], id: GroupId) -> List<GroupId> { groups.filter(other => other != id) }

// ## The limit on a pupil's coming lessons
// A clock that's set back can put a pupil over it, so these judge only pupils who gain a lesson.

// Whether any of these pupils would have too many, with the group's lessons besides their own.
fn group_overloads(state: State, id: GroupId, members: Set<Name>, now: Slot) -> Bool {
  added = state.coming_for_group(id, now)
  if added.is_empty() { return false }
  coming = state.coming_lessons(now)
  state.pupils.all().to_list().any(((name, pupil)) => {
    if not members.has(name) { return false }
    own = Set.of(pupil.assigned_among(coming))
    gained = added.count(lesson => not own.has(lesson))
    gained > 0 and own.size + gained > max_assigned_per_pupil
  })
}

// Whether any pupil would have too many, if a stored lesson had these groups and this hour.
pub fn lesson_overloads(state: State, was: Lesson, lesson: Lesson, now: Slot) -> Bool {
  if lesson.groups.is_empty() or lesson.due <= now.hour { return false }
  coming = state.coming_lessons(now)
  state.pupils.all().values().any(pupil => {
    had_it = was.due > now.hour and was.is_assigned_to(pupil)
    lesson.is_assigned_to(pupil)
      and not had_it
      and pupil.assigned_among(coming).size >= max_assigned_per_pupil
  })
}

// ## For claims

spec fn is_in(state: State, pupil: Name, id: GroupId) -> Bool {
  state.pupils.row(pupil) is some(row) and row.groups.has(id)
}

spec fn is_given(state: State, lesson: Name, id: GroupId) -> Bool {
  state.lessons.row(lesson) is some(row) and row.groups.has(id)
}

// The pupil has joined or left no group but this one.
spec fn keeps_others(before: State, after: State, pupil: Name, id: GroupId) -> Bool {
  every other: GroupId {
    other == id or is_in(after, pupil, other) == is_in(before, pupil, other)
  }
}

// Pupils differ only in their groups, and that calls for a new plan unless they've never called.
spec fn only_regroups_pupils(before: State, after: State) -> Bool {
  after.revision >= before.revision and every name: Name {
    (old_row, new_row) = (before.pupils.row(name), after.pupils.row(name))
    new_row?.town == old_row?.town
      and new_row?.token_digest == old_row?.token_digest
      and new_row?.call == old_row?.call
      and (new_row?.groups == old_row?.groups
        or new_row?.call is none
        or after.revision > before.revision)
  }
}

// Lessons differ only in their groups, and that calls for a new plan.
spec fn only_regroups_lessons(before: State, after: State) -> Bool {
  after.revision >= before.revision and every name: Name {
    (old_row, new_row) = (before.lessons.row(name), after.lessons.row(name))
    new_row?.size == old_row?.size
      and new_row?.digest == old_row?.digest
      and new_row?.due == old_row?.due
      and new_row?.status == old_row?.status
      and (new_row?.groups == old_row?.groups or after.revision > before.revision)
  }
}
