// The groups that teachers put pupils in, and assign lessons to.
import ./hours { Slot }
import ./rejection { Rejection }
import ./state { GroupId, Lesson, max_assigned_per_pupil, max_groups, Pupil, State }
import ./values { Name }

// Makes a group, or replaces its members. Returns how many it has.
pub fn set_members(edit state: State, name: Name, pupils: [Name], now: Slot) -> Size {
  if pupils.any(pupil => not state.pupils.has(pupil)) { fail Rejection.missing }
  id = state.groups.get(name) else unused_id(state)
  members = Set.of(pupils)
  if group_overloads(state, id, members, now) { fail Rejection.full }
  state.groups.put(name, id)
  regroup(edit state, id, members)
  members.size
}

// Removes a group and its assignments. It's no error if there's no such group.
pub fn remove(edit state: State, name: Name) {
  id = state.groups.get(name) else return
  state.groups.remove(name)
  regroup(edit state, id, Set())
  for (title, lesson) in state.lessons.all().to_list() {
    if not lesson.groups.has(id) { continue }
    state.lessons.put(title, Lesson { ..lesson, groups: without(lesson.groups, id) })
    state.ask_for_new_plan()
  }
}

// Replaces a lesson's groups. Returns how many pupils are in them.
pub fn assign(edit state: State, name: Name, groups: [Name], now: Slot) -> Size {
  was = state.lessons.get(name) else fail Rejection.missing
  if was.status is :dropping { fail Rejection.missing }
  ids = groups.map(group => state.groups.get(group) else fail Rejection.missing)
  lesson = Lesson { ..was, groups: Set.of(ids).keys() }
  if lesson_overloads(state, was, lesson, now) { fail Rejection.full }
  state.lessons.put(name, lesson)
  state.ask_for_new_plan()
  state.pupils.all().values().count(pupil => lesson.is_assigned_to(pupil))
}

fn unused_id(state: State) -> GroupId {
  used = state.groups.all().values()
  for number in 0..max_groups {
    id = GroupId(number)
    if not used.has(id) { return id }
  }

  fail Rejection.full
}

fn regroup(edit state: State, id: GroupId, members: Set<Name>) {
  for (name, pupil) in state.pupils.all().to_list() {
    if pupil.groups.has(id) == members.has(name) { continue }
    groups = if members.has(name) { pupil.groups + [id] } else { without(pupil.groups, id) }
    state.pupils.put(name, Pupil { ..pupil, groups })
    if pupil.call is not none { state.ask_for_new_plan() }
  }
}

fn without(groups: [GroupId], id: GroupId) -> List<GroupId> { groups.filter(other => other != id) }

// ## The limit on a pupil's coming lessons
// A clock that's set back can put a pupil over it, so these judge only pupils who gain a lesson.

// Whether any of these pupils would have too many, with the group's lessons besides their own.
fn group_overloads(state: State, id: GroupId, members: Set<Name>, now: Slot) -> Bool {
  added = state.coming_for_group(id, now)
  if added.is_empty() { return false }
  coming = state.coming_lessons(now)
  state.pupils.all().to_list().any(((name, pupil)) => {
    if not members.has(name) { return false }
    own = Set.of(pupil.assigned_among(coming))
    gained = added.count(lesson => not own.has(lesson))
    gained > 0 and own.size + gained > max_assigned_per_pupil
  })
}

// Whether any pupil would have too many, if a stored lesson had these groups and this hour.
pub fn lesson_overloads(state: State, was: Lesson, lesson: Lesson, now: Slot) -> Bool {
  if lesson.groups.is_empty() or lesson.due <= now.hour { return false }
  coming = state.coming_lessons(now)
  state.pupils.all().values().any(pupil => {
    had_it = was.due > now.hour and was.is_assigned_to(pupil)
    lesson.is_assigned_to(pupil)
      and not had_it
      and pupil.assigned_among(coming).size >= max_assigned_per_pupil
  })
}
