// Plays random school days through the protocol, and after each step judges every pupil's plan by
// a model. The model is written from SPEC.md, README.md and NOTES.md, and calls none of the
// server's code.
//
// A step sends a request, checks its reply and updates the model. `review` then reads what the
// server shows, and the `judge_` functions, which change nothing, compare that with the model.
import graph
import random
import server/scenarios { close, move_clock }
import ./scenes {
  announce, at, enroll, got, listed, piece_of, piece_reply, publish, put, restart_after_crash,
  restart_after_power_loss, send, set_capacity, span, with_school,
}

with scenarios

// Lesson n has n + 1 pieces. Hours are those of one day.
const lesson_names: [Str; 3] = ["art", "maths", "music"]
const pupil_names: [Str; 3] = ["ann", "bo", "cy"]
const group_names: [Str; 2] = ["7a", "club"]
const last_hour = 24

// Each row is one town.
const town_names: [[Str; 3]; 2] = [
  ["Кам'янське", "кам’янське", "КАМʼЯНСЬКЕ"],
  ["Камянське", "камянське", "кАМЯНСЬКЕ"],
]

data Device {
  token: Text? = none,  // It's none unless the pupil is enrolled.
  town: Int = 0,
  town_as_typed: Text = "",
  speed: Int = 0,
  wants: List<Int> = [],
  online: List<Int> = [],
  confirmed: [Int; 3] = [0; 3],
  sent: List<Int> = [],             // The minute at which each piece was sent.
  unconfirmed: (Int, Int)? = none,  // A lesson, and the minute when its piece was sent.
  called_in: Int? = none,
  plan: Plan = Plan {},  // The one that it last saw.
  missed: Int = 0,
}

data Booking { pupil: Int, lesson: Int, hour: Int, pieces: Int }

// A reply to PLAN. `outlooks` has its lines on how each lesson stands.
data Plan { bookings: List<Booking> = [], outlooks: List<Text> = [] }

fn Plan.calling_times(self) -> List<Int> { Set.of(@bookings.map(booking => booking.hour)).keys() }

data Group { pupils: List<Int> = [], lessons: List<Int> = [] }

// What lasts only until the server next makes a plan.
data LastPlan {
  hopeless: List<(Int, Int)> = [],  // The pupil and lesson of each download that it judged so.
  places_taken: Int = 0,            // How many of their places AGAIN has taken since.
}

data Model {
  groups: List<Group?> = [none, none],
  minute: Int = 9 * 60,
  capacity: [Int; last_hour] = [3; last_hour],
  due: [Int; 3] = [12; 3],
  stored: List<Int?> = [1, 2, 3],  // Each lesson's uploaded pieces, or none if it was dropped.
  sent: List<Int> = [],  // This includes the pieces of pupils who have since been removed.
  cuts: List<List<Int>> = [[], []],
  last_plan: LastPlan = LastPlan {},
  devices: List<Device> = [Device {}, Device {}, Device {}],
}

// ## What follows from the facts

fn Model.hour(self) -> Int { @minute / 60 }

fn Model.is_ready(self, lesson: Int) -> Bool { @stored[lesson] == lesson + 1 }

// What an hourly rate still allows in an hour, of which some may have gone.
fn Model.left(self, hour: Int, rate: Int, sent: [Int]) -> Int {
  minutes = ((hour + 1) * 60 - @minute).clamp(0, 60)
  in_hour = sent.filter(minute => minute / 60 == hour)
  just_sent = in_hour.count(minute => minute == @minute)
  max(min((rate * minutes).ceil_div(60) - just_sent, rate - in_hour.size), 0)
}

fn Model.room(self, hour: Int) -> Int { @left(hour, @capacity[hour], @sent) }

fn Model.limit(self, pupil: Int, hour: Int) -> Int {
  device = @devices[pupil]
  has_power = device.online.has(hour) and not @cuts[device.town].has(hour)
  if has_power { @left(hour, device.speed, device.sent) } else { 0 }
}

fn Model.on_its_way(self, pupil: Int, lesson: Int) -> Int {
  (sent_lesson, sent_at) = @devices[pupil].unconfirmed else return 0
  if sent_lesson == lesson and @minute < sent_at + 10 { 1 } else { 0 }
}

fn Model.groups_of(self, lesson: Int) -> List<Group> {
  @groups.filter_map(group => group).filter(group => group.lessons.has(lesson))
}

fn Model.is_assigned(self, pupil: Int, lesson: Int) -> Bool {
  @groups_of(lesson).any(group => group.pupils.has(pupil))
}

fn Model.is_needed(self, pupil: Int, lesson: Int) -> Bool {
  @devices[pupil].wants.has(lesson) or @is_assigned(pupil, lesson)
}

fn Model.need(self, pupil: Int, lesson: Int) -> Int {
  if not @is_needed(pupil, lesson) { return 0 }
  lesson + 1 - @devices[pupil].confirmed[lesson] - @on_its_way(pupil, lesson)
}

fn Model.lacks(self, pupil: Int, lesson: Int) -> Bool {
  @devices[pupil].confirmed[lesson] < lesson + 1
}

fn Model.is_hopeless(self, pupil: Int, lesson: Int) -> Bool {
  alone = List.filled_by(@due[lesson], hour => min(@limit(pupil, hour), @room(hour))).sum()
  alone < @need(pupil, lesson)
}

// The downloads that a plan would judge hopeless, if it were made now.
fn Model.hopeless_now(self) -> List<(Int, Int)> {
  var hopeless = List<(Int, Int)>()
  for pupil, device in @devices {
    if device.called_in is none { continue }
    for lesson in 0..3 {
      if @is_ready(lesson) and @is_hopeless(pupil, lesson) { hopeless.push((pupil, lesson)) }
    }
  }

  hopeless
}

// Each step that leads to a new plan calls this, once it has changed the facts.
fn Model.note_new_plan(edit self) { @last_plan = LastPlan { hopeless: @hopeless_now() } }

fn Model.most_deliverable(self, with_hopeless: Bool) -> Int {
  (source, sink, first_need, first_hour, first_line) = (0, 1, 2, 11, 11 + last_hour)
  var edges = List<(Int, Int, Int)>()
  for hour in 0..last_hour { edges.push((first_hour + hour, sink, @room(hour))) }

  for pupil in 0..3 {
    line = first_line + pupil * last_hour
    for hour in 0..last_hour {
      edges.push((line + hour, first_hour + hour, @limit(pupil, hour)))
    }

    for lesson in 0..3 {
      if not @is_ready(lesson) or (not with_hopeless and @is_hopeless(pupil, lesson)) { continue }
      need = first_need + pupil * 3 + lesson
      edges.push((source, need, @need(pupil, lesson)))
      for hour in 0..@due[lesson] { edges.push((need, line + hour, 3)) }
    }
  }

  network = graph.Network.from_edges(
    first_line + 3 * last_hour,
    edges.map(edge => (edge.0, edge.1)),
  ) else panic("every edge joins two nodes")
  network.max_flow(source, sink, edges.map(edge => u32(edge.2))).total
}

// ## Reading plans

fn number(word: Str) -> Int { word.trim_suffix("Z").to_int() else panic("not a number") }

fn lesson_number(word: Str) -> Int { lesson_names.find(word) else panic("not a lesson") }

fn read_plan(pupil: Int) -> Plan {
  var plan = Plan {}
  for line in listed(pupil_names[pupil], "PLAN") {
    ["call", hour, lesson, pieces] = line.words().list() else {
      plan.outlooks.push(line)
      continue
    }

    plan.bookings.push(Booking {
      pupil,
      lesson: lesson_number(lesson),
      hour: number(hour),
      pieces: number(pieces),
    })
  }

  plan
}

fn Model.read_plans(edit self) {
  for pupil in 0..3 {
    if @devices[pupil].token is not none { @devices[pupil].plan = read_plan(pupil) }
  }
}

fn Model.bookings(self) -> List<Booking> { @devices.flat_map(device => device.plan.bookings) }

// How many pieces the chosen bookings have.
fn Model.booked(self, is_chosen: fn(Booking) -> Bool) -> Int {
  @bookings().filter(is_chosen).sum(booking => booking.pieces)
}

fn Model.pieces_for(self, pupil: Int, lesson: Int) -> Int {
  @booked(booking => booking.pupil == pupil and booking.lesson == lesson)
}

fn Model.shortfall(self, pupil: Int, lesson: Int) -> Int {
  @need(pupil, lesson) - @pieces_for(pupil, lesson)
}

fn Model.spare_room(self, hour: Int) -> Int {
  @room(hour) - @booked(booking => booking.hour == hour)
}

fn Model.spare_speed(self, pupil: Int, hour: Int) -> Int {
  @limit(pupil, hour) - @booked(booking => booking.pupil == pupil and booking.hour == hour)
}

// ## Judging plans

// Looks at all that the server shows, as is done after each step.
fn Model.review(edit self) {
  @read_plans()
  @judge_limits()
  @judge_totals()
  for pupil in 0..3 { @judge_order(pupil) }
  @judge_reports()
}

// Every booking is needed and in time, and no hour is overbooked.
fn Model.judge_limits(self) {
  for booking in @bookings() {
    expect @is_ready(booking.lesson) and booking.hour < @due[booking.lesson] and booking.pieces > 0
  }

  for hour in 0..last_hour { expect @spare_room(hour) >= 0 }
  for pupil in 0..3 {
    for hour in 0..last_hour { expect @spare_speed(pupil, hour) >= 0 }
    for lesson in 0..3 { expect @shortfall(pupil, lesson) >= 0 }
  }
}

// As many pieces are booked as can be, both in all and for the downloads that aren't hopeless.
fn Model.judge_totals(self) {
  // AGAIN makes no chain of moves, so it may take a hopeless place that a new plan would win back.
  most = @most_deliverable(with_hopeless: true)
  expect most - @last_plan.places_taken <= @booked(_ => true) <= most

  // A download that turns hopeless as pieces are sent keeps its places until the next plan.
  if @hopeless_now() == @last_plan.hopeless {
    hopeful = @booked(booking => not @is_hopeless(booking.pupil, booking.lesson))
    expect hopeful == @most_deliverable(with_hopeless: false)
  }
}

// Each place, from the earliest on, goes to the first download that leaves the rest in time.
fn Model.judge_order(self, pupil: Int) {
  own = @devices[pupil].plan.bookings
  expect Set.of(own.map(booking => (booking.hour, booking.lesson))).size == own.size
  hours = own.flat_map(booking => List.filled(booking.pieces, booking.hour))
  pieces = own.flat_map(booking => List.filled(booking.pieces, booking.lesson))
  expect hours.is_sorted()
  for place, given in pieces {
    waiting = pieces[place..].sorted_by(
      lesson => (@last_plan.hopeless.has((pupil, lesson)), @due[lesson], lesson)
    )
    first = waiting.first_where(lesson => {
      var deadlines = waiting.map(other => @due[other]).sorted()
      _ = deadlines.remove(deadlines.find(@due[lesson]) else panic("it's waiting"))
      List.filled_by(deadlines.size, at => hours[place + 1 + at] < deadlines[at]).all(fits => fits)
    })

    expect first == given
  }
}

// ## Judging reports

fn Model.judge_reports(self) {
  for pupil, device in @devices { expect device.plan.outlooks == @expected_outlooks(pupil) }
  for lesson, name in lesson_names {
    if @stored[lesson] is none {
      expect send("teacher", "SHORT {name}") == "ERR missing"
    } else {
      expect listed("teacher", "SHORT {name}") == @expected_short_pupils(lesson)
    }
  }

  expect listed("teacher", "SHORT") == @expected_shortages()
  expect listed("teacher", "LESSONS").map(line => without_size_and_hash(line))
    == @expected_lessons()
  expect listed("teacher", "PUPILS") == @expected_pupils()
  expect listed("teacher", "GROUPS") == @expected_groups()
}

fn Model.outlook(self, pupil: Int, lesson: Int) -> Text {
  confirmed = @devices[pupil].confirmed[lesson]
  planned = @pieces_for(pupil, lesson) + @on_its_way(pupil, lesson)
  "confirmed {confirmed} planned {planned} short {@shortfall(pupil, lesson)}"
}

fn Model.expected_outlooks(self, pupil: Int) -> List<Text> {
  var lines = List<Text>()
  for lesson, name in lesson_names {
    if @devices[pupil].called_in is none or not @is_needed(pupil, lesson) { continue }
    if @stored[lesson] is none {
      lines.push("lesson {name} unknown")
    } else if @devices[pupil].wants.has(lesson) or @due[lesson] > @hour() {
      lines.push("lesson {name} {@outlook(pupil, lesson)}")
    }
  }

  lines
}

// Whether SHORT takes in a pupil who has called.
fn Model.may_be_short(self, pupil: Int, lesson: Int) -> Bool {
  is_in_doubt = @devices[pupil].missed >= 1 or @due[lesson] * 60 - @minute <= 60
  @is_needed(pupil, lesson)
    and (@shortfall(pupil, lesson) > 0 or (is_in_doubt and @lacks(pupil, lesson)))
}

// The same for one who never has.
fn Model.is_silent(self, pupil: Int, lesson: Int) -> Bool {
  @groups_of(lesson).is_empty() or (@is_assigned(pupil, lesson) and @lacks(pupil, lesson))
}

fn Model.expected_short_pupils(self, lesson: Int) -> List<Text> {
  var lines = List<Text>()
  for pupil, device in @devices {
    if device.token is none { continue }
    if device.called_in is none {
      if @is_silent(pupil, lesson) { lines.push("{pupil_names[pupil]} silent") }
    } else if @may_be_short(pupil, lesson) {
      lines.push("{pupil_names[pupil]} {@outlook(pupil, lesson)} missed {device.missed}")
    }
  }

  lines
}

fn Model.expected_shortages(self) -> List<Text> {
  var lines = List<(Int, Text)>()
  for lesson, name in lesson_names {
    if @stored[lesson] is none or @due[lesson] <= @hour() { continue }
    has_groups = not @groups_of(lesson).is_empty()
    count =
      @expected_short_pupils(lesson).count(line => has_groups or not line.ends_with(" silent"))
    if count > 0 {
      lines.push((@due[lesson], "{name} due {clock(@due[lesson])} pupils {count}"))
    }
  }

  lines.sorted().map(entry => entry.1)
}

fn Model.expected_lessons(self) -> List<Text> {
  var lines = List<Text>()
  for lesson, name in lesson_names {
    stored = @stored[lesson] else continue
    lines.push("{name} due {clock(@due[lesson])} stored {stored}/{lesson + 1}")
  }

  lines
}

fn Model.expected_pupils(self) -> List<Text> {
  var lines = List<Text>()
  for pupil, device in @devices {
    if device.token is none { continue }
    called = device.called_in.map(hour => clock(hour)) else "never"
    lines.push("{pupil_names[pupil]} {device.town_as_typed} called {called} missed {device.missed}")
  }

  lines
}

fn Model.expected_groups(self) -> List<Text> {
  var lines = List<Text>()
  for number, name in group_names {
    group = @groups[number] else continue
    coming = [0, 1, 2].filter(lesson => group.lessons.has(lesson) and @due[lesson] > @hour())
    members = named(group.pupils, pupil_names)
    lines.push("{name} pupils {members} lessons {named(coming, lesson_names)}")
  }

  lines
}

fn without_size_and_hash(line: Str) -> Text {
  words = line.words().list()
  "{words[0]} {words[3..].join(" ")}"
}

fn clock(hour: Int) -> Text { "{hour.zero_pad(2)}Z" }

// ## Everyday steps

fn Model.pass_time(edit self, minutes: Int) {
  move_clock(1m * minutes)
  @minute += minutes
  now = @hour()
  for edit device in @devices {
    device.missed += device.plan.calling_times().count(hour => {
      hour < now and not device.sent.any(minute => minute / 60 == hour)
    })
  }

  @note_new_plan()
}

fn Model.fetch(edit self, pupil: Int, confirms: Bool) {
  first_call = @devices[pupil].plan.calling_times().min()

  // Giving up on a piece makes a new plan, which the pupil hasn't seen.
  was_planned = @devices[pupil].unconfirmed is none
  gives_up = [0, 1, 2].any(lesson => @on_its_way(pupil, lesson) > 0)
  @devices[pupil].unconfirmed = none
  if gives_up { @note_new_plan() }
  reply = send(pupil_names[pupil], "GET")
  ["PIECE", name, index, ..] = reply.words().list() else {
    expect reply.starts_with("WAIT ")
    if was_planned {
      expect first_call != @hour() and reply == "WAIT {first_call.map(hour => at(hour)) else "-"}"
    }

    return
  }

  (lesson, hour) = (lesson_number(name), @hour())
  if was_planned { expect first_call == hour }
  expect @limit(pupil, hour) > 0 and @room(hour) > 0 and hour < @due[lesson]
  expect @need(pupil, lesson) > 0 and number(index) == @devices[pupil].confirmed[lesson]
  expect @is_ready(lesson) and reply.ends_with("\n{piece_of(name, number(index), lesson + 1)}")
  @count_sent(pupil)
  if confirms {
    expect got(pupil_names[pupil], name, number(index), lesson + 1) == "OK {number(index) + 1}"
    @devices[pupil].confirmed[lesson] += 1
  } else {
    @devices[pupil].unconfirmed = (lesson, @minute)
  }
}

fn Model.count_sent(edit self, pupil: Int) {
  @sent.push(@minute)
  @devices[pupil].sent.push(@minute)
  @devices[pupil].missed = 0
}

fn comma_list(items: [Text]) -> Text {
  if items.is_empty() { "-" } else { items.join(",") }
}

fn named(numbers: [Int], names: [Str]) -> Text {
  comma_list(numbers.map(number => copy names[number]))
}

fn spans(hours: [Int]) -> Text { comma_list(hours.map(hour => span(hour, hour + 1))) }

// Each of the next few hours is chosen with one chance in `odds`.
fn Model.some_hours(self, edit rng: random.Rng, odds: Int) -> List<Int> {
  List.filled_by(4, ahead => @hour() + ahead).filter(_ => rng.below(odds) == 0)
}

fn Model.draw_call(edit self, edit rng: random.Rng, pupil: Int, asks: Bool = true) {
  (speed, wants) = (rng.below(5), [0, 1, 2].filter(_ => asks and rng.below(4) > 0))
  @call(pupil, speed, wants, online: @some_hours(edit rng, 2))
}

fn Model.call(edit self, pupil: Int, speed: Int, take wants: List<Int>, take online: List<Int>) {
  lessons = named(wants, lesson_names)
  _ = listed(pupil_names[pupil], "CALL {speed} {lessons} {spans(online)}")
  device = Device { ..@devices[pupil], speed, wants, online, called_in: @hour() }
  if device == @devices[pupil] { return }
  @devices[pupil] = device
  @note_new_plan()
}

// This announces the lesson afresh if it has been dropped.
fn Model.set_due(edit self, lesson: Int, due: Int) {
  stored = @stored[lesson] else 0
  expect announce(lesson_names[lesson], lesson + 1, due) == "OK {stored}"
  is_moved = @stored[lesson] is not none and @due[lesson] != due
  @stored[lesson] = stored
  @due[lesson] = due
  if is_moved { @note_new_plan() }
}

fn Model.set_cuts(edit self, town: Int, hours: [Int], spelling: Int) {
  residents = @devices.count(device => device.token is not none and device.town == town)
  expect send("teacher", "CUTS {town_names[town][spelling]} {spans(hours)}") == "OK {residents}"
  @cuts[town] = copy hours
  @note_new_plan()
}

fn Model.set_special_capacity(edit self, pieces: Int, hours: [Int]) {
  expect send("teacher", "CAPACITY {pieces} {spans(hours)}") == "OK"
  for hour in hours { @capacity[hour] = pieces }
  @note_new_plan()
}

fn Model.step(edit self, edit rng: random.Rng, pupil: Int) {
  match rng.below(12) {
    0 | 1 => @draw_call(edit rng, pupil)
    2 => @set_cuts(@devices[pupil].town, @some_hours(edit rng, 4), spelling: rng.below(3))
    3 => @set_special_capacity(rng.below(6), @some_hours(edit rng, 2))
    4 => @set_due(rng.below(3), due: @hour() + rng.below(5))
    5 | 6 => @pass_time([5, 10, 25][rng.below(3)])
    else => @fetch(pupil, confirms: rng.below(3) > 0)
  }
}

// ## Upheavals

// The pupil may be new, or may be moving. Either way, their last token stops working.
fn Model.enroll(edit self, edit rng: random.Rng, pupil: Int, town: Int) {
  (name, town_as_typed) = (pupil_names[pupil], town_names[town][rng.below(3)])
  token = enroll(name, town_as_typed)
  if @devices[pupil].token is not none { sign_out(name) }
  expect send(name, "PUPIL {name} {token}") == "OK"
  has_moved = @devices[pupil].token is not none and @devices[pupil].town_as_typed != town_as_typed
  @devices[pupil] = Device { ..@devices[pupil], token, town, town_as_typed }
  if has_moved { @note_new_plan() }
}

fn sign_out(name: Str) {
  expect send(name, "GET") == "ERR denied"
  close(name)
}

fn Model.remove(edit self, pupil: Int) {
  expect send("teacher", "REMOVE {pupil_names[pupil]}") == "OK"
  sign_out(pupil_names[pupil])
  @devices[pupil] = Device {}
  for edit each_group in @groups {
    if edit each_group is some(group) { group.pupils.retain(member => member != pupil) }
  }

  @note_new_plan()
}

fn Model.restart(edit self, loses_power: Bool) {
  if loses_power { restart_after_power_loss() } else { restart_after_crash() }

  for pupil, name in pupil_names {
    token = @devices[pupil].token else continue
    close(name)
    expect send(name, "PUPIL {name} {token}") == "OK"
  }

  @note_new_plan()
}

fn Model.drop(edit self, lesson: Int) {
  reply = send("teacher", "DROP {lesson_names[lesson]}")
  expect reply == if @stored[lesson] is none { "ERR missing" } else { "OK" }
  if @stored[lesson] is none { return }
  @stored[lesson] = none
  @set_groups(lesson, [])
  for edit device in @devices {
    device.confirmed[lesson] = 0
    if device.unconfirmed?.0 == lesson { device.unconfirmed = none }
  }

  @note_new_plan()
}

// Takes the first lesson that isn't ready one step nearer to it.
fn Model.upload(edit self, due: Int) {
  lesson = [0, 1, 2].find_where(each => not @is_ready(each)) else return
  index = @stored[lesson] else return @set_due(lesson, due)
  name = lesson_names[lesson]
  expect put(name, index, piece_of(name, index, lesson + 1)) == "OK {index + 1}"
  @stored[lesson] = index + 1
  if @is_ready(lesson) { @note_new_plan() }
}

// The piece may be one that came before a cut, or from a friend.
fn Model.confirm_next(edit self, pupil: Int, lesson: Int) {
  index = @devices[pupil].confirmed[lesson]
  reply = got(pupil_names[pupil], lesson_names[lesson], index, lesson + 1)
  if not @is_ready(lesson) {
    expect reply == "ERR missing"
  } else if index > lesson {
    expect reply == "ERR bad"
  } else {
    expect reply == "OK {index + 1}"
    was_expected = @on_its_way(pupil, lesson) > 0
    @devices[pupil].confirmed[lesson] += 1
    if @devices[pupil].unconfirmed?.0 == lesson { @devices[pupil].unconfirmed = none }
    if not was_expected { @note_new_plan() }
  }
}

fn Model.upheaval(edit self, edit rng: random.Rng, pupil: Int) {
  match rng.below(12) {
    0 | 1 => @restart(loses_power: rng.below(2) == 0)
    2 => @drop(rng.below(3))
    3 => @remove(pupil)
    4 => @enroll(edit rng, pupil, town: rng.below(2))
    5 => @pass_time([60, 125][rng.below(2)])
    6 | 7 => @confirm_next(pupil, rng.below(3))
    else => @upload(due: @hour() + 1 + rng.below(4))
  }
}

// ## Groups

// With no pupils, this removes the group.
fn Model.set_members(edit self, group: Int, pupils: [Int]) {
  reply = send("teacher", "GROUP {group_names[group]} {named(pupils, pupil_names)}")
  if pupils.any(pupil => @devices[pupil].token is none) {
    expect reply == "ERR missing"
    return
  }

  expect reply == "OK {pupils.size}"
  was = copy (@groups[group] else Group {})
  @groups[group] = if pupils.is_empty() { none } else { Group { ..was, pupils: copy pupils } }
  regroups_a_caller = [0, 1, 2].any(pupil => {
    @devices[pupil].called_in is not none and was.pupils.has(pupil) != pupils.has(pupil)
  })

  ends_assignments = pupils.is_empty() and not was.lessons.is_empty()
  if regroups_a_caller or ends_assignments { @note_new_plan() }
}

fn Model.assign(edit self, lesson: Int, groups: [Int]) {
  reply = send("teacher", "ASSIGN {lesson_names[lesson]} {named(groups, group_names)}")
  if @stored[lesson] is none or groups.any(group => @groups[group] is none) {
    expect reply == "ERR missing"
    return
  }

  @set_groups(lesson, groups)
  expect reply == "OK {[0, 1, 2].count(pupil => @is_assigned(pupil, lesson))}"
  @note_new_plan()
}

fn Model.set_groups(edit self, lesson: Int, groups: [Int]) {
  for number in 0..@groups.size {
    edit group = @groups[number] else continue
    group.lessons.retain(other => other != lesson)
    if groups.has(number) { group.lessons.push(lesson) }
  }
}

fn Model.organize(edit self, edit rng: random.Rng, pupil: Int) {
  match rng.below(8) {
    0 | 1 => @set_members(rng.below(2), [0, 1, 2].filter(_ => rng.below(2) == 0))
    2 => @draw_call(edit rng, pupil, asks: false)
    3 => {
      // The pupil comes back as one who has never called.
      @remove(pupil)
      @enroll(edit rng, pupil, town: rng.below(2))
      @set_members(rng.below(2), [0, 1, 2].filter(each => each == pupil or rng.below(2) == 0))
    }
    else => @assign(rng.below(3), [0, 1].filter(_ => rng.below(3) > 0))
  }
}

// ## Spoiled pieces

fn Model.has_spare_place(self, pupil: Int, hour: Int) -> Bool {
  @spare_room(hour) > 0 and @spare_speed(pupil, hour) > 0
}

// Whether a hopeless download has a place that this pupil could use.
fn Model.has_hopeless_place(self, pupil: Int, hour: Int) -> Bool {
  @bookings().any(booking => {
    booking.hour == hour
      and @last_plan.hopeless.has((booking.pupil, booking.lesson))
      and (booking.pupil == pupil or @spare_speed(pupil, hour) > 0)
  })
}

// What AGAIN takes, either in this hour or for a piece that it puts off.
type Place = spare | hopeless

fn Model.place_for_again(self, pupil: Int) -> Place? {
  if @has_spare_place(pupil, @hour()) { return :spare }
  var last_resort: Place? = none
  for booking in @bookings() {
    if booking.hour != @hour() { continue }
    if booking.pupil != pupil and @spare_speed(pupil, @hour()) == 0 { continue }
    if @last_plan.hopeless.has((booking.pupil, booking.lesson)) { last_resort = :hopeless }
    for later in booking.hour + 1..@due[booking.lesson] {
      if @has_spare_place(booking.pupil, later) { return :spare }
      if @has_hopeless_place(booking.pupil, later) { last_resort = :hopeless }
    }
  }

  last_resort
}

fn Model.refusal(self, pupil: Int, lesson: Int, index: Int) -> Text? {
  if not @is_ready(lesson) or @due[lesson] <= @hour() { return "ERR missing" }
  if index > lesson { return "ERR bad" }
  if index >= @devices[pupil].confirmed[lesson] { return "ERR order" }
  if @place_for_again(pupil) is none { return "ERR busy" }
  none
}

fn Model.ask_again(edit self, pupil: Int, lesson: Int, index: Int) {
  name = lesson_names[lesson]
  reply = send(pupil_names[pupil], "AGAIN {name} {index}")
  if @refusal(pupil, lesson, index) is some(refusal) {
    expect reply == refusal
    return
  }

  expect reply == piece_reply(name, index, lesson + 1)
  before = copy self
  taken = if @place_for_again(pupil) is some(:hopeless) { 1 } else { 0 }
  @last_plan.places_taken += taken
  @count_sent(pupil)
  @review()
  @judge_losses(before, taken)
}

// Just so many pieces have lost their places, and their downloads are hopeless.
fn Model.judge_losses(self, before: Model, count: Int) {
  expect @booked(_ => true) == before.booked(_ => true) - count
  for booking in before.bookings() {
    Booking { pupil, lesson, .. } = booking
    if not before.last_plan.hopeless.has((pupil, lesson)) {
      expect @pieces_for(pupil, lesson) == before.pieces_for(pupil, lesson)
    }
  }
}

// Most requests are for a piece that the pupil has, if need be from a friend.
fn Model.spoil(edit self, edit rng: random.Rng, pupil: Int) {
  lesson = rng.below(3)
  if @devices[pupil].confirmed[lesson] == 0 and rng.below(4) > 0 { @confirm_next(pupil, lesson) }
  @review()
  @ask_again(pupil, lesson, if rng.below(2) == 0 { 0 } else { rng.below(3) })
}

// ## Days

// Gives the server the capacity and the lessons that a new model has.
fn begin_day() -> Model {
  set_capacity(3)
  for lesson, name in lesson_names { publish(name, lesson + 1, due: 12) }

  Model {}
}

// The requests' own time adds up to less than one slot.
fn play_day(
  seed: u64,
  steps: Int,
  has_upheavals: Bool,
  has_groups: Bool = false,
  has_spoiling: Bool = false,
) {
  with_school(() => {
    var rng = random.new(seed), model = begin_day()
    for pupil in 0..3 {
      model.enroll(edit rng, pupil, town: pupil % 2)
      model.draw_call(edit rng, pupil, asks: not has_groups or pupil == 0)
    }

    if has_groups {
      for group in 0..2 { model.set_members(group, [group, 2]) }
      for lesson in 0..2 { model.assign(lesson, [lesson]) }
    }

    model.review()
    for _ in 0..steps {
      if model.hour() + 5 > last_hour { break }  // A step may name an hour that far ahead.
      pupil = rng.below(3)
      if model.devices[pupil].token is none {
        model.enroll(edit rng, pupil, town: rng.below(2))
      } else if has_spoiling and rng.below(2) == 0 {
        model.spoil(edit rng, pupil)
      } else if has_groups and rng.below(4) == 0 {
        model.organize(edit rng, pupil)
      } else if has_upheavals and rng.below(3) == 0 {
        model.upheaval(edit rng, pupil)
      } else {
        model.step(edit rng, pupil)
      }

      model.review()
    }
  })
}

test "every plan is valid, the best there is, and reported as it is" (seed: u64) {
  set_time_limit(120s)
  play_day(seed, steps: 24, has_upheavals: false)
}

test "plans and reports stay right through restarts, drops, slow uploads and moves" (seed: u64) {
  set_time_limit(120s)
  play_day(seed, steps: 48, has_upheavals: true)
}

test "plans and reports stay right as teachers change groups and assignments" (seed: u64) {
  set_time_limit(120s)
  play_day(seed, steps: 48, has_upheavals: true, has_groups: true)
}

test "plans and reports stay right as devices ask for spoiled pieces again" (seed: u64) {
  set_time_limit(120s)
  play_day(seed, steps: 36, has_upheavals: true, has_groups: seed % 2 == 0, has_spoiling: true)
}

test "the model allows for a hopeless place that AGAIN took, until the next plan wins it back" {
  with_school(() => {
    (ann, bo, cy) = (0, 1, 2)
    (art, maths, music) = (0, 1, 2)
    var rng = random.new(0), model = begin_day()
    for pupil in 0..3 { model.enroll(edit rng, pupil, town: 0) }
    model.set_special_capacity(2, [9, 10, 11])
    model.confirm_next(cy, art)
    model.call(ann, speed: 1, wants: [music], online: [9])
    model.call(bo, speed: 1, wants: [art], online: [9, 10])
    model.call(cy, speed: 2, wants: [maths], online: [9, 10, 11])
    model.review()

    // Ann could keep her place only if Bo moved to 10:00, and Cy made way for him there.
    model.ask_again(cy, art, 0)
    expect model.pieces_for(ann, music) == 0
    expect model.booked(_ => true) == model.most_deliverable(with_hopeless: true) - 1

    // A call that changes nothing makes no plan.
    model.call(ann, speed: 1, wants: [music], online: [9])
    model.review()

    model.set_special_capacity(2, [9])
    model.review()
    expect model.pieces_for(ann, music) == 1
  })
}
