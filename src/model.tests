// Plays random school days through the protocol, and after each step judges every pupil's plan by
// a model. The model is written from SPEC.md and NOTES.md, and calls none of the server's code.
import graph
import random
import server/scenarios { move_clock }
import ./scenes { announce, at, got, join, listed, publish, send, set_capacity, span, with_school }

with scenarios

// Lesson n has n + 1 pieces, and pupil n lives in town n % 2. Hours are those of one day.
const lesson_names: [Str; 3] = ["art", "maths", "music"]
const pupil_names: [Str; 3] = ["ann", "bo", "cy"]
const last_hour = 24

data Device {
  speed: Int = 0,
  wants: List<Int> = [],
  online: List<Int> = [],
  confirmed: [Int; 3] = [0; 3],
  sent: List<Int> = [],             // The minute at which each piece was sent.
  unconfirmed: (Int, Int)? = none,  // A lesson, and the minute when its piece was sent.
  called_in: Int? = none,
  calling_times: List<Int> = [],  // The hours in the plan that it last saw.
  missed: Int = 0,
}

data Model {
  minute: Int = 9 * 60,
  capacity: [Int; last_hour] = [3; last_hour],
  due: [Int; 3] = [12; 3],
  cuts: List<List<Int>> = [[], []],
  devices: List<Device> = [Device {}, Device {}, Device {}],
}

fn Model.hour(self) -> Int { @minute / 60 }

// What an hourly rate still allows in an hour, of which some may have gone.
fn Model.left(self, hour: Int, rate: Int, sent: [Int]) -> Int {
  minutes = ((hour + 1) * 60 - @minute).clamp(0, 60)
  in_hour = sent.filter(minute => minute / 60 == hour)
  just_sent = in_hour.count(minute => minute == @minute)
  max(min((rate * minutes).ceil_div(60) - just_sent, rate - in_hour.size), 0)
}

fn Model.room(self, hour: Int) -> Int {
  @left(hour, @capacity[hour], @devices.flat_map(device => copy device.sent))
}

fn Model.limit(self, pupil: Int, hour: Int) -> Int {
  device = @devices[pupil]
  has_power = device.online.has(hour) and not @cuts[pupil % 2].has(hour)
  if has_power { @left(hour, device.speed, device.sent) } else { 0 }
}

fn Model.on_its_way(self, pupil: Int, lesson: Int) -> Int {
  (sent_lesson, sent_at) = @devices[pupil].unconfirmed else return 0
  if sent_lesson == lesson and @minute < sent_at + 10 { 1 } else { 0 }
}

fn Model.need(self, pupil: Int, lesson: Int) -> Int {
  if not @devices[pupil].wants.has(lesson) { return 0 }
  lesson + 1 - @devices[pupil].confirmed[lesson] - @on_its_way(pupil, lesson)
}

fn Model.most_deliverable(self) -> Int {
  (source, sink, first_need, first_hour, first_line) = (0, 1, 2, 11, 11 + last_hour)
  var edges = List<(Int, Int, Int)>()
  for hour in 0..last_hour { edges.push((first_hour + hour, sink, @room(hour))) }

  for pupil in 0..3 {
    line = first_line + pupil * last_hour
    for hour in 0..last_hour {
      edges.push((line + hour, first_hour + hour, @limit(pupil, hour)))
    }

    for lesson in 0..3 {
      need = first_need + pupil * 3 + lesson
      edges.push((source, need, @need(pupil, lesson)))
      for hour in 0..@due[lesson] { edges.push((need, line + hour, 3)) }
    }
  }

  network = graph.Network.from_edges(
    first_line + 3 * last_hour,
    edges.map(edge => (edge.0, edge.1)),
  ) else panic("every edge joins two nodes")
  network.max_flow(source, sink, edges.map(edge => u32(edge.2))).total
}

fn number(word: Str) -> Int { word.trim_suffix("Z").to_int() else panic("not a number") }

fn lesson_number(word: Str) -> Int { lesson_names.find(word) else panic("not a lesson") }

fn Model.judge_plans(edit self) {
  var school = [0; last_hour], short = List.filled(3, List<Text>())
  for pupil in 0..3 {
    device = @devices[pupil]
    var by_hour = [0; last_hour], by_lesson = [0; 3], outlooks = List<Text>()
    for line in listed(pupil_names[pupil], "PLAN") {
      ["call", hour, lesson, pieces] = line.words().list() else {
        outlooks.push(line)
        continue
      }

      expect number(hour) < @due[lesson_number(lesson)]
      expect number(pieces) > 0
      by_hour[number(hour)] += number(pieces)
      by_lesson[lesson_number(lesson)] += number(pieces)
    }

    for hour, pieces in by_hour {
      expect pieces <= @limit(pupil, hour)
      school[hour] += pieces
    }

    var expected = List<Text>()
    for lesson, booked in by_lesson {
      missing = @need(pupil, lesson) - booked
      expect missing >= 0
      if not device.wants.has(lesson) { continue }
      planned = booked + @on_its_way(pupil, lesson)
      outlook = "confirmed {device.confirmed[lesson]} planned {planned} short {missing}"
      expected.push("lesson {lesson_names[lesson]} {outlook}")
      if missing > 0 {
        short[lesson].push("{pupil_names[pupil]} {outlook} missed {device.missed}")
      }
    }

    expect outlooks == expected
    @devices[pupil].calling_times =
      List.filled_by(last_hour, hour => Int(hour)).filter(hour => by_hour[hour] > 0)
  }

  for hour, pieces in school { expect pieces <= @room(hour) }
  expect school.sum() == @most_deliverable()
  @judge_reports(short)
}

// `short` has each lesson's lines about the pupils who are short of it.
fn Model.judge_reports(self, short: [List<Text>]) {
  var summary = List<(Int, Text)>()
  for lesson, name in lesson_names {
    expect listed("teacher", "SHORT {name}") == short[lesson]
    if @due[lesson] > @hour() and not short[lesson].is_empty() {
      summary.push((@due[lesson], "{name} due {clock(@due[lesson])} pupils {short[lesson].size}"))
    }
  }

  expect listed("teacher", "SHORT") == summary.sorted().map(entry => entry.1)

  var roll = List<Text>()
  for pupil, device in @devices {
    called = device.called_in.map(hour => clock(hour)) else "never"
    roll.push("{pupil_names[pupil]} town-{pupil % 2} called {called} missed {device.missed}")
  }

  expect listed("teacher", "PUPILS") == roll
}

fn clock(hour: Int) -> Text { "{hour.zero_pad(2)}Z" }

fn Model.pass_time(edit self, minutes: Int) {
  move_clock(1m * minutes)
  @minute += minutes
  now = @hour()
  for edit device in @devices {
    device.missed += device.calling_times.count(hour => {
      hour < now and not device.sent.any(minute => minute / 60 == hour)
    })
  }
}

fn Model.fetch(edit self, pupil: Int, confirms: Bool) {
  first_call = @devices[pupil].calling_times.min()

  // Giving up on a piece makes a new plan, which the pupil hasn't seen.
  was_planned = @devices[pupil].unconfirmed is none
  @devices[pupil].unconfirmed = none
  reply = send(pupil_names[pupil], "GET")
  ["PIECE", name, index, ..] = reply.words().list() else {
    expect reply.starts_with("WAIT ")
    if was_planned {
      expect first_call != @hour() and reply == "WAIT {first_call.map(hour => at(hour)) else "-"}"
    }

    return
  }

  (lesson, hour) = (lesson_number(name), @hour())
  if was_planned { expect first_call == hour }
  expect @limit(pupil, hour) > 0 and @room(hour) > 0 and hour < @due[lesson]
  expect @need(pupil, lesson) > 0 and number(index) == @devices[pupil].confirmed[lesson]
  @devices[pupil].sent.push(@minute)
  @devices[pupil].missed = 0
  if confirms {
    expect got(pupil_names[pupil], name, number(index), lesson + 1) == "OK {number(index) + 1}"
    @devices[pupil].confirmed[lesson] += 1
  } else {
    @devices[pupil].unconfirmed = (lesson, @minute)
  }
}

fn comma_list(items: [Text]) -> Text {
  if items.is_empty() { "-" } else { items.join(",") }
}

fn spans(hours: [Int]) -> Text { comma_list(hours.map(hour => span(hour, hour + 1))) }

// Each of the next few hours is chosen with one chance in `odds`.
fn Model.some_hours(self, edit rng: random.Rng, odds: Int) -> List<Int> {
  List.filled_by(4, ahead => @hour() + ahead).filter(_ => rng.below(odds) == 0)
}

fn Model.call(edit self, edit rng: random.Rng, pupil: Int) {
  (speed, wants, online) =
    (rng.below(5), [0, 1, 2].filter(_ => rng.below(4) > 0), @some_hours(edit rng, 2))
  lessons = comma_list(wants.map(lesson => copy lesson_names[lesson]))
  _ = listed(pupil_names[pupil], "CALL {speed} {lessons} {spans(online)}")
  @devices[pupil] = Device { ..@devices[pupil], speed, wants, online, called_in: @hour() }
}

fn Model.step(edit self, edit rng: random.Rng) {
  pupil = rng.below(3)
  match rng.below(12) {
    0 | 1 => @call(edit rng, pupil)
    2 => {
      @cuts[pupil % 2] = @some_hours(edit rng, 4)
      expect send("teacher", "CUTS town-{pupil % 2} {spans(@cuts[pupil % 2])}").starts_with("OK")
    }
    3 => {
      (pieces, hours) = (rng.below(6), @some_hours(edit rng, 2))
      expect send("teacher", "CAPACITY {pieces} {spans(hours)}") == "OK"
      for hour in hours { @capacity[hour] = pieces }
    }
    4 => {
      lesson = rng.below(3)
      @due[lesson] = @hour() + rng.below(5)
      expect announce(lesson_names[lesson], lesson + 1, @due[lesson]) == "OK {lesson + 1}"
    }
    5 | 6 => @pass_time([5, 10, 25][rng.below(3)])
    else => @fetch(pupil, confirms: rng.below(3) > 0)
  }
}

test "every plan is valid, the best there is, and reported as it is" (seed: u64) {
  set_time_limit(120s)
  with_school(() => {
    var rng = random.new(seed), model = Model {}
    set_capacity(3)
    for lesson, name in lesson_names { publish(name, lesson + 1, due: 12) }

    for pupil, name in pupil_names {
      _ = join(name, "town-{pupil % 2}")
      model.call(edit rng, pupil)
    }

    // The requests' own time adds up to less than one slot, and the steps end within the day.
    for _ in 0..24 {
      model.judge_plans()
      model.step(edit rng)
    }
  })
}
