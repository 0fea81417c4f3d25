// The steps that scenes are made of. They run the real main on a simulated network, disk and clock.
import codec
import sha256
import tasks
import time
import server/rules
import server/saved_state
import server/saved_state_disk
import server/scenarios { close, kill, main_host, move_clock, power_loss, start, write_bytes }
import ./hours { Slot }
import ./main
import ./state { database, State }

pub const teacher_token = "0123456789abcdef0123456789abcdef"

// Starts the server at 09:00 UTC on 2027-03-01, and signs in a connection named "teacher".
pub fn with_school(scene: fn()) {
  settings: List<Text> = ["--listen", "127.0.0.1:8090", "TEACHER_TOKENS=iryna:{teacher_token}"]
  scenarios.run(main.main, settings: settings, () => {
    expect send("teacher", "TEACHER {teacher_token}") == "OK"
    scene()
  })
}

// The same at 06:00, with a capacity of 100, and four pieces of "maths" that are due at 10:00.
pub fn with_early_school(scene: fn()) {
  with_school(() => {
    move_clock(-3h)
    set_capacity(100)
    publish("maths", 4, due: 10)
    scene()
  })
}

// The same at 00:00, with a capacity of 4 and no lessons. These pupils have joined.
pub fn with_small_school(pupils: [Str], scene: fn()) {
  with_school(() => {
    move_clock(-9h)
    set_capacity(4)
    for pupil in pupils { _ = join(pupil) }
    scene()
  })
}

// It's 06:00, and Olia has called for maths, which is due at 10:00. The scene is given her token.
pub fn with_olia(scene: fn(Str)) {
  with_early_school(() => {
    set_capacity(1_000)
    token = join("olia")
    _ = join("petro")
    _ = times("olia", "CALL 500 maths {span(6, 12)}")
    scene(token)
  })
}

// Sends a request on the named connection, which stays open. The reply is empty if there was none.
pub fn send(connection: Str, request: Str) -> Text {
  write_bytes(connection, "{request}\n", 10s).bytes().utf8_lossy().trim_end()
}

// Repeats a request without waiting for each reply, and returns all the replies.
pub fn send_many(connection: Str, request: Str, count: Int) -> Text {
  send(connection, "{request}\n".repeat(count).trim_end())
}

// Sends each connection's request at the same time, and returns the replies. The scene is run many
// times, so that the server meets them in different orders.
pub fn race(requests: [(Str, Str)]) -> List<Text> {
  simulate(only: [], () => tasks.map(requests, ((name, request)) => send(name, request)))
}

// Returns the pupil's token.
pub fn enroll(pupil: Str, town: Str) -> Text {
  send("teacher", "ENROLL {pupil} {town}").strip_prefix("OK ") else panic("not enrolled")
}

// Names an hour, counted from the midnight before a scene starts.
pub fn at(hour: Int) -> Text {
  midnight = time.parse("2027-03-01T00:00:00Z") else panic("not a time")
  "{time.format(midnight + 1h * hour)[..13]}Z"
}

// Each piece of each lesson is different, and the last is short.
pub fn piece_of(lesson: Str, index: Int, count: Int) -> Text {
  "{lesson} {index} ".pad_end(if index == count - 1 { 100 } else { 65_536 }, '.')
}

pub fn hash_of(text: Str) -> Text { codec.hex(sha256.sha256(text)) }

pub fn announce(lesson: Str, count: Int, due: Int) -> Text { announce_for(lesson, count, at(due)) }

// The same, with the hour as a teacher would type it.
pub fn announce_for(lesson: Str, count: Int, hour: Str) -> Text {
  whole = List.filled_by(count, index => piece_of(lesson, index, count)).join("")
  send("teacher", "LESSON {lesson} {whole.size} {hash_of(whole)} {hour}")
}

pub fn put(lesson: Str, index: Int, piece: Str) -> Text {
  request = "PUT {lesson} {index} {piece.size}\n{piece}"
  write_bytes("teacher", request, 10s).bytes().utf8_lossy().trim_end()
}

pub fn restart_after_power_loss() {
  power_loss()
  start_again()
}

pub fn restart_after_crash() {
  kill()
  start_again()
}

// Stops the server, saves what only an earlier release would have, and starts it on that data.
pub fn restart_with_old_data(save: pure fn(edit State, Slot)) {
  kill()
  main_host().run_function(() => {
    with saved_state.Store = saved_state_disk.open_in(database, "data") {
      database.upkeep().run(() => {
        database.change(rules.no_caller(), (state, tx) => save(edit state, Slot.at(tx.now)))
      })
    }
  })

  start_again()
}

fn start_again() {
  start([])
  close("teacher")
  expect send("teacher", "TEACHER {teacher_token}") == "OK"
}

pub fn publish(lesson: Str, count: Int, due: Int) {
  expect announce(lesson, count, due) == "OK 0"
  for index in 0..count {
    expect put(lesson, index, piece_of(lesson, index, count)) == "OK {index + 1}"
  }
}

pub fn set_capacity(pieces: Int) { expect send("teacher", "CAPACITY {pieces}") == "OK" }

// Enrolls a pupil, and signs in a connection of the same name. Returns the token.
pub fn join(pupil: Str, town: Str = "sumy") -> Text {
  token = enroll(pupil, town)
  expect send(pupil, "PUPIL {pupil} {token}") == "OK"
  token
}

pub fn span(from: Int, until: Int) -> Text { "{at(from)}/{at(until)}" }

pub fn listed(connection: Str, request: Str) -> List<Text> { lines_of(send(connection, request)) }

// Expects a listing, and returns its lines with the first day's date left out.
pub fn lines_of(reply: Str) -> List<Text> {
  lines = reply.replace("2027-03-01T", "").lines().map(line => copy line)
  expect lines[0] == "OK {lines.size - 1}"
  copy lines[1..]
}

pub fn times(pupil: Str, request: Str = "PLAN") -> List<Text> {
  listed(pupil, request).filter_map(line => line.strip_prefix("call ").map(rest => copy rest))
}

// What GET or AGAIN answers when it brings this piece.
pub fn piece_reply(lesson: Str, index: Int, count: Int) -> Text {
  piece = piece_of(lesson, index, count)
  "PIECE {lesson} {index} {piece.size} {hash_of(piece)}\n{piece}"
}

// Expects GET to bring exactly this piece.
pub fn get(pupil: Str, lesson: Str, index: Int, count: Int) {
  expect send(pupil, "GET") == piece_reply(lesson, index, count)
}

// Expects AGAIN to bring exactly this piece.
pub fn get_again(pupil: Str, lesson: Str, index: Int, count: Int) {
  expect send(pupil, "AGAIN {lesson} {index}") == piece_reply(lesson, index, count)
}

pub fn got(pupil: Str, lesson: Str, index: Int, count: Int) -> Text {
  send(pupil, "GOT {lesson} {index} {hash_of(piece_of(lesson, index, count))}")
}

// Expects GOT to be accepted. With no GET before it, the piece came from a friend.
pub fn confirm(pupil: Str, lesson: Str, index: Int, count: Int) {
  expect got(pupil, lesson, index, count) == "OK {index + 1}"
}

pub fn fetch(pupil: Str, lesson: Str, index: Int, count: Int) {
  get(pupil, lesson, index, count)
  confirm(pupil, lesson, index, count)
}

pub fn fetch_all(pupil: Str, lesson: Str, count: Int) {
  for index in 0..count { fetch(pupil, lesson, index, count) }
}

pub fn copy_from_friend(pupil: Str, lesson: Str, count: Int) {
  for index in 0..count { confirm(pupil, lesson, index, count) }
}
