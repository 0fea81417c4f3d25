// A device's limits, which bound what a faulty or stolen one can cost anyone else.
import random
import tasks
import server/scenarios { close, move_clock, wait }
import ./scenes {
  copy_from_friend, enroll, fetch, fetch_all, get, get_again, got, hash_of, join, piece_of,
  piece_reply, publish, race, send, send_many, set_capacity, span, times, with_olia, with_school,
}

with scenarios

const pupil_names: [Str; 2] = ["ann", "bo"]

// Gives the pupil a new token, in either of the ways that a teacher can.
fn replace_token(edit rng: random.Rng, pupil: Str) -> Text {
  if rng.below(2) == 0 { expect send("teacher", "REMOVE {pupil}") == "OK" }
  close(pupil)
  join(pupil)
}

// ## Calls

test "a device that calls without end is slowed, and can still see its plan" {
  with_school(() => {
    _ = join("ann")
    expect send_many("ann", "CALL 1 - -", 121).ends_with("OK 0\nERR busy")
    expect send("ann", "PLAN") == "OK 0"
  })
}

test "a replaced token can't use up the pupil's calls, or tell that they're used up" {
  with_school(() => {
    stolen = enroll("ann", "sumy")
    for thief in ["early", "late"] { expect send(thief, "PUPIL ann {stolen}") == "OK" }
    _ = join("ann")

    expect send("early", "CALL 1 - -") == "ERR denied"
    expect send_many("ann", "CALL 1 - -", 120).ends_with("OK 0")
    expect send("late", "CALL 1 - -") == "ERR denied"
  })
}

test "a new token can call, though a thief used up the last one's calls" {
  with_school(() => {
    _ = join("ann")
    expect send_many("ann", "CALL 0 - -", 121).lines().last() == "ERR busy"

    close("ann")
    _ = join("ann")
    expect send("ann", "CALL 1 - -") == "OK 0"
  })
}

test "each token has 120 calls, whatever was done with any other" (seed: u64) {
  with_school(() => {
    var rng = random.new(seed), used = [0; 2]
    for pupil in pupil_names { _ = join(pupil) }

    for _ in 0..8 {
      who = rng.below(2)
      if rng.below(3) == 0 {
        _ = replace_token(edit rng, pupil_names[who])
        used[who] = 0
      }

      calls = 1 + rng.below(100)
      accepted = min(calls, 120 - used[who])
      expect send_many(pupil_names[who], "CALL 0 - -", calls).lines()
        == List<Str>.filled_by(calls, at => if at < accepted { "OK 0" } else { "ERR busy" })
      used[who] += accepted
    }
  })
}

// ## Connections

test "each token has 32 connections, whatever is open with any other" (seed: u64) {
  with_school(() => {
    var rng = random.new(seed), tokens = List<Text>(), held = List<List<Text>>()
    for pupil in pupil_names {
      tokens.push(join(pupil))
      held.push([pupil])
    }

    for round in 0..6 {
      who = rng.below(2)
      pupil = pupil_names[who]
      if rng.below(4) == 0 {
        tokens[who] = replace_token(edit rng, pupil)
        held[who] = [pupil]  // The old token's connections are left open.
      }

      // Either side may hang up. The first connection is left for `replace_token` to close.
      while held[who].size > 1 and rng.below(2) == 0 and held[who].pop() is some(connection) {
        if rng.below(2) == 0 { expect send(connection, "QUIT") == "ERR unknown" }
        close(connection)
      }

      for number in 0..rng.below(36) {
        connection = "{round}-{number}"
        has_room = held[who].size < 32
        expect send(connection, "PUPIL {pupil} {tokens[who]}")
          == if has_room { "OK" } else { "ERR busy" }
        if has_room { held[who].push(connection) } else { close(connection) }
      }
    }
  })
}

test "a device that keeps losing power isn't shut out by its dead connections" {
  with_school(() => {
    token = join("ann")
    for number in 0..40 {
      wait(30s)
      expect send("boot-{number}", "PUPIL ann {token}") == "OK"
    }
  })
}

// ## Lost pieces

test "a device that never confirms doesn't use up another pupil's only hour" {
  with_school(() => {
    set_capacity(200)
    publish("art", 1, due: 10)
    for pupil in pupil_names {
      _ = join(pupil)
      expect times(pupil, "CALL 500 art {span(9, 10)}") == ["09Z art 1"]
    }

    _ = send_many("ann", "GET", 200)
    fetch("bo", "art", 0, 1)
  })
}

test "a device that has lost too many pieces is served again within ten minutes" {
  with_school(() => {
    set_capacity(500)
    publish("art", 1, due: 10)
    publish("maths", 2, due: 10)
    _ = join("ann")
    _ = times("ann", "CALL 500 art,maths {span(9, 10)}")
    replies = send_many("ann", "GET", 122)
    expect replies.count("PIECE art 0 ") == 121 and replies.ends_with("ERR busy")

    move_clock(10m)
    fetch("ann", "art", 0, 1)
    for index in 0..2 { fetch("ann", "maths", index, 2) }
  })
}

// What a device can send between two GETs without confirming the piece of "art" or "music".
fn excuse(edit rng: random.Rng) -> Text {
  match rng.below(6) {
    0 => "GOT art 0 {hash_of("noise")}\n"
    1 => "GOT done 0 {hash_of(piece_of("done", 0, 1))}\n"
    2 => "CALL 5000 {["art", "music"][rng.below(2)]} {span(9, 10)}\n"
    3 => "PLAN\n"
    else => ""
  }
}

// It may give up on 120 pieces in an hour. The server gives up on at most one in every ten minutes,
// and one more is on its way at the end.
test "whatever a device sends, on however many connections, it wastes few places" (seed: u64) {
  set_time_limit(120s)
  with_school(() => {
    set_capacity(5_000)
    for lesson in ["art", "music", "done"] { publish(lesson, 1, due: 10) }

    var rng = random.new(seed), sent = 0
    token = join("ann")
    expect got("ann", "done", 0, 1) == "OK 1"
    _ = times("ann", "CALL 5000 art {span(9, 10)}")
    connections = List.filled_by(1 + rng.below(4), number => "ann-{number}")
    for connection in connections { expect send(connection, "PUPIL ann {token}") == "OK" }

    for _ in 0..4 {
      bursts = connections.map(connection => {
        (copy connection, List.filled_by(40, _ => "{excuse(edit rng)}GET").join("\n"))
      })

      replies = tasks.map(bursts, ((connection, requests)) => send(connection, requests))
      sent += replies.sum(reply => reply.count("PIECE "))
      move_clock(5m * rng.below(3))
    }

    expect sent <= 120 + 3 + 1
  })
}

test "120 pieces are sent again in an hour, and refusals don't count" {
  with_olia(token => {
    fetch_all("olia", "maths", 4)
    for _ in 0..5 { expect send("olia", "AGAIN art 0") == "ERR missing" }
    set_capacity(0)
    expect send("olia", "AGAIN maths 3") == "ERR busy"
    set_capacity(1_000)
    expect send_many("olia", "AGAIN maths 3", 120).count(piece_reply("maths", 3, 4)) == 120
    expect send("olia", "AGAIN maths 3") == "ERR busy"
    expect send("olia", "AGAIN maths 4") == "ERR bad"

    // The refusals used no places either.
    set_capacity(125)
    expect times("petro", "CALL 500 maths {span(6, 7)}") == ["06Z maths 1"]
    wait(1h)
    close("olia")
    expect send("olia", "PUPIL olia {token}") == "OK"
    get_again("olia", "maths", 3, 4)
  })
}

test "AGAIN and a repeated GET share one limit, even when they race for the last of it" {
  with_olia(token => {
    copy_from_friend("olia", "maths", 4)
    publish("art", 1, due: 10)
    _ = times("olia", "CALL 500 art {span(6, 12)}")
    for _ in 0..2 { get("olia", "art", 0, 1) }
    expect send_many("olia", "AGAIN maths 3", 118).count(piece_reply("maths", 3, 4)) == 118

    requests = [("a", "AGAIN maths 3"), ("b", "AGAIN maths 3"), ("c", "GET")]
    for (name, _) in requests { expect send(name, "PUPIL olia {token}") == "OK" }
    replies = race(requests)
    expect replies.count(reply => reply.starts_with("PIECE ")) == 1
    expect replies.count(reply => reply == "ERR busy") == 2
  })
}
