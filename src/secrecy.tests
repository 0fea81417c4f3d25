// Plays the same requests in two schools whose pupils have different tokens.
import server/scenarios { checkpoint, close, count_writes_containing }
import ./scenes {
  at, enroll, hash_of, join, piece_of, publish, send, set_capacity, span, teacher_token,
  with_school,
}

with scenarios

// Every command, with arguments that are accepted and with some that aren't.
fn teacher_requests() -> List<Text> {
  [
    "PUPILS",
    "LESSONS",
    "SHORT",
    "SHORT art",
    "SHORT ann",
    "CAPACITY 1",
    "CAPACITY ann",
    "CAPACITY usual {span(9, 10)}",
    "CUTS sumy {span(11, 12)}",
    "CUTS ann ann",
    "REMOVE nobody",
    "GROUP 7a ann,bo",
    "GROUP ann nobody",
    "ASSIGN art 7a",
    "ASSIGN art ann",
    "GROUPS",
    "GROUP 7a -",
    "LESSON art 1 {hash_of("")} {at(12)}",
    "LESSON ann 1 {hash_of("x")} {at(12)}",
    "PUT ann 0 1\n",
    "DROP ann",
    "DROP ann",
    "ENROLL ann a,b",
  ]
}

fn pupil_requests() -> List<Text> {
  [
    "PLAN",
    "GET",
    "LESSONS",
    "CALL 1 art,ann {span(9, 12)}",
    "CALL ann - -",
    "GET",
    "GET",
    "GOT art 0 {hash_of("")}",
    "GOT art 0 {hash_of(piece_of("art", 0, 1))}",
    "GOT ann 0 {hash_of("")}",
    "AGAIN art 0",
    "AGAIN ann 0",
    "PLAN",
  ]
}

// Returns every reply but those to ENROLL, and then the tokens. Each spare enrollment changes the
// tokens that come after it.
fn play(spare_enrollments: Int) -> (List<Text>, List<Text>) {
  var replies = List<Text>(), tokens = List<Text>()
  with_school(() => {
    since = checkpoint()
    for _ in 0..spare_enrollments { _ = enroll("ann", "sumy") }

    set_capacity(1)
    publish("art", 1, due: 12)
    tokens = [join("ann"), join("bo")]
    for request in pupil_requests() {
      for pupil in ["ann", "bo"] { replies.push(send(pupil, request)) }
      replies.push(send("teacher", "SHORT art"))
    }

    for request in teacher_requests() { replies.push(send("teacher", request)) }

    for greeting in ["PUPIL ann {tokens[1]}", "PUPIL nobody {tokens[1]}", "TEACHER {tokens[1]}"] {
      expect send("stranger", greeting) == "ERR denied"
      close("stranger")
    }

    replies.push(send("teacher", "REMOVE ann"))
    replies.push(send("ann", "PLAN"))
    for token in tokens + [teacher_token] {
      expect not replies.any(reply => reply.contains(token))
      expect not since.was_logged(token)
      expect count_writes_containing(token) == 0
    }
  })

  (replies, tokens)
}

test "no reply depends on a token, and none is logged or saved" {
  (first_replies, first_tokens) = play(spare_enrollments: 0)
  (second_replies, second_tokens) = play(spare_enrollments: 2)
  expect not first_tokens.any(token => second_tokens.has(token))
  expect not first_replies.has("")
  expect first_replies == second_replies
}

test "a pupil can't use a teacher's command" {
  with_school(() => {
    token = join("ann")
    for request in teacher_requests() + ["ENROLL bo sumy", "REMOVE ann"] {
      if request == "LESSONS" { continue }
      close("ann")
      expect send("ann", "PUPIL ann {token}") == "OK"
      expect send("ann", request) == "ERR unknown"
    }
  })
}
