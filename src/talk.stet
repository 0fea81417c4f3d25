// Handles one connection. A request gets its reply only once its changes are safely on disk.
import codec
import error
import net
import server/auth_throttle
import server/config
import server/listener { Connection }
import server/rules
import ./lessons
import ./protocol
import ./reports
import ./pupils
import ./rejection { Rejection }
import ./state { database }
import ./values { piece_size }

const max_greeting_size = 1_024
const max_line_size = 32_768

pub const options: listener.Options = listener.Options {
  idle_timeout: 10m,
  request_read_timeout: 5m,
  shutdown_timeout: 4s,
  memory_per_connection: 4 * piece_size,
}

pub fn handle_connection(edit connection: Connection, teachers: config.Tokens) {
  converse(edit connection, teachers) catch e {
    match e {
      listener.EndReason(reason) => fail reason
      Rejection(reason) => connection.send("ERR {reason.name}\n")
      error.Error(failure) => {
        Log.line("the store failed: {failure}")
        connection.send("ERR down\n")
      }
    }
  }
}

// The protocol has no message for the end of a connection.
pub fn send_goodbye(_socket: net.Conn, _reason: listener.EndReason) {}

// Signs the caller in, and answers requests until a failure ends the connection.
fn converse(edit connection: Connection, teachers: config.Tokens) {
  connection.mark_idle()
  :teacher(token) = protocol.parse_greeting(connection.read_line(max_greeting_size))
  if auth_throttle.verify_token_text(connection.socket, token, teachers) is not :valid(_) {
    fail Rejection.denied
  }

  connection.send("OK\n")
  loop {
    connection.mark_idle()  // A shutdown doesn't wait for a connection that is between requests.
    line = connection.read_line(max_line_size)
    reply = answer_teacher(edit connection, line) catch Rejection(reason) {
      // The client may be speaking another protocol, so its later lines mustn't run as commands.
      if reason is :unknown { fail reason }
      "ERR {reason.name}\n"
    }

    connection.send(reply)
  }
}

fn answer_teacher(edit connection: Connection, line: [u8]) -> Text {
  match protocol.parse_teacher_request(line) {
    :enroll(name, town) => {
      token = codec.hex(Random.bytes(16))
      database.change(rules.no_caller(), (state, _) => pupils.enroll(edit state, name, town, token))
      "OK {token}\n"
    }
    :announce(name, size, digest, due) => {
      stored = database.change(
        rules.no_caller(),
        (state, _) => lessons.announce(edit state, name, size, digest, due),
      )
      "OK {stored}\n"
    }
    :put(name, index, size) => {
      bytes = connection.read_exact(size)
      stored = database.change(
        rules.no_caller(),
        (state, _) => lessons.put(edit state, name, index, bytes),
      )
      "OK {stored else fail Rejection.damaged}\n"
    }
    :list_lessons => reports.all_lessons(database.state())
  }
}
