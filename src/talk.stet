// Handles one connection.
import error
import net
import tasks
import server/auth_throttle
import server/config
import server/listener { Connection }
import server/slots
import ./commands
import ./protocol { Greeting }
import ./pupils
import ./rejection { Rejection }
import ./state { database }
import ./values { piece_size }

const max_greeting_size = 1_024
const max_line_size = 32_768
const max_group_line_size = 131_072  // A group is set in one line, which may name every pupil.

// One device mustn't fill the server. Each cut can leave a dead connection until the idle timeout,
// so this is enough for one that comes back every 30 seconds.
const device_connections = slots.Limit { name: "device connections", max_per_key: 32 }

pub const options: listener.Options = listener.Options {
  limits: tasks.Limits { cpu: :per_slice(60s) },  // The largest plans take a few seconds.
  idle_timeout: 10m,
  request_read_timeout: 5m,
  shutdown_timeout: 4s,
  memory_per_connection: 4 * piece_size,
}

pub fn handle_connection(edit connection: Connection, teachers: config.Tokens) {
  claim before commands.run_for_teacher(_, _) {
    auth_throttle.verify_token_text(_, _, teachers) returned :valid(_)
  }

  converse(edit connection, teachers) catch e {
    match e {
      listener.EndReason(reason) => fail reason
      Rejection(reason) => connection.send("ERR {reason.name}\n")
      error.Error(failure) => {
        Log.line("the store failed: {failure}")
        connection.send("ERR down\n")
      }
    }
  }
}

// The protocol has no message for the end of a connection.
pub fn send_goodbye(_socket: net.Conn, _reason: listener.EndReason) {}

// Signs the caller in, and answers requests until a failure ends the connection.
fn converse(edit connection: Connection, teachers: config.Tokens) {
  connection.mark_idle()
  caller = protocol.parse_greeting(connection.read_line(max_greeting_size))
  match caller {
    :teacher(token) => {
      outcome = auth_throttle.verify_token_text(connection.socket, token, teachers)
      if outcome is not :valid(_) { fail Rejection.denied }
      answer_all(edit connection, caller)
    }
    :pupil(credentials) => {
      // A pupil's token is 16 random bytes, so guesses needn't be slowed.
      key = pupils.sign_in(database.state(), credentials).limit_key()
      admitted = slots.try_run(device_connections, key, () => answer_all(edit connection, caller))
      if admitted is none { fail Rejection.busy }
    }
  }
}

fn answer_all(edit connection: Connection, caller: Greeting) {
  connection.send("OK\n")
  loop {
    connection.mark_idle()  // A shutdown doesn't wait for a connection that is between requests.
    line = read_request(edit connection, caller)
    reply = answer(edit connection, caller, line) catch Rejection(reason) {
      // After :unknown, the client may be speaking another protocol, so its later lines mustn't
      // run.
      if reason is :unknown | :denied { fail reason }
      "ERR {reason.name}\n".into_bytes()
    }

    connection.send(reply)
  }
}

fn read_request(edit connection: Connection, caller: Greeting) -> List<u8> {
  connection.read_line(max_line_size) catch :too_long {
    is_group = caller is :teacher(_) and connection.buffered().starts_with("GROUP ")
    if not is_group { fail listener.EndReason.too_long }
    connection.read_line(max_group_line_size)
  }
}

fn answer(edit connection: Connection, caller: Greeting, line: [u8]) -> List<u8> {
  match caller {
    :teacher(_) =>
      commands.run_for_teacher(edit connection, protocol.parse_teacher_request(line)).into_bytes()
    :pupil(credentials) => commands.run_for_pupil(credentials, protocol.parse_pupil_request(line))
  }
}
