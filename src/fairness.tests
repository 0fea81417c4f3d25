// What one faulty or stolen device can cost anyone else.
import server/scenarios { close }
import ./scenes { join, send, with_school }

with scenarios

// Sends the requests without waiting for each reply, and returns the replies' lines.
fn send_many(connection: Str, request: Str, count: Int) -> List<Text> {
  send(connection, "{request}\n".repeat(count).trim_end()).lines().map(line => copy line)
}

// ## Calls

test "a new token can call, though a thief used up the last one's calls" {
  with_school(() => {
    _ = join("ann")
    expect send_many("ann", "CALL 0 - -", 121).last() == "ERR busy"

    close("ann")
    _ = join("ann")
    expect send("ann", "CALL 1 - -") == "OK 0"
  })
}
