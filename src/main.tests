// Starting and stopping the server.
import server/scenarios { checkpoint, kill, send_sigterm, set_disk_fault, start }
import ./scenes { listed, send, teacher_token, with_early_school, with_school }

with scenarios

test "a shutdown doesn't wait for an idle client" {
  with_school(() => {
    since = checkpoint()
    send_sigterm()
    expect since.exit_codes() == [0]
    expect checkpoint().at - since.at < 1000
  })
}

test "the server starts on a full disk" {
  with_early_school(() => {
    kill()
    set_disk_fault(:full, checks_next_run: false)
    start([])
    expect send("back", "TEACHER {teacher_token}") == "OK"
    expect listed("back", "LESSONS").size == 1
  })
}
