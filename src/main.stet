// lessons --listen HOST:PORT [--data DIR]
//
// Schedules pupils' lesson downloads around their power cuts, and serves the lessons. README.md
// has the protocol. TEACHER_TOKENS holds the teachers' tokens, as name:token pairs.
import cli
import net
import system
import tasks
import server/config
import server/listener
import server/saved_state
import server/saved_state_disk
import ./commands
import ./secrecy  // Nothing calls this, but importing it has it proved.
import ./state { database }
import ./talk

data Options is cli.Cli {
  listen: net.Address,  // where devices and teachers connect
  data: cli.File?,      // the folder that holds the school's data (data by default)
}

// A plan is saved in one change. With 200 lessons for each pupil, the largest takes about 90 MB.
const store_options = saved_state.Options { max_change_bytes: 128 << 20 }

fn serve(address: net.Address, teachers: config.Tokens) {
  commands.expire_saved_plan()
  has_listened = listener.serve(
    address.host,
    address.port,
    talk.options,
    port => Console.line("listening on {address.line_with_port(port)}"),
    connection => talk.handle_connection(edit connection, teachers),
    talk.send_goodbye,
  )
  if not has_listened { tasks.quit(1) }
}

// The exit code is 2 for a bad setting, 3 if the data is in use, 4 if it's damaged, and 1 for any
// other failure.
fn main() {
  system.private_file_modes()  // so that this machine's other users can't read what it saves
  options = cli.read<Options>("lessons")
  teachers = config.tokens_from_env("TEACHER_TOKENS")
  data: Path = options.data?.path() else "data"
  with saved_state.Store = saved_state_disk.open_in(database, data, store_options) {
    database.upkeep().run(() => serve(options.listen, teachers))
  }
}
