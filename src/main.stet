// mural --listen HOST:PORT [--data DIR] [--speed N]
//
// A communal painting on red cabbage paper, served over TCP a line at a time.
import cli
import net
import system
import tasks
import server/listener
import server/saved_state
import ./state { database, Speed }
import ./talk

data Options is cli.Cli {
  listen: net.Address,  // where visitors connect
  data: cli.File?,      // the folder that holds the mural (data by default)
  speed: Speed = 1,     // how many times faster than life the paper bleeds and dries
}

fn set_speed_or_quit(speed: Speed) {
  state.set_speed(speed) catch e {
    Log.line("can't save the new --speed: {e}")
    tasks.quit(1)
  }
}

fn serve(address: net.Address, speed: Speed) {
  has_listened = listener.serve(
    address.host,
    address.port,
    talk.options,
    port => {
      set_speed_or_quit(speed)  // A start that can't listen leaves the speed as it was.
      Console.line("listening on {address.line_with_port(port)}")
    },
    connection => talk.handle_connection(edit connection),
    talk.send_goodbye,
    background: state.keep_time,
  )
  if not has_listened { tasks.quit(1) }
}

// The exit code is 2 for a bad option, 3 if the data is in use, 4 if it's damaged, and 1 for any
// other failure.
fn main() {
  system.private_file_modes()
  options = cli.read<Options>("mural")
  data: Path = options.data?.path() else "data"
  with saved_state.Store = database.open_in(data),
      state.Unsaved = state.UnsavedTime(),
      state.Keeper = state.Rounds {},
      state.Pending = state.PendingStrokes() {
    database.upkeep().run(() => serve(options.listen, options.speed))
  }
}
