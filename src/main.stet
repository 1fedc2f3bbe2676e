// mural --listen HOST:PORT [--data DIR] [--speed N]
//
// A communal painting on red cabbage paper, served over TCP a line at a time.
import cli
import net
import system
import tasks
import server/listener
import server/saved_state
import ./state { database, Speed }
import ./talk

data Options is cli.Cli {
  listen: net.Address,  // where visitors connect
  data: cli.File?,      // the folder that holds the mural (data by default)
  speed: Speed = 1,     // how many times faster than life the paper bleeds and dries
}

fn serve(address: net.Address, speed: Speed) {
  has_listened = listener.serve(
    address.host,
    address.port,
    talk.options,
    port => Console.line("listening on {address.line_with_port(port)}"),
    connection => talk.handle_connection(edit connection, speed),
    talk.send_goodbye,
  )
  if not has_listened { tasks.quit(1) }
  state.save_time_passed(speed)
}

// The exit code is 2 for a bad option, 3 if the data is in use, 4 if it's damaged, and 1 for any
// other failure.
fn main() {
  system.private_file_modes()
  options = cli.read<Options>("mural")
  data: Path = options.data?.path() else "data"
  with saved_state.Store = database.open_in(data) {
    database.upkeep().run(() => serve(options.listen, options.speed))
  }
}
