// stand-logger --listen HOST:PORT --permit FILE --data FOLDER
//
// A UDP server that logs the stems that a harvester fells inside its permit area. README.md
// describes the sentences.
import cli
import io
import net
import serving
import system
import tasks
import server/saved_state
import ./permits { Permit }
import ./state { database }
import ./talk

data Options is cli.Cli {
  listen: net.Address,  // where the machine sends its datagrams
  permit: cli.File,     // the active permit, in JSON
  data: cli.File,       // the folder that holds the log
}

// Returns the exit code.
fn run(options: Options, permit: Permit) -> u8 {
  socket = net.listen_udp(options.listen.host, options.listen.port)
  Console.line("listening on {options.listen}")

  was_told_to_stop = tasks.cancel_when(
    () => {
      talk.serve(socket, permit)
      tasks.is_canceled()
    },
    () => { _ = Signal.wait_for_term() },
  )
  if was_told_to_stop { 0 } else { io.report(1, "stand-logger: the socket failed") }
}

// The exit code is 2 for a bad setting, 3 if the data is in use, 4 if it's damaged, and 1 for any
// other failure.
fn main() -> u8 {
  system.private_file_modes()
  options = cli.read<Options>("stand-logger")
  permit = permits.load(options.permit.path())
  _serving = serving.begin()
  with saved_state.Store = database.open_in(options.data.path()) {
    database.upkeep().run(() => run(options, permit))
  }
}
