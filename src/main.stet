// stand-logger --listen HOST:PORT --permit FILE --data FOLDER
//
// A UDP server that logs the stems that a harvester fells inside its permit area. README.md
// describes the sentences.
import cli
import io
import net
import serving
import system
import tasks
import server/saved_state
import ./active_permit { ActivePermit }
import ./log_files { LogFiles }
import ./state { database }
import ./talk
import ./tracking

// The claims in talk.stet cover every stem, since there's no other way to one. A question only
// reads the store's clock.
claim never uses saved_state.Database.change except [talk.announce, talk.store_time]
claim never uses talk.announce except [talk.serve]

// Only the permit file can switch the permit, or let it go on judging.
claim never uses ActivePermit.offer except [active_permit.follow_file]
claim never uses ActivePermit.accept except [active_permit.follow_file]
claim never uses ActivePermit.reject except [active_permit.follow_file]
claim never uses ActivePermit.mark_seen except [active_permit.follow_file]

data Options is cli.Cli {
  listen: net.Address,  // where the machine sends its datagrams
  permit: cli.File,     // the active permit, in JSON
  data: cli.File,       // the folder that holds the log
}

// Returns the exit code.
fn run(address: net.Address, log_folder: Path) -> u8 {
  // The tracker takes no position for this long after a start. A stem that came meanwhile would be
  // refused for good, but one that isn't heard is sent again.
  started_at = Clock.now()
  _ = tasks.sleep(tracking.max_clock_lead)

  socket = net.listen_udp(address.host, address.port)
  Console.line("listening on {address}")

  // The first of these to end cancels the others.
  var files = LogFiles(log_folder)
  (_, _, signal) = tasks.race(
    () => files.keep_up_to_date(),
    () => talk.serve(socket, started_at),
    () => Signal.wait_for_term(),
  )

  files.update()
  if signal is :stop { 0 } else { io.report(1, "stand-logger: the socket failed") }
}

// The exit code is 2 for a bad setting, 3 if the data is in use, 4 if it's damaged, and 1 for any
// other failure.
fn main() -> u8 {
  system.private_file_modes()
  options = cli.read<Options>("stand-logger")
  permit_file = options.permit.path()
  slot = active_permit.load(permit_file)
  data = options.data.path()
  _serving = serving.begin()
  with saved_state.Store = database.open_in(data), ActivePermit = take slot {
    // The file is followed during the wait before listening too, or the first stems could be judged
    // by a permit that was replaced meanwhile.
    database.upkeep().run(
      () => tasks.cancel_when(
        () => run(options.listen, "{data}/log"),
        () => active_permit.follow_file(permit_file),
      )
    )
  }
}
