// Receives the machine's datagrams, and replies to each stem once its verdict is on disk.
import net
import tasks
import server/rules
import ./active_permit { ActivePermit }
import ./nmea
import ./sentences { Stem }
import ./state { database }
import ./tracking { Position, Tracker }

// A sentence has about 80 bytes. A longer datagram than this is dropped.
const max_datagram_size = 8_192
const save_timeout = 10s

// Handles one datagram at a time, so that a stem is judged by the positions that came before it.
// Returns when it's canceled, or if the socket fails.
pub fn serve(socket: net.Socket, started_at: Moment) {
  var tracker = Tracker(started_at)
  loop {
    var datagram = List<u8>()
    match Udp.receive(socket, edit datagram, max_datagram_size) {
      // A shutdown waits for the datagram that's in hand.
      :ok(_, sender) => tasks.uncanceled(save_timeout, () => {
        replies = handle_datagram(datagram, edit tracker)

        // If the reply is lost, the machine sends its stem again.
        if not replies.is_empty() { _ = Udp.reply(socket, sender, replies) }
      })
      :refused | :timed_out => {}
      :closed | :canceled | :malformed => return
    }
  }
}

fn handle_datagram(datagram: [u8], edit tracker: Tracker) -> Text {
  var replies = ""
  for line in datagram.split('\n') {
    reply = handle_line(line.strip_suffix("\r") else line, edit tracker) else continue
    replies.add(nmea.frame("PHRVR,{reply}"))
  }

  replies
}

// Returns the fields of the reply, if there is one.
fn handle_line(line: [u8], edit tracker: Tracker) -> Text? {
  claim if not nmea.has_right_checksum(line) {
    tracker == old tracker and announce never called and result is none
  }

  match sentences.parse(line) {
    :gga(report) => {
      tracker.hear(report, Clock.now())
      none
    }
    :stem(stem) => "{stem.number},{announce(stem, tracker.position)}"
    :unreadable_stem => {
      // With no number or time it can't be saved, so this is the contractor's only trace of it.
      Log.line("refused an unreadable stem: {line.utf8_lossy()}")
      ",REFUSED,unreadable_stem"
    }
    :unsupported | :damaged => none
  }
}

fn announce(stem: Stem, position: Position) -> Text {
  permit = ActivePermit.get()
  verdict = database.change(
    rules.no_caller(),
    (state, tx) => state.announce(stem, position, permit, tx.now),
  ) catch e {
    Log.line("can't save stem {stem.number}: {e}")
    return "RETRY"
  }

  match verdict {
    :logged => "LOGGED"
    :refused(refusal) => "REFUSED,{refusal.reason()}"
  }
}
