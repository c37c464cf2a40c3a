// Receives the machine's datagrams, answers its questions, and replies to each stem once its
// verdict is on disk.
import net
import tasks
import server/rules
import server/saved_state
import ./active_permit { Standing }
import ./nmea
import ./permits { Permit }
import ./sentences { Stem }
import ./state { database, Entry, State }
import ./tracking { Tracker }
import ./verdicts { Verdict }

// A sentence has about 80 bytes. A longer datagram than this is dropped.
const max_datagram_size = 8_192
const save_timeout = 10s

// The tracker is just as the last GGA left it, or as it was at first if none has been heard.
spec fn is_up_to_date(tracker: Tracker, at_first: Tracker) -> Bool {
  if Tracker.hear called {
    last Tracker.hear(heard) returned _ and identical(tracker, heard)
  } else {
    identical(tracker, at_first)
  }
}

// Handles one datagram at a time, so that a stem is judged by the positions that came before it.
// Returns when it's canceled, or if the socket fails.
pub fn serve(socket: net.Socket, started_at: Moment) {
  // There's one tracker, and only hearing a report changes it.
  claim before handle_line(_, current) { is_up_to_date(current, Tracker(started_at)) }

  // A stem gets the positions that the last GGA left, whichever datagram that was in.
  claim before announce(_, current) { is_up_to_date(current, Tracker(started_at)) }

  // So does a question.
  claim before ask(current) { is_up_to_date(current, Tracker(started_at)) }

  // What's handled is the datagram that has just arrived.
  claim before handle_datagram(handled, _) {
    last Udp.receive(_, received, _) returned :ok(_, _) and handled == received
  }

  var tracker = Tracker(started_at)
  loop {
    invariant is_up_to_date(tracker, Tracker(started_at))

    var datagram = List<u8>()
    match Udp.receive(socket, edit datagram, max_datagram_size) {
      // A shutdown waits for the datagram that's in hand.
      :ok(_, sender) => tasks.uncanceled(save_timeout, () => {
        replies = handle_datagram(datagram, edit tracker)

        // If the reply is lost, the machine sends its stem again.
        if not replies.is_empty() { _ = Udp.reply(socket, sender, replies) }
      })
      :refused | :timed_out => {}
      :closed | :canceled | :malformed => return
    }
  }
}

fn handle_datagram(datagram: [u8], edit tracker: Tracker) -> Text {
  // Every line is handled, in order, so a stem isn't judged without the GGA that's before it.
  spec lines = datagram.parts('\n')
  claim handle_line.calls.size == lines.size
  claim before handle_line(line, _) {
    lines.get(handle_line.calls.size) is some(next) and (line == next or line + "\r" == next)
  }

  // Each line gets the tracker as the last GGA left it, and so does the caller.
  claim before handle_line(_, current) { is_up_to_date(current, old tracker) }

  claim is_up_to_date(tracker, old tracker)

  var replies = ""
  for line in datagram.split('\n') {
    invariant is_up_to_date(tracker, old tracker)

    invariant handle_line.calls.size <= lines.size
    invariant _rest.remaining() == lines[handle_line.calls.size..]

    reply = handle_line(line.strip_suffix("\r") else line, edit tracker) else continue
    replies.add(nmea.frame(reply))
  }

  replies
}

// Returns the body of the reply, if there is one.
fn handle_line(line: [u8], edit tracker: Tracker) -> Text? {
  claim if not nmea.has_right_checksum(line) {
    tracker == old tracker and announce never called and result is none
  }

  // Each GGA is heard once, just as it was read.
  claim before Tracker.hear(heard, report, now, steady) {
    heard == old tracker
      and sentences.parse(line) == :gga(report)
      and Clock.now returned now
      and steady_time returned steady
  }

  claim Tracker.hear.calls.size == if sentences.parse(line) is :gga(_) { 1 } else { 0 }
  claim is_up_to_date(tracker, old tracker)

  // Each stem is announced just as it was read, and the reply has its number and its answer.
  claim before announce(stem, current) {
    sentences.parse(line) == :stem(stem) and current == old tracker
  }

  claim if sentences.parse(line) is :stem(stem) {
    last announce returned answer and result == "PHRVR,{stem.number},{answer}"
  }

  // A question is answered from the positions as they stand, and changes nothing.
  claim before ask(current) { current == old tracker }
  claim if sentences.parse(line) is :question(_) | :unreadable_question {
    tracker == old tracker and announce never called
  }

  // No other line can get a reply that passes for a stem's verdict.
  claim match sentences.parse(line) {
    :stem(_) => true
    :unreadable_stem => result == "PHRVR,,REFUSED,unreadable_stem"
    :question(number) => last ask returned answer and result == "PHRVA,{number},{answer}"
    :unreadable_question => result == "PHRVA,,STOP,unreadable_question"
    :gga(_) | :unsupported | :damaged => result is none
  }

  match sentences.parse(line) {
    :gga(report) => {
      tracker.hear(report, Clock.now(), steady_time())
      none
    }
    :stem(stem) => "PHRVR,{stem.number},{announce(stem, tracker)}"
    :unreadable_stem => {
      // With no number or time it can't be saved, so this is the contractor's only trace of it.
      Log.line("refused an unreadable stem: {line.utf8_lossy()}")
      "PHRVR,,REFUSED,unreadable_stem"
    }
    :question(number) => "PHRVA,{number},{ask(tracker)}"
    :unreadable_question => "PHRVA,,STOP,unreadable_question"
    :unsupported | :damaged => none
  }
}

// ## Stems

fn announce(stem: Stem, tracker: Tracker) -> Text {
  claim before State.announce(_, judged, tracked, by, _, _) {
    judged == stem
      and tracked == tracker
      and any active_permit.standing returned active { active.permit.value == by }
  }

  // The machine is only told a verdict that has been saved.
  claim (result == "RETRY" and saved_state.Database.change failed _)
    or any saved_state.Database<State>.change<Entry?>(_, _) returned saved {
      match saved?.verdict {
        some(:logged) => result == "LOGGED"
        some(:refused(refusal)) => result == "REFUSED,{refusal.reason()}"
        none => result == "RETRY"
      }
    }

  standing = active_permit.standing()
  saved = judge_and_save(stem, tracker, standing) catch e {
    Log.line("can't save stem {stem.number}: {e}")
    none
  }

  if saved is some(entry) { report_if_from_another_permit(stem, entry, standing.permit) }
  reply_words(saved?.verdict)
}

// Returns the stem's entry once that's on disk, or none if the stem has to wait.
fn judge_and_save(stem: Stem, tracker: Tracker, standing: Standing) -> Entry? {
  database.change(rules.no_caller(), (state, tx) => {
    claim before State.announce(now: judged_at, steady: at) {
      judged_at == (old tx).now and last steady_time returned at
    }

    // A permit that may have been replaced judges nothing, and only a repeat has a verdict then.
    claim last steady_time returned at
      and if standing.may_judge(at) {
        last State.announce returned result
      } else {
        identical(state, old state) and result == state.entry_for(stem)
      }

    // The change may have had to wait for its turn, so the clock is read here.
    steady = steady_time()
    if standing.may_judge(steady) {
      state.announce(stem, tracker, standing.permit, tx.now, steady)
    } else {
      state.entry_for(stem)
    }
  })
}

// Only a repeat can have been saved under another permit, and it may really be a new tree.
fn report_if_from_another_permit(stem: Stem, entry: Entry, active: Permit) {
  if entry.permit != active.name {
    Log.line("stem {stem.number} repeats one under {entry.permit}, felled at {entry.felled_at}")
  }
}

fn reply_words(verdict: Verdict?) -> Text {
  match verdict {
    some(:logged) => "LOGGED"
    some(:refused(refusal)) => "REFUSED,{refusal.reason()}"
    none => "RETRY"
  }
}

// ## Questions

fn ask(tracker: Tracker) -> Text {
  claim before verdicts.judge_question(tracked, by, now, at) {
    tracked == tracker
      and last store_time returned now
      and last steady_time returned at
      and any active_permit.standing returned active { active.permit.value == by }
  }

  claim last active_permit.standing returned active
    and last steady_time returned at
    and if active.may_judge(at) {
      last verdicts.judge_question returned verdict and match verdict {
        :logged => result == "CLEAR"
        :refused(:no_cut_zone(name)) => result == "STOP,no_cut_zone,{name}"
        :refused(refusal) => result == "STOP,{refusal.reason()}"
      }
    } else {
      result == "STOP,checking_permit"
    }

  standing = active_permit.standing()
  now = store_time()
  steady = steady_time()
  if not standing.may_judge(steady) { return "STOP,checking_permit" }

  match verdicts.judge_question(tracker, standing.permit, now, steady) {
    :logged => "CLEAR"
    :refused(:no_cut_zone(name)) => "STOP,no_cut_zone,{name}"
    :refused(refusal) => "STOP,{refusal.reason()}"
  }
}

// ## Clocks

// The store reads this clock too, so the claims above need a name for this module's readings.
fn steady_time() -> MonotonicTime {
  claim last Clock.monotonic returned result

  Clock.monotonic()
}

// The time by which a stem would be judged now. It isn't always `Clock.now()`, since the store's
// clock stands still for a while after the server's is set back.
fn store_time() -> Moment {
  claim saved_state.Database.change.calls.size == 1

  database.change(rules.no_caller(), (state, tx) => {
    claim identical(state, old state) and tx.saves_nothing() and result == (old tx).now

    tx.rollback()
    tx.now
  }) catch _ {
    Clock.now()  // The operator still needs an answer while the store is out of order.
  }
}
