// The permit that's in force. The contractor switches it by replacing the permit file, so nothing
// that arrives over the network can.
import io
import settings
import sha256
import tasks
import ./permits { Checker, Permit }

const look_interval = 1s

// A permit may judge for this long after a look at its file, which may have been replaced since.
const max_unseen = 2s

// This long after a look, the next is overdue. It's halfway between those two, so that a look
// that's on time holds up no stem, and a stem that isn't held up has time to be judged before
// `max_unseen`.
const look_overdue_after = (look_interval + max_unseen) / 2

// What the permit file held at some time.
type Contents = Frozen<List<u8>>

pub shared port ActivePermit = Slot { get, offer, mark_seen, next_to_check, accept, reject }

const slot_changed: tasks.Notify = tasks.Notify.new()

pub type Slot {
  permit: Frozen<Permit>,
  contents: Contents,  // What `permit` was made from.

  // What has replaced that, oldest first. Only the last is checked, but if it has a mistake, the
  // one before it may still be the permit's successor.
  unchecked: List<Contents> = [],
  mistakes: Map<[u8; 32], settings.Invalid> = Map(),  // By the digest of the contents.
  seen_at: MonotonicTime = MonotonicTime.distant_past(),
}

fn Slot.new(take permit: Permit, take contents: List<u8>) -> Slot {
  claim result.permit.value == permit

  Slot { permit: Frozen.of(permit), contents: Frozen.of(contents) }
}

// Loads the permit that the server starts with. `follow_file` loads each one after that.
pub fn load(path: Path) -> Slot {
  contents = permits.read(path)
  Slot(permits.from_contents(contents), contents)
}

// The active permit, and what's known of its file.
pub data Standing { permit: Frozen<Permit>, has_successor: Bool, seen_at: MonotonicTime }

pub fn Standing.may_judge(self, steady: MonotonicTime) -> Bool {
  claim result == (not @has_successor and steady - @seen_at < 2s)

  not @has_successor and steady - @seen_at < max_unseen
}

fn Slot.get(self) -> Standing {
  claim result.permit == @permit and result.seen_at == @seen_at
  claim result.has_successor == (@unchecked.size > 0)

  Standing { permit: @permit, has_successor: not @unchecked.is_empty(), seen_at: @seen_at }
}

type Offer = active | rejected(settings.Invalid) | to_check

fn Slot.offer(edit self, take contents: Contents) -> Offer {
  claim @permit == old @permit
  claim match result {
    :active => contents == @contents and @unchecked.size == 0
    :rejected(_) => @unchecked == old @unchecked
    :to_check => @unchecked.last() == contents
  }

  if contents == @contents {
    @unchecked.clear()
    return :active
  }

  if @mistakes.get(sha256.sha256(contents)) is some(mistake) { return :rejected(mistake) }

  @unchecked.retain(earlier => earlier != contents)
  @unchecked.push(contents)
  :to_check
}

fn Slot.mark_seen(edit self, seen_at: MonotonicTime) { @seen_at = seen_at }

fn Slot.next_to_check(self) -> Contents? { @unchecked.last() }

// Returns false if the file has changed again during the check.
fn Slot.accept(edit self, take contents: Contents, take permit: Frozen<Permit>) -> Bool {
  claim result == ((old @unchecked).last() == contents)
  claim if result { @permit == permit and @unchecked.size == 0 } else { identical(self, old self) }

  if @unchecked.last() != contents { return false }

  @permit = permit
  @contents = contents
  @unchecked.clear()
  true
}

fn Slot.reject(edit self, contents: Contents, take mistake: settings.Invalid) {
  claim @permit == old @permit

  // A mistake doesn't bring back a permit that other contents have replaced.
  claim every other in old @unchecked { other == contents or @unchecked.has(other) }

  @mistakes[sha256.sha256(contents)] = mistake
  @unchecked.retain(other => other != contents)
}

// After the server has been held up, as by a slow disk, this waits for the look that's overdue.
pub fn standing() -> Standing {
  claim last ActivePermit.get returned result

  _ = slot_changed.wait_until(look_interval, () => {
    Clock.monotonic() - ActivePermit.get().seen_at < look_overdue_after
  })

  ActivePermit.get()
}

// Runs until it's canceled. If the file has a mistake, that's logged and the last permit stays.
pub fn follow_file(path: Path) { _ = tasks.all(() => watch(path), check_successors) }

// ## Watching the file

// What one look found. The file counts as changed if this differs from the last.
//
// A new file can have the last one's size, time and inode, so its contents are read at every look.
// It can also have the same contents, or be unreadable too, and then `stat` gets it its own report.
type Sighting =
  | readable(stat: io.Stat?, contents: Contents)
  | unreadable(stat: io.Stat?)
  | stream  // It's a pipe, a socket or a device.

fn watch(path: Path) {
  var last: Sighting? = none, hangups = 0
  while not tasks.is_canceled() {
    seen_at = Clock.monotonic()
    last = look(path, last)
    ActivePermit.mark_seen(seen_at)
    slot_changed.wake_all()

    if tasks.limit_waits(look_interval, () => Reload.wait(hangups)) is :again(count) {
      hangups = count
      last = none  // So a SIGHUP always gets a report.
    }
  }
}

fn look(path: Path, last: Sighting?) -> Sighting {
  stat = io.stat(path) catch _ { none }  // The read then fails too, and says why.

  // `load` has read all that a stream held, and another read could wait forever.
  if stat?.kind is some(:pipe | :socket | :char_device) { return :stream }

  contents = Frozen.of(permits.read(path) catch mistake {
    unreadable = Sighting.unreadable(stat)
    if unreadable != last and not tasks.is_canceled() { report_mistake(mistake) }
    return unreadable
  })

  sighting = Sighting.readable(stat, contents)
  if sighting != last {
    match ActivePermit.offer(contents) {
      :active => report_active()
      :rejected(mistake) => report_mistake(mistake)
      :to_check => {}
    }
  }

  sighting
}

// ## Checking what it holds

fn check_successors() {
  while not tasks.is_canceled() {
    if ActivePermit.next_to_check() is some(contents) {
      accept_or_reject(contents)
    } else {
      _ = slot_changed.wait()
    }
  }
}

// Gives up if the file changes again, so that a slow check doesn't hold up the next switch.
fn accept_or_reject(contents: Contents) {
  claim before ActivePermit.accept(accepted, permit) {
    last Checker.check(checked) returned :sound(sound)
      and checked == accepted.value
      and permit.value == sound
  }

  outcome = tasks.cancel_when(
    () => Checker.check(contents),
    () => {
      _ = slot_changed.wait_until(() => ActivePermit.next_to_check() != contents)
    },
  )

  match outcome {
    :sound(permit) => if ActivePermit.accept(contents, Frozen.of(permit)) { report_active() }
    :mistaken(mistake) => {
      ActivePermit.reject(contents, mistake)
      report_mistake(mistake)
    }
    else => {}
  }
}

fn report_active() {
  Log.line("the active permit is {ActivePermit.get().permit.name}")
}

fn report_mistake(mistake: settings.Invalid) {
  Log.line("reload: failed, so the last good value is kept: {mistake}")
}
