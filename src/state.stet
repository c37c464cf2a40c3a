// The saved record of every stem that has been announced.
import time
import server/saved_state
import server/store
import ./permits { Permit, PermitName, PlaceName }
import ./sentences { Stem, StemNumber }
import ./time_of_day { TimeOfDay }
import ./tracking { Fix, Tracker }
import ./verdicts { Verdict }

// A verdict, and what it was based on.
pub data Entry {
  felled_at: Moment,
  judged_at: Moment,
  permit: PermitName,
  fix: Fix?,  // The latest position.
  felled_fix: Fix? = none,
  block: PlaceName? = none,  // The block that `felled_fix` was inside.
  verdict: Verdict,
}

// The stem's time tells a repeat from another tree that was given the same number. The permit
// isn't part of the key, or a repeat that came after a switch would be counted again.
type StemKey = (StemNumber, TimeOfDay)

fn key_of(stem: Stem) -> StemKey { (stem.number, stem.time) }

pub type SavedStem = (StemKey, Entry)

data StemIndexes { day: store.Index<time.Date>, number: store.Index<(PermitName, StemNumber)> }

StemIndexes is store.Indexes<StemKey, Entry> {
  fn add_keys(edit self, key: StemKey, entry: Entry) {
    @day.add(time.date(entry.judged_at))
    @number.add((entry.permit, key.0))
  }
}

// Refused stems are kept too, so that a repeat isn't judged again.
pub type State { stems: store.Table<StemKey, Entry, store.InMemory, StemIndexes> = store.Table() }

pub State is store.Tables

pub const database = saved_state.Database<State>.new()

pub State is saved_state.Stored {
  fn rules(before: State, after: State, edit tx: saved_state.Tx) {
    verdicts_are_final = after.stems.all_old_rows(before.stems, _ => false)
    kept_verdicts = tx.keeps_rule("a verdict is never changed or removed", verdicts_are_final)
    proved require kept_verdicts

    // A stem is logged only if it's its permit's first with that number.
    numbers_are_new = after.stems.all_changes(before.stems, (key, _, entry) => {
      match entry {
        some(saved) if saved.verdict is :logged =>
          after.stems.count_by(it => it.number, (saved.permit, key.0)) == 1
        else => true
      }
    })

    kept_numbers = tx.keeps_rule("no number is logged twice under one permit", numbers_are_new)
    proved require kept_numbers
  }
}

// The entry that has this stem's number and time of day.
pub fn State.entry_for(self, stem: Stem) -> Entry? {
  claim result == @stems.row((stem.number, stem.time))

  @stems.get(key_of(stem))
}

// Judges a stem, and returns the entry that records its verdict. A repeat gets its first entry, and
// changes nothing. Returns none if the stem has to wait for its positions.
pub fn State.announce(
  edit self,
  stem: Stem,
  tracker: Tracker,
  permit: Permit,
  now: Moment,
  steady: MonotonicTime,
) -> Entry? {
  spec id = (stem.number, stem.time)
  spec is_new_number = not (old self).has_used(permit.name, stem.number)
  spec felled = time_of_day.nearest(stem.time, now)
  spec latest = tracker.latest(steady)
  spec at_felling = tracker.position_at(felled)
  spec is_new = (old @stems).row(id) is none
  spec waits = is_new
    and is_new_number
    and verdicts.waits_for_positions(felled, latest, at_felling, permit, now)

  claim (result is none) == waits
  claim if waits { identical(self, old self) }
  claim if not waits { result == @stems.row(id) }
  claim @stems.differs_only_at(old @stems, id)
  claim if (old @stems).row(id) is some(first) {
    @stems.row(id) == first
  } else {
    (result?.verdict is some(:logged))
      == (is_new_number
        and verdicts.is_permitted(felled, latest.position, at_felling, permit, now)
        and verdicts.is_really_recent(latest, permit))
  }

  claim if is_new and result?.verdict is some(given) {
    given
      == if is_new_number {
        verdicts.judge(felled, latest, at_felling, permit, now)
      } else {
        :refused(:number_in_use)
      }
  }

  // No other tree has been logged with this number under this permit.
  claim if is_new and result?.verdict is some(:logged) {
    every other: StemKey {
      if other != id and @stems.row(other) is some(earlier) and earlier.verdict is :logged {
        other.0 != stem.number or earlier.permit != permit.name
      }
    }
  }

  // Other permits' stems never cost a new one its number.
  claim if is_new and result?.verdict is some(:refused(:number_in_use)) {
    any other: StemKey {
      other != id and other.0 == stem.number and @stems.row(other)?.permit == permit.name
    }
  }

  // A new verdict is saved with just what it was judged by.
  claim if is_new and not waits {
    @stems.row(id) is some(saved)
      and saved.felled_at == felled
      and saved.judged_at == now
      and saved.permit == permit.name
      and match tracker.position {
        :known(fix) => saved.fix == fix
        :unknown(_) => saved.fix is none
      }
      and match at_felling {
        :known(fix) if now - felled <= 1h => saved.felled_fix == fix
        else => saved.felled_fix is none
      }
      and match saved.felled_fix {
        some(fix) => saved.block == permit.area.block_at(fix.point)
        none => saved.block is none
      }
  }

  // So a logged stem's own entry is evidence enough that the permit allowed it.
  claim if is_new and result?.verdict is some(:logged) {
    @stems.row(id) is some(saved)
      and saved.fix is some(fix)
      and saved.felled_fix is some(felled_fix)
      and felled_fix.made_at <= saved.felled_at
      and verdicts.is_permitted(
        saved.felled_at,
        :known(fix),
        :known(felled_fix),
        permit,
        saved.judged_at,
      )
  }

  if @entry_for(stem) is some(first) { return first }

  felled_at = time_of_day.nearest(stem.time, now)
  felling = tracker.position_at(felled_at)
  verdict: Verdict = if @is_in_use(permit.name, stem.number) {
    :refused(:number_in_use)
  } else {
    try verdicts.judge_or_wait(felled_at, tracker.latest(steady), felling, permit, now)
  }

  is_expired = verdicts.stem_expired_by_server_clock(felled_at, now)
  felled_fix = if is_expired { none } else { felling.fix() }
  entry = Entry {
    felled_at,
    judged_at: now,
    permit: permit.name,
    fix: tracker.position.fix(),
    felled_fix,
    block: if felled_fix is some(fix) { permit.area.block_at(fix.point) } else { none },
    verdict,
  }

  @stems.insert(key_of(stem), entry)
  entry
}

fn State.is_in_use(self, permit: PermitName, number: StemNumber) -> Bool {
  claim result == @has_used(permit, number)

  @stems.count_by(it => it.number, (permit, number)) > 0
}

// A stem with this number, logged or refused, was judged under a permit with this name.
spec fn State.has_used(self, permit: PermitName, number: StemNumber) -> Bool {
  any key: StemKey {
    key.0 == number and @stems.row(key) is some(entry) and entry.permit == permit
  }
}

// ## Reading by day

// The days, in UTC, on which any stem was judged.
pub fn State.days(self) -> List<time.Date> {
  var days = List<time.Date>()
  loop {
    var later = @stems.all_by(it => it.day).after(days.last())
    first = later.next() else return days
    days.push(time.date(first.value().judged_at))
  }
}

pub fn State.count_on(self, day: time.Date) -> Int { @stems.count_by(it => it.day, day) }

// They're in the order of their permits' names, byte by byte, and then of their numbers.
pub fn State.stems_on(self, day: time.Date) -> List<SavedStem> {
  // It has each stem that was judged on that day, just once, as it was saved, and no others.
  claim every key: StemKey {
    if @stems.row(key) is some(entry) and time.date(entry.judged_at) == day {
      result.has((key, entry))
    }
  }

  claim every (key, entry) in result {
    @stems.row(key) == entry and time.date(entry.judged_at) == day
  }

  claim every i in 0..result.size {
    every j in 0..i { result[i].0 != result[j].0 }
  }

  claim every i in 1..result.size {
    (result[i - 1].1.permit, result[i - 1].0) <= (result[i].1.permit, result[i].0)
  }

  var stems = @stems.all_with_key(it => it.day, day).to_list()
  stems.sort_by(((key, entry)) => (entry.permit[..], key))
  stems
}
