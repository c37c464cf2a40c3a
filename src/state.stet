// The saved record of every stem that has been announced.
import server/saved_state
import server/store
import ./permits { Permit, PermitName }
import ./sentences { Stem, StemNumber }
import ./time_of_day { TimeOfDay }
import ./tracking { Fix, Position }
import ./verdicts { Verdict }

// A verdict, and what it was based on.
pub data Entry {
  felled_at: Moment,
  judged_at: Moment,
  permit: PermitName,
  fix: Fix?,
  verdict: Verdict,
}

// Refused stems are kept too, so that a repeat isn't judged again. The key has the stem's time,
// which tells a repeat from another tree that was given the same number.
pub type State { stems: store.Table<(StemNumber, TimeOfDay), Entry> = store.Table() }

pub State is store.Tables

pub const database = saved_state.Database<State>.new()

pub State is saved_state.Stored {
  fn rules(before: State, after: State, edit tx: saved_state.Tx) {
    verdicts_are_final = after.stems.all_old_rows(before.stems, _ => false)
    tx.guard_rule("a verdict is never changed or removed", verdicts_are_final)
  }
}

// Judges a stem and records the verdict. A repeat gets its first verdict, and changes nothing.
pub fn State.announce(
  edit self,
  stem: Stem,
  position: Position,
  permit: Permit,
  now: Moment,
) -> Verdict {
  key = (stem.number, stem.time)
  if @stems.get(key) is some(entry) { return entry.verdict }

  felled_at = time_of_day.nearest(stem.time, now)
  verdict: Verdict = if @stems.count_under(stem.number) > 0 {
    :refused(:number_in_use)
  } else {
    verdicts.judge(felled_at, position, permit, now)
  }

  fix: Fix? = if position is :known(known) { known } else { none }
  @stems.insert(key, Entry { felled_at, judged_at: now, permit: permit.name, fix, verdict })
  verdict
}
