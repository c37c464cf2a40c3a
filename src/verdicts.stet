// Whether a stem may enter the harvest log.
must not panic

import ./permits { Permit, PlaceName }
import ./tracking { Fix, Gap, Latest, Position, Tracker }
import ./zones

// How long a stem may take to arrive. The history of positions has to reach further back than this.
const max_delay = 1h

pub type Refusal =
  | number_in_use  // An earlier stem under this permit has the same number and another time.
  | position_unknown(Gap)
  | stale_position
  | stem_time_mismatch  // The stem is dated too long after a position, or is over an hour old.
  | unaccepted_quality
  | on_boundary
  | outside_permit
  | no_cut_zone(PlaceName)  // This zone covers the felling position.

// The word that's reported.
pub fn Refusal.reason(self) -> Str {
  match self {
    :number_in_use => "number_in_use"
    :position_unknown(gap) => gap.name
    :stale_position => "stale_position"
    :stem_time_mismatch => "stem_time_mismatch"
    :unaccepted_quality => "unaccepted_quality"
    :on_boundary => "on_boundary"
    :outside_permit => "outside_permit"
    :no_cut_zone(_) => "no_cut_zone"
  }
}

pub type Verdict = logged | refused(Refusal)

// ## The checks

// `may_wait` is set if newer positions could still let the stem pass.
data Failure { refusal: Refusal, may_wait: Bool = false }

// Makes every check, in order, apart from the one on the stem's number. `latest` is where the
// machine is now, `felling` is where it was at `felled_at`, and `now` is by the server's clock.
fn first_failure(
  felled_at: Moment,
  latest: Latest,
  felling: Position,
  permit: Permit,
  now: Moment,
) -> Failure? {
  is_stem_expired = stem_expired_by_server_clock(felled_at, now)

  // An old report says nothing of the machine now, even if it had no fix. It may be part of a
  // replay, with newer ones held up behind the stem.
  if latest.timing is some(timing) and report_expired_by_server_clock(timing.made_at, permit, now) {
    return Failure {
      refusal: if latest.position is :unknown(gap) {
        :position_unknown(gap)
      } else {
        :stale_position
      },
      may_wait: not is_stem_expired and felled_at - timing.made_at <= permit.max_age,
    }
  }

  if latest.position is :known(fix) {
    if tracking.is_in_future(fix.made_at, now) {
      return Failure { refusal: :position_unknown(:clock_mismatch) }
    }

    if is_stem_expired { return Failure { refusal: :stem_time_mismatch } }
  }

  for position in [latest.position, felling] {
    fix = match position {
      :known(known) => known
      :unknown(gap) => return Failure { refusal: :position_unknown(gap) }
    }

    if felled_at - fix.made_at > permit.max_age { return Failure { refusal: :stem_time_mismatch } }
    if not permit.accepted_qualities.has(fix.quality) {
      return Failure { refusal: :unaccepted_quality }
    }

    match permit.area.locate(fix.point) {
      :inside => {}
      :on_boundary => return Failure { refusal: :on_boundary }
      :outside => return Failure { refusal: :outside_permit }
    }
  }

  // The machine may drive through a zone, so its latest position doesn't matter here.
  if felling is :known(fix) and zones.first_covering(permit.no_cut_zones, fix.point) is some(name) {
    return Failure { refusal: :no_cut_zone(name) }
  }

  if latest.timing is some(timing) {
    if report_expired_by_steady_clock(timing.since_taken, permit) {
      return Failure { refusal: :position_unknown(:clock_mismatch) }
    }

    // Either the position really is old, or the clock was fast when it came and has been put right.
    // A refusal is final, so the next position has to settle it.
    if report_expired_by_steady_clock(timing.since_made, permit) {
      return Failure { refusal: :position_unknown(:clock_mismatch), may_wait: true }
    }
  }

  none
}

pub fn stem_expired_by_server_clock(felled_at: Moment, now: Moment) -> Bool {
  now - felled_at > max_delay
}

fn report_expired_by_server_clock(made_at: Moment, permit: Permit, now: Moment) -> Bool {
  not tracking.is_in_future(made_at, now) and now - made_at > permit.max_age
}

// The report may have been dated ahead when it was taken, so this allows that much longer.
fn report_expired_by_steady_clock(real_age: Duration, permit: Permit) -> Bool {
  real_age > permit.max_age + tracking.max_clock_lead
}

// ## Verdicts

// The verdict as things stand, even for a stem that could wait.
pub fn judge(
  felled_at: Moment,
  latest: Latest,
  felling: Position,
  permit: Permit,
  now: Moment,
) -> Verdict {
  spec passes_by_server_clock = is_permitted(felled_at, latest.position, felling, permit, now)
  claim (result is :logged) == (passes_by_server_clock and is_really_recent(latest, permit))

  // The real age is the last check, so it changes no other reason.
  claim if passes_by_server_clock and result is :refused(refusal) {
    refusal == :position_unknown(:clock_mismatch)
  }

  // Any other reason that's given is true, and is the first that is.
  claim if not passes_by_server_clock and result is :refused(refusal) {
    match (latest.position, felling) {
      (:unknown(gap), _) => refusal == :position_unknown(gap)
      (:known(fix), _) if fix.made_at - now > 2s => refusal == :position_unknown(:clock_mismatch)
      (:known(fix), _) if now - fix.made_at > permit.max_age => refusal is :stale_position
      (:known(_), _) if now - felled_at > 1h => refusal is :stem_time_mismatch
      (:known(fix), _) if not vouches(fix, felled_at, permit) =>
        is_fault_of(fix, refusal, felled_at, permit)
      (_, :unknown(gap)) => refusal == :position_unknown(gap)
      (_, :known(fix)) if not vouches(fix, felled_at, permit) =>
        is_fault_of(fix, refusal, felled_at, permit)
      (_, :known(fix)) => refusal is :no_cut_zone(name)
        and zones.is_first_to_cover(permit.no_cut_zones, name, fix.point)
    }
  }

  failure = first_failure(felled_at, latest, felling, permit, now) else return :logged
  :refused(failure.refusal)
}

// Returns none if it's too soon to say, since newer positions may be held up behind the stem.
pub fn judge_or_wait(
  felled_at: Moment,
  latest: Latest,
  felling: Position,
  permit: Permit,
  now: Moment,
) -> Verdict? {
  claim (result is none) == waits_for_positions(felled_at, latest, felling, permit, now)
  claim if result is some(given) { given == judge(felled_at, latest, felling, permit, now) }

  // Only a stem that would be refused for want of a recent position is kept waiting.
  claim if result is none {
    judge(felled_at, latest, felling, permit, now) is :refused(:stale_position)
      | :refused(:position_unknown(_))
  }

  failure = first_failure(felled_at, latest, felling, permit, now) else return :logged
  if failure.may_wait { none } else { :refused(failure.refusal) }
}

// Judges a tree that would be felled at the latest position, and at that position's time.
pub fn judge_question(
  tracker: Tracker,
  permit: Permit,
  now: Moment,
  steady: MonotonicTime,
) -> Verdict {
  claim match tracker.position {
    :known(fix) => result
      == judge(fix.made_at, tracker.latest(steady), tracker.position_at(fix.made_at), permit, now)
    :unknown(gap) => result == :refused(:position_unknown(gap))
  }

  // The operator is never sent ahead from an old position, off the permit or into a zone.
  claim if result is :logged {
    tracker.position is :known(fix)
      and now - fix.made_at <= permit.max_age
      and is_really_recent(tracker.latest(steady), permit)
      and permit.area.encloses(fix.point)
      and zones.leave_free(permit.no_cut_zones, fix.point)
  }

  match tracker.position {
    // At its own time, the latest position is the felling position too.
    :known(fix) => judge(fix.made_at, tracker.latest(steady), tracker.position, permit, now)
    :unknown(gap) => :refused(:position_unknown(gap))
  }
}

// ## The rules, as the claims state them
// These are kept apart from the checks above, so that one slip can't change both.

// Rule 1 in NOTES.md.
pub spec fn is_permitted(
  felled_at: Moment,
  latest: Position,
  felling: Position,
  permit: Permit,
  now: Moment,
) -> Bool {
  latest is :known(fix)
    and -2s <= now - fix.made_at <= permit.max_age
    and now - felled_at <= 1h
    and felled_at - fix.made_at <= permit.max_age
    and permit.accepted_qualities.has(fix.quality)
    and permit.area.encloses(fix.point)
    and felling is :known(felling_fix)
    and felled_at - felling_fix.made_at <= permit.max_age
    and permit.accepted_qualities.has(felling_fix.quality)
    and permit.area.encloses(felling_fix.point)
    and zones.leave_free(permit.no_cut_zones, felling_fix.point)
}

// Rule 6 in NOTES.md, for a clock that's set back. A position that's recent by any other clock
// meets this too, since it can only have been 2 seconds ahead when it was taken.
pub spec fn is_really_recent(latest: Latest, permit: Permit) -> Bool {
  latest.timing is some(timing)
    and timing.since_taken <= permit.max_age + 2s
    and timing.since_made <= permit.max_age + 2s
}

// The stem can't be logged yet, but could be once newer positions have arrived.
pub spec fn waits_for_positions(
  felled_at: Moment,
  latest: Latest,
  felling: Position,
  permit: Permit,
  now: Moment,
) -> Bool {
  is_stale = latest.timing?.made_at is some(made_at)
    and now - made_at >= -2s
    and now - made_at > permit.max_age
    and now - felled_at <= 1h
    and felled_at - made_at <= permit.max_age
  only_looked_old = is_permitted(felled_at, latest.position, felling, permit, now)
    and latest.timing is some(timing)
    and timing.since_taken <= permit.max_age + 2s < timing.since_made
  is_stale or only_looked_old
}

spec fn vouches(fix: Fix, felled_at: Moment, permit: Permit) -> Bool {
  felled_at - fix.made_at <= permit.max_age
    and permit.accepted_qualities.has(fix.quality)
    and permit.area.encloses(fix.point)
}

spec fn is_fault_of(fix: Fix, refusal: Refusal, felled_at: Moment, permit: Permit) -> Bool {
  is_near = felled_at - fix.made_at <= permit.max_age
  is_accepted = permit.accepted_qualities.has(fix.quality)
  match refusal {
    :number_in_use | :position_unknown(_) | :stale_position | :no_cut_zone(_) => false
    :stem_time_mismatch => not is_near
    :unaccepted_quality => is_near and not is_accepted
    :on_boundary => is_near and is_accepted and permit.area.touches(fix.point)
    :outside_permit => is_near
      and is_accepted
      and not permit.area.encloses(fix.point)
      and not permit.area.touches(fix.point)
  }
}
