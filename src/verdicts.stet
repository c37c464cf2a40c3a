// Whether a stem may enter the harvest log.
must not panic

import ./permits { Permit, PlaceName }
import ./tracking { Fix, Gap, Position, Tracker }
import ./zones

// How long a stem may take to arrive. The history of positions has to reach further back than this.
const max_delay = 1h

pub type Refusal =
  | number_in_use  // An earlier stem under this permit has the same number and another time.
  | position_unknown(Gap)
  | stale_position
  | stem_time_mismatch  // The stem is dated too long after a position, or is over an hour old.
  | unaccepted_quality
  | on_boundary
  | outside_permit
  | no_cut_zone(PlaceName)  // This zone covers the felling position.

// The word that's reported.
pub fn Refusal.reason(self) -> Str {
  match self {
    :number_in_use => "number_in_use"
    :position_unknown(gap) => gap.name
    :stale_position => "stale_position"
    :stem_time_mismatch => "stem_time_mismatch"
    :unaccepted_quality => "unaccepted_quality"
    :on_boundary => "on_boundary"
    :outside_permit => "outside_permit"
    :no_cut_zone(_) => "no_cut_zone"
  }
}

pub type Verdict = logged | refused(Refusal)

// Rules 1 and 7 in NOTES.md.
pub spec fn is_permitted(
  felled_at: Moment,
  latest: Position,
  felling: Position,
  permit: Permit,
  now: Moment,
) -> Bool {
  latest is :known(fix)
    and -2s <= now - fix.taken_at <= permit.max_age
    and now - felled_at <= 1h
    and felled_at - fix.taken_at <= permit.max_age
    and permit.accepted_qualities.has(fix.quality)
    and permit.area.encloses(fix.point)
    and felling is :known(felling_fix)
    and felled_at - felling_fix.taken_at <= permit.max_age
    and permit.accepted_qualities.has(felling_fix.quality)
    and permit.area.encloses(felling_fix.point)
    and zones.leave_free(permit.no_cut_zones, felling_fix.point)
}

// `latest` is where the machine is now, and `felling` is where it was at `felled_at`.
pub fn judge(
  felled_at: Moment,
  latest: Position,
  felling: Position,
  permit: Permit,
  now: Moment,
) -> Verdict {
  claim (result is :logged) == is_permitted(felled_at, latest, felling, permit, now)

  // The reason that's given is true, and is the first that is.
  claim if result is :refused(refusal) {
    match (latest, felling) {
      (:unknown(gap), _) => refusal == :position_unknown(gap)
      (:known(fix), _) if fix.taken_at - now > 2s => refusal == :position_unknown(:clock_mismatch)
      (:known(fix), _) if now - fix.taken_at > permit.max_age => refusal is :stale_position
      (:known(_), _) if now - felled_at > 1h => refusal is :stem_time_mismatch
      (:known(fix), _) if not vouches(fix, felled_at, permit) =>
        is_fault_of(fix, refusal, felled_at, permit)
      (_, :unknown(gap)) => refusal == :position_unknown(gap)
      (_, :known(fix)) if not vouches(fix, felled_at, permit) =>
        is_fault_of(fix, refusal, felled_at, permit)
      (_, :known(fix)) => refusal is :no_cut_zone(name)
        and zones.is_first_to_cover(permit.no_cut_zones, name, fix.point)
    }
  }

  if latest is :known(fix) {
    if tracking.is_in_future(fix.taken_at, now) {
      return :refused(:position_unknown(:clock_mismatch))
    }

    if now - fix.taken_at > permit.max_age { return :refused(:stale_position) }
    if is_too_late(felled_at, now) { return :refused(:stem_time_mismatch) }
  }

  if fault(latest, felled_at, permit) is some(refusal) { return :refused(refusal) }
  if fault(felling, felled_at, permit) is some(refusal) { return :refused(refusal) }

  // The machine may drive through a zone, so its latest position doesn't matter here.
  if felling is :known(fix) and zones.first_covering(permit.no_cut_zones, fix.point) is some(name) {
    return :refused(:no_cut_zone(name))
  }

  :logged
}

// The latest position is stale, but the stem could be logged once newer ones have arrived.
pub spec fn waits_for_positions(
  felled_at: Moment,
  latest: Position,
  permit: Permit,
  now: Moment,
) -> Bool {
  latest is :known(fix)
    and now - fix.taken_at >= -2s
    and now - fix.taken_at > permit.max_age
    and now - felled_at <= 1h
    and felled_at - fix.taken_at <= permit.max_age
}

// Returns none if it's too soon to say, since newer positions may be held up behind the stem.
pub fn judge_or_wait(
  felled_at: Moment,
  latest: Position,
  felling: Position,
  permit: Permit,
  now: Moment,
) -> Verdict? {
  claim (result is none) == waits_for_positions(felled_at, latest, permit, now)
  claim if result is some(given) { given == judge(felled_at, latest, felling, permit, now) }

  // Only a stem that would be refused for a stale position is kept waiting.
  claim if result is none {
    judge(felled_at, latest, felling, permit, now) is :refused(:stale_position)
  }

  verdict = judge(felled_at, latest, felling, permit, now)
  should_wait = verdict is :refused(:stale_position)
    and not is_too_late(felled_at, now)
    and latest is :known(fix)
    and felled_at - fix.taken_at <= permit.max_age
  if should_wait { none } else { verdict }
}

// Judges a tree that would be felled at the latest position, and at that position's time.
pub fn judge_question(tracker: Tracker, permit: Permit, now: Moment) -> Verdict {
  claim match tracker.position {
    :known(fix) => result
      == judge(fix.taken_at, tracker.position, tracker.position_at(fix.taken_at), permit, now)
    :unknown(gap) => result == :refused(:position_unknown(gap))
  }

  // The operator is never sent ahead from an old position, off the permit or into a zone.
  claim if result is :logged {
    tracker.position is :known(fix)
      and now - fix.taken_at <= permit.max_age
      and permit.area.encloses(fix.point)
      and zones.leave_free(permit.no_cut_zones, fix.point)
  }

  judge(tracker.as_of, tracker.position, tracker.position, permit, now)
}

pub fn is_too_late(felled_at: Moment, now: Moment) -> Bool { now - felled_at > max_delay }

// Why a position can't vouch for a stem, if it can't.
fn fault(position: Position, felled_at: Moment, permit: Permit) -> Refusal? {
  fix = match position {
    :known(known) => known
    :unknown(gap) => return :position_unknown(gap)
  }

  if felled_at - fix.taken_at > permit.max_age { return :stem_time_mismatch }
  if not permit.accepted_qualities.has(fix.quality) { return :unaccepted_quality }

  match permit.area.locate(fix.point) {
    :inside => none
    :on_boundary => :on_boundary
    :outside => :outside_permit
  }
}

spec fn vouches(fix: Fix, felled_at: Moment, permit: Permit) -> Bool {
  felled_at - fix.taken_at <= permit.max_age
    and permit.accepted_qualities.has(fix.quality)
    and permit.area.encloses(fix.point)
}

spec fn is_fault_of(fix: Fix, refusal: Refusal, felled_at: Moment, permit: Permit) -> Bool {
  is_near = felled_at - fix.taken_at <= permit.max_age
  is_accepted = permit.accepted_qualities.has(fix.quality)
  match refusal {
    :number_in_use | :position_unknown(_) | :stale_position | :no_cut_zone(_) => false
    :stem_time_mismatch => not is_near
    :unaccepted_quality => is_near and not is_accepted
    :on_boundary => is_near and is_accepted and permit.area.touches(fix.point)
    :outside_permit => is_near
      and is_accepted
      and not permit.area.encloses(fix.point)
      and not permit.area.touches(fix.point)
  }
}
