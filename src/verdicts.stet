// Whether a stem may enter the harvest log.
must not panic

import ./permits { Permit }
import ./tracking { Gap, Position }

pub type Refusal =
  | number_in_use  // An earlier stem has the same number and another time.
  | position_unknown(Gap)
  | stale_position
  | stem_time_mismatch  // The position is from another time than the felling.
  | unaccepted_quality
  | on_boundary
  | outside_permit

// The word that's reported.
pub fn Refusal.reason(self) -> Str {
  match self {
    :number_in_use => "number_in_use"
    :position_unknown(gap) => gap.name
    :stale_position => "stale_position"
    :stem_time_mismatch => "stem_time_mismatch"
    :unaccepted_quality => "unaccepted_quality"
    :on_boundary => "on_boundary"
    :outside_permit => "outside_permit"
  }
}

pub type Verdict = logged | refused(Refusal)

// The first rule in NOTES.md.
pub spec fn is_permitted(
  felled_at: Moment,
  position: Position,
  permit: Permit,
  now: Moment,
) -> Bool {
  position is :known(fix)
    and -2s <= now - fix.taken_at <= permit.max_age
    and felled_at - fix.taken_at <= permit.max_age
    and fix.taken_at - felled_at <= permit.max_age
    and permit.accepted_qualities.has(fix.quality)
    and permit.area.encloses(fix.point)
}

pub fn judge(felled_at: Moment, position: Position, permit: Permit, now: Moment) -> Verdict {
  claim (result is :logged) == is_permitted(felled_at, position, permit, now)

  // The reason that's given is true.
  claim if result is :refused(refusal) {
    match position {
      :unknown(gap) => refusal == :position_unknown(gap)
      :known(fix) => match refusal {
        :number_in_use => false
        :position_unknown(gap) => gap is :clock_mismatch and fix.taken_at - now > 2s
        :stale_position => now - fix.taken_at > permit.max_age
        :stem_time_mismatch => (felled_at - fix.taken_at).abs() > permit.max_age
        :unaccepted_quality => not permit.accepted_qualities.has(fix.quality)
        :on_boundary => permit.area.touches(fix.point)
        :outside_permit =>
          not permit.area.encloses(fix.point) and not permit.area.touches(fix.point)
      }
    }
  }

  fix = match position {
    :known(known) => known
    :unknown(gap) => return :refused(:position_unknown(gap))
  }

  if tracking.is_in_future(fix.taken_at, now) {
    return :refused(:position_unknown(:clock_mismatch))
  }

  if now - fix.taken_at > permit.max_age { return :refused(:stale_position) }

  // A stem that was held up on its way says nothing about where the machine is now.
  if (felled_at - fix.taken_at).abs() > permit.max_age { return :refused(:stem_time_mismatch) }
  if not permit.accepted_qualities.has(fix.quality) { return :refused(:unaccepted_quality) }

  match permit.area.locate(fix.point) {
    :inside => :logged
    :on_boundary => :refused(:on_boundary)
    :outside => :refused(:outside_permit)
  }
}
