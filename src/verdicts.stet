// Whether a stem may enter the harvest log.
import ./permits { Permit }
import ./tracking { Gap, Position }

pub type Refusal =
  | number_in_use  // An earlier stem has the same number and another time.
  | position_unknown(Gap)
  | stale_position
  | stem_time_mismatch  // The position is from another time than the felling.
  | unaccepted_quality
  | on_boundary
  | outside_permit

// The word that's reported.
pub fn Refusal.reason(self) -> Str {
  match self {
    :number_in_use => "number_in_use"
    :position_unknown(gap) => gap.name
    :stale_position => "stale_position"
    :stem_time_mismatch => "stem_time_mismatch"
    :unaccepted_quality => "unaccepted_quality"
    :on_boundary => "on_boundary"
    :outside_permit => "outside_permit"
  }
}

pub type Verdict = logged | refused(Refusal)

pub fn judge(felled_at: Moment, position: Position, permit: Permit, now: Moment) -> Verdict {
  fix = match position {
    :known(known) => known
    :unknown(gap) => return :refused(:position_unknown(gap))
  }

  if tracking.is_in_future(fix.taken_at, now) {
    return :refused(:position_unknown(:clock_mismatch))
  }

  if now - fix.taken_at > permit.max_age { return :refused(:stale_position) }

  // A stem that was held up on its way says nothing about where the machine is now.
  if (felled_at - fix.taken_at).abs() > permit.max_age { return :refused(:stem_time_mismatch) }
  if not permit.accepted_qualities.has(fix.quality) { return :refused(:unaccepted_quality) }

  match permit.area.locate(fix.point) {
    :inside => :logged
    :on_boundary => :refused(:on_boundary)
    :outside => :refused(:outside_permit)
  }
}
