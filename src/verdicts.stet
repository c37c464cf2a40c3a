// Whether a stem may enter the harvest log.

// A case's name is the reason that's reported.
pub type Refusal =
  | number_in_use  // An earlier stem has the same number and another time.
  | no_position    // No position has been reported since the server started.

pub type Verdict = logged | refused(Refusal)
