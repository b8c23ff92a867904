// What measuring a photo finds, which is all that one pixel's answer knows of the others.

import ./basis { Basis }

pub data DifferentTargets {}

DifferentTargets is Shown {
  fn text(self) -> Text { "the measurement was made for another target's gamut" }
}

// How far some pixels go outside one target's gamut.
pub type Measurement {
  internal readonly target: Basis,

  // The most Oklab chroma that any of the pixels has to give up.
  pub readonly reach: F64,
}
  claim @reach >= 0.0

// The measurement of no pixels.
internal fn Measurement.empty(target: Basis) -> Measurement { Measurement { target, reach: 0.0 } }

// Takes in a pixel that has this much chroma to give up.
internal fn Measurement.add(edit self, excess: F64) {
  if excess > @reach { @reach = excess }
}

// The measurement of both sets of pixels together.
pub fn Measurement.combined(self, other: Measurement) -> Measurement fails DifferentTargets {
  claim fails == (@target != other.target)
  claim if succeeds {
    result.target == @target and result.reach == max(@reach, other.reach)
  }

  if @target != other.target { fail DifferentTargets {} }
  if other.reach > @reach { other } else { self }
}
