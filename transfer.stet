// Transfer curves, which relate an encoded value to linear light.

// The range of gammas, and of a toe's slopes, over which round trips keep their tolerance. Real
// spaces have gammas from 1 to 3, and slopes from 4 to 32.
const min_gamma = 1.0
const max_gamma = 10.0
const min_slope = 1e-3
const max_slope = 1e6

pub type InvalidTransfer = gamma | offset | threshold

InvalidTransfer is Shown {
  fn text(self) -> Text {
    match self {
      :gamma => "the gamma must be from {min_gamma} to {max_gamma}"
      :offset => "the offset must be from 0 to 1"
      :threshold => "the threshold must be from 0 to 1, and far enough from 0 to suit the curve"
    }
  }
}

// Above the threshold, an encoded value v stands for ((v + offset) / (1 + offset)) ^ gamma. Below
// it is the toe, a straight line to zero. The curve carries on above 1, and is mirrored below 0.
pub type Transfer {
  pub readonly gamma: F64,
  pub readonly offset: F64,
  pub readonly threshold: F64,
  slope: F64,
}
  // No field is NaN.
  claim self == self

// With only a gamma, this is a pure power curve. The threshold is an encoded value.
//
// The toe's slope is worked out and not given. Standards round theirs, which leaves a step between
// the two pieces, and values in that step wouldn't survive a round trip.
pub fn Transfer.new(gamma: F64, offset: F64 = 0.0, threshold: F64 = 0.0) -> Transfer
    fails InvalidTransfer {
  if not (min_gamma <= gamma <= max_gamma) { fail :gamma }
  if not (0.0 <= offset <= 1.0) { fail :offset }

  if offset == 0.0 and threshold == 0.0 { return Transfer { gamma, offset, threshold, slope: 1.0 } }

  slope = threshold / power_law(gamma, offset, threshold)
  if not (0.0 < threshold < 1.0 and min_slope <= slope <= max_slope) { fail :threshold }
  Transfer { gamma, offset, threshold, slope }
}

// From an encoded value to linear light.
pub fn Transfer.decode(self, encoded: F64) -> F64 {
  size = encoded.abs()
  if size <= @threshold { return encoded / @slope }
  power_law(@gamma, @offset, size).copysign(encoded)
}

// From linear light to an encoded value.
pub fn Transfer.encode(self, light: F64) -> F64 {
  size = light.abs()
  if size * @slope <= @threshold { return light * @slope }

  // This is (1 + offset) * root - offset, arranged so that 1 gives exactly 1.
  root = size.pow(1.0 / @gamma)
  (root + @offset * (root - 1.0)).copysign(light)
}

fn power_law(gamma: F64, offset: F64, encoded: F64) -> F64 {
  ((encoded + offset) / (1.0 + offset)).pow(gamma)
}
