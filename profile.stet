// The definition of an RGB space.

import ./basis { Basis }
import ./matrix { Matrix, Triple }
import ./transfer { Transfer }
import ./white { Chromaticity, White }

pub data Primaries { red: Chromaticity, green: Chromaticity, blue: Chromaticity }

// Each primary is an (x, y) pair, as standards list them.
pub fn Primaries.new(red: (F64, F64), green: (F64, F64), blue: (F64, F64)) -> Primaries {
  Primaries {
    red: Chromaticity { x: red.0, y: red.1 },
    green: Chromaticity { x: green.0, y: green.1 },
    blue: Chromaticity { x: blue.0, y: blue.1 },
  }
}

pub type InvalidPrimaries = degenerate | white_outside

InvalidPrimaries is Shown {
  fn text(self) -> Text {
    match self {
      :degenerate =>
        "the primaries aren't finite, or are too nearly in line with each other or the white"
      :white_outside => "the white point isn't inside the triangle of the primaries"
    }
  }
}

// An RGB space's primaries, white point and transfer curve, which are known to work together.
pub type Profile {
  pub readonly primaries: Primaries,
  pub readonly white: White,
  pub readonly transfer: Transfer,
  internal readonly basis: Basis,
}
  // The basis has no NaN, so a conversion can tell when a colour is already in this space.
  claim @basis == @basis

// The primaries may be imaginary, with a y of zero or less, as ACES's are.
pub fn Profile.new(primaries: Primaries, white: White, transfer: Transfer) -> Profile
    fails InvalidPrimaries {
  unscaled =
    Matrix.of_columns(shares(primaries.red), shares(primaries.green), shares(primaries.blue))
  triangle = Basis.of(unscaled) else fail :degenerate

  // Each primary is as strong as it has to be for the three to add up to the white.
  strengths = triangle.from_hub.apply(white.chromaticity.at_full_luminance())
  if not strengths.all(strength => strength > 0.0) { fail :white_outside }

  to_xyz = unscaled.after(Matrix.diagonal(strengths))
  basis = Basis.of(white.basis.to_hub.after(to_xyz)) else fail :degenerate
  Profile { primaries, white, transfer, basis }
}

// The XYZ of a chromaticity when the three add up to 1.
fn shares(point: Chromaticity) -> Triple { [point.x, point.y, 1.0 - point.x - point.y] }
