// White points, and adaptation between them by the linear Bradford method, as ICC and CSS use it.

import ./basis { Basis }
import ./matrix { Matrix, Triple }

// A point on the CIE 1931 xy diagram.
pub data Chromaticity { x: F64, y: F64 }

pub data InvalidWhite {}

InvalidWhite is Shown {
  fn text(self) -> Text { "the white point is too far from any real white to adapt to" }
}

// The colour of the light that a viewer has adapted to. Its basis is XYZ under that light.
pub type White { pub readonly chromaticity: Chromaticity, internal readonly basis: Basis }

internal const hub_white = Chromaticity { x: 0.3127, y: 0.3290 }

// Colours are measured as fractions of their white's X, Y and Z, so none of those may be near zero.
// Even a candle's light is 3% Z.
const min_share = 0.01

// Takes XYZ to the responses of three sharpened cones, which adaptation scales separately.
const bradford = Matrix {
  rows: [[0.8951, 0.2664, -0.1614], [-0.7502, 1.7135, 0.0367], [0.0389, -0.0685, 1.0296]],
}

pub fn White.new(x: F64, y: F64) -> White fails InvalidWhite {
  chromaticity = Chromaticity { x, y }
  cones = bradford.apply(chromaticity.at_full_luminance())
  has_some_of_each = [x, y, 1.0 - x - y].all(share => share >= min_share)
  if not (has_some_of_each and cones.all(response => response > 0.0)) { fail InvalidWhite {} }

  hub_cones = bradford.apply(hub_white.at_full_luminance())
  gains = [hub_cones[0] / cones[0], hub_cones[1] / cones[1], hub_cones[2] / cones[2]]
  adaptation = bradford.inverse().after(Matrix.diagonal(gains)).after(bradford)
  White { chromaticity, basis: Basis.of(adaptation) else fail InvalidWhite {} }
}

// The XYZ of this chromaticity when Y is 1.
internal fn Chromaticity.at_full_luminance(self) -> Triple { [@x / @y, 1.0, (1.0 - @x - @y) / @y] }
