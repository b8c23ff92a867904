// Every space rests on three axes of linear light. A Basis relates those axes to the hub, which is
// CIE XYZ under the white D65.

import ./matrix { Matrix, Triple }

// A basis may magnify rounding errors by at most this much, or round trips would miss their
// tolerance. Real spaces score under 10.
const max_condition = 100.0

internal type Basis { internal readonly to_hub: Matrix, internal readonly from_hub: Matrix }

// Returns none if the matrix is singular, or nearly so.
internal fn Basis.of(to_hub: Matrix) -> Basis? {
  claim if result is some(basis) { basis == basis }

  from_hub = to_hub.inverse()
  if to_hub.norm() * from_hub.norm() <= max_condition { Basis { to_hub, from_hub } } else { none }
}

// The same axes, rescaled so that the light `unit` has the coordinates (1, 1, 1).
internal fn Basis.in_units_of(self, unit: Triple) -> Basis {
  Basis {
    to_hub: @to_hub.after(Matrix.diagonal(unit)),
    from_hub: Matrix.diagonal([1.0 / unit[0], 1.0 / unit[1], 1.0 / unit[2]]).after(@from_hub),
  }
}

// Expresses the same light on another basis.
internal fn Basis.change(self, to: Basis, light: Triple) -> Triple {
  if self == to { light } else { to.from_hub.apply(@to_hub.apply(light)) }
}
