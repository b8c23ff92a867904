// Colour spaces as values, and the one conversion that serves every pair of them.

import ./basis { Basis }
import ./matrix { Triple }
import ./white { White }

// Says what a colour's three coordinates mean.
pub type Space { basis: Basis }

pub fn Space.xyz(white: White) -> Space { Space { basis: white.basis } }

internal fn convert(from: Space, to: Space, coordinates: Triple) -> Triple {
  from.basis.change(to.basis, coordinates)
}
