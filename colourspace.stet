// Colours that are typed by their space, so that one kind can't be mistaken for another.

pub module

part types/cylinders, types/lab, types/pixels, types/rgb, types/xyz

import arrays
import ./perceptual
import ./profile
import ./space { convert }
import ./transfer
import ./white

must not panic

pub type Chromaticity = white.Chromaticity
pub type InvalidPrimaries = profile.InvalidPrimaries
pub type InvalidTransfer = transfer.InvalidTransfer
pub type InvalidWhite = white.InvalidWhite
pub type Perceptual = perceptual.Perceptual
pub type Primaries = profile.Primaries
pub type Profile = profile.Profile
pub type Space = space.Space
pub type Transfer = transfer.Transfer
pub type White = white.White

// What every colour type has. The coordinates are in the order of the type's fields.
pub trait Colour: Plain {
  const space: Space
  coordinates(self) -> [F64; 3] uses nothing
  from_coordinates(coordinates: [F64; 3]) -> Self uses nothing
}

// Converts to another colour type, and adapts to its white point if that differs. Nothing is
// clipped, so the result may be outside its usual range.
pub fn Colour.to<Target: Colour>(self) -> Target {
  Target.from_coordinates(convert(Self.space, Target.space, @coordinates()))
}
