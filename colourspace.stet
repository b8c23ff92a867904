// Colours that are typed by their space, so that one kind can't be mistaken for another.

pub module

part types/cylinders
part types/even
part types/gradient
part types/lab
part types/path
part types/photo
part types/pixels
part types/rgb
part types/run_time
part types/scale
part types/xyz

import ./blend { Blend, MixingPoint }
import ./easing { Easing }
import ./gamut { is_bad, is_finite, is_in_cube, is_showable, is_trimmed, meets_white_and_black }
import ./matrix { map_three }
import ./measurement
import ./perceptual
import ./profile
import ./space { convert }
import ./transfer
import ./white

must not panic

pub type Chromaticity = white.Chromaticity
pub type DifferentTargets = measurement.DifferentTargets
pub type HuePath = blend.HuePath
pub type InvalidPrimaries = profile.InvalidPrimaries
pub type InvalidTransfer = transfer.InvalidTransfer
pub type InvalidWhite = white.InvalidWhite
pub type Measurement = measurement.Measurement
pub type NotFinite = gamut.NotFinite
pub type Perceptual = perceptual.Perceptual
pub type Primaries = profile.Primaries
pub type Profile = profile.Profile
pub type Space = space.Space
pub type Transfer = transfer.Transfer
pub type White = white.White

// What every colour type has. The coordinates are in the order of the type's fields.
pub trait Colour: Plain {
  const space: Space
  coordinates(self) -> [F64; 3] uses nothing
  from_coordinates(coordinates: [F64; 3]) -> Self uses nothing
}

// Converts to another colour type, and adapts to its white point if that differs. Nothing is
// clipped, so the result may be outside its usual range.
pub fn Colour.to<Target: Colour>(self) -> Target {
  Target.from_coordinates(convert(Self.space, Target.space, @coordinates()))
}

// Whether the space S can show this colour. Its linear channels may be off by 1e-12 of the largest,
// so that a colour on the gamut's surface is still inside after a conversion.
pub fn Colour.is_inside<S: RgbSpace>(self) -> Bool {
  claim result == is_showable(@to<LinearRgb<S>>().coordinates())

  gamut.is_inside(S.profile, Self.space, @coordinates())
}

// Converts to Rgb<S>, and brings the colour into that gamut if it's outside. It keeps its hue and
// lightness in the space `holding`, and gets the most chroma that fits. A colour that's as light as
// white becomes white, and one that's as dark as black becomes black.
pub fn Colour.fit<S: RgbSpace>(self, holding: Perceptual = :oklab) -> Rgb<S> fails NotFinite {
  spec converted = @to<Rgb<S>>()
  spec held = @to_space(Space.lab(holding))
  spec is_outside = not converted.is_within(0.0, 1.0) and not @is_inside<S>()

  claim if succeeds { result.is_within(0.0, 1.0) }
  claim if converted.is_within(0.0, 1.0) { succeeds and identical(result, converted) }
  claim if not is_outside {
    succeeds and is_trimmed(result.coordinates(), converted.coordinates())
  }

  claim fails == (is_outside and not is_finite(held))
  claim if is_outside and succeeds {
    meets_white_and_black(result.coordinates(), held[0], holding)
  }

  Rgb<S>.from_coordinates(gamut.fit(S.profile, Self.space, @coordinates(), holding))
}
