// RGB spaces as types, and colours in them.

part of colourspace

// Names an RGB space. To add one, declare an empty type and give it a line like Srgb's. The profile
// is worked out when the program is built, so one that's invalid stops the build.
pub trait RgbSpace { const profile: Profile }

// The standard rounds its threshold to 0.04045. This one gives the toe its slope of 12.92.
const srgb_transfer = Transfer.new(2.4, offset: 0.055, threshold: 0.0404482362771082)

// The space of the web and of ordinary displays.
pub data Srgb {}

Srgb is RgbSpace {
  profile =
    Profile.new(Primaries((0.64, 0.33), (0.30, 0.60), (0.15, 0.06)), D65.white, srgb_transfer)
}

// The space of wide-gamut phones and laptops.
pub data DisplayP3 {}

DisplayP3 is RgbSpace {
  profile =
    Profile.new(Primaries((0.68, 0.32), (0.265, 0.69), (0.15, 0.06)), D65.white, srgb_transfer)
}

// Adobe RGB (1998).
pub data AdobeRgb {}

AdobeRgb is RgbSpace {
  profile = Profile.new(
    Primaries((0.64, 0.33), (0.21, 0.71), (0.15, 0.06)),
    D65.white,
    Transfer.new(563.0 / 256.0),
  )
}

// ITU-R BT.2020, with that standard's own curve, and not a television's gamma of 2.4.
pub data Rec2020 {}

Rec2020 is RgbSpace {
  profile = Profile.new(
    Primaries((0.708, 0.292), (0.170, 0.797), (0.131, 0.046)),
    D65.white,
    Transfer.new(1.0 / 0.45, offset: 0.09929682680944, threshold: 4.5 * 0.018053968510807),
  )
}

// ProPhoto (ROMM) RGB. Its green and blue are imaginary, and its white is D50.
pub data ProPhoto {}

ProPhoto is RgbSpace {
  profile = Profile.new(
    Primaries((0.734699, 0.265301), (0.159597, 0.840403), (0.036598, 0.000105)),
    D50.white,
    Transfer.new(1.8, threshold: 1.0 / 32.0),
  )
}

// Gamma-encoded RGB, as files and displays hold it. Inside the gamut, each channel is from 0 to 1.
pub data Rgb<S: RgbSpace> { red: F64, green: F64, blue: F64 }

pub fn Rgb.new(red: F64, green: F64, blue: F64) -> Rgb<S> { Rgb { red, green, blue } }

pub Rgb<S> is Colour {
  space = Space.rgb(S.profile)
  fn coordinates(self) -> [F64; 3] { [@red, @green, @blue] }
  fn from_coordinates(c: [F64; 3]) -> Self { Rgb.new(c[0], c[1], c[2]) }
}

// Amounts of light from each primary. Unlike encoded values, these can be added and scaled.
pub data LinearRgb<S: RgbSpace> { red: F64, green: F64, blue: F64 }

pub fn LinearRgb.new(red: F64, green: F64, blue: F64) -> LinearRgb<S> {
  LinearRgb { red, green, blue }
}

// The colour of both lights shining together. Nothing is clipped.
pub fn LinearRgb.plus(self, other: LinearRgb<S>) -> LinearRgb<S> {
  claim every i in 0..3 {
    identical(result.coordinates()[i], @coordinates()[i] + other.coordinates()[i])
  }

  LinearRgb.new(@red + other.red, @green + other.green, @blue + other.blue)
}

// The same light at another strength. A factor of 2 is one stop of exposure. Nothing is clipped.
pub fn LinearRgb.scaled(self, factor: F64) -> LinearRgb<S> {
  claim every i in 0..3 {
    identical(result.coordinates()[i], @coordinates()[i] * factor)
  }

  LinearRgb.new(@red * factor, @green * factor, @blue * factor)
}

pub LinearRgb<S> is Colour {
  space = Space.linear_rgb(S.profile)
  fn coordinates(self) -> [F64; 3] { [@red, @green, @blue] }
  fn from_coordinates(c: [F64; 3]) -> Self { LinearRgb.new(c[0], c[1], c[2]) }
}
