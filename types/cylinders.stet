// Colours that have a hue. It's in degrees, and may be any angle, but converting from another type
// gives one from 0 up to 360. A grey has no meaningful hue, and such a conversion gives it 0.

part of colourspace

// Oklab in polar form. Chroma is the distance from grey.
pub data Oklch { lightness: F64, chroma: F64, hue: F64 }

pub fn Oklch.new(lightness: F64, chroma: F64, hue: F64) -> Oklch {
  Oklch { lightness, chroma, hue }
}

pub Oklch is Colour {
  space = Space.lch(:oklab)
  fn coordinates(self) -> [F64; 3] { [@lightness, @chroma, @hue] }
  fn from_coordinates(c: [F64; 3]) -> Self { Oklch.new(c[0], c[1], c[2]) }
}

// CIELAB in polar form.
pub data Lch<W: Illuminant> { lightness: F64, chroma: F64, hue: F64 }

pub fn Lch.new(lightness: F64, chroma: F64, hue: F64) -> Lch<W> { Lch { lightness, chroma, hue } }

pub Lch<W> is Colour {
  space = Space.lch(:cielab(W.white))
  fn coordinates(self) -> [F64; 3] { [@lightness, @chroma, @hue] }
  fn from_coordinates(c: [F64; 3]) -> Self { Lch.new(c[0], c[1], c[2]) }
}

// Rgb<S> as a colour picker shows it. Inside the gamut, saturation and lightness are from 0 to 1.
pub data Hsl<S: RgbSpace> { hue: F64, saturation: F64, lightness: F64 }

pub fn Hsl.new(hue: F64, saturation: F64, lightness: F64) -> Hsl<S> {
  Hsl { hue, saturation, lightness }
}

pub Hsl<S> is Colour {
  space = Space.hsl(S.profile)
  fn coordinates(self) -> [F64; 3] { [@hue, @saturation, @lightness] }
  fn from_coordinates(c: [F64; 3]) -> Self { Hsl.new(c[0], c[1], c[2]) }
}

// Like Hsl, but its value is the highest of the three channels.
pub data Hsv<S: RgbSpace> { hue: F64, saturation: F64, value: F64 }

pub fn Hsv.new(hue: F64, saturation: F64, value: F64) -> Hsv<S> { Hsv { hue, saturation, value } }

pub Hsv<S> is Colour {
  space = Space.hsv(S.profile)
  fn coordinates(self) -> [F64; 3] { [@hue, @saturation, @value] }
  fn from_coordinates(c: [F64; 3]) -> Self { Hsv.new(c[0], c[1], c[2]) }
}
