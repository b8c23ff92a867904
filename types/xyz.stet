// White points as types, and CIE XYZ under each of them.

part of colourspace

// Names a white point. To add one, declare an empty type and give it a line like D65's.
pub trait Illuminant { const white: White }

// Noon daylight, which is the white of most displays.
pub data D65 {}

D65 is Illuminant { white = White.new(0.3127, 0.3290) }

// Warmer daylight, which is the white of print and of ICC profiles.
pub data D50 {}

D50 is Illuminant { white = White.new(0.3457, 0.3585) }

// CIE 1931 XYZ as seen under the white W, which has y = 1. It's linear light.
pub data Xyz<W: Illuminant> { x: F64, y: F64, z: F64 }

pub fn Xyz.new(x: F64, y: F64, z: F64) -> Xyz<W> { Xyz { x, y, z } }

pub Xyz<W> is Colour {
  space = Space.xyz(W.white)
  fn coordinates(self) -> [F64; 3] { [@x, @y, @z] }
  fn from_coordinates(c: [F64; 3]) -> Self { Xyz.new(c[0], c[1], c[2]) }
}
