// Perceptual colours, in which equal distances look about equally different.

part of colourspace

// Lightness runs from 0 for black to 1 for white. a runs from green to red and b from blue to
// yellow, and real colours have them within about 0.4 of zero.
pub data Oklab { lightness: F64, a: F64, b: F64 }

pub fn Oklab.new(lightness: F64, a: F64, b: F64) -> Oklab { Oklab { lightness, a, b } }

pub Oklab is Colour {
  space = Space.lab(:oklab)
  fn coordinates(self) -> [F64; 3] { [@lightness, @a, @b] }
  fn from_coordinates(c: [F64; 3]) -> Self { Oklab.new(c[0], c[1], c[2]) }
}

// CIE 1976 L*a*b* under the white W. Lightness runs from 0 to 100, and real colours have a and b
// within about 160 of zero.
pub data Lab<W: Illuminant> { lightness: F64, a: F64, b: F64 }

pub fn Lab.new(lightness: F64, a: F64, b: F64) -> Lab<W> { Lab { lightness, a, b } }

pub Lab<W> is Colour {
  space = Space.lab(:cielab(W.white))
  fn coordinates(self) -> [F64; 3] { [@lightness, @a, @b] }
  fn from_coordinates(c: [F64; 3]) -> Self { Lab.new(c[0], c[1], c[2]) }
}

// How different two colours look, as their distance in Oklab. Black to white is 1, and about 0.02
// is just noticeable.
pub fn Colour.distance(self, other: any Colour) -> F64 {
  from = @to<Oklab>()
  to = other.to<Oklab>()
  (to.lightness - from.lightness).hypot((to.a - from.a).hypot(to.b - from.b))
}
