import colourspace { Colour, Illuminant, White }

// A white of the user's own: CIE illuminant A, a tungsten lamp.
pub data Tungsten {}

Tungsten is Illuminant { white = White.new(0.44757, 0.40745) }

// The largest difference between a colour's coordinates and the expected ones. It's NaN if any is.
pub fn error(colour: any Colour, expected: [F64; 3]) -> F64 {
  [a, b, c] = colour.coordinates()
  max((a - expected[0]).abs(), max((b - expected[1]).abs(), (c - expected[2]).abs()))
}
