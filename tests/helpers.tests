import colourspace { Colour, Illuminant, Primaries, Profile, RgbSpace, Transfer, White }

// A white of the user's own: CIE illuminant A, a tungsten lamp.
pub data Tungsten {}

Tungsten is Illuminant { white = White.new(0.44757, 0.40745) }

// A space of the user's own: ACES2065-1. It's linear, and its blue has a negative luminance.
pub data Aces {}

Aces is RgbSpace {
  profile = Profile.new(
    Primaries((0.7347, 0.2653), (0.0, 1.0), (0.0001, -0.077)),
    White.new(0.32168, 0.33767),
    Transfer.new(1.0),
  )
}

// The largest difference between a colour's coordinates and the expected ones. It's NaN if any is.
pub fn error(colour: any Colour, expected: [F64; 3]) -> F64 {
  [a, b, c] = colour.coordinates()
  max((a - expected[0]).abs(), max((b - expected[1]).abs(), (c - expected[2]).abs()))
}
