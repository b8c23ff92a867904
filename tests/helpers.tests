// Spaces, colours, generators and measures that several files of tests use.

import colourspace {
  AdobeRgb, Colour, D50, DisplayP3, Gradient, Hsl, Hsv, Illuminant, Lch, LinearRgb, Oklab, Oklch,
  Primaries, ProPhoto, Profile, Rec2020, Rgb, RgbSpace, Space, Srgb, Stop, Transfer, White,
}
import random

// A white of the user's own: CIE illuminant A, a tungsten lamp.
pub data Tungsten {}

Tungsten is Illuminant { white = White.new(0.44757, 0.40745) }

// A space of the user's own: ACES2065-1. It's linear, and its blue has a negative luminance.
pub data Aces {}

Aces is RgbSpace {
  profile = Profile.new(
    Primaries((0.7347, 0.2653), (0.0, 1.0), (0.0001, -0.077)),
    White.new(0.32168, 0.33767),
    Transfer.new(1.0),
  )
}

pub const black = Rgb<Srgb>(0, 0, 0)
pub const white = Rgb<Srgb>(1, 1, 1)
pub const red = Rgb<Srgb>(1, 0, 0)
pub const blue = Rgb<Srgb>(0, 0, 1)

// A space of each kind that a gradient can mix in.
pub const mixing_spaces = [
  Rgb<Srgb>.space,
  LinearRgb<Srgb>.space,
  Hsl<Srgb>.space,
  Hsv<Srgb>.space,
  Oklab.space,
  Oklch.space,
  Lch<D50>.space,
]

pub fn srgb(hex: Str) -> Rgb<Srgb> { Srgb.from_hex(hex) else panic("the hex is valid") }

pub fn hex(colours: [Rgb<Srgb>]) -> List<Text> { colours.map(colour => Srgb.to_hex(colour)) }

// The largest difference between a colour's coordinates and the expected ones. It's NaN if any is.
pub fn error(colour: any Colour, expected: [F64; 3]) -> F64 {
  [a, b, c] = colour.coordinates()
  max((a - expected[0]).abs(), max((b - expected[1]).abs(), (c - expected[2]).abs()))
}

// The angle between two hues, from 0 to 180 degrees.
pub fn hue_gap(a: F64, b: F64) -> F64 { ((a - b + 180.0).floor_mod(360.0) - 180.0).abs() }

pub fn between(edit rng: random.Rng, low: F64, high: F64) -> F64 {
  low + (high - low) * rng.float()
}

// Three numbers from -size to size.
pub fn any_triple(edit rng: random.Rng, size: F64) -> [F64; 3] {
  [between(edit rng, -size, size), between(edit rng, -size, size), between(edit rng, -size, size)]
}

fn any_point(edit rng: random.Rng) -> (F64, F64) {
  (between(edit rng, -0.2, 1.0), between(edit rng, -0.2, 1.0))
}

// Draws parameters from far and wide, until it has some that are accepted.
pub fn any_profile(edit rng: random.Rng) -> Profile {
  loop {
    (x, y) = any_point(edit rng)
    white_point = White.new(x, y) catch _ { continue }
    gamma = between(edit rng, 0.1, 10.0)
    toe = if rng.below(2) == 0 { 0.0 } else { 1.0 }
    transfer = Transfer.new(gamma, toe * rng.float(), toe * rng.float()) catch _ { continue }
    primaries = Primaries(any_point(edit rng), any_point(edit rng), any_point(edit rng))
    return Profile.new(primaries, white_point, transfer) catch _ { continue }
  }
}

// Like any_profile, but its curve is at or near the limits, which even draws hardly ever reach.
pub fn any_extreme_profile(edit rng: random.Rng) -> Profile {
  profile = any_profile(edit rng)
  loop {
    gamma = [1.0, 10.0, between(edit rng, 1.0, 10.0)][rng.below(3)]
    offset = [0.0, 1.0, 10.0.pow(between(edit rng, -6.0, 0.0))][rng.below(3)]
    threshold = [0.0, 10.0.pow(between(edit rng, -9.0, 0.0))][rng.below(2)]
    transfer = Transfer.new(gamma, offset, threshold) catch _ { continue }
    return Profile.new(profile.primaries, profile.white, transfer)
  }
}

pub const built_in = [
  Srgb.profile,
  DisplayP3.profile,
  AdobeRgb.profile,
  Rec2020.profile,
  ProPhoto.profile,
]

// A built-in profile, or one time in `random_one_in`, a random one.
pub fn any_target(edit rng: random.Rng, random_one_in: Int = 3) -> Profile {
  if rng.below(random_one_in) == 0 {
    any_profile(edit rng)
  } else {
    built_in[rng.below(built_in.size)]
  }
}

// Most colours made of these are on a gamut's faces, edges or corners.
pub fn any_channel(edit rng: random.Rng) -> F64 { [0.0, rng.float(), 1.0][rng.below(3)] }

pub fn in_oklch(profile: Profile, channels: [F64; 3]) -> Oklch {
  Oklch.from_space(Space.rgb(profile), channels)
}

// The most chroma that fits, as mapping one colour finds it.
pub fn most_chroma(profile: Profile, lightness: F64, hue: F64) -> F64 {
  in_oklch(profile, Oklch(lightness, 100, hue).fit_profile(profile)).chroma
}

// Follows the longest step along a line of colours, ever closer, and returns its length in the
// target's linear light. An edge would never get shorter. `show` gives the target's channels.
pub fn longest_step_up_close(
  from: Oklab,
  to: Oklab,
  target: Profile,
  show: fn([Oklab]) -> List<[F64; 3]>,
) -> F64 {
  var start = from, end = to, longest = 0.0
  for _ in 0..7 {
    line = Gradient.new([start, end], Oklab.space).samples(33)
    light = show(line).map(channels => channels.map(channel => target.transfer.decode(channel)))
    steps = List.filled_by(32, i => [0, 1, 2].sum(c => (light[i + 1][c] - light[i][c]).abs()))
    at = steps.find_max_by(step => step) else panic("there are steps")
    (start, end, longest) = (line[at], line[at + 1], steps[at])
  }

  longest
}

// Takes a position and a lightness for each stop.
pub fn grey_ramp(stops: [(F64, F64)]) -> Gradient<Oklab> {
  greys = stops.map(((position, lightness)) => Stop { position, colour: Oklab(lightness, 0, 0) })
  Gradient.with_stops(greys, Oklab.space)
}
