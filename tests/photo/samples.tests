// Photos, pixels and measurements that several of this folder's files use.

import colourspace { Colour, DisplayP3, Measurement, Oklch, Photo, Profile, Rgb, Srgb }
import random
import ../helpers { between, most_chroma }

pub const blue_ramp: List<[u8; 3]> = List.filled_by(256, level => [0, 0, u8.wrap(level)])

pub const portrait: List<[u8; 3]> = [
  [255, 0, 0],
  [0, 255, 0],
  [194, 150, 130],
  [128, 128, 128],
  [255, 255, 255],
]

pub const wide_green = Rgb<DisplayP3>(0, 1, 0)

pub fn in_p3(pixels: [[u8; 3]]) -> List<Rgb<DisplayP3>> {
  pixels.map(pixel => Rgb<DisplayP3>.from_8_bit(pixel))
}

pub fn chromas_of(colours: [Rgb<Srgb>]) -> List<F64> {
  colours.map(colour => colour.to<Oklch>().chroma)
}

pub fn as_from_a_file(profile: Profile) -> Profile {
  Profile.new(profile.primaries, profile.white, profile.transfer)
}

// Mostly blues and yellows, where sRGB's surface is hardest to follow. No level is the highest.
pub fn any_pixel(edit rng: random.Rng) -> [u8; 3] {
  match rng.below(3) {
    0 => [u8(rng.below(60)), u8(rng.below(90)), u8(rng.below(255))]
    1 => [u8(254 - rng.below(40)), u8(254 - rng.below(20)), u8(rng.below(255))]
    else => [u8(rng.below(255)), u8(rng.below(255)), u8(rng.below(255))]
  }
}

// Colours of any hue, from muted to absurdly far outside. Some are right on the target's surface.
pub fn any_colours(edit rng: random.Rng, target: Profile, count: Size) -> List<Oklch> {
  List.filled_by(count, _ => {
    (lightness, hue) = (between(edit rng, 0.01, 0.99), between(edit rng, 0.0, 360.0))
    share = [between(edit rng, 0.4, 1.0), 1.0, between(edit rng, 1.0, 2.0), 1e200][rng.below(4)]
    Oklch(lightness, share * most_chroma(target, lightness, hue), hue)
  })
}

// The measurement of some other photo, which is anything from inside to far outside, at one hue, a
// few or all of them.
pub fn any_measurement(edit rng: random.Rng, target: Profile) -> Measurement {
  beyond = [-0.1, 10.0.pow(between(edit rng, -4.0, 0.0)), 10.0][rng.below(3)]
  (count, first) = ([1, 5, 60][rng.below(3)], between(edit rng, 0.0, 360.0))
  colours = List.filled_by(count, i => {
    hue = first + 360.0 * F64(i) / F64(count)
    Oklch(0.6, most_chroma(target, 0.6, hue) + beyond, hue)
  })

  Photo(colours).measure(target)
}

// Reds of one lightness and hue, from sRGB's surface outward.
pub const petal: List<Oklch> = List.filled_by(64, i => Oklch(0.6, 0.246 + 0.03 * F64(i) / 63.0, 29))
