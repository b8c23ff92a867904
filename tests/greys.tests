// White and grey stay so through any conversion, and a colour that's nearly grey keeps its tint.

import colourspace {
  Colour, D50, D65, DisplayP3, Hsl, Hsv, Illuminant, Lch, LinearRgb, Oklab, Oklch, Primaries,
  ProPhoto, Profile, Rgb, RgbSpace, Space, Srgb, Transfer, White, Xyz,
}
import random
import ./helpers { Aces, Tungsten, any_extreme_profile, any_profile, built_in, error }

// Converting to the same type changes nothing, not even a grey's hue, so Oklch is reached by Oklab.
fn is_grey_everywhere(grey: any Colour) -> Bool {
  grey.to<Oklab>().to<Oklch>() is Oklch { chroma, hue, .. }
    and chroma == 0.0
    and hue == 0.0
    and grey.to<Lch<D50>>().chroma == 0.0
    and grey.to<Lch<Tungsten>>().chroma == 0.0
    and grey.to<Hsl<DisplayP3>>().saturation == 0.0
    and grey.to<Hsl<DisplayP3>>().hue == 0.0
    and grey.to<Hsv<Aces>>().saturation == 0.0
}

test "a grey is grey in every space and under every white" {
  for step in 0..=255 {
    level = F64(step) / 255.0
    expect is_grey_everywhere(Rgb<Srgb>(level, level, level))
    expect is_grey_everywhere(Hsl<ProPhoto>(123, 0, level))
    expect is_grey_everywhere(Oklch(level, 0, 123))
    expect is_grey_everywhere(Lch<Tungsten>(level * 100.0, 0, 123))
  }
}

test "white and grey stay so from any profile and white to any other" (seed: Int) {
  var rng = random.new(seed)
  (from, to) = (any_profile(edit rng), any_profile(edit rng))
  white = Oklab.from_space(Space.rgb(from), [1.0; 3])
  expect white.to_space(Space.rgb(to)).all(channel => channel.is_near(1.0, 1e-9))
  expect white.to_space(Space.lab(:cielab(to.white)))[0].is_near(100.0, 1e-9)

  grey = Oklab.from_space(Space.rgb(from), [rng.float(); 3])
  for space in [Space.hsl(to), Space.hsv(to), Space.lch(:cielab(to.white))] {
    expect white.to_space(space)[1] == 0.0 and grey.to_space(space)[1] == 0.0
  }
}

test "a dark grey has no hue on a curve that leaves its toe very steeply" {
  curve = Transfer.new(10.0, offset: 1.0, threshold: 2e-6)
  hsv = Space.hsv(Profile.new(Srgb.profile.primaries, D65.white, curve))
  expect Xyz<D65>.from_space(hsv, [0.0, 0.0, 3e-6]).to<Oklab>().to_space(hsv)[..2] == [0.0, 0.0]
}

test "a grey of any level is grey in HSL and HSV, on any curve that's accepted" (seed: Int) {
  var rng = random.new(seed)
  profile = any_extreme_profile(edit rng)
  for space in [Space.hsl(profile), Space.hsv(profile)] {
    for power in 0..40 {
      grey = Oklab.from_space(space, [0.0, 0.0, 0.5.powi(power)])
      expect grey.to_space(space)[..2] == [0.0, 0.0]
    }
  }
}

test "an infinite chroma isn't a grey, even beside an infinite lightness" {
  expect Oklab(F64.infinity(), F64.infinity(), 0).to<Oklch>().chroma == F64.infinity()
}

// What's taken for a grey loses its tint. A gamma of 10 makes a tint in the encoded channels ten
// times as much light, and odd primaries may magnify it again.
fn near_grey_error(profile: Profile, level: F64, channel: Int, tint: F64) -> F64 {
  var channels = [level; 3]
  channels[channel] *= 1.0 + tint
  light = Xyz<D65>.from_space(Space.linear_rgb(profile), channels)
  var worst = 0.0
  for space in [Space.hsl(profile), Space.hsv(profile)] {
    worst =
      max(worst, error(Xyz<D65>.from_space(space, light.to_space(space)), light.coordinates()))
  }

  worst
}

test "a bright colour that's nearly grey comes back from a built-in HSL and HSV within 1e-9" {
  profile = each(built_in)
  for step in -100..=100 {
    for channel in 0..3 {
      expect near_grey_error(profile, 9.0, channel, F64(step) * 1e-13) <= 1e-9
    }
  }
}

test "a bright colour that's nearly grey comes back from any profile's HSL and HSV within 1e-9" (
  seed: Int,
) {
  var rng = random.new(seed)
  profile = any_extreme_profile(edit rng)
  for step in -100..=100 {
    expect near_grey_error(profile, 9.0, rng.below(3), F64(step) * 1e-13) <= 1e-9
  }
}

// A search of odd profiles found this one, which was off by 1.7e-9.
data Purple {}

Purple is RgbSpace {
  profile = Profile.new(
    Primaries((-0.1458, -0.1899), (0.6291, 0.9467), (0.7288, -0.1855)),
    White.new(0.4768, 0.2076),
    Transfer.new(10.0),
  )
}

test "a near-grey comes back within 1e-9 from HSL and HSV with a gamma of 10 and a purple white" {
  expect near_grey_error(Purple.profile, 8.0, each(0..3), each(-9.9e-12, 9.9e-12)) <= 1e-9
}

test "a near-grey comes back from the purple space's encoded channels, and a grey stays a grey" {
  light = LinearRgb<Purple>(8, 8, 8.0 * (1.0 + each(-9.9e-12, 9.9e-12)))
  xyz = light.to<Xyz<D65>>().coordinates()
  expect error(light.to<Rgb<Purple>>().to<Hsl<Purple>>().to<Xyz<D65>>(), xyz) <= 1e-9
  expect error(light.to<Rgb<Purple>>().to<Hsv<Purple>>().to<Xyz<D65>>(), xyz) <= 1e-9

  grey = LinearRgb<Purple>(8, 8, 8)
  for colour in [grey.to<Rgb<Purple>>(), grey.to<Oklab>().to<Rgb<Purple>>()] {
    expect colour.to<Hsl<Purple>>().coordinates()[..2] == [0.0, 0.0]
    expect colour.to<Hsv<Purple>>().coordinates()[..2] == [0.0, 0.0]
  }

  expect grey.to<Xyz<D65>>().to<Hsl<Purple>>().coordinates()[..2] == [0.0, 0.0]
  expect grey.to<Xyz<D65>>().to<Hsv<Purple>>().coordinates()[..2] == [0.0, 0.0]
}

test "a tint is only dropped if that moves X, Y and Z by at most 1e-11 of the light" {
  (loss, is_grey) = each((0.98e-11, true), (1.02e-11, false))
  blue = error(LinearRgb<Purple>(0, 0, 1).to<Xyz<D65>>(), [0.0; 3])
  colour = LinearRgb<Purple>(1, 1, 1.0 - loss / blue)
  expect (colour.to<Hsv<Purple>>().saturation == 0.0) == is_grey
}
