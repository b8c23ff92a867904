import colourspace {
  AdobeRgb, Colour, D50, D65, DisplayP3, Hsl, Hsv, Illuminant, Lch, LinearRgb, Oklab, Oklch,
  Perceptual, Primaries, ProPhoto, Profile, Rec2020, Rgb, RgbSpace, Space, Srgb, Transfer, White,
  Xyz,
}
import random
import ./helpers { Tungsten, any_extreme_profile, any_profile, between, error, hue_gap }

test "a profile acts at run time as its type does" {
  colour = Oklch(0.7, 0.35, 150)
  channels = colour.to_space(Space.rgb(DisplayP3.profile))
  expect channels == colour.to<Rgb<DisplayP3>>().coordinates()
  expect error(Oklch.from_space(Space.rgb(DisplayP3.profile), channels), [0.7, 0.35, 150.0]) < 1e-12
  expect colour.fit_profile(DisplayP3.profile) == colour.fit<DisplayP3>().coordinates()
}

test "white balance makes a lamp's orange white neutral, and can be undone" {
  paper = Xyz<D65>(0.44757 / 0.40745, 1.0, 0.14498 / 0.40745).to<Rgb<Srgb>>()
  balanced = paper.adapted(Tungsten.white, D65.white)
  expect paper.red > 1.2 and error(balanced, [1.0, 1.0, 1.0]) < 1e-12
  expect error(balanced.adapted(D65.white, Tungsten.white), paper.coordinates()) < 1e-12
}

test "any profile that's accepted keeps round trips and greys" (seed: Int) {
  var rng = random.new(seed)
  profile = any_profile(edit rng)
  light = [
    between(edit rng, -10.0, 10.0),
    between(edit rng, -10.0, 10.0),
    between(edit rng, -10.0, 10.0),
  ]
  for space in [Space.rgb(profile), Space.hsl(profile), Space.lch(:cielab(profile.white))] {
    back = Xyz<D65>.from_space(space, Xyz<D65>.from_coordinates(light).to_space(space))
    expect error(back, light) <= 1e-9
  }

  expect error(Oklab.from_space(Space.rgb(profile), [1.0; 3]), [1.0, 0.0, 0.0]) < 1e-12
  expect Oklch.from_space(Space.rgb(profile), [rng.float(); 3]).chroma == 0.0
}

test "white and grey stay so from any profile and white to any other" (seed: Int) {
  var rng = random.new(seed)
  (from, to) = (any_profile(edit rng), any_profile(edit rng))
  white = Oklab.from_space(Space.rgb(from), [1.0; 3])
  expect white.to_space(Space.rgb(to)).all(channel => channel.is_near(1.0, 1e-9))
  expect white.to_space(Space.lab(:cielab(to.white)))[0].is_near(100.0, 1e-9)

  grey = Oklab.from_space(Space.rgb(from), [rng.float(); 3])
  for space in [Space.hsl(to), Space.hsv(to), Space.lch(:cielab(to.white))] {
    expect white.to_space(space)[1] == 0.0 and grey.to_space(space)[1] == 0.0
  }
}

test "mapping into any profile that's accepted keeps lightness and hue, and stops at the edge" (
  seed: Int,
) {
  var rng = random.new(seed)
  profile = any_profile(edit rng)
  (holding, scale) = each<(Perceptual, F64)>((:oklab, 1.0), (:cielab(D50.white), 100.0))
  polar = Space.lch(holding)
  lch = [
    between(edit rng, 0.01, 0.99) * scale,
    between(edit rng, 0.01, 1.5) * scale,
    between(edit rng, 0.0, 360.0),
  ]

  channels = match holding {
    :oklab => Oklch.from_coordinates(lch).fit_profile(profile, holding)
    :cielab(_) => Lch<D50>.from_coordinates(lch).fit_profile(profile, holding)
  }

  [lightness, chroma, hue] = Xyz<D65>.from_space(Space.rgb(profile), channels).to_space(polar)
  expect channels.all(channel => 0.0 <= channel <= 1.0)
  expect lightness.is_near(lch[0], 1e-6)
    and chroma <= lch[1] + 1e-6
    and hue_gap(hue, lch[2]) <= 1e-6

  is_at_edge =
    channels.any(channel => profile.transfer.decode(channel) < 1e-9 or channel > 1.0 - 1e-9)
  expect is_at_edge or chroma.is_near(lch[1], 1e-6)
}

test "a dark grey has no hue on a curve that leaves its toe very steeply" {
  curve = Transfer.new(10.0, offset: 1.0, threshold: 2e-6)
  hsv = Space.hsv(Profile.new(Srgb.profile.primaries, D65.white, curve))
  expect Xyz<D65>.from_space(hsv, [0.0, 0.0, 3e-6]).to<Oklab>().to_space(hsv)[..2] == [0.0, 0.0]
}

test "a grey of any level is grey in HSL and HSV, on any curve that's accepted" (seed: Int) {
  var rng = random.new(seed)
  profile = any_extreme_profile(edit rng)
  for space in [Space.hsl(profile), Space.hsv(profile)] {
    for power in 0..40 {
      grey = Oklab.from_space(space, [0.0, 0.0, 0.5.powi(power)])
      expect grey.to_space(space)[..2] == [0.0, 0.0]
    }
  }
}

// What's taken for a grey loses its tint. A gamma of 10 makes a tint in the encoded channels ten
// times as much light, and odd primaries may magnify it again.
fn near_grey_error(profile: Profile, level: F64, channel: Int, tint: F64) -> F64 {
  var channels = [level; 3]
  channels[channel] *= 1.0 + tint
  light = Xyz<D65>.from_space(Space.linear_rgb(profile), channels)
  var worst = 0.0
  for space in [Space.hsl(profile), Space.hsv(profile)] {
    worst =
      max(worst, error(Xyz<D65>.from_space(space, light.to_space(space)), light.coordinates()))
  }

  worst
}

test "a bright colour that's nearly grey comes back from any profile's HSL and HSV within 1e-9" (
  seed: Int,
) {
  var rng = random.new(seed)
  profile = any_extreme_profile(edit rng)
  for step in -100..=100 {
    expect near_grey_error(profile, 9.0, rng.below(3), F64(step) * 1e-13) <= 1e-9
  }
}

// A search of odd profiles found this one, which was off by 1.7e-9.
data Purple {}

Purple is RgbSpace {
  profile = Profile.new(
    Primaries((-0.1458, -0.1899), (0.6291, 0.9467), (0.7288, -0.1855)),
    White.new(0.4768, 0.2076),
    Transfer.new(10.0),
  )
}

test "so it does with a gamma of 10 and a purple white" {
  expect near_grey_error(Purple.profile, 8.0, each(0..3), each(-9.9e-12, 9.9e-12)) <= 1e-9
}

test "so it does from that space's own encoded channels, and its grey is still a grey" {
  light = LinearRgb<Purple>(8, 8, 8.0 * (1.0 + each(-9.9e-12, 9.9e-12)))
  xyz = light.to<Xyz<D65>>().coordinates()
  expect error(light.to<Rgb<Purple>>().to<Hsl<Purple>>().to<Xyz<D65>>(), xyz) <= 1e-9
  expect error(light.to<Rgb<Purple>>().to<Hsv<Purple>>().to<Xyz<D65>>(), xyz) <= 1e-9

  grey = LinearRgb<Purple>(8, 8, 8)
  for colour in [grey.to<Rgb<Purple>>(), grey.to<Oklab>().to<Rgb<Purple>>()] {
    expect colour.to<Hsl<Purple>>().coordinates()[..2] == [0.0, 0.0]
    expect colour.to<Hsv<Purple>>().coordinates()[..2] == [0.0, 0.0]
  }

  expect grey.to<Xyz<D65>>().to<Hsl<Purple>>().coordinates()[..2] == [0.0, 0.0]
  expect grey.to<Xyz<D65>>().to<Hsv<Purple>>().coordinates()[..2] == [0.0, 0.0]
}

test "a tint is only dropped if that moves X, Y and Z by at most 1e-11 of the light" {
  (loss, is_grey) = each((0.98e-11, true), (1.02e-11, false))
  blue = error(LinearRgb<Purple>(0, 0, 1).to<Xyz<D65>>(), [0.0; 3])
  colour = LinearRgb<Purple>(1, 1, 1.0 - loss / blue)
  expect (colour.to<Hsv<Purple>>().saturation == 0.0) == is_grey
}

test "in a built-in profile, it comes back within 1e-9" {
  profile =
    each(Srgb.profile, DisplayP3.profile, AdobeRgb.profile, Rec2020.profile, ProPhoto.profile)
  for step in -100..=100 {
    for channel in 0..3 {
      expect near_grey_error(profile, 9.0, channel, F64(step) * 1e-13) <= 1e-9
    }
  }
}
