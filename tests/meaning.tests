// Every type against the plain model. A round trip can't show that a type is in the wrong space,
// since the mistake is undone on the way back.

import colourspace {
  AdobeRgb, Colour, D50, D65, DisplayP3, Hsl, Hsv, Illuminant, Lab, Lch, LinearRgb, Oklab, Oklch,
  ProPhoto, Rec2020, Rgb, RgbSpace, Space, Srgb, Xyz,
}
import random
import ./helpers { Aces, Tungsten, any_profile, any_triple, error }
import ./model { Curve, Display, Meaning, Point, Triple }

// The colours are far outside every gamut, or far inside, so a conversion that clipped would show.
const sizes = [1e-6, 0.01, 1.0, 10.0, 1e6]

// Whether two lights agree to 1e-9 of the largest of X, Y and Z.
fn is_same(light: Triple, expected: Triple) -> Bool {
  error(Xyz<D65>.from_coordinates(light), expected) <= 1e-9 * (expected.map(F64.abs).max() else 0.0)
}

fn rgb_spaces<S: RgbSpace>(display: Display) -> List<(Space, Meaning)> {
  [
    (Space.rgb(S.profile), :rgb(display)),
    (Space.linear_rgb(S.profile), :linear_rgb(display)),
    (Space.hsl(S.profile), :hsl(display)),
    (Space.hsv(S.profile), :hsv(display)),
  ]
}

fn cie_spaces<W: Illuminant>(white: Point) -> List<(Space, Meaning)> {
  [
    (Space.xyz(W.white), :xyz(white)),
    (Space.lab(:cielab(W.white)), :lab(white)),
    (Space.lch(:cielab(W.white)), :lch(white)),
  ]
}

const spaces: List<(Space, Meaning)> = [
  (Space.lab(:oklab), Meaning.oklab),
  (Space.lch(:oklab), Meaning.oklch),
].list()
  + rgb_spaces<Srgb>(model.srgb)
  + rgb_spaces<DisplayP3>(model.display_p3)
  + rgb_spaces<AdobeRgb>(model.adobe_rgb)
  + rgb_spaces<Rec2020>(model.rec2020)
  + rgb_spaces<ProPhoto>(model.pro_photo)
  + rgb_spaces<Aces>(model.aces)
  + cie_spaces<D65>(model.d65)
  + cie_spaces<D50>(model.d50)
  + cie_spaces<Tungsten>(model.tungsten)

// Takes the light into the type C, and from there to each space and back.
fn check_type<C: Colour>(meaning: Meaning, light: Triple) {
  colour = Xyz<D65>.from_coordinates(light).to<C>()
  expect is_same(meaning.light(colour.coordinates()), light)
  expect is_same(colour.to<Xyz<D65>>().coordinates(), light)

  for (space, other) in spaces {
    coordinates = colour.to_space(space)
    expect is_same(other.light(coordinates), light)
    expect is_same(meaning.light(C.from_space(space, coordinates).coordinates()), light)
  }

  relit = colour.adapted(Tungsten.white, D50.white)
  expect is_same(meaning.light(relit.coordinates()), model.adapt(light, model.tungsten, model.d50))
}

fn check_rgb_types<S: RgbSpace>(display: Display, light: Triple) {
  check_type<Rgb<S>>(:rgb(display), light)
  check_type<LinearRgb<S>>(:linear_rgb(display), light)
  check_type<Hsl<S>>(:hsl(display), light)
  check_type<Hsv<S>>(:hsv(display), light)
}

fn check_cie_types<W: Illuminant>(white: Point, light: Triple) {
  check_type<Xyz<W>>(:xyz(white), light)
  check_type<Lab<W>>(:lab(white), light)
  check_type<Lch<W>>(:lch(white), light)
}

fn check_every_type(light: Triple) {
  check_rgb_types<Srgb>(model.srgb, light)
  check_rgb_types<DisplayP3>(model.display_p3, light)
  check_rgb_types<AdobeRgb>(model.adobe_rgb, light)
  check_rgb_types<Rec2020>(model.rec2020, light)
  check_rgb_types<ProPhoto>(model.pro_photo, light)
  check_rgb_types<Aces>(model.aces, light)
  check_cie_types<D65>(model.d65, light)
  check_cie_types<D50>(model.d50, light)
  check_cie_types<Tungsten>(model.tungsten, light)
  check_type<Oklab>(:oklab, light)
  check_type<Oklch>(:oklch, light)
}

test "each type means its own space, and neither converting nor adapting clips it" (seed: Int) {
  var rng = random.new(seed)
  check_every_type(any_triple(edit rng, sizes[rng.below(sizes.size)]))
}

test "a vivid red and a vivid green mean the same in every type, however bright they are" {
  for size in [1.0, 3.0, 1e3, 1e30, 1e200] {
    check_every_type([0.7 * size, 0.25 * size, 0.05 * size])
    check_every_type([0.15 * size, 0.8 * size, 0.1 * size])
  }
}

test "any profile that's accepted means what its primaries, white and curve say" (seed: Int) {
  var rng = random.new(seed)
  profile = any_profile(edit rng)
  (primaries, white) = (profile.primaries, profile.white.chromaticity)
  (gamma, offset, threshold) =
    (profile.transfer.gamma, profile.transfer.offset, profile.transfer.threshold)

  // The toe meets the power curve at the threshold.
  knee = ((threshold + offset) / (1.0 + offset)).pow(gamma)
  display = Display {
    primaries: [
      (primaries.red.x, primaries.red.y),
      (primaries.green.x, primaries.green.y),
      (primaries.blue.x, primaries.blue.y),
    ],
    white: (white.x, white.y),
    curve: Curve {
      gamma,
      offset,
      threshold,
      slope: if knee > 0.0 { threshold / knee } else { 1.0 },
    },
  }

  channels = any_triple(edit rng, 2.0)
  light = Xyz<D65>.from_space(Space.rgb(profile), channels)
  expect is_same(light.coordinates(), Meaning.rgb(display).light(channels))
}
