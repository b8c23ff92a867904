// The search in `fit` where it's hardest: in odd gamuts, near black and white, and at a gamut's
// edges and corners. None of this is proved, and the final trim to 0 to 1 would hide a bad answer.

import colourspace {
  Colour, D50, D65, Illuminant, Oklab, Oklch, Perceptual, Primaries, Profile, RgbSpace, Space, Srgb,
  Transfer, White, Xyz,
}
import random
import ./helpers { any_profile, any_target, between, hue_gap }
import ./model

// A perceptual space, and its white's lightness.
fn any_holding(edit rng: random.Rng) -> (Perceptual, F64) {
  match rng.below(3) {
    0 => (:oklab, 1.0)
    1 => (:cielab(D50.white), 100.0)
    else => (:cielab(any_profile(edit rng).white), 100.0)
  }
}

// Whether one of Oklab's cones gets less than 1e-9 of the light that a grey this light would give
// it.
fn has_a_dark_cone(colour: Oklab) -> Bool {
  model.oklab_roots(colour.coordinates()).any(root => root.abs() < 1e-3 * colour.lightness)
}

fn check_search(colour: Xyz<D65>, target: Profile, holding: Perceptual, white: F64) {
  polar = Space.lch(holding)
  [lightness, chroma, hue] = colour.to_space(polar)
  channels = colour.fit_profile(target, holding)
  fitted = Xyz<D65>.from_space(Space.rgb(target), channels)
  [new_lightness, new_chroma, new_hue] = fitted.to_space(polar)

  // README.md promises less for these imaginary colours.
  if holding is :oklab and has_a_dark_cone(fitted.to<Oklab>()) {
    expect fitted.distance(Oklch(lightness, min(chroma, new_chroma), hue)) <= 1e-4
    return
  }

  expect new_lightness.is_near(lightness, 1e-6 * lightness / white)
  expect new_chroma <= chroma + 1e-9 * lightness

  // Next to white there's so little chroma left that rounding a channel turns its hue by more.
  expect hue_gap(new_hue, hue) * new_chroma <= 1e-6 * max(new_chroma, 1e-4 * lightness)

  // No richer colour of that lightness and hue is inside, on a scale that's finest near the answer.
  var richer = new_chroma + 1e-7 * lightness
  while richer < chroma {
    light = Xyz<D65>.from_space(polar, [lightness, richer, hue]).to_space(Space.linear_rgb(target))
    expect not light.all(channel => 0.0 <= channel <= 1.0)
    richer += min(richer - new_chroma, chroma / 200.0)
  }
}

test "mapping keeps hue, lightness and the most chroma, even next to black or white" (seed: Int) {
  var rng = random.new(seed)
  target = any_target(edit rng, random_one_in: 2)
  (holding, white) = any_holding(edit rng)
  margin = 10.0.pow(between(edit rng, -9.0, -1.0))
  for level in [margin, between(edit rng, 0.01, 0.99), 1.0 - margin] {
    lch = [
      level * white,
      between(edit rng, 0.01, 1.5) * level * white,
      between(edit rng, 0.0, 360.0),
    ]
    check_search(Xyz<D65>.from_space(Space.lch(holding), lch), target, holding, white)
  }
}

test "mapping keeps hue, lightness and the most chroma just beyond a face, an edge or a corner" (
  seed: Int,
) {
  var rng = random.new(seed)
  target = any_target(edit rng, random_one_in: 2)
  (holding, white) = any_holding(edit rng)
  beyond = 10.0.pow(between(edit rng, -11.0, -2.0))
  var light = [0.0; 3]
  for i in 0..3 {
    light[i] = [-beyond, rng.float(), 1.0 + beyond][rng.below(3)]
  }

  // Any other becomes white or black, which is proved.
  colour = Xyz<D65>.from_space(Space.linear_rgb(target), light)
  if 0.0 < colour.to_space(Space.lab(holding))[0] < white {
    check_search(colour, target, holding, white)
  }
}

// The test of faces, edges and corners found this one, whose hue is off by just over 1e-6 degrees.
test "an answer that leaves a cone dark keeps its Oklab coordinates to 1e-4" {
  primaries = Primaries(
    (0.5074861874827015, 0.2260892345927904),
    (-0.04384964348069842, 0.8128734667575379),
    (0.9584049068544398, 0.9208046198914985),
  )

  target =
    Profile.new(primaries, White.new(0.5089919638677214, 0.428095228064952), Transfer.new(1.0))
  colour = Oklch(0.3904566861428777, 1.1009397062028041, 102.44970152153421).to<Xyz<D65>>()
  expect has_a_dark_cone(Oklab.from_space(Space.rgb(target), colour.fit_profile(target)))
  check_search(colour, target, :oklab, 1.0)
}

test "a hue next to white is as near as rounding allows, which may not be 1e-6 degrees" {
  check_search(Oklch(1.0 - 1e-9, 0.2, 40).to<Xyz<D65>>(), Srgb.profile, :oklab, 1.0)
}
