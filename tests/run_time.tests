// Converting and mapping with a profile that's only known at run time.

import colourspace {
  Colour, D50, D65, DisplayP3, Illuminant, Lch, Oklab, Oklch, Perceptual, Rgb, RgbSpace, Space, Xyz,
}
import random
import ./helpers { any_profile, between, error, hue_gap }

test "a profile acts at run time as its type does" {
  colour = Oklch(0.7, 0.35, 150)
  channels = colour.to_space(Space.rgb(DisplayP3.profile))
  expect channels == colour.to<Rgb<DisplayP3>>().coordinates()
  expect error(Oklch.from_space(Space.rgb(DisplayP3.profile), channels), [0.7, 0.35, 150.0]) < 1e-12
  expect colour.fit_profile(DisplayP3.profile) == colour.fit<DisplayP3>().coordinates()
}

test "any profile that's accepted keeps round trips and greys" (seed: Int) {
  var rng = random.new(seed)
  profile = any_profile(edit rng)
  light = [
    between(edit rng, -10.0, 10.0),
    between(edit rng, -10.0, 10.0),
    between(edit rng, -10.0, 10.0),
  ]
  for space in [Space.rgb(profile), Space.hsl(profile), Space.lch(:cielab(profile.white))] {
    back = Xyz<D65>.from_space(space, Xyz<D65>.from_coordinates(light).to_space(space))
    expect error(back, light) <= 1e-9
  }

  expect error(Oklab.from_space(Space.rgb(profile), [1.0; 3]), [1.0, 0.0, 0.0]) < 1e-12
  expect Oklch.from_space(Space.rgb(profile), [rng.float(); 3]).chroma == 0.0
}

test "mapping into any profile that's accepted keeps lightness and hue, and stops at the edge" (
  seed: Int,
) {
  var rng = random.new(seed)
  profile = any_profile(edit rng)
  (holding, scale) = each<(Perceptual, F64)>((:oklab, 1.0), (:cielab(D50.white), 100.0))
  polar = Space.lch(holding)
  lch = [
    between(edit rng, 0.01, 0.99) * scale,
    between(edit rng, 0.01, 1.5) * scale,
    between(edit rng, 0.0, 360.0),
  ]

  channels = match holding {
    :oklab => Oklch.from_coordinates(lch).fit_profile(profile, holding)
    :cielab(_) => Lch<D50>.from_coordinates(lch).fit_profile(profile, holding)
  }

  [lightness, chroma, hue] = Xyz<D65>.from_space(Space.rgb(profile), channels).to_space(polar)
  expect channels.all(channel => 0.0 <= channel <= 1.0)
  expect lightness.is_near(lch[0], 1e-6)
    and chroma <= lch[1] + 1e-6
    and hue_gap(hue, lch[2]) <= 1e-6

  is_at_edge =
    channels.any(channel => profile.transfer.decode(channel) < 1e-9 or channel > 1.0 - 1e-9)
  expect is_at_edge or chroma.is_near(lch[1], 1e-6)
}
