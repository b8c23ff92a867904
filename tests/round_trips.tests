// The tolerances that README.md states, for every pair of types.

import colourspace {
  AdobeRgb, Colour, D50, D65, DisplayP3, Hsl, Hsv, Lab, Lch, LinearRgb, Oklab, Oklch, ProPhoto,
  Rec2020, Rgb, RgbSpace, Srgb, Xyz,
}
import random
import ./helpers { Aces, Tungsten, between, error, hue_gap }

fn via<Other: Colour, C: Colour>(colour: C) -> C { colour.to<Other>().to<C>() }

// The colour, after a trip to each of the types and back.
fn round_trips<C: Colour>(colour: C) -> List<C> {
  [
    via<Xyz<D65>, C>(colour),
    via<Xyz<Tungsten>, C>(colour),
    via<LinearRgb<Srgb>, C>(colour),
    via<LinearRgb<ProPhoto>, C>(colour),
    via<Rgb<Srgb>, C>(colour),
    via<Rgb<DisplayP3>, C>(colour),
    via<Rgb<AdobeRgb>, C>(colour),
    via<Rgb<Rec2020>, C>(colour),
    via<Rgb<ProPhoto>, C>(colour),
    via<Rgb<Aces>, C>(colour),
    via<Hsl<Srgb>, C>(colour),
    via<Hsv<AdobeRgb>, C>(colour),
    via<Lab<D50>, C>(colour),
    via<Lch<Tungsten>, C>(colour),
    via<Oklab, C>(colour),
    via<Oklch, C>(colour),
  ]
}

fn keeps_light<C: Colour>(light: Xyz<D65>) -> Bool {
  round_trips(light.to<C>()).all(back => error(back.to<Xyz<D65>>(), light.coordinates()) <= 1e-9)
}

test "any XYZ from -10 to 10 comes back within 1e-9" (seed: Int) {
  var rng = random.new(seed)
  for size in [10.0, 1.0, 0.01, 1e-6] {
    light = Xyz<D65>(
      between(edit rng, -size, size),
      between(edit rng, -size, size),
      between(edit rng, -size, size),
    )
    expect keeps_light<Xyz<D65>>(light) and keeps_light<Xyz<Tungsten>>(light)
    expect keeps_light<LinearRgb<Srgb>>(light) and keeps_light<LinearRgb<ProPhoto>>(light)
    expect keeps_light<Rgb<Srgb>>(light) and keeps_light<Rgb<DisplayP3>>(light)
    expect keeps_light<Rgb<AdobeRgb>>(light) and keeps_light<Rgb<Rec2020>>(light)
    expect keeps_light<Rgb<ProPhoto>>(light) and keeps_light<Rgb<Aces>>(light)
    expect keeps_light<Hsl<Srgb>>(light) and keeps_light<Hsv<AdobeRgb>>(light)
    expect keeps_light<Lab<D50>>(light) and keeps_light<Lch<Tungsten>>(light)
    expect keeps_light<Oklab>(light) and keeps_light<Oklch>(light)
  }
}

fn keeps_channels<S: RgbSpace>(channels: [F64; 3], tolerance: F64) -> Bool {
  round_trips(Rgb<S>.from_coordinates(channels)).all(back => error(back, channels) <= tolerance)
}

// The ends of the range, a near-grey, and the thresholds of the built-in curves.
const levels = [0.0, 1e-9, 0.03125, 0.04045, 0.0812, 0.5, 0.5000000000004, 1.0]

test "channels from 0 to 1 come back within 1e-9, or 1e-6 on Adobe RGB's curve, which has no toe" {
  for red in levels {
    for green in levels {
      for blue in levels {
        channels = [red, green, blue]
        expect keeps_channels<Srgb>(channels, 1e-9) and keeps_channels<DisplayP3>(channels, 1e-9)
        expect keeps_channels<Rec2020>(channels, 1e-9) and keeps_channels<ProPhoto>(channels, 1e-9)
        expect keeps_channels<AdobeRgb>(channels, 1e-6)
      }
    }
  }
}

// Round numbers meet the ties and zeros in a formula, which random ones never do.
test "channels come back if they're round numbers far outside the gamut, or barely not 0" {
  steps = [1e-320, -1e-320, 1e-20, -1e-20].list() + List.filled_by(13, i => F64(i - 4) / 4.0)
  for red in steps {
    for green in steps {
      for blue in steps {
        expect keeps_channels<Srgb>([red, green, blue], 1e-9)
        expect keeps_channels<AdobeRgb>([red, green, blue], 1e-6)
      }
    }
  }
}

test "a hue comes back within 1e-6 degrees, even with a chroma of only 0.0001" (seed: Int) {
  var rng = random.new(seed)
  for chroma in [1e-4, 0.01, 0.1] {
    colour = Oklch(between(edit rng, 0.1, 1.0), chroma, between(edit rng, 0.0, 360.0))
    expect round_trips(colour).all(back => hue_gap(back.hue, colour.hue) <= 1e-6)
  }
}

// No real colour is like these. The cube root magnifies any rounding of a signal that's near zero.
test "an imaginary colour that leaves one of Oklab's cones dark comes back within 1e-4" {
  colour = each(Oklab(0.5, 0, 0.5 / 1.2914855480194092), Oklab(0.5, -0.5 / 0.3963377773761749, 0))
  expect round_trips(colour).all(back => error(back, colour.coordinates()) <= 1e-4)
  expect keeps_light<Oklab>(colour.to<Xyz<D65>>())
}

test "a NaN never turns into an ordinary colour" {
  nan = F64.nan()
  channels = each([nan, 0.5, 0.5], [0.5, nan, 0.5], [0.5, 0.5, nan])
  expect round_trips(Rgb<Srgb>.from_coordinates(channels))
    .all(back => error(back, [0.0; 3]).is_nan())
  expect round_trips(Oklch.from_coordinates(channels)).all(back => error(back, [0.0; 3]).is_nan())
  expect round_trips(Hsl<Srgb>.from_coordinates(channels))
    .all(back => error(back, [0.0; 3]).is_nan())
}
