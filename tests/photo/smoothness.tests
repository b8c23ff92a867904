// What's smooth in a photo stays smooth, and its colours bend only a little to keep it so.

import colourspace {
  AdobeRgb, Colour, DisplayP3, Measurement, Oklab, Oklch, Photo, ProPhoto, Profile, Rgb, RgbSpace,
  Srgb,
}
import random
import ../helpers {
  any_target, any_triple, between, built_in, hex, hue_gap, in_oklch, longest_step_up_close,
}
import ./samples { any_measurement, any_pixel, blue_ramp, in_p3 }

fn has_no_edge_from_200(ramp: [Rgb<Srgb>]) -> Bool {
  every level in 200..256 { ramp[level].distance(ramp[level - 1]) <= 0.01 }
}

test "the blue ramp has no edge, where mapping one colour at a time has" {
  colours = in_p3(blue_ramp)
  expect hex(colours[244..246].map(colour => colour.fit<Srgb>())) == ["#0000fe", "#0031e6"]

  prepared = Photo(colours).prepare<Srgb>()
  expect prepared.size == 256 and Srgb.to_hex(prepared[0]) == "#000000"
  expect has_no_edge_from_200(prepared)
}

test "the blue ramp has no edge when it's given a grey photo's measurement" {
  greys = List.filled_by(256, level => [u8.wrap(level); 3])
  measurement = Photo.from_8_bit(DisplayP3.profile, greys).measure(Srgb.profile)
  expect measurement.reach == 0.0

  prepared = Photo.from_8_bit(DisplayP3.profile, blue_ramp).prepare<Srgb>(measurement)
  expect Srgb.to_hex(prepared[0]) == "#000000" and has_no_edge_from_200(prepared)
}

test "a pixel keeps its lightness and hue, gains no chroma, and stays near its neighbours" (
  seed: Int,
) {
  var rng = random.new(seed)
  source = each(DisplayP3.profile, AdobeRgb.profile)
  measurement = any_measurement(edit rng, Srgb.profile)
  for _ in 0..20 {
    [r, g, b] = any_pixel(edit rng)
    pixels = [[r, g, b], [r + 1, g, b], [r, g + 1, b], [r, g, b + 1]]
    before = pixels.map(pixel => in_oklch(source, Rgb<Srgb>.from_8_bit(pixel).coordinates()))
    after = Photo.from_8_bit(source, pixels).prepare<Srgb>(measurement).map(c => c.to<Oklch>())
    for i, colour in after {
      expect colour.lightness.is_near(before[i].lightness, 0.005)
      expect colour.chroma <= before[i].chroma + 1e-12
      expect colour.chroma <= 0.02 or hue_gap(colour.hue, before[i].hue) <= 4.0
      expect colour.distance(after[0]) <= before[i].distance(before[0]) + 0.02
    }
  }
}

fn last_step(from: Oklab, to: Oklab, target: Profile, measurement: Measurement) -> F64 {
  longest_step_up_close(from, to, target, line => Photo(line).prepare_profile(target, measurement))
}

fn any_oklab(edit rng: random.Rng, margin: F64) -> Oklab {
  [_, a, b] = any_triple(edit rng, 0.5)
  Oklab(between(edit rng, margin, 1.0 - margin), a, b)
}

test "a smooth line of colours stays smooth in any target, measured or not" (seed: Int) {
  var rng = random.new(seed)
  target = any_target(edit rng)
  (from, to) = (any_oklab(edit rng, 0.05), any_oklab(edit rng, 0.05))
  expect last_step(from, to, target, any_measurement(edit rng, target)) < 1e-6
}

test "in a built-in target, a line of colours stays smooth as it goes on past black and white" (
  seed: Int,
) {
  var rng = random.new(seed)
  target = built_in[rng.below(built_in.size)]
  from = Oklab { ..any_oklab(edit rng, 0.0), lightness: each(-0.02, 1.02) }
  to = Oklab { ..from, lightness: from.lightness.clamp(0.02, 0.98) }
  expect last_step(from, to, target, any_measurement(edit rng, target)) < 1e-6
}

// ProPhoto's surface is so flat next to white that straying above it would pay right up to there.
test "in ProPhoto, a colour fades to white with no edge" {
  colours = List.filled_by(3600, step => Oklch(1.0 - 1e-9, 0.3, F64(step) / 10.0))
  expect Photo(colours).prepare<ProPhoto>().all(colour => colour.distance(Oklab(1, 0, 0)) < 1e-6)
}

test "a sweep of hues stays smooth as it passes a pixel, however far outside that is" {
  far_out = [Oklch(0.6, each(0.35, 10.0, 1e200, F64.max_value()), each(0.0, 29.0, 145.6, 357.0))]
  (lightness, chroma) = each((0.2, 0.08), (0.6, 0.2), (0.6, 0.4), (0.87, 0.29))
  sweep = List.filled_by(1001, i => Oklch(lightness, chroma, far_out[0].hue + F64(i - 500) / 10.0))
  alone = Photo(sweep).prepare<Srgb>(Photo(sweep[..0]).measure(Srgb.profile))
  beside = Photo(sweep).prepare<Srgb>(Photo(far_out).measure(Srgb.profile))
  expect every i in 1..1001 {
    beside[i].distance(beside[i - 1]) <= alone[i].distance(alone[i - 1]) + 0.001
  }
}

test "a light whose hue drifts from frame to frame makes no other colour flicker" {
  coat = Rgb<Srgb>(1, 0, 0).to<Oklch>()
  chroma = each(0.4, 1e200)
  frames = List.filled_by(1001, i => {
    colours = [coat, Oklch(0.6, chroma, coat.hue + F64(i - 500) / 10.0)]
    Photo(colours).prepare<Srgb>()[0]
  })

  expect frames[500].distance(coat) > 0.04
  expect every i in 1..1001 { frames[i].distance(frames[i - 1]) <= 0.001 }
}
