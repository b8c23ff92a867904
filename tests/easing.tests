// The rules of preparing a photo, on generated photos. They know nothing of the rim or the knee.

import colourspace {
  AdobeRgb, Colour, DisplayP3, Measurement, Oklab, Oklch, Photo, ProPhoto, Profile, Rgb, RgbSpace,
  Space, Srgb,
}
import random
import ./helpers {
  any_channel, any_target, any_triple, between, built_in, hue_gap, in_oklch, longest_step_up_close,
  most_chroma,
}
import ./photo/samples { any_colours, any_measurement, any_pixel }

test "a pixel keeps its lightness and hue, gains no chroma, and stays near its neighbours" (
  seed: Int,
) {
  var rng = random.new(seed)
  source = each(DisplayP3.profile, AdobeRgb.profile)
  measurement = any_measurement(edit rng, Srgb.profile)
  for _ in 0..20 {
    [r, g, b] = any_pixel(edit rng)
    pixels = [[r, g, b], [r + 1, g, b], [r, g + 1, b], [r, g, b + 1]]
    before = pixels.map(pixel => in_oklch(source, Rgb<Srgb>.from_8_bit(pixel).coordinates()))
    after = Photo.from_8_bit(source, pixels).prepare<Srgb>(measurement).map(c => c.to<Oklch>())
    for i, colour in after {
      expect colour.lightness.is_near(before[i].lightness, 0.005)
      expect colour.chroma <= before[i].chroma + 1e-12
      expect colour.chroma <= 0.02 or hue_gap(colour.hue, before[i].hue) <= 4.0
      expect colour.distance(after[0]) <= before[i].distance(before[0]) + 0.02
    }
  }
}

test "a strong colour that's inside gives way, and by more in a photo that goes further out" {
  edge = most_chroma(Srgb.profile, 0.6, 29.0)
  chromas = [0.0, 0.001, 0.01, 0.1].map(beyond => {
    colours = [Oklch(0.6, edge - 1e-6, 29), Oklch(0.6, edge + beyond, 29)]
    Photo(colours).prepare<Srgb>()[0].to<Oklch>().chroma
  })

  expect chromas[0].is_near(edge - 1e-6, 1e-12)
  expect every i in 1..4 { chromas[i] < chromas[i - 1] - 1e-4 }
}

fn last_step(from: Oklab, to: Oklab, target: Profile, measurement: Measurement) -> F64 {
  longest_step_up_close(from, to, target, line => Photo(line).prepare_profile(target, measurement))
}

fn any_oklab(edit rng: random.Rng, margin: F64) -> Oklab {
  [_, a, b] = any_triple(edit rng, 0.5)
  Oklab(between(edit rng, margin, 1.0 - margin), a, b)
}

test "a smooth line of colours stays smooth in any target, measured or not" (seed: Int) {
  var rng = random.new(seed)
  target = any_target(edit rng)
  (from, to) = (any_oklab(edit rng, 0.05), any_oklab(edit rng, 0.05))
  expect last_step(from, to, target, any_measurement(edit rng, target)) < 1e-6
}

test "in a built-in target, so does one that goes on past black and white" (seed: Int) {
  var rng = random.new(seed)
  target = built_in[rng.below(built_in.size)]
  from = Oklab { ..any_oklab(edit rng, 0.0), lightness: each(-0.02, 1.02) }
  to = Oklab { ..from, lightness: from.lightness.clamp(0.02, 0.98) }
  expect last_step(from, to, target, any_measurement(edit rng, target)) < 1e-6
}

// ProPhoto's surface is so flat next to white that straying above it would pay right up to there.
test "a colour fades to white with no edge in ProPhoto too" {
  colours = List.filled_by(3600, step => Oklch(1.0 - 1e-9, 0.3, F64(step) / 10.0))
  expect Photo(colours).prepare<ProPhoto>().all(colour => colour.distance(Oklab(1, 0, 0)) < 1e-6)
}

test "a pixel makes no difference 45 degrees away, in the photo or behind a measurement" (
  seed: Int,
) {
  var rng = random.new(seed)
  target = any_target(edit rng)
  extra = any_colours(edit rng, target, 1)
  var colours = any_colours(edit rng, target, 6)
  colours[0].hue = extra[0].hue + 45.0
  colours[1].hue = extra[0].hue - 45.0
  together = colours + extra
  (photo, tile) = (Photo(colours), Photo(extra).measure(target))
  empty = Photo(colours[..0]).measure(target)

  for (without, with_extra) in [
    (photo.prepare_profile(target), Photo(together).prepare_profile(target)),
    (
      photo.prepare_profile(target),
      photo.prepare_profile(target, tile.combined(photo.measure(target))),
    ),
    (photo.prepare_profile(target, empty), photo.prepare_profile(target, tile)),
  ] {
    for i, colour in colours {
      if i < 2 or hue_gap(colour.hue, extra[0].hue) >= 45.0 { expect with_extra[i] == without[i] }
    }
  }
}

test "a colour that's inside is only converted, unless one that's outside is within 45 degrees" (
  seed: Int,
) {
  var rng = random.new(seed)
  target = any_target(edit rng)
  others = any_colours(edit rng, target, 4)
  inside =
    List.filled_by(20, _ => [any_channel(edit rng), any_channel(edit rng), any_channel(edit rng)])
  prepared = Photo.from_space(Space.rgb(target), inside)
    .prepare_profile(target, Photo(others).measure(target))
  for i, channels in inside {
    hue = in_oklch(target, channels).hue
    if others.all(other => hue_gap(other.hue, hue) >= 45.0) { expect prepared[i] == channels }
  }
}

test "a colour gives way no more than if each pixel near it were at its own hue" (seed: Int) {
  var rng = random.new(seed)
  (lightness, hue) = (between(edit rng, 0.01, 0.99), between(edit rng, -90.0, 240.0))
  edge = most_chroma(Srgb.profile, lightness, hue)

  // The pixels move to where this hue is widest. Beyond four times that, one would ask for less.
  edges = List.filled_by(19, i => Oklch(F64(i + 1) / 20.0, 1, hue).fit<Srgb>().to<Oklch>())
  widest = edges.max_by(colour => colour.chroma) else panic("there are edges")
  others = any_colours(edit rng, Srgb.profile, 8).filter(other => {
    Photo([other]).measure(Srgb.profile).reach <= 3.0 * widest.chroma
  })

  moved = others.filter(other => hue_gap(other.hue, hue) < 45.0).map(other => {
    Oklch(widest.lightness, widest.chroma + Photo([other]).measure(Srgb.profile).reach, hue)
  })

  colours = [Oklch(lightness, edge, hue)]
  [chroma, least] = [others, moved].map(pixels => {
    Photo(colours).prepare<Srgb>(Photo(pixels).measure(Srgb.profile))[0].to<Oklch>().chroma
  }) else panic("there are two")

  expect chroma >= least - 1e-8
}

test "a sweep of hues stays smooth as it passes a pixel, however far outside that is" {
  far_out = [Oklch(0.6, each(0.35, 10.0, 1e200, F64.max_value()), each(0.0, 29.0, 145.6, 357.0))]
  (lightness, chroma) = each((0.2, 0.08), (0.6, 0.2), (0.6, 0.4), (0.87, 0.29))
  sweep = List.filled_by(1001, i => Oklch(lightness, chroma, far_out[0].hue + F64(i - 500) / 10.0))
  alone = Photo(sweep).prepare<Srgb>(Photo(sweep[..0]).measure(Srgb.profile))
  beside = Photo(sweep).prepare<Srgb>(Photo(far_out).measure(Srgb.profile))
  expect every i in 1..1001 {
    beside[i].distance(beside[i - 1]) <= alone[i].distance(alone[i - 1]) + 0.001
  }
}

test "a light whose hue drifts from frame to frame makes no other colour flicker" {
  coat = Rgb<Srgb>(1, 0, 0).to<Oklch>()
  chroma = each(0.4, 1e200)
  frames = List.filled_by(1001, i => {
    colours = [coat, Oklch(0.6, chroma, coat.hue + F64(i - 500) / 10.0)]
    Photo(colours).prepare<Srgb>()[0]
  })

  expect frames[500].distance(coat) > 0.04
  expect every i in 1..1001 { frames[i].distance(frames[i - 1]) <= 0.001 }
}
