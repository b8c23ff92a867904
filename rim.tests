import random
import ./colourspace { Colour, Oklch, RgbSpace, Space, Srgb }
import ./tests/helpers { any_profile, between, most_chroma }

fn rim_at(profile: Profile, lightness: F64, hue: F64) -> F64 {
  Rim.for_photo(profile).chroma_at(lightness, hue.to_radians().cos(), hue.to_radians().sin())
}

test "away from blue, sRGB's rim is its surface" (seed: Int) {
  var rng = random.new(seed)
  (lightness, hue) = (between(edit rng, 0.001, 0.999), between(edit rng, -95.0, 250.0))
  expect rim_at(Srgb.profile, lightness, hue)
    .is_near(most_chroma(Srgb.profile, lightness, hue), 1e-9)
}

test "the rim has no step at blue, where the surface has" {
  expect most_chroma(Srgb.profile, 0.45, 264.06) - most_chroma(Srgb.profile, 0.45, 264.05) > 0.04
  for step in 0..2000 {
    hue = 250.0 + F64(step) * 0.01
    expect rim_at(Srgb.profile, 0.45, hue).is_near(rim_at(Srgb.profile, 0.45, hue + 0.01), 4e-4)
  }
}

test "the rim closes at black and at white" {
  hue = F64(each(0..36)) * 10.0
  expect 0.0 <= rim_at(Srgb.profile, each(1e-300, 1e-105, 1e-9, 1.0 - 1e-9), hue) <= 1e-7
}

// The worth of a colour, as the top of rim.stet describes it.
fn plain_worth(profile: Profile, colour: Oklch) -> F64 {
  light = colour.to_space(Space.linear_rgb(profile))
  above = if colour.lightness > 0.99 { 0.05 / (1.0 - colour.lightness) } else { 5.0 }
  cost = light.sum(channel => 1.5 * max(-channel, 0.0) + above * max(channel - 1.0, 0.0))
  colour.chroma - cost / (colour.lightness * colour.lightness)
}

// Scans the chromas from 0 to `far`, and closes in on each peak that the scan shows.
fn greatest(far: F64, worth_at: fn(F64) -> F64) -> F64 {
  scan = List.filled_by(1001, i => worth_at(far * F64(i) / 1000.0))
  var best = 0.0
  for i, here in scan {
    (before, after) = (max(i - 1, 0), min(i + 1, 1000))
    if here < scan[before] or here < scan[after] { continue }
    var low = far * F64(before) / 1000.0, high = far * F64(after) / 1000.0
    for _ in 0..80 {
      third = (high - low) / 3.0
      if worth_at(low + third) < worth_at(high - third) { low += third } else { high -= third }
    }

    best = max(best, worth_at(low))
  }

  best
}

test "in any gamut, the rim is the greatest worth that a scan finds, and isn't inside" (seed: Int) {
  var rng = random.new(seed)
  profile = any_profile(edit rng)
  (lightness, hue) = (between(edit rng, 0.1, 0.999), between(edit rng, 0.0, 360.0))
  steps = Model.oklab.responses([0.0, hue.to_radians().cos(), hue.to_radians().sin()])
  far = Rim.for_photo(profile).farthest(lightness, steps)

  rim = rim_at(profile, lightness, hue)
  expect rim.is_near(
    greatest(far, chroma => plain_worth(profile, Oklch(lightness, chroma, hue))),
    1e-9,
  )

  // As README.md says, `fit`'s answer only comes back to 1e-4 if it leaves one of the cones dark.
  inside = most_chroma(profile, lightness, hue)
  has_a_dark_cone = steps.any(step => (lightness + inside * step).abs() < 1e-3 * lightness)
  expect rim >= inside - if has_a_dark_cone { 1e-4 } else { 1e-9 }
}
