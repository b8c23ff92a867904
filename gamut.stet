// Gamut mapping, which keeps a colour's lightness and hue and gives up as little chroma as it can.
//
// The colours of one lightness and hue lie on a ray from the grey axis. The ray may leave the gamut
// and enter it again, as it does near sRGB's blue in Oklab and near its yellow in CIELAB, so a
// bisection could stop at the wrong edge. But along the ray each linear channel is a cubic, and so
// the search can jump inward from one crossing to the next until all three channels are in range.

import ./cubic { Cubic }
import ./matrix { Triple, magnitude, map_three }
import ./perceptual { Perceptual }
import ./profile { Profile }
import ./space { Space, convert }

// Light that's outside by no more than this fraction of its brightest channel is on the gamut's
// surface, with rounding errors.
const surface_tolerance = 1e-12

// Each of three channels crosses each of its two limits at most three times.
const max_crossings = 18

// Each of three signals passes CIELAB's knee at most once.
const max_pieces = 4

pub data NotFinite {}

NotFinite is Shown {
  fn text(self) -> Text { "a number is NaN or infinite, or so large that it overflows" }
}

internal fn is_inside(profile: Profile, from: Space, coordinates: Triple) -> Bool {
  claim result == is_showable(convert(from, Space.linear_rgb(profile), coordinates))

  is_in_range(convert(from, Space.linear_rgb(profile), coordinates))
}

// Whether `fit` has more to do than convert the colour and trim it. These are its own two tests,
// with the cheaper one first.
internal fn needs_mapping(profile: Profile, from: Space, coordinates: Triple) -> Bool {
  claim result == is_outside(profile, from, coordinates)

  not is_inside(profile, from, coordinates)
    and not convert(from, Space.rgb(profile), coordinates).all(channel => 0.0 <= channel <= 1.0)
}

// Whether `fit` would have to map the colour, and not just convert it.
internal spec fn is_outside(target: Profile, from: Space, coordinates: Triple) -> Bool {
  not is_in_cube(convert(from, Space.rgb(target), coordinates))
    and not is_showable(convert(from, Space.linear_rgb(target), coordinates))
}

// Whether `fit` would fail, holding Oklab's lightness and hue.
internal spec fn is_bad(target: Profile, from: Space, coordinates: Triple) -> Bool {
  is_outside(target, from, coordinates)
    and not is_finite(convert(from, Space.lab(:oklab), coordinates))
}

internal spec fn is_in_cube(channels: Triple) -> Bool {
  0.0 <= channels[0] <= 1.0 and 0.0 <= channels[1] <= 1.0 and 0.0 <= channels[2] <= 1.0
}

internal spec fn is_finite(c: Triple) -> Bool {
  c[0].is_finite() and c[1].is_finite() and c[2].is_finite()
}

// Whether linear channels are from 0 to 1, give or take 1e-12 of the largest. The figure is
// README.md's, and is written out so that a change to the code's own constant breaks a proof.
internal spec fn is_showable(light: Triple) -> Bool {
  slack = 1e-12 * max(light[0].abs(), max(light[1].abs(), light[2].abs()))
  is_finite(light) and every channel in light { -slack <= channel <= 1.0 + slack }
}

// Each channel is as it was, except that one beyond 0 or 1 is now at that limit, and NaN is 0.
internal spec fn is_trimmed(channels: Triple, before: Triple) -> Bool {
  every i in 0..3 {
    (if 0.0 <= before[i] <= 1.0 { channels[i] == before[i] })
      and (if before[i] < 0.0 or before[i].is_nan() { channels[i] == 0.0 })
      and (if before[i] > 1.0 { channels[i] == 1.0 })
  }
}

// The channels are white's if the lightness is white's or more, and black's if it's 0 or less.
internal spec fn meets_white_and_black(channels: Triple, lightness: F64, of: Perceptual) -> Bool {
  white = if of is :oklab { 1.0 } else { 100.0 }
  (if lightness >= white { channels == [1.0, 1.0, 1.0] })
    and (if lightness <= 0.0 { channels == [0.0, 0.0, 0.0] })
}

// Returns the profile's encoded channels.
internal fn fit(profile: Profile, from: Space, coordinates: Triple, holding: Perceptual) -> Triple
    fails NotFinite {
  spec converted = convert(from, Space.rgb(profile), coordinates)
  spec held = convert(from, Space.lab(holding), coordinates)
  spec is_mapped = is_outside(profile, from, coordinates)

  claim if succeeds { is_in_cube(result) }
  claim if is_in_cube(converted) { succeeds and identical(result, converted) }
  claim if not is_mapped { succeeds and is_trimmed(result, converted) }
  claim fails == (is_mapped and not is_finite(held))
  claim if is_mapped and succeeds { meets_white_and_black(result, held[0], holding) }

  channels = convert(from, Space.rgb(profile), coordinates)
  if channels.all(channel => 0.0 <= channel <= 1.0) { return channels }
  if is_inside(profile, from, coordinates) { return trimmed(channels) }

  lab = convert(from, Space.lab(holding), coordinates)
  if not lab.all(value => value.is_finite()) { fail NotFinite {} }
  if lab[0] >= holding.model().white_lightness { return [1.0, 1.0, 1.0] }
  if lab[0] <= 0.0 { return [0.0, 0.0, 0.0] }

  light = most_chromatic_inside(profile, holding, lab)
  trimmed(map_three(light, channel => profile.transfer.encode(channel)))
}

// Sets each stray channel to 0 or 1, for a colour that's on the gamut's surface or next to it.
internal fn trimmed(channels: Triple) -> Triple {
  claim is_in_cube(result) and is_trimmed(result, channels)

  map_three(channels, channel => channel.max_ignoring_nan(0.0).min_ignoring_nan(1.0))
}

// Searches between a colour and the grey of its lightness, and returns linear channels.
fn most_chromatic_inside(profile: Profile, perceptual: Perceptual, lab: Triple) -> Triple {
  to_channels = profile.basis.from_hub.after(perceptual.basis().to_hub)
  ray = perceptual.model().ray_to(lab)

  var far = ray.length
  for _ in 0..max_pieces {
    (near, signals) = ray.piece_before(far)
    channels = map_three(
      to_channels.rows,
      row => signals[0] * row[0] + signals[1] * row[1] + signals[2] * row[2],
    )
    if last_in_range(channels, near, far) is some(light) { return light }
    if near == 0.0 { break }
    far = near
  }

  // The ray starts at a grey, which is inside every gamut.
  convert(Space.lab(perceptual), Space.linear_rgb(profile), [lab[0], 0.0, 0.0])
}

// The channels' values at the farthest point from `near` to `far` where all of them are in range.
fn last_in_range(channels: [Cubic; 3], near: F64, far: F64) -> Triple? {
  var distance = far
  for _ in 0..=max_crossings {
    light = map_three(channels, channel => channel.at(distance))
    stray = stray_channel(light) else return light
    excess = if light[stray] < 0.0 {
      -channels[stray]
    } else {
      channels[stray] - Cubic { constant: 1.0 }
    }

    distance = try excess.last_zero(near, distance)
  }

  none
}

fn is_in_range(light: Triple) -> Bool { stray_channel(light) is none }

// The position of a linear channel that's out of range, if any is.
fn stray_channel(light: Triple) -> Int? {
  claim if result is some(at) { 0 <= at < 3 }

  // Far outside, a slack that grows with the channels keeps the search from stalling on rounding.
  slack = surface_tolerance * magnitude(light)
  light.find_where(channel => not (channel.is_finite() and -slack <= channel <= 1.0 + slack))
}
