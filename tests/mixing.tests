// The colours between a gradient's ends, against a plain model of the rules in README.md and
// NOTES.md.

import colourspace {
  Colour, D50, D65, DisplayP3, Gradient, Hsl, Hsv, HuePath, Lab, Lch, LinearRgb, Oklab, Oklch, Rgb,
  Space, Srgb, Stop, Xyz,
}
import random
import ./helpers { any_profile, any_target, between, error, hue_gap }

// The angle that a path turns through, between two hues that are from 0 up to 360.
fn turn(from: F64, to: F64, path: HuePath) -> F64 {
  if from == to {
    return if path is :longer { 360.0 } else { 0.0 }
  }

  up = if to > from { to - from } else { to - from + 360.0 }
  goes_up = match path {
    :increasing => true
    :decreasing => false
    :shorter => up <= 180.0
    :longer => up > 180.0
  }

  if goes_up { up } else { up - 360.0 }
}

// Mixes two colours of one type. `hue` says which coordinate is the hue, if any is.
fn mixed<C: Colour>(from: C, to: C, share: F64, hue: Int?, path: HuePath) -> C {
  [a, b] = [from, to].map(colour => {
    Oklch { lightness, chroma, .. } = colour.to<Oklch>()
    is_grey = hue is not none and chroma <= 0.0002 * lightness
    (if is_grey { Oklab(lightness, 0, 0).to<C>() } else { colour }).coordinates()
  }) else panic("there are two")

  var mix = copy a
  for i in 0..3 { mix[i] += share * (b[i] - a[i]) }
  if hue is some(h) {
    mix[h] = if a[1] == 0.0 {
      b[h]
    } else if b[1] == 0.0 {
      a[h]
    } else {
      a[h] + share * turn(a[h], b[h], path)
    }
  }

  C.from_coordinates(mix)
}

// From two to six stops, of which some are grey and some make a hard edge.
fn any_stops(edit rng: random.Rng) -> List<Stop<Rgb<DisplayP3>>> {
  var stops = List<Stop<Rgb<DisplayP3>>>(), position = between(edit rng, -50.0, 50.0)
  for i in 0..2 + rng.below(5) {
    if i == 1 or rng.below(4) > 0 { position += between(edit rng, 0.1, 20.0) }
    channels = if rng.below(4) == 0 {
      [rng.float(); 3]
    } else {
      [rng.float(), rng.float(), rng.float()]
    }

    stops.push(Stop { position, colour: Rgb.from_coordinates(channels) })
  }

  stops
}

fn check_mixing<Through: Colour>(stops: [Stop<Rgb<DisplayP3>>], hue: Int?, path: HuePath) {
  gradient = Gradient.with_stops(stops, Through.space, path)
  for i in 1..stops.size {
    (from, to) = (stops[i - 1], stops[i])
    if from.position == to.position { continue }
    if i > 1 { expect gradient.at(from.position) == from.colour }
    for share in [0.01, 0.3, 0.5, 0.99] {
      colour = gradient.at(from.position + share * (to.position - from.position))
      expected = mixed(from.colour.to<Through>(), to.colour.to<Through>(), share, hue, path)
      expect error(colour.to<Xyz<D65>>(), expected.to<Xyz<D65>>().coordinates()) < 1e-9
    }
  }
}

test "every blend mixes its own two stops, in the chosen space and along the chosen path" (
  seed: Int,
  path: HuePath,
) {
  var rng = random.new(seed)
  stops = any_stops(edit rng)
  check_mixing<Rgb<Srgb>>(stops, none, path)
  check_mixing<LinearRgb<Srgb>>(stops, none, path)
  check_mixing<Xyz<D50>>(stops, none, path)
  check_mixing<Oklab>(stops, none, path)
  check_mixing<Lab<D50>>(stops, none, path)
  check_mixing<Oklch>(stops, 2, path)
  check_mixing<Lch<D50>>(stops, 2, path)
  check_mixing<Hsl<DisplayP3>>(stops, 0, path)
  check_mixing<Hsv<DisplayP3>>(stops, 0, path)
}

// The gradient goes there and back, so that its second blend is checked as well as its first.
fn check_hues<C: Colour>(hue: Int, from: F64, to: F64, path: HuePath) {
  colours = [from, to, from].map(angle => {
    var coordinates = [0.5; 3]
    coordinates[hue] = angle
    C.from_coordinates(coordinates)
  })

  hues = Gradient.new(colours, C.space, path).samples(9).map(colour => colour.coordinates()[hue])
  expect hues.all(angle => 0.0 <= angle < 360.0)
  expect hue_gap(hues[1], from + turn(from, to, path) / 4.0) < 1e-9
  expect hue_gap(hues[5], to + turn(to, from, path) / 4.0) < 1e-9
}

test "each path takes its way between any two hues, even if they're equal or opposite" {
  path = each(HuePath.all)
  for from in 0..360 by 30 {
    for to in 0..360 by 30 {
      check_hues<Oklch>(2, F64(from), F64(to), path)
      check_hues<Lch<D50>>(2, F64(from), F64(to), path)
      check_hues<Hsl<Srgb>>(0, F64(from), F64(to), path)
      check_hues<Hsv<Srgb>>(0, F64(from), F64(to), path)
    }
  }
}

// Both colours have a dark channel, as any fully saturated one does, and have been converted, so
// that channel holds rounding errors. The second has the same hue as the first, or the opposite.
test "equal and opposite hues take their documented way in any profile's HSL and HSV" (
  seed: Int,
  path: HuePath,
) {
  var rng = random.new(seed)
  profile = any_profile(edit rng)
  space = [Space.hsl(profile), Space.hsv(profile)][rng.below(2)]
  from = F64(rng.below(12)) * 30.0
  to = (from + F64(rng.below(2)) * 180.0).floor_mod(360.0)
  colours = [from, to].map(hue => {
    Xyz<D65>.from_space(Space.hsv(profile), [hue, 1.0, between(edit rng, 0.5, 1.0)])
  })

  // The ways differ by at least 180 degrees there. On the steepest curves, rounding is worth a few.
  halfway = Gradient.new(colours, space, path).at(0.5).to_space(space)[0]
  expect hue_gap(halfway, from + turn(from, to, path) / 2.0) < 10.0
}

// The stop is in the middle, so that it ends one blend and begins another.
test "a chroma of at most 0.0002 of the lightness is mixed as that grey, wherever there's a hue" (
  seed: Int,
  path: HuePath,
) {
  var rng = random.new(seed)
  profile = any_target(edit rng)
  space =
    each(Oklch.space, Space.lch(:cielab(profile.white)), Space.hsl(profile), Space.hsv(profile))
  lightness = [1.0, rng.float(), 10.0.pow(between(edit rng, -3.0, 1.0))][rng.below(3)]
  chroma = 0.0002 * lightness * [1.0, -1.0, 10.0.pow(between(edit rng, -6.0, 0.0))][rng.below(3)]
  stop = Oklch(lightness, chroma, between(edit rng, 0.0, 360.0))
  other = Oklch(0.6, 0.1, between(edit rng, 0.0, 360.0))

  samples = Gradient.new([other, stop, other], space, path).samples(5)
  exact = Gradient.new([other, Oklch(lightness, 0, 0), other], space, path).samples(5)
  expect samples[2] == stop
  for i in [1, 3] { expect samples[i].distance(exact[i]) < 1e-9 }
}

// Each half turn that's added to the hue changes the chroma's sign, and leaves the same colour.
fn check_spellings<C: Colour>(edit rng: random.Rng, white: F64, path: HuePath) {
  plain = List.filled_by(3, _ => {
    C.from_coordinates([white * rng.float(), 0.3 * white * rng.float(), 30.0 * F64(rng.below(12))])
  })

  respelled = plain.map(colour => {
    [lightness, chroma, hue] = colour.coordinates()
    half_turns = rng.below(9) - 4
    sign = if half_turns % 2 == 0 { 1.0 } else { -1.0 }
    C.from_coordinates([lightness, sign * chroma, hue + 180.0 * F64(half_turns)])
  })

  for position in [0.1, 0.25, 0.6, 0.99] {
    expected = Gradient.new(plain, C.space, path).at(position)
    expect error(Gradient.new(respelled, C.space, path).at(position), expected.coordinates()) < 1e-9
  }
}

test "in Oklch and LCh, how a stop is written makes no difference to the mix" (
  seed: Int,
  path: HuePath,
) {
  var rng = random.new(seed)
  check_spellings<Oklch>(edit rng, 1.0, path)
  check_spellings<Lch<D50>>(edit rng, 100.0, path)
  check_spellings<Lch<D65>>(edit rng, 100.0, path)
}

test "the path is the shorter one unless it's given" {
  (from, to) = each((350.0, 70.0), (70.0, 350.0))
  colours = [Hsv<Srgb>(from, 1, 1), Hsv<Srgb>(to, 1, 1)]
  gradient = Gradient.new(colours, Hsv<Srgb>.space)
  expect gradient.at(0.5).hue == 30.0
  expect Gradient.with_stops(gradient.stops, Hsv<Srgb>.space).at(0.5).hue == 30.0
}

test "a mix never strays beyond its two stops, which could take it out of a gamut" (seed: Int) {
  var rng = random.new(seed)
  (steady, low, high) = (rng.float(), between(edit rng, -9.0, 0.0), between(edit rng, 1.0, 9.0))
  colours = [Rgb<Srgb>(1, steady, low), Rgb<Srgb>(1, steady, high)]
  for colour in Gradient.new(colours, Rgb<Srgb>.space).samples(50) {
    expect colour.red == 1.0 and colour.green == steady and low <= colour.blue <= high
  }
}

// The gradient runs over a whole number of steps, in a unit such as tenths, and has a hard edge on
// one of them. Its lightness rises by the same amount in each step, so both calls should agree.
test "a sample that falls on a hard edge has the later colour, in any units" (seed: Int) {
  var rng = random.new(seed)
  (first, per_unit) = (rng.below(400) - 200, [1.0, 10.0, 100.0, 255.0][rng.below(4)])
  steps = 2 + rng.below(200)
  edge = 1 + rng.below(steps - 1)
  rise = 0.5 / F64(steps)
  stops = [(0, 0.0), (edge, 0.0), (edge, 0.5), (steps, 0.5)].map(((step, jump)) => Stop {
    position: F64(first + step) / per_unit,
    colour: Oklab(jump + F64(step) * rise, 0, 0),
  })

  gradient = Gradient.with_stops(stops, Oklab.space)
  for samples in [gradient.samples(steps + 1), gradient.even_samples(steps + 1)] {
    expect samples[edge] == stops[2].colour
    for step, sample in samples {
      jump = if step < edge { 0.0 } else { 0.5 }
      expect error(sample, [jump + F64(step) * rise, 0.0, 0.0]) < 1e-4
    }
  }
}
