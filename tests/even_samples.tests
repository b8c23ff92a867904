// `even_samples`, which is checked by measuring the steps between its samples.

import colourspace {
  Colour, D50, D65, Gradient, Hsv, HuePath, Lch, LinearRgb, NotFinite, Oklab, Oklch, Rgb, Srgb,
}
import random
import ./helpers { between, black, blue, error, grey_ramp, hue_gap, mixing_spaces, srgb, white }

fn sorted_steps<C: Colour>(colours: [C]) -> List<F64> {
  List.filled_by(colours.size - 1, i => colours[i].distance(colours[i + 1])).sorted_by(step => step)
}

// The largest step between neighbours, as a multiple of the smallest.
fn unevenness<C: Colour>(colours: [C]) -> F64 {
  steps = sorted_steps(colours)
  steps[steps.size - 1] / steps[0]
}

test "even samples are within 1% of even, in any space and even from black" {
  to = each(white, Rgb<Srgb>(1, 0.8, 0.2))
  from = each(black, Rgb<Srgb>(0.1, 0.1, 0.5))
  for space in [LinearRgb<Srgb>.space, Rgb<Srgb>.space, Oklab.space, Oklch.space, Lch<D50>.space] {
    for count in [32, 256] {
      samples = Gradient.new([from, to], space).even_samples(count)
      expect samples.size == count and samples.first() == from and samples.last() == to
      expect unevenness(samples) < 1.01
    }
  }
}

test "asked for 0, 1 or 2 even samples, a gradient gives nothing, its first colour or its ends" {
  gradient = Gradient.new([blue, white], Oklab.space)
  expect gradient.even_samples(0).is_empty()
  expect gradient.even_samples(1) == [blue]
  expect gradient.even_samples(2) == [blue, white]
}

// The longest step between neighbours, as a multiple of the middling one. The shortest says little,
// since a step that cuts a corner of the path is rightly shorter.
fn longest_step<C: Colour>(colours: [C]) -> F64 {
  steps = sorted_steps(colours)
  steps[steps.size - 1] / steps[steps.size / 2]
}

// The first path turns a corner at each primary. The second passes through imaginary colours that
// leave one of Oklab's cones dark, where a tiny part of the mix covers a long distance.
test "even samples have no long step where the path changes speed abruptly" {
  (from, to, space) = each(
    (Rgb<Srgb>(0, 1, 0.25), Rgb<Srgb>(0.75, 0.25, 0.25), Hsv<Srgb>.space),
    (Rgb<Srgb>(0.25, 0.5, 0.25), blue, Lch<D50>.space),
  )

  expect longest_step(Gradient.new([from, to], space).even_samples(256)) < 1.01
}

test "even samples have no long step the longer way round, between two deep blues" {
  (from, to, space) = each(
    ("#2b2bd8", "#1729f5", Lch<D50>.space),
    ("#411697", "#1a082d", Lch<D65>.space),
    ("#4016fe", "#391ff1", Lch<D65>.space),
    ("#1b062f", "#071c9c", Lch<D65>.space),
    ("#300fc5", "#011cdf", Lch<D65>.space),
  )
  expect longest_step(Gradient.new([srgb(from), srgb(to)], space, :longer).even_samples(256)) < 1.01
}

// These paths are the hardest to measure. The limit is tighter than the 1% that's promised, since
// that has to hold for the worst of far more pairs than a test can draw.
test "the longer way between any two deep blues, no even step is 0.2% over the median" (seed: Int) {
  var rng = random.new(seed)
  ends = List.filled_by(2, _ => Rgb<Srgb>(rng.float() / 4.0, rng.float() / 4.0, rng.float()))
  gradient = Gradient.new(ends, each(Lch<D50>.space, Lch<D65>.space), :longer)
  expect longest_step(gradient.even_samples(256)) < 1.002
}

// A path is infinitely fast where a cone goes dark. Random ends would hardly ever put that place at
// a round share of the way, such as 5/8, which is where measuring the path is likely to look.
test "even samples have no long step, wherever on the path a cone goes dark" (seed: Int) {
  var rng = random.new(seed)
  parts = F64(each(2, 3)).powi(2 + rng.below(25))
  share = (between(edit rng, 0.4, 0.9) * parts).round() / parts

  // The first cone's response is L + 0.396 a + 0.216 b.
  (lightness, b) = (between(edit rng, 0.1, 0.3), between(edit rng, -0.2, 0.0))
  dark = Oklab(lightness, -(lightness + 0.2158037573 * b) / 0.3963377774, b).to<LinearRgb<Srgb>>()
  from = Rgb<Srgb>(rng.float(), rng.float(), rng.float()).to<LinearRgb<Srgb>>()
  to = dark.scaled(1.0 / share).plus(from.scaled(1.0 - 1.0 / share))
  expect longest_step(Gradient.new([from, to], LinearRgb<Srgb>.space).even_samples(256)) < 1.01
}

test "the step from an end that's mixed as a grey isn't a long one" (seed: Int, path: HuePath) {
  var rng = random.new(seed)
  lightness = between(edit rng, 0.1, 0.99)
  near_grey =
    Oklch(lightness, 0.0002 * lightness * rng.float(), 360.0 * rng.float()).to<Rgb<Srgb>>()
  other = Rgb<Srgb>(rng.float(), rng.float(), rng.float())
  ends = each([near_grey, other], [other, near_grey])
  steps = sorted_steps(
    Gradient.new(ends, mixing_spaces[rng.below(mixing_spaces.size)], path).even_samples(256)
  )

  // In a very short gradient, the end is more than a step from its grey.
  expect steps[254] < 1.01 * max(steps[127], near_grey.to<Oklch>().chroma)
}

// Channels in quarters make black, white, greys and the gamut's edges common. A path has at most
// seven corners, which are HSL's six primary and secondary hues and its lightness of one half.
test "any path's even samples are within 1% of even, but for those that cut a corner" (
  seed: Int,
  path: HuePath,
) {
  var rng = random.new(seed)
  ends = List.filled_by(2, _ => Rgb<Srgb>(quarter(edit rng), quarter(edit rng), quarter(edit rng)))
  if ends[0] == ends[1] { return }

  samples = Gradient.new(ends, mixing_spaces[rng.below(mixing_spaces.size)], path).even_samples(256)
  steps = sorted_steps(samples)
  expect longest_step(samples) < 1.01 and steps[7] > 0.99 * steps[steps.size / 2]
}

fn quarter(edit rng: random.Rng) -> F64 { F64(rng.below(5)) / 4.0 }

test "even samples make up for stops that are badly spread" {
  greys = [Oklab(0.1, 0, 0), Oklab(0.2, 0, 0), Oklab(0.2, 0, 0), Oklab(0.9, 0, 0)]
  gradient = Gradient.new(greys, Oklab.space)
  expect unevenness(gradient.samples(9)) > 10.0
  for i, sample in gradient.even_samples(9) {
    expect error(sample, [0.1 * F64(i + 1), 0.0, 0.0]) < 1e-4
  }
}

test "a hard edge takes up none of the even samples" {
  samples = grey_ramp([(0.0, 0.0), (1.0, 0.1), (1.0, 0.8), (2.0, 1.0)]).even_samples(5)
  expect samples.map(sample => sample.lightness.round_to(4)) == [0.0, 0.075, 0.85, 0.925, 1.0]
}

test "an even sample that falls on a hard edge has the later colour" {
  gradient = grey_ramp([(0.0, 0.0), (1.0, 0.25), (1.0, 0.0), (2.0, 0.25)])
  expect error(gradient.even_samples(3)[1], [0.0; 3]) < 1e-9
}

test "the middle of an even scale has the later colour, where two equal halves meet at an edge" {
  scale = grey_ramp([(0.0, 0.0), (1.0, 0.2), (1.0, 0.5), (2.0, 0.7)])
  expect scale.even_samples(3)[1] == Oklab(0.5, 0, 0)
}

test "a gradient that only has hard edges is sampled by position" {
  gradient = grey_ramp([(0.0, 0.0), (1.0, 0.0), (1.0, 1.0), (3.0, 1.0)])
  expect gradient.even_samples(5).map(sample => sample.lightness) == [0.0, 0.0, 1.0, 1.0, 1.0]
}

// No position lies between 0.3 and 0.1 + 0.2, so the samples there once fell on the two stops.
test "even samples stay even where stops are too close to have positions between them" {
  gradient = each(
    grey_ramp([(0.0, 0.0), (0.3, 0.1), (0.1 + 0.2, 0.9), (1.0, 1.0)]),
    grey_ramp([(1e16, 0.0), (1e16 + 2.0, 1.0)]),
  )

  for i, sample in gradient.even_samples(11) {
    expect error(sample, [0.1 * F64(i), 0.0, 0.0]) < 1e-4
  }
}

test "a path that's barely longer than zero has no NaN among its even samples" {
  samples = grey_ramp([(0.0, 0.0), (1.0, 5e-324)]).even_samples(9)
  expect samples.all(sample => 0.0 <= sample.lightness <= 5e-324)
}

test "even samples follow the hue path, through every blend" {
  (path, step) = each((HuePath.increasing, 30.0), (HuePath.decreasing, -60.0))
  colours = [Oklch(0.7, 0.1, 0), Oklch(0.7, 0.1, 120), Oklch(0.7, 0.1, 240)]
  for i, sample in Gradient.new(colours, Oklch.space, path).even_samples(9) {
    expect hue_gap(sample.hue, step * F64(i)) < 1e-3
  }
}

test "a gradient of one colour has that colour for each even sample" {
  expect Gradient.new([black, black], Oklch.space).even_samples(3) == [black, black, black]
}

test "a gradient that's too long to measure is refused" {
  gradient = Gradient.new([black, Rgb<Srgb>(1e300, 0, 0)], Rgb<Srgb>.space)
  expect gradient.even_samples(3) fails NotFinite {}
}
