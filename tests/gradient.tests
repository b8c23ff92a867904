import colourspace {
  AdobeRgb, Colour, D50, D65, Gradient, Hsl, Hsv, HuePath, Lch, LinearRgb, NotFinite, Oklab, Oklch,
  Rgb, Space, Srgb, Stop, Xyz,
}
import random
import ./helpers { between, error, hue_gap, srgb }

const black = Rgb<Srgb>(0, 0, 0)
const white = Rgb<Srgb>(1, 1, 1)
const red = Rgb<Srgb>(1, 0, 0)
const blue = Rgb<Srgb>(0, 0, 1)

const spaces = [
  Rgb<Srgb>.space,
  LinearRgb<Srgb>.space,
  Hsl<Srgb>.space,
  Hsv<Srgb>.space,
  Oklab.space,
  Oklch.space,
  Lch<D50>.space,
]

test "a gradient begins and ends exactly on its end colours, and doesn't jump there" (
  from: [u8; 3],
  between: List<[u8; 3]>,
  to: [u8; 3],
  path: HuePath,
) {
  (first, last) = (Rgb<Srgb>.from_8_bit(from), Rgb<Srgb>.from_8_bit(to))
  colours = [first].list() + between.map(pixel => Rgb<Srgb>.from_8_bit(pixel)) + [last]
  for space in spaces {
    gradient = Gradient.new(colours, space, path)
    expect gradient.at(0.0) == first and gradient.at(1.0) == last
    expect gradient.samples(7).first() == first and gradient.samples(7).last() == last
    expect error(gradient.at(1e-12), first.coordinates()) < 1e-6
    expect error(gradient.at(1.0 - 1e-12), last.coordinates()) < 1e-6
  }
}

test "the chosen space decides what's halfway" {
  (space, grey) =
    each((Rgb<Srgb>.space, 0.5), (LinearRgb<Srgb>.space, 0.735357), (Oklab.space, 0.388573))
  expect error(Gradient.new([black, white], space).at(0.5), [grey; 3]) < 1e-6
}

fn quarter_hue(from: F64, to: F64, path: HuePath) -> F64 {
  Gradient.new([Oklch(0.7, 0.1, from), Oklch(0.7, 0.1, to)], Oklch.space, path).at(0.25).hue
}

test "each path goes its own way round the hue circle" {
  expect quarter_hue(350.0, 70.0, :shorter) == 10.0
  expect quarter_hue(70.0, 350.0, :shorter) == 50.0
  expect quarter_hue(350.0, 70.0, :longer) == 280.0
  expect quarter_hue(70.0, 350.0, :longer) == 140.0
  expect quarter_hue(70.0, 350.0, :increasing) == 140.0
  expect quarter_hue(350.0, 70.0, :increasing) == 10.0
  expect quarter_hue(350.0, 70.0, :decreasing) == 280.0
  expect quarter_hue(-10.0, 790.0, :shorter) == 10.0
  expect quarter_hue(360.0 * 2.0.powi(60), 70.0, :shorter) == 17.5
  expect quarter_hue(70.0, 360.0 * 2.0.powi(60), :shorter) == 52.5
  expect quarter_hue(200.0, 20.0, :shorter) == 245.0
  expect quarter_hue(200.0, 20.0, :longer) == 155.0
  expect quarter_hue(20.0, 20.0, :longer) == 110.0
  expect quarter_hue(20.0, 20.0, :decreasing) == 20.0
}

test "hues that differ only by rounding don't make a rainbow" {
  dark_red = Rgb<Srgb>(F64(each(1..10)) / 10.0, 0, 0)
  gradient =
    Gradient.new([red, dark_red], Oklch.space, each(HuePath.increasing, HuePath.decreasing))
  expect hue_gap(gradient.at(0.5).to<Oklch>().hue, red.to<Oklch>().hue) < 1e-6
}

test "nor do they on a curve with no toe, which magnifies that rounding" {
  gradient = Gradient.new([red, Rgb<Srgb>(0.5, 0, 0)], Hsl<AdobeRgb>.space, :increasing)
  expect Srgb.to_hex(gradient.at(0.5).fit<Srgb>()) == "#c00000"
}

test "a grey takes the hue of the other end" {
  grey = each(black, white, Rgb<Srgb>(0.5, 0.5, 0.5))
  gradient = Gradient.new([grey, blue, grey], Oklch.space, each(HuePath.all))
  expect hue_gap(gradient.at(each(0.25, 0.75)).to<Oklch>().hue, blue.to<Oklch>().hue) < 1e-6
}

test "HSL's white counts as a grey at any saturation" {
  gradient = Gradient.new([Hsl<Srgb>(0, 1, 1), Hsl<Srgb>(240, 1, 0.5)], Hsl<Srgb>.space)
  expect gradient.at(0.5) == Hsl(240, 1, 0.75)
}

test "HSV's black keeps the saturation that it's given" {
  (given, halfway) = each((1.0, 1.0), (0.0, 0.5))
  gradient = Gradient.new([Hsv<Srgb>(0, given, 0), Hsv<Srgb>(240, 1, 1)], Hsv<Srgb>.space)
  expect gradient.at(0.5) == Hsv(240, halfway, 0.5)
}

test "a negative saturation is mixed as it's given" {
  gradient = Gradient.new([Hsl<Srgb>(30, -0.5, 0.5), Hsl<Srgb>(90, 0.5, 0.5)], Hsl<Srgb>.space)
  expect gradient.at(0.25) == Hsl(45, -0.25, 0.5)
}

fn check_light_blue<C: Colour>(published: C) {
  for (space, middle) in [(Oklch.space, "#79a4ff"), (Hsl<Srgb>.space, "#9f9fdf")] {
    gradient = Gradient.new([published, blue.to<C>()], space)
    expect Srgb.to_hex(gradient.at(0.5).fit<Srgb>()) == middle
    expect gradient.at(0.0).coordinates() == published.coordinates()
  }
}

test "halfway from a published white to blue is light blue" {
  check_light_blue(Xyz<D65>(0.95047, 1, 1.08883))
  check_light_blue(Xyz<D50>(0.9642, 1, 0.8249))
}

test "a colour that's one level from white is no grey" {
  expect Srgb.to_hex(Gradient.new([srgb("#fffffe"), blue], Oklch.space).at(0.5).fit<Srgb>())
    == "#00c0b1"
}

test "a negative chroma doesn't take a gradient through grey" {
  start = Oklch(0.7, -0.1, 30)
  (end, middle) =
    each((Oklch(0.7, 0.1, 210), [0.7, 0.1, 210.0]), (Oklch(0.5, 0.1, 250), [0.6, 0.1, 230.0]))
  gradient = Gradient.new([start, end], Oklch.space)
  expect gradient.at(0.0) == start
  expect error(gradient.at(0.5), middle) < 1e-9

  in_lch = Gradient.new([Lch<D50>(70, -30, 30), Lch<D50>(70, 30, 210)], Lch<D50>.space)
  expect error(in_lch.at(0.5), [70.0, 30.0, 210.0]) < 1e-9
}

test "a gradient doesn't clip what it mixes" {
  expect Gradient.new([red, blue], Oklch.space).at(0.5).green < 0.0
  glare = Gradient.new([black, Rgb<Srgb>(1e30, -1e30, 4)], Rgb<Srgb>.space)
  expect glare.at(0.5) == Rgb(5e29, -5e29, 2)
}

fn placed(positions: [F64]) -> Gradient<Rgb<Srgb>> {
  colours = [black, red, blue, white]
  stops = List.filled_by(positions.size, i => Stop { position: positions[i], colour: colours[i] })
  Gradient.with_stops(stops, Rgb<Srgb>.space)
}

test "stops are in the caller's units, and may make a hard edge" {
  gradient = placed([-10.0, 0.0, 0.0, 30.0])
  expect gradient.at(-F64.infinity()) == black and gradient.at(31.0) == white
  expect gradient.at(0.0) == blue and error(gradient.at(-1e-9), red.coordinates()) < 1e-9
  expect gradient.samples(9)[1] == Rgb(0.5, 0, 0) and gradient.samples(9)[5] == Rgb(0.5, 0.5, 1)
  expect gradient.at(F64.nan()) fails NotFinite {}
}

test "a hard edge at an end doesn't hide the end colour" {
  gradient = placed([0.0, 0.0, 1.0, 1.0])
  expect gradient.at(0.0) == black and gradient.at(1.0) == white
  expect gradient.samples(3) == [black, Rgb(0.5, 0, 0.5), white]
  expect gradient.samples(1) == [black] and gradient.samples(0).is_empty()
}

test "a gradient needs two finite colours" {
  expect Gradient.new(List<Oklab>(), Oklab.space) fails :too_few_stops
  expect Gradient.new([red], Oklab.space) fails :too_few_stops
  expect Gradient.new([red, Rgb<Srgb>(F64.nan(), 0, 0)], Oklab.space) fails :not_finite
  expect Gradient.new([Rgb<Srgb>(0, 0, F64.infinity()), red], Rgb<Srgb>.space) fails :not_finite
}

test "positions must be in order, and span a finite length" {
  positions = each([0.0, 2.0, 1.0], [1.0, 1.0, 1.0], [0.0, F64.nan(), 1.0], [-1e308, 0.0, 1e308])
  expect placed(positions) fails :bad_positions
  expect placed(each([1.0, 0.0, 2.0, 3.0], [0.0, 1.0, 3.0, 2.0])) fails :bad_positions
}

test "any two colours or more are accepted, and are spread evenly" (pixels: List<[u8; 3]>) {
  colours = [black, white].list() + pixels.map(pixel => Rgb<Srgb>.from_8_bit(pixel))
  expect Gradient.new(colours, Oklch.space).samples(colours.size) == colours
}

fn sorted_steps<C: Colour>(colours: [C]) -> List<F64> {
  List.filled_by(colours.size - 1, i => colours[i].distance(colours[i + 1])).sorted_by(step => step)
}

// The largest step between neighbours, as a multiple of the smallest.
fn unevenness<C: Colour>(colours: [C]) -> F64 {
  steps = sorted_steps(colours)
  steps[steps.size - 1] / steps[0]
}

test "even samples are within 1% of even, in any space and even from black" {
  to = each(white, Rgb<Srgb>(1, 0.8, 0.2))
  from = each(black, Rgb<Srgb>(0.1, 0.1, 0.5))
  for space in [LinearRgb<Srgb>.space, Rgb<Srgb>.space, Oklab.space, Oklch.space, Lch<D50>.space] {
    for count in [32, 256] {
      samples = Gradient.new([from, to], space).even_samples(count)
      expect samples.size == count and samples.first() == from and samples.last() == to
      expect unevenness(samples) < 1.01
    }
  }
}

test "asked for 0, 1 or 2 even samples, a gradient gives nothing, its first colour or its ends" {
  gradient = Gradient.new([blue, white], Oklab.space)
  expect gradient.even_samples(0).is_empty()
  expect gradient.even_samples(1) == [blue]
  expect gradient.even_samples(2) == [blue, white]
}

// The longest step between neighbours, as a multiple of the middling one. The shortest says little,
// since a step that cuts a corner of the path is rightly shorter.
fn longest_step<C: Colour>(colours: [C]) -> F64 {
  steps = sorted_steps(colours)
  steps[steps.size - 1] / steps[steps.size / 2]
}

// The first path turns a corner at each primary. The second passes through imaginary colours that
// leave one of Oklab's cones dark, where a tiny part of the mix covers a long distance.
test "even samples have no long step where the path changes speed abruptly" {
  (from, to, space) = each(
    (Rgb<Srgb>(0, 1, 0.25), Rgb<Srgb>(0.75, 0.25, 0.25), Hsv<Srgb>.space),
    (Rgb<Srgb>(0.25, 0.5, 0.25), blue, Lch<D50>.space),
  )

  expect longest_step(Gradient.new([from, to], space).even_samples(256)) < 1.01
}

test "nor do they the longer way round, between two deep blues" {
  (from, to, space) = each(
    ("#2b2bd8", "#1729f5", Lch<D50>.space),
    ("#411697", "#1a082d", Lch<D65>.space),
    ("#4016fe", "#391ff1", Lch<D65>.space),
    ("#1b062f", "#071c9c", Lch<D65>.space),
    ("#300fc5", "#011cdf", Lch<D65>.space),
  )
  expect longest_step(Gradient.new([srgb(from), srgb(to)], space, :longer).even_samples(256)) < 1.01
}

// These paths are the hardest to measure. The limit is tighter than the 1% that's promised, since
// that has to hold for the worst of far more pairs than a test can draw.
test "the longer way between any two deep blues, steps are even with room to spare" (seed: Int) {
  var rng = random.new(seed)
  ends = List.filled_by(2, _ => Rgb<Srgb>(rng.float() / 4.0, rng.float() / 4.0, rng.float()))
  gradient = Gradient.new(ends, each(Lch<D50>.space, Lch<D65>.space), :longer)
  expect longest_step(gradient.even_samples(256)) < 1.002
}

// A path is infinitely fast where a cone goes dark. Random ends would hardly ever put that place at
// a round share of the way, such as 5/8, which is where measuring the path is likely to look.
test "even samples have no long step, wherever on the path a cone goes dark" (seed: Int) {
  var rng = random.new(seed)
  parts = F64(each(2, 3)).powi(2 + rng.below(25))
  share = (between(edit rng, 0.4, 0.9) * parts).round() / parts

  // The first cone's response is L + 0.396 a + 0.216 b.
  (lightness, b) = (between(edit rng, 0.1, 0.3), between(edit rng, -0.2, 0.0))
  dark = Oklab(lightness, -(lightness + 0.2158037573 * b) / 0.3963377774, b).to<LinearRgb<Srgb>>()
  from = Rgb<Srgb>(rng.float(), rng.float(), rng.float()).to<LinearRgb<Srgb>>()
  to = dark.scaled(1.0 / share).plus(from.scaled(1.0 - 1.0 / share))
  expect longest_step(Gradient.new([from, to], LinearRgb<Srgb>.space).even_samples(256)) < 1.01
}

test "the step from an end that's mixed as a grey isn't a long one" (seed: Int, path: HuePath) {
  var rng = random.new(seed)
  lightness = between(edit rng, 0.1, 0.99)
  near_grey =
    Oklch(lightness, 0.0002 * lightness * rng.float(), 360.0 * rng.float()).to<Rgb<Srgb>>()
  other = Rgb<Srgb>(rng.float(), rng.float(), rng.float())
  ends = each([near_grey, other], [other, near_grey])
  steps = sorted_steps(Gradient.new(ends, spaces[rng.below(spaces.size)], path).even_samples(256))

  // In a very short gradient, the end is more than a step from its grey.
  expect steps[254] < 1.01 * max(steps[127], near_grey.to<Oklch>().chroma)
}

// Channels in quarters make black, white, greys and the gamut's edges common. A path has at most
// seven corners, which are HSL's six primary and secondary hues and its lightness of one half.
test "any path's even samples are within 1% of even, but for those that cut a corner" (
  seed: Int,
  path: HuePath,
) {
  var rng = random.new(seed)
  ends = List.filled_by(2, _ => Rgb<Srgb>(quarter(edit rng), quarter(edit rng), quarter(edit rng)))
  if ends[0] == ends[1] { return }

  samples = Gradient.new(ends, spaces[rng.below(spaces.size)], path).even_samples(256)
  steps = sorted_steps(samples)
  expect longest_step(samples) < 1.01 and steps[7] > 0.99 * steps[steps.size / 2]
}

fn quarter(edit rng: random.Rng) -> F64 { F64(rng.below(5)) / 4.0 }

test "even samples make up for stops that are badly spread" {
  greys = [Oklab(0.1, 0, 0), Oklab(0.2, 0, 0), Oklab(0.2, 0, 0), Oklab(0.9, 0, 0)]
  gradient = Gradient.new(greys, Oklab.space)
  expect unevenness(gradient.samples(9)) > 10.0
  for i, sample in gradient.even_samples(9) {
    expect error(sample, [0.1 * F64(i + 1), 0.0, 0.0]) < 1e-4
  }
}

// Takes a position and a lightness for each stop.
fn grey_ramp(stops: [(F64, F64)]) -> Gradient<Oklab> {
  greys = stops.map(((position, lightness)) => Stop { position, colour: Oklab(lightness, 0, 0) })
  Gradient.with_stops(greys, Oklab.space)
}

test "a hard edge takes up none of the even samples" {
  samples = grey_ramp([(0.0, 0.0), (1.0, 0.1), (1.0, 0.8), (2.0, 1.0)]).even_samples(5)
  expect samples.map(sample => sample.lightness.round_to(4)) == [0.0, 0.075, 0.85, 0.925, 1.0]
}

test "an even sample that falls on a hard edge has the later colour" {
  gradient = grey_ramp([(0.0, 0.0), (1.0, 0.25), (1.0, 0.0), (2.0, 0.25)])
  expect error(gradient.even_samples(3)[1], [0.0; 3]) < 1e-9
}

test "a legend from 0 to 100 has the later colour at a hard edge at 29" {
  legend = grey_ramp([(0.0, 0.0), (29.0, 0.0), (29.0, 1.0), (100.0, 1.0)])
  expect legend.samples(101)[29] == Oklab(1, 0, 0)
}

test "the middle of an even scale has the later colour, where two equal halves meet at an edge" {
  scale = grey_ramp([(0.0, 0.0), (1.0, 0.2), (1.0, 0.5), (2.0, 0.7)])
  expect scale.even_samples(3)[1] == Oklab(0.5, 0, 0)
}

test "a gradient that only has hard edges is sampled by position" {
  gradient = grey_ramp([(0.0, 0.0), (1.0, 0.0), (1.0, 1.0), (3.0, 1.0)])
  expect gradient.even_samples(5).map(sample => sample.lightness) == [0.0, 0.0, 1.0, 1.0, 1.0]
}

// No position lies between 0.3 and 0.1 + 0.2, so the samples there once fell on the two stops.
test "even samples stay even where stops are too close to have positions between them" {
  gradient = each(
    grey_ramp([(0.0, 0.0), (0.3, 0.1), (0.1 + 0.2, 0.9), (1.0, 1.0)]),
    grey_ramp([(1e16, 0.0), (1e16 + 2.0, 1.0)]),
  )

  for i, sample in gradient.even_samples(11) {
    expect error(sample, [0.1 * F64(i), 0.0, 0.0]) < 1e-4
  }
}

test "a path that's barely longer than zero has no NaN among its even samples" {
  samples = grey_ramp([(0.0, 0.0), (1.0, 5e-324)]).even_samples(9)
  expect samples.all(sample => 0.0 <= sample.lightness <= 5e-324)
}

test "even samples follow the hue path, through every blend" {
  (path, step) = each((HuePath.increasing, 30.0), (HuePath.decreasing, -60.0))
  colours = [Oklch(0.7, 0.1, 0), Oklch(0.7, 0.1, 120), Oklch(0.7, 0.1, 240)]
  for i, sample in Gradient.new(colours, Oklch.space, path).even_samples(9) {
    expect hue_gap(sample.hue, step * F64(i)) < 1e-3
  }
}

test "a gradient of one colour has even samples too" {
  expect Gradient.new([black, black], Oklch.space).even_samples(3) == [black, black, black]
}

test "a gradient that's too long to measure is refused" {
  gradient = Gradient.new([black, Rgb<Srgb>(1e300, 0, 0)], Rgb<Srgb>.space)
  expect gradient.even_samples(3) fails NotFinite {}
}
