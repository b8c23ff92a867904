// A gradient's ends, stops and hue paths, by example. mixing.tests checks it against a model.

import colourspace {
  AdobeRgb, Colour, D50, D65, Gradient, Hsl, Hsv, HuePath, Lch, LinearRgb, NotFinite, Oklab, Oklch,
  Rgb, Srgb, Stop, Xyz,
}
import ./helpers { black, blue, error, grey_ramp, hue_gap, mixing_spaces, red, srgb, white }

test "a gradient begins and ends exactly on its end colours, and doesn't jump there" (
  from: [u8; 3],
  between: List<[u8; 3]>,
  to: [u8; 3],
  path: HuePath,
) {
  (first, last) = (Rgb<Srgb>.from_8_bit(from), Rgb<Srgb>.from_8_bit(to))
  colours = [first].list() + between.map(pixel => Rgb<Srgb>.from_8_bit(pixel)) + [last]
  for space in mixing_spaces {
    gradient = Gradient.new(colours, space, path)
    expect gradient.at(0.0) == first and gradient.at(1.0) == last
    expect gradient.samples(7).first() == first and gradient.samples(7).last() == last
    expect error(gradient.at(1e-12), first.coordinates()) < 1e-6
    expect error(gradient.at(1.0 - 1e-12), last.coordinates()) < 1e-6
  }
}

test "the chosen space decides what's halfway" {
  (space, grey) =
    each((Rgb<Srgb>.space, 0.5), (LinearRgb<Srgb>.space, 0.735357), (Oklab.space, 0.388573))
  expect error(Gradient.new([black, white], space).at(0.5), [grey; 3]) < 1e-6
}

fn quarter_hue(from: F64, to: F64, path: HuePath) -> F64 {
  Gradient.new([Oklch(0.7, 0.1, from), Oklch(0.7, 0.1, to)], Oklch.space, path).at(0.25).hue
}

test "each path goes its own way round the hue circle" {
  expect quarter_hue(350.0, 70.0, :shorter) == 10.0
  expect quarter_hue(70.0, 350.0, :shorter) == 50.0
  expect quarter_hue(350.0, 70.0, :longer) == 280.0
  expect quarter_hue(70.0, 350.0, :longer) == 140.0
  expect quarter_hue(70.0, 350.0, :increasing) == 140.0
  expect quarter_hue(350.0, 70.0, :increasing) == 10.0
  expect quarter_hue(350.0, 70.0, :decreasing) == 280.0
  expect quarter_hue(-10.0, 790.0, :shorter) == 10.0
  expect quarter_hue(360.0 * 2.0.powi(60), 70.0, :shorter) == 17.5
  expect quarter_hue(70.0, 360.0 * 2.0.powi(60), :shorter) == 52.5
  expect quarter_hue(200.0, 20.0, :shorter) == 245.0
  expect quarter_hue(200.0, 20.0, :longer) == 155.0
  expect quarter_hue(20.0, 20.0, :longer) == 110.0
  expect quarter_hue(20.0, 20.0, :decreasing) == 20.0
}

test "hues that differ only by rounding don't make a rainbow" {
  dark_red = Rgb<Srgb>(F64(each(1..10)) / 10.0, 0, 0)
  gradient =
    Gradient.new([red, dark_red], Oklch.space, each(HuePath.increasing, HuePath.decreasing))
  expect hue_gap(gradient.at(0.5).to<Oklch>().hue, red.to<Oklch>().hue) < 1e-6
}

test "equal hues don't make a rainbow on a curve with no toe, which magnifies their rounding" {
  gradient = Gradient.new([red, Rgb<Srgb>(0.5, 0, 0)], Hsl<AdobeRgb>.space, :increasing)
  expect Srgb.to_hex(gradient.at(0.5).fit<Srgb>()) == "#c00000"
}

test "a grey takes the hue of the other end" {
  grey = each(black, white, Rgb<Srgb>(0.5, 0.5, 0.5))
  gradient = Gradient.new([grey, blue, grey], Oklch.space, each(HuePath.all))
  expect hue_gap(gradient.at(each(0.25, 0.75)).to<Oklch>().hue, blue.to<Oklch>().hue) < 1e-6
}

test "HSL's white takes the other end's hue, and keeps the saturation that it's given" {
  gradient = Gradient.new([Hsl<Srgb>(0, 1, 1), Hsl<Srgb>(240, 1, 0.5)], Hsl<Srgb>.space)
  expect gradient.at(0.5) == Hsl(240, 1, 0.75)
}

test "HSV's black keeps the saturation that it's given" {
  (given, halfway) = each((1.0, 1.0), (0.0, 0.5))
  gradient = Gradient.new([Hsv<Srgb>(0, given, 0), Hsv<Srgb>(240, 1, 1)], Hsv<Srgb>.space)
  expect gradient.at(0.5) == Hsv(240, halfway, 0.5)
}

test "a negative saturation is mixed as it's given" {
  gradient = Gradient.new([Hsl<Srgb>(30, -0.5, 0.5), Hsl<Srgb>(90, 0.5, 0.5)], Hsl<Srgb>.space)
  expect gradient.at(0.25) == Hsl(45, -0.25, 0.5)
}

fn check_light_blue<C: Colour>(published: C) {
  for (space, middle) in [(Oklch.space, "#79a4ff"), (Hsl<Srgb>.space, "#9f9fdf")] {
    gradient = Gradient.new([published, blue.to<C>()], space)
    expect Srgb.to_hex(gradient.at(0.5).fit<Srgb>()) == middle
    expect gradient.at(0.0).coordinates() == published.coordinates()
  }
}

test "halfway from a published white to blue is light blue" {
  check_light_blue(Xyz<D65>(0.95047, 1, 1.08883))
  check_light_blue(Xyz<D50>(0.9642, 1, 0.8249))
}

test "a colour that's one level from white is no grey" {
  expect Srgb.to_hex(Gradient.new([srgb("#fffffe"), blue], Oklch.space).at(0.5).fit<Srgb>())
    == "#00c0b1"
}

test "a negative chroma doesn't take a gradient through grey" {
  start = Oklch(0.7, -0.1, 30)
  (end, middle) =
    each((Oklch(0.7, 0.1, 210), [0.7, 0.1, 210.0]), (Oklch(0.5, 0.1, 250), [0.6, 0.1, 230.0]))
  gradient = Gradient.new([start, end], Oklch.space)
  expect gradient.at(0.0) == start
  expect error(gradient.at(0.5), middle) < 1e-9

  in_lch = Gradient.new([Lch<D50>(70, -30, 30), Lch<D50>(70, 30, 210)], Lch<D50>.space)
  expect error(in_lch.at(0.5), [70.0, 30.0, 210.0]) < 1e-9
}

test "a gradient doesn't clip what it mixes" {
  expect Gradient.new([red, blue], Oklch.space).at(0.5).green < 0.0
  glare = Gradient.new([black, Rgb<Srgb>(1e30, -1e30, 4)], Rgb<Srgb>.space)
  expect glare.at(0.5) == Rgb(5e29, -5e29, 2)
}

fn placed(positions: [F64]) -> Gradient<Rgb<Srgb>> {
  colours = [black, red, blue, white]
  stops = List.filled_by(positions.size, i => Stop { position: positions[i], colour: colours[i] })
  Gradient.with_stops(stops, Rgb<Srgb>.space)
}

test "stops are in the caller's units, and may make a hard edge" {
  gradient = placed([-10.0, 0.0, 0.0, 30.0])
  expect gradient.at(-F64.infinity()) == black and gradient.at(31.0) == white
  expect gradient.at(0.0) == blue and error(gradient.at(-1e-9), red.coordinates()) < 1e-9
  expect gradient.samples(9)[1] == Rgb(0.5, 0, 0) and gradient.samples(9)[5] == Rgb(0.5, 0.5, 1)
  expect gradient.at(F64.nan()) fails NotFinite {}
}

test "a hard edge at an end doesn't hide the end colour" {
  gradient = placed([0.0, 0.0, 1.0, 1.0])
  expect gradient.at(0.0) == black and gradient.at(1.0) == white
  expect gradient.samples(3) == [black, Rgb(0.5, 0, 0.5), white]
  expect gradient.samples(1) == [black] and gradient.samples(0).is_empty()
}

test "a gradient needs two finite colours" {
  expect Gradient.new(List<Oklab>(), Oklab.space) fails :too_few_stops
  expect Gradient.new([red], Oklab.space) fails :too_few_stops
  expect Gradient.new([red, Rgb<Srgb>(F64.nan(), 0, 0)], Oklab.space) fails :not_finite
  expect Gradient.new([Rgb<Srgb>(0, 0, F64.infinity()), red], Rgb<Srgb>.space) fails :not_finite
}

test "positions must be in order, and span a finite length" {
  positions = each([0.0, 2.0, 1.0], [1.0, 1.0, 1.0], [0.0, F64.nan(), 1.0], [-1e308, 0.0, 1e308])
  expect placed(positions) fails :bad_positions
  expect placed(each([1.0, 0.0, 2.0, 3.0], [0.0, 1.0, 3.0, 2.0])) fails :bad_positions
}

test "any two colours or more are accepted, and are spread evenly" (pixels: List<[u8; 3]>) {
  colours = [black, white].list() + pixels.map(pixel => Rgb<Srgb>.from_8_bit(pixel))
  expect Gradient.new(colours, Oklch.space).samples(colours.size) == colours
}

test "a legend from 0 to 100 has the later colour at a hard edge at 29" {
  legend = grey_ramp([(0.0, 0.0), (29.0, 0.0), (29.0, 1.0), (100.0, 1.0)])
  expect legend.samples(101)[29] == Oklab(1, 0, 0)
}
