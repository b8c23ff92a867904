// The limits that NOTES.md and README.md state, each from just inside and just outside.

import colourspace {
  AdobeRgb, Colour, D50, D65, Gradient, Hsl, Hsv, HuePath, Illuminant, InvalidWhite, Lab, Lch,
  LinearRgb, Oklab, Oklch, Primaries, Profile, Rgb, Srgb, Stop, Transfer, White,
}
import ./helpers { hue_gap }
import ./model { Curve, Display, Meaning }

test "a grey is a colour whose chroma is within 1e-12 of its lightness" {
  (share, is_grey) = each((0.99e-12, true), (1.01e-12, false))
  level = each(1e-9, 0.25, 1e6, -0.25)
  chroma = share * level.abs()
  expect (Oklab(level, 0, chroma).to<Oklch>().hue == 0.0) == is_grey
  expect (Lab<D50>(level, 0, chroma).to<Lch<D50>>().chroma == 0.0) == is_grey
  expect (Rgb<Srgb>(level, level, level - chroma).to<Hsl<Srgb>>().saturation == 0.0) == is_grey
  expect (Rgb<Srgb>(level, level, level - chroma).to<Hsv<Srgb>>().saturation == 0.0) == is_grey
}

test "a gradient's grey has a chroma within 0.0002 of its lightness, if it's mixed with a hue" {
  (share, is_grey) = each((0.000199, true), (0.000201, false))
  level = each(1e-3, 0.25, 1.0, 1e3, -0.25)
  colours = [Oklch(level, share * level.abs(), 0), Oklch(level, 0.1 * level.abs(), 90)]
  expect Gradient.new(colours, Oklch.space).at(0.5).hue == if is_grey { 90.0 } else { 45.0 }
  expect Gradient.new(colours, Oklab.space).at(0.5).hue < 89.9
}

fn halfway_hue(to: F64, path: HuePath) -> F64 {
  Gradient.new([Oklch(0.7, 0.1, 0), Oklch(0.7, 0.1, to)], Oklch.space, path).at(0.5).hue
}

test "hues count as equal, or as opposite, within 1e-6 degrees" {
  (gap, is_tie) = each((0.99e-6, true), (1.01e-6, false))
  expect hue_gap(halfway_hue(gap, :decreasing), if is_tie { 0.0 } else { 180.0 }) < 1e-5
  expect hue_gap(halfway_hue(-gap, :increasing), if is_tie { 0.0 } else { 180.0 }) < 1e-5
  expect hue_gap(halfway_hue(180.0 + gap, :shorter), if is_tie { 90.0 } else { 270.0 }) < 1e-5
  expect hue_gap(halfway_hue(180.0 + gap, :longer), if is_tie { 270.0 } else { 90.0 }) < 1e-5
}

test "a gamma is from 1 to 10, and an offset from 0 to 1" {
  expect Transfer.new(each(1.0, 10.0)) succeeds
  expect Transfer.new(each(0.999999, 10.000001)) fails :gamma
  expect Transfer.new(2.4, each(0.0, 1.0), 0.5) succeeds
  expect Transfer.new(2.4, each(-1e-9, 1.000001), 0.5) fails :offset
}

test "a toe ends below 1, and its slope is from 0.001 to 1,000,000" {
  expect Transfer.new(2.4, 0.055, 0.999999) succeeds
  expect Transfer.new(2.4, 0.055, 1.0) fails :threshold

  // With a gamma and an offset of 1, the slope is 2 * threshold / (1 + threshold).
  expect Transfer.new(1.0, 1.0, 0.000501) succeeds
  expect Transfer.new(1.0, 1.0, 0.000500) fails :threshold

  // With a gamma of 3 and no offset, it's 1 / threshold ^ 2.
  expect Transfer.new(3.0, threshold: 0.001001) succeeds
  expect Transfer.new(3.0, threshold: 0.000999) fails :threshold
}

// Whether a scan came within 1% of the limit of 100 from each side, so that it pins that limit.
fn straddles_the_limit(scores: [F64]) -> Bool {
  scores.any(score => 99.0 < score < 100.0) and scores.any(score => 100.0 < score < 101.0)
}

test "a white is accepted if it has 1% of X, Y and Z, and magnifies errors at most 100 times" {
  var scores = List<F64>()
  steps = [0.0099, 0.0101] + List.filled_by(100, i => 0.005 + F64(i) / 100.0)
  for a in steps {
    for b in steps {
      for (x, y) in [(a, b), (a, 1.0 - a - b)] {
        score = model.magnification(xyz => model.adapt(xyz, (x, y), model.d65))
        has_some_of_each = x >= 0.01 and y >= 0.01 and 1.0 - x - y >= 0.01
        is_light = has_some_of_each and model.cone_responses((x, y)).all(cone => cone > 0.0)
        if is_light { scores.push(score) }
        if is_light and score <= 100.0 {
          expect White.new(x, y) succeeds
        } else {
          expect White.new(x, y) fails InvalidWhite {}
        }
      }
    }
  }

  expect straddles_the_limit(scores)
}

test "primaries are accepted if they surround the white, and magnify errors at most 100 times" {
  // The triangle is scored by itself, and again once its corners are scaled to add up to the white.
  // The first score only decides for a blue that's far from any real colour.
  var triangle_scores = List<F64>(), space_scores = List<F64>()
  red = (0.64, 0.33)
  green = (0.30, 0.60)
  for step in [0.005, -0.2] {
    for column in -20..120 {
      for row in -20..120 {
        blue = (0.002 + F64(column) * step, 0.001 + F64(row) * step)
        display = Display {
          primaries: [red, green, blue],
          white: model.d65,
          curve: Curve { gamma: 1.0 },
        }

        triangle = model.magnification(amounts => model.add_points(display.primaries, amounts))
        space = model.magnification(amounts => Meaning.linear_rgb(display).light(amounts))
        surrounds_white = model.strengths(display).all(strength => strength > 0.0)
        if surrounds_white and space <= 100.0 { triangle_scores.push(triangle) }
        if surrounds_white and triangle <= 100.0 { space_scores.push(space) }

        primaries = Primaries(red, green, blue)
        if triangle <= 100.0 and not surrounds_white {
          expect Profile.new(primaries, D65.white, Transfer.new(1.0)) fails :white_outside
        } else if triangle <= 100.0 and space <= 100.0 {
          expect Profile.new(primaries, D65.white, Transfer.new(1.0)) succeeds
        } else {
          expect Profile.new(primaries, D65.white, Transfer.new(1.0)) fails :degenerate
        }
      }
    }
  }

  expect straddles_the_limit(triangle_scores) and straddles_the_limit(space_scores)
}

test "a sample falls on a stop that's within 1e-12 of the gradient's length" {
  (gap, is_on_stop) = each((0.99e-12, true), (1.01e-12, false))
  edge = 500.0 + each(-1000.0, 1000.0) * gap
  stops = [(0.0, 0.0), (edge, 0.25), (edge, 0.5), (1000.0, 1.0)].map(
    ((position, lightness)) => Stop { position, colour: Oklab(lightness, 0, 0) }
  )
  expect (Gradient.with_stops(stops, Oklab.space).samples(3)[1] == Oklab(0.5, 0, 0)) == is_on_stop
}

test "a linear channel under 1e-12 of the largest has no say in the way round the hue circle" {
  (share, is_dark) = each((0.99e-12, true), (1.01e-12, false))
  level = each(1.0, 1e-6)
  colours = [LinearRgb<AdobeRgb>(level, 0, 0), LinearRgb<AdobeRgb>(level, 0, share * level)]
  halfway = Gradient.new(colours, Hsv<AdobeRgb>.space, :increasing).at(0.5).to<Hsv<AdobeRgb>>()
  expect hue_gap(halfway.hue, if is_dark { 0.0 } else { 180.0 }) < 1e-3
}
