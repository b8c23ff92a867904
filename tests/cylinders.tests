import colourspace { Colour, D50, Hsl, Hsv, Lch, Oklab, Oklch, Rgb, Srgb }
import ./helpers { error }

test "the polar forms give the published values" {
  expect error(Rgb<Srgb>(1, 0, 0).to<Oklch>(), [0.62796, 0.25768, 29.23388]) < 1e-5
  expect error(Rgb<Srgb>(0, 0, 1).to<Oklch>(), [0.45201, 0.31321, 264.05202]) < 1e-5
  expect error(Rgb<Srgb>(1, 0, 0).to<Lch<D50>>(), [54.29, 106.84, 40.86]) < 0.01
}

test "HSL and HSV give the usual values in each sixth of the circle" {
  (rgb, hue) = each(
    ([0.75, 0.375, 0.25], 15.0),
    ([0.625, 0.75, 0.25], 75.0),
    ([0.25, 0.75, 0.375], 135.0),
    ([0.25, 0.625, 0.75], 195.0),
    ([0.375, 0.25, 0.75], 255.0),
    ([0.75, 0.25, 0.625], 315.0),
  )

  colour = Rgb<Srgb>.from_coordinates(rgb)
  expect colour.to<Hsl<Srgb>>() == Hsl(hue, 0.5, 0.5)
  expect colour.to<Hsv<Srgb>>() == Hsv(hue, 2.0 / 3.0, 0.75)
  expect Hsl<Srgb>(hue, 0.5, 0.5).to<Rgb<Srgb>>() == colour
  expect Hsv<Srgb>(hue, 2.0 / 3.0, 0.75).to<Rgb<Srgb>>() == colour
}

test "HSL's saturation is relative to the most chroma that fits near black and white" {
  expect Rgb<Srgb>(0.25, 0, 0).to<Hsl<Srgb>>() == Hsl(0, 1, 0.125)
  expect Rgb<Srgb>(1, 0.75, 0.75).to<Hsl<Srgb>>() == Hsl(0, 1, 0.875)
}

test "a red that's inside the gamut has a saturation of no more than 1" {
  expect Rgb<Srgb>.from_8_bit([255, 21, 21]).to<Hsl<Srgb>>().saturation == 1.0
}

// A channel of 0 or 1 puts the colour on the gamut's surface, where saturation is at its limit.
test "HSL's and HSV's ranges of 0 to 1 hold the gamut's colours, and lead back inside" (
  pixel: [u16; 3],
) {
  var channels = Rgb<Srgb>.from_16_bit(pixel).coordinates()
  channels[each(0..3)] = each(0.0, 1.0)
  colour = Rgb<Srgb>.from_coordinates(channels)
  (hsl, hsv) = (colour.to<Hsl<Srgb>>(), colour.to<Hsv<Srgb>>())
  expect [hsl.saturation, hsl.lightness, hsv.saturation, hsv.value].all(x => 0.0 <= x <= 1.0)
  for back in [hsl.to<Rgb<Srgb>>(), hsv.to<Rgb<Srgb>>()] {
    expect back.coordinates().all(channel => 0.0 <= channel <= 1.0)
      and error(back, channels) < 1e-14
  }
}

test "a hue may be any angle" {
  hue = 30.0 + 360.0 * each(-1.0, 1.0, 1e12)
  expect Oklch(0.5, 0.1, hue).to<Oklab>() == Oklch(0.5, 0.1, 30).to<Oklab>()
  expect Hsl<Srgb>(hue, 1, 0.5).to<Rgb<Srgb>>() == Rgb(1, 0.5, 0)
}

test "a hue just short of a full turn doesn't round up to 360" {
  expect Oklab(0.5, 0.1, -1e-20).to<Oklch>().hue == 0.0
  expect Rgb<Srgb>(1, 0, 1e-20).to<Hsv<Srgb>>().hue == 0.0
}

test "HSL and HSV don't clip a colour that's outside the gamut" {
  colour = each<Rgb<Srgb>>(Rgb(1.25, -0.25, 0), Rgb(2, 1.5, 1), Rgb(-0.5, -0.25, -1))
  expect error(colour.to<Hsl<Srgb>>().to<Rgb<Srgb>>(), colour.coordinates()) < 1e-15
  expect error(colour.to<Hsv<Srgb>>().to<Rgb<Srgb>>(), colour.coordinates()) < 1e-15
}

test "chroma where HSL or HSV allows none is a huge saturation, and isn't lost" {
  hsl = Rgb<Srgb>(1.25, 0.75, 1).to<Hsl<Srgb>>()
  hsv = Rgb<Srgb>(0, -0.25, 0).to<Hsv<Srgb>>()
  expect hsl.saturation.abs() > 1e14 and error(hsl.to<Rgb<Srgb>>(), [1.25, 0.75, 1.0]) < 1e-15
  expect hsv.saturation.abs() > 1e14 and error(hsv.to<Rgb<Srgb>>(), [0.0, -0.25, 0.0]) < 1e-15
}

test "a red that's twice as bright as the gamut allows comes back from HSL" {
  expect error(Rgb<Srgb>(2, 0, 0).to<Hsl<Srgb>>().to<Rgb<Srgb>>(), [2.0, 0.0, 0.0]) < 1e-15
}
