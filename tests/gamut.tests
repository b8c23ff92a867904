import colourspace {
  AdobeRgb, Colour, D50, D65, DisplayP3, Hsl, Illuminant, Lch, LinearRgb, NotFinite, Oklch,
  Perceptual, Photo, ProPhoto, Rec2020, Rgb, RgbSpace, Srgb,
}
import random
import ./helpers { Aces, Tungsten, between, error, hex, hue_gap }

fn is_in_cube(colour: any Colour) -> Bool { colour.coordinates().all(c => 0.0 <= c <= 1.0) }

// Checks every rule of mapping for one colour, given in the polar form of the space that's held. It
// knows nothing of the search: it looks for a better answer by trying chromas one after another.
fn check_fit<S: RgbSpace, Polar: Colour>(colour: Polar, holding: Perceptual) {
  fitted = colour.fit<S>(holding)
  expect is_in_cube(fitted) and fitted.is_inside<S>()
  expect fitted.fit<S>(holding) == fitted

  [lightness, chroma, hue] = colour.coordinates()
  [new_lightness, new_chroma, new_hue] = fitted.to<Polar>().coordinates()
  expect new_lightness.is_near(lightness, 1e-9) and new_chroma <= chroma + 1e-9
  expect hue_gap(new_hue, hue) <= 1e-6

  if new_chroma >= chroma - 1e-9 { return }
  for share in [1e-6, 1e-4] + List.filled_by(200, i => F64(i + 1) / 200.0) {
    richer =
      Polar.from_coordinates([lightness, new_chroma + share * (chroma - new_chroma) + 1e-9, hue])
    expect not is_in_cube(richer.to<LinearRgb<S>>())
  }
}

fn check_every_gamut<Polar: Colour>(colour: Polar, holding: Perceptual) {
  check_fit<Srgb, Polar>(colour, holding)
  check_fit<DisplayP3, Polar>(colour, holding)
  check_fit<AdobeRgb, Polar>(colour, holding)
  check_fit<Rec2020, Polar>(colour, holding)
  check_fit<ProPhoto, Polar>(colour, holding)
  check_fit<Aces, Polar>(colour, holding)
}

test "mapping keeps Oklch's lightness and hue, and the most chroma that fits" (seed: Int) {
  var rng = random.new(seed)
  colour = Oklch(
    between(edit rng, 0.001, 0.999),
    between(edit rng, 0.001, 0.8),
    between(edit rng, 0.0, 360.0),
  )
  check_every_gamut(colour, :oklab)
}

test "mapping keeps CIELAB's lightness and hue, and the most chroma that fits" (seed: Int) {
  var rng = random.new(seed)
  lch = [between(edit rng, 0.1, 99.9), between(edit rng, 0.1, 250.0), between(edit rng, 0.0, 360.0)]
  check_every_gamut(Lch<D50>.from_coordinates(lch), :cielab(D50.white))
  check_every_gamut(Lch<Tungsten>.from_coordinates(lch), :cielab(Tungsten.white))
}

test "near blue, where Oklab's ray enters sRGB twice, the outer part is used" {
  for step in 0..40 {
    check_fit<Srgb, Oklch>(Oklch(0.4, 0.35, 264.0 + F64(step) * 0.01), :oklab)
  }

  expect Oklch(0.4, 0.35, 264.1).fit<Srgb>().to<Oklch>().chroma > 0.27
}

test "near yellow, where CIELAB's ray enters sRGB twice, the outer part is used" {
  for step in 0..40 {
    check_fit<Srgb, Lch<D65>>(Lch(96.5, 120, 100.0 + F64(step) * 0.1), :cielab(D65.white))
  }

  expect Lch<D65>(96.5, 120, 102.5).fit<Srgb>(:cielab(D65.white)).to<Lch<D65>>().chroma > 95.0
}

test "the dents cost what README.md says" {
  saved = Rgb<ProPhoto>.from_16_bit(Rgb<Srgb>(0, 0, 1).to<Rgb<ProPhoto>>().to_16_bit())
  expect Srgb.to_hex(saved.fit<Srgb>()) == "#0031e5"
  expect Srgb.to_hex(Rgb<DisplayP3>(1, 1, 0).fit<Srgb>(:cielab(D50.white))) == "#fff9c6"
}

// The colour in sRGB by `fit`, by `fit_smoothly`, and as a photo of one pixel.
fn three_ways<C: Colour>(colour: C) -> List<Text> {
  hex([colour.fit<Srgb>(), colour.fit_smoothly<Srgb>(), Photo([colour]).prepare<Srgb>()[0]])
}

test "Display P3's blue comes out differently as one colour, in a scale and in a photo" {
  expect three_ways(Rgb<DisplayP3>(0, 0, 1)) == ["#0033ef", "#0023fd", "#0024fc"]
}

test "ProPhoto's imaginary blue is a dark teal, whichever way it's brought in" {
  blue = Rgb<ProPhoto>(0, 0, 1)
  Oklch { lightness, hue, .. } = blue.to<Oklch>()
  expect lightness.to_fixed(3) == "0.217" and hue.to_fixed(1) == "197.6"
  expect three_ways(blue) == ["#001f20", "#001f20", "#001f20"]
}

test "a colour that's inside is unchanged" (pixel: [u16; 3]) {
  colour = Rgb<Srgb>.from_16_bit(pixel)
  expect colour.fit<Srgb>() == colour
  expect colour.fit<Srgb>(:cielab(D50.white)) == colour
  expect colour.fit_profile(Srgb.profile) == colour.coordinates()
  expect colour.fit_profile(Srgb.profile, :cielab(D50.white)) == colour.coordinates()
}

test "a colour on the surface isn't thrown off by the rounding in a conversion" {
  colour = Rgb<Srgb>(each(0.0, 1.0), each(0.0, 1.0), each(0.0, 0.01, 0.3, 0.9, 1.0))
  expect colour.to<Oklch>().is_inside<Srgb>()
  expect error(colour.to<Oklch>().fit<Srgb>(), colour.coordinates()) < 1e-12
  expect error(colour.to<Rgb<ProPhoto>>().fit<Srgb>(), colour.coordinates()) < 1e-12
}

test "a colour that's barely outside isn't inside" {
  expect not Rgb<Srgb>(1.000000001, 0.5, 0.5).is_inside<Srgb>()
  expect not Rgb<Srgb>(0.5, -0.000000001, 0.5).is_inside<Srgb>()
  expect not Rgb<DisplayP3>(0.000000001, 0, 0).is_inside<Srgb>()
}

test "is_inside allows for 1e-12 of the largest linear channel, and fit trims just that" {
  (share, is_allowed) = each((0.99e-12, true), (1.01e-12, false))
  level = each(1.0, 1e-6)
  below = LinearRgb<Aces>(level / 2.0, -share * level, level)
  above = LinearRgb<Aces>(1.0 + share, 0.5, 0.25)
  expect below.is_inside<Aces>() == is_allowed and above.is_inside<Aces>() == is_allowed
  if is_allowed {
    expect below.fit<Aces>() == Rgb(level / 2.0, 0, level)
    expect above.fit<Aces>() == Rgb(1, 0.5, 0.25)
  }
}

test "too light is white, and too dark is black" {
  beyond = each(0.0, 0.1, 1e30)
  expect Oklch(1.0 + beyond, 0.2, 40).fit<Srgb>() == Rgb(1, 1, 1)
  expect Oklch(-beyond, 0.2, 40).fit<Srgb>() == Rgb(0, 0, 0)
  expect Lch<D50>(100.0 + beyond, 50, 40).fit<Srgb>(:cielab(D50.white)) == Rgb(1, 1, 1)
  expect Lch<D50>(-beyond, 50, 40).fit<Srgb>(:cielab(D50.white)) == Rgb(0, 0, 0)
}

test "an absurd chroma ends at the same edge as a modest one" {
  chroma = each(1e3, 1e30, 1e300, F64.max_value())
  for step in 0..72 {
    hue = F64(step) * 5.0
    edge = Oklch(0.6, 1, hue).fit<Srgb>()
    expect error(Oklch(0.6, chroma, hue).fit<Srgb>(), edge.coordinates()) < 1e-9
    lab_edge = Lch<D50>(60, 200, hue).fit<Srgb>(:cielab(D50.white))
    expect error(Lch<D50>(60, chroma, hue).fit<Srgb>(:cielab(D50.white)), lab_edge.coordinates())
      < 1e-9
  }
}

test "any channels up to 1e30 land inside" (channels: [F64; 3]) {
  if not channels.all(c => c.abs() <= 1e30) { return }
  expect is_in_cube(Rgb<Rec2020>.from_coordinates(channels).fit<Srgb>())
  expect is_in_cube(Hsl<Srgb>.from_coordinates(channels).fit<Srgb>(:cielab(D50.white)))
  expect is_in_cube(Oklch.from_coordinates(channels).fit<Aces>())
}

test "what isn't a colour is refused, and isn't inside" {
  bad = each(F64.nan(), F64.infinity(), -F64.infinity())
  coordinates = each([bad, 0.5, 0.5], [0.5, bad, 0.5], [0.5, 0.5, bad])
  expect Rgb<Srgb>.from_coordinates(coordinates).fit<Srgb>() fails NotFinite {}
  expect Hsl<Srgb>.from_coordinates(coordinates).fit<Srgb>() fails NotFinite {}
  expect Oklch.from_coordinates(coordinates).fit<Srgb>() fails NotFinite {}
  expect not Rgb<Srgb>.from_coordinates(coordinates).is_inside<Srgb>()
}
