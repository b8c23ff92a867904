// A photo's strong colours keep their detail: more chroma comes out as more.

import colourspace {
  AdobeRgb, Colour, DisplayP3, Oklab, Oklch, Photo, ProPhoto, Rgb, RgbSpace, Srgb,
}
import random
import ../helpers { between, hex, in_oklch, most_chroma }
import ./samples { any_colours, any_measurement, any_pixel, chromas_of, petal, wide_green }

test "a petal keeps its detail, where mapping one colour at a time makes it flat" {
  expect Set.of(hex(petal.map(colour => colour.fit<Srgb>()))).size == 1

  prepared = Photo(petal).prepare<Srgb>()
  chromas = prepared.map(colour => colour.to<Oklch>().chroma)
  expect every i in 1..64 { chromas[i] > chromas[i - 1] }
  expect Set.of(hex(prepared)).size >= 20
}

test "a petal has the same detail beside a leaf" {
  with_leaf = petal + [wide_green.to<Oklch>()]
  prepared = Photo(with_leaf).prepare<Srgb>()
  expect prepared[..64] == Photo(petal).prepare<Srgb>()

  after = chromas_of(prepared)
  expect every i in 1..64 { after[i] > after[i - 1] }
}

test "more chroma comes out as more, however far the photo goes" (seed: Int) {
  var rng = random.new(seed)
  source = each(DisplayP3.profile, AdobeRgb.profile)
  strongest = in_oklch(source, Rgb<Srgb>.from_8_bit(any_pixel(edit rng)).coordinates())
  if strongest.chroma == 0.0 { return }

  ray = List.filled_by(101, i => Oklch { ..strongest, chroma: strongest.chroma * F64(i) / 100.0 })
  own = Photo(ray).measure(Srgb.profile)
  for measurement in [own, own.combined(any_measurement(edit rng, Srgb.profile))] {
    chromas = Photo(ray).prepare<Srgb>(measurement).map(colour => colour.to<Oklch>().chroma)
    expect every i in 1..101 { chromas[i] > chromas[i - 1] }
  }
}

test "colours keep their detail out to four times the gamut's chroma, whatever else is outside" (
  seed: Int,
) {
  var rng = random.new(seed)
  others = any_colours(edit rng, Srgb.profile, rng.below(6))

  // Round hues are tried too, since those are where a measurement might be divided.
  hue = each(between(edit rng, 0.0, 360.0), 6.0 * F64(rng.below(61)), -1e-13)
  lightness = between(edit rng, 0.1, 0.95)
  edge = most_chroma(Srgb.profile, lightness, hue)
  beyond = [between(edit rng, 0.001, 3.0 * edge), 3.0 * edge][rng.below(2)]
  ray = List.filled_by(101, i => Oklch(lightness, edge + beyond * F64(i) / 100.0, hue))
  colours = ray + others
  chromas = Photo(colours).prepare<Srgb>().map(colour => colour.to<Oklch>().chroma)
  expect every i in 1..101 { chromas[i] > chromas[i - 1] }
}

test "detail ends at four times the chroma that the target can show" {
  expect most_chroma(Srgb.profile, 0.6, 29.0).to_fixed(4) == "0.2460"

  photo = Photo([0.25, 0.5, 0.9, 1.0, 2.0].map(chroma => Oklch(0.6, chroma, 29)))
  expect photo.prepare<Srgb>().map(colour => colour.to<Oklch>().chroma.to_fixed(4))
    == ["0.1904", "0.2270", "0.2441", "0.2460", "0.2460"]
  expect photo.measure(Srgb.profile).reach.to_fixed(4) == "1.7540"
}

test "a chroma that's finite but absurd lands on the rim, and leaves other colours in order" {
  huge = each(1e10, 1e200, F64.max_value())
  colours = [Oklab(0.6, huge, huge), Oklab(0.6, 0.2, 0.2), Oklab(0.6, 0.1, 0.1)]
  prepared = Photo(colours).prepare<Srgb>()
  expect prepared[0].distance(colours[1].fit<Srgb>()) < 1e-9
  chromas = prepared.map(colour => colour.to<Oklch>().chroma)
  expect chromas[0] > chromas[1] > chromas[2]
}

// Both move further than twice the pale pixel's chroma, since beside a hole detail comes first.
test "beside ProPhoto's hole, imaginary blues that give way keep their order" {
  colours = [Oklch(0.97, 0.14, 196.14), Oklch(0.45, 1.02, 196.14), Oklch(0.45, 1.0214, 196.14)]
  chromas = Photo(colours).prepare<ProPhoto>().map(colour => colour.to<Oklch>().chroma)
  expect chromas[1] < chromas[2] < 1.02
}
