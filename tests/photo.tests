// The cases that preparing a photo was asked to meet, and some odd input.

import colourspace { Colour, DisplayP3, Oklab, Oklch, Photo, ProPhoto, Rgb, RgbSpace, Srgb }
import ./helpers { hex, most_chroma }
import ./photo/samples { blue_ramp, in_p3, petal, portrait }

fn has_no_edge_from_200(ramp: [Rgb<Srgb>]) -> Bool {
  every level in 200..256 { ramp[level].distance(ramp[level - 1]) <= 0.01 }
}

test "the blue ramp has no edge, where mapping one colour at a time has" {
  colours = in_p3(blue_ramp)
  expect hex(colours[244..246].map(colour => colour.fit<Srgb>())) == ["#0000fe", "#0031e6"]

  prepared = Photo(colours).prepare<Srgb>()
  expect prepared.size == 256 and Srgb.to_hex(prepared[0]) == "#000000"
  expect has_no_edge_from_200(prepared)
}

test "a petal keeps its detail, where mapping one colour at a time makes it flat" {
  expect Set.of(hex(petal.map(colour => colour.fit<Srgb>()))).size == 1

  prepared = Photo(petal).prepare<Srgb>()
  chromas = prepared.map(colour => colour.to<Oklch>().chroma)
  expect every i in 1..64 { chromas[i] > chromas[i - 1] }
  expect Set.of(hex(prepared)).size >= 20
}

test "detail ends at four times the chroma that the target can show" {
  expect most_chroma(Srgb.profile, 0.6, 29.0).to_fixed(4) == "0.2460"

  photo = Photo([0.25, 0.5, 0.9, 1.0, 2.0].map(chroma => Oklch(0.6, chroma, 29)))
  expect photo.prepare<Srgb>().map(colour => colour.to<Oklch>().chroma.to_fixed(4))
    == ["0.1904", "0.2270", "0.2441", "0.2460", "0.2460"]
  expect photo.measure(Srgb.profile).reach.to_fixed(4) == "1.7540"
}

test "skin, grey and white are only converted beside strong colours, and again changes nothing" {
  colours = in_p3(portrait)
  prepared = Photo(colours).prepare<Srgb>()
  expect hex(prepared[2..]) == ["#ca947f", "#808080", "#ffffff"]
  expect prepared[2..] == colours[2..].map(colour => colour.fit<Srgb>())
  expect Photo(prepared).prepare<Srgb>() == prepared
}

test "a photo that's inside is unchanged, even beside a colour that's too light or too dark" {
  inside: List<Rgb<Srgb>> = [Rgb(1, 0, 0), Rgb(1, 1, 0), Rgb(0, 0, 1)]
  expect Photo(inside).prepare<Srgb>() == inside

  (extra, answer) = each<(Rgb<Srgb>, Rgb<Srgb>)>(
    (Rgb(1.4, 1.1, 1.1), Rgb(1, 1, 1)),
    (Rgb(-0.4, -0.1, -0.1), Rgb(0, 0, 0)),
  )

  colours = inside + [extra]
  expect Photo(colours).prepare<Srgb>() == inside + [answer]
}

test "a lightness of exactly 1 or 0 is white or black, and makes no other colour give way" {
  red = Rgb<Srgb>(1, 0, 0).to<Oklch>()
  colours = [Oklch(1, 0.2, 110), Oklch(0, 0.2, 264), red]
  expect Photo(colours).prepare<Srgb>() == [Rgb<Srgb>(1, 1, 1), Rgb<Srgb>(0, 0, 0), red.fit<Srgb>()]
}

test "a chroma that's finite but absurd lands on the rim, and leaves other colours in order" {
  huge = each(1e10, 1e200, F64.max_value())
  colours = [Oklab(0.6, huge, huge), Oklab(0.6, 0.2, 0.2), Oklab(0.6, 0.1, 0.1)]
  prepared = Photo(colours).prepare<Srgb>()
  expect prepared[0].distance(colours[1].fit<Srgb>()) < 1e-9
  chromas = prepared.map(colour => colour.to<Oklch>().chroma)
  expect chromas[0] > chromas[1] > chromas[2]
}

test "sRGB's blue, rounded to 16-bit ProPhoto, is barely outside and comes out as blue" {
  pixels: List<[u16; 3]> = [[22033, 9020, 60480]]
  expect Srgb.to_hex(Rgb<ProPhoto>.from_16_bit(pixels[0]).fit<Srgb>()) == "#0031e5"
  [red, green, blue] = Photo.from_16_bit(ProPhoto.profile, pixels).prepare_8_bit(Srgb.profile)[0]
  expect red <= 1 and green <= 1 and blue >= 254
}

test "pixels that are inside come out as they went in, and so do those that were prepared" {
  inside: List<[u8; 3]> = [[255, 0, 0], [255, 255, 0], [0, 0, 255]]
  prepared = Photo.from_8_bit(DisplayP3.profile, portrait).prepare_8_bit(Srgb.profile)
  for pixels in [inside, prepared] {
    expect Photo.from_8_bit(Srgb.profile, pixels).prepare_8_bit(Srgb.profile) == pixels
  }
}

test "the blue ramp has no edge when it's given a grey photo's measurement" {
  greys = List.filled_by(256, level => [u8.wrap(level); 3])
  measurement = Photo.from_8_bit(DisplayP3.profile, greys).measure(Srgb.profile)
  expect measurement.reach == 0.0

  prepared = Photo.from_8_bit(DisplayP3.profile, blue_ramp).prepare<Srgb>(measurement)
  expect Srgb.to_hex(prepared[0]) == "#000000" and has_no_edge_from_200(prepared)
}
