// The cases that preparing a photo was asked to meet, and some odd input.

import colourspace {
  Colour, D50, DifferentTargets, DisplayP3, Illuminant, Oklab, Oklch, Photo, PixelNotFinite,
  ProPhoto, Profile, Rgb, RgbSpace, Space, Srgb, Transfer,
}
import ./helpers { hex, most_chroma }

const blue_ramp: List<[u8; 3]> = List.filled_by(256, level => [0, 0, u8.wrap(level)])

const portrait: List<[u8; 3]> = [
  [255, 0, 0],
  [0, 255, 0],
  [194, 150, 130],
  [128, 128, 128],
  [255, 255, 255],
]

fn in_p3(pixels: [[u8; 3]]) -> List<Rgb<DisplayP3>> {
  pixels.map(pixel => Rgb<DisplayP3>.from_8_bit(pixel))
}

fn has_no_edge_from_200(ramp: [Rgb<Srgb>]) -> Bool {
  every level in 200..256 { ramp[level].distance(ramp[level - 1]) <= 0.01 }
}

test "the blue ramp has no edge, where mapping one colour at a time has" {
  colours = in_p3(blue_ramp)
  expect hex(colours[244..246].map(colour => colour.fit<Srgb>())) == ["#0000fe", "#0031e6"]

  prepared = Photo(colours).prepare<Srgb>()
  expect prepared.size == 256 and Srgb.to_hex(prepared[0]) == "#000000"
  expect has_no_edge_from_200(prepared)
}

test "a petal keeps its detail, where mapping one colour at a time makes it flat" {
  petal = List.filled_by(64, i => Oklch(0.6, 0.246 + 0.03 * F64(i) / 63.0, 29))
  expect Set.of(hex(petal.map(colour => colour.fit<Srgb>()))).size == 1

  prepared = Photo(petal).prepare<Srgb>()
  chromas = prepared.map(colour => colour.to<Oklch>().chroma)
  expect every i in 1..64 { chromas[i] > chromas[i - 1] }
  expect Set.of(hex(prepared)).size >= 20
}

test "detail ends at four times the chroma that the target can show" {
  expect most_chroma(Srgb.profile, 0.6, 29.0).to_fixed(4) == "0.2460"

  photo = Photo([0.25, 0.5, 0.9, 1.0, 2.0].map(chroma => Oklch(0.6, chroma, 29)))
  expect photo.prepare<Srgb>().map(colour => colour.to<Oklch>().chroma.to_fixed(4))
    == ["0.1904", "0.2270", "0.2441", "0.2460", "0.2460"]
  expect photo.measure(Srgb.profile).reach.to_fixed(4) == "1.7540"
}

test "skin, grey and white are only converted beside strong colours, and again changes nothing" {
  colours = in_p3(portrait)
  prepared = Photo(colours).prepare<Srgb>()
  expect hex(prepared[2..]) == ["#ca947f", "#808080", "#ffffff"]
  expect prepared[2..] == colours[2..].map(colour => colour.fit<Srgb>())
  expect Photo(prepared).prepare<Srgb>() == prepared
}

test "a photo that's inside is unchanged, even beside a colour that's too light or too dark" {
  inside: List<Rgb<Srgb>> = [Rgb(1, 0, 0), Rgb(1, 1, 0), Rgb(0, 0, 1)]
  expect Photo(inside).prepare<Srgb>() == inside

  (extra, answer) = each<(Rgb<Srgb>, Rgb<Srgb>)>(
    (Rgb(1.4, 1.1, 1.1), Rgb(1, 1, 1)),
    (Rgb(-0.4, -0.1, -0.1), Rgb(0, 0, 0)),
  )

  colours = inside + [extra]
  expect Photo(colours).prepare<Srgb>() == inside + [answer]
}

test "a lightness of exactly 1 or 0 is white or black, and makes no other colour give way" {
  red = Rgb<Srgb>(1, 0, 0).to<Oklch>()
  colours = [Oklch(1, 0.2, 110), Oklch(0, 0.2, 264), red]
  expect Photo(colours).prepare<Srgb>() == [Rgb<Srgb>(1, 1, 1), Rgb<Srgb>(0, 0, 0), red.fit<Srgb>()]
}

test "a bad photo fails at its first bad pixel" {
  var colours = in_p3(portrait)
  colours[2].green = each(F64.nan(), -F64.infinity(), 1e130)
  colours[4].red = F64.infinity()
  photo = Photo(colours)
  expect photo.prepare<Srgb>() fails PixelNotFinite { position: 2 }
  expect photo.measure(Srgb.profile) fails PixelNotFinite { position: 2 }

  measurement = Photo(colours[..each(0, 2)]).measure(Srgb.profile)
  expect photo.prepare<Srgb>(measurement) fails PixelNotFinite { position: 2 }
}

test "an empty photo gives an empty one" {
  colours = List<Oklab>()
  expect Photo(colours).prepare<Srgb>().is_empty()
}

test "a chroma that's finite but absurd lands on the rim, and leaves other colours in order" {
  huge = each(1e10, 1e200, F64.max_value())
  colours = [Oklab(0.6, huge, huge), Oklab(0.6, 0.2, 0.2), Oklab(0.6, 0.1, 0.1)]
  prepared = Photo(colours).prepare<Srgb>()
  expect prepared[0].distance(colours[1].fit<Srgb>()) < 1e-9
  chromas = prepared.map(colour => colour.to<Oklch>().chroma)
  expect chromas[0] > chromas[1] > chromas[2]
}

test "sRGB's blue, rounded to 16-bit ProPhoto, is barely outside and comes out as blue" {
  pixels: List<[u16; 3]> = [[22033, 9020, 60480]]
  expect Srgb.to_hex(Rgb<ProPhoto>.from_16_bit(pixels[0]).fit<Srgb>()) == "#0031e5"
  [red, green, blue] = Photo.from_16_bit(ProPhoto.profile, pixels).prepare_8_bit(Srgb.profile)[0]
  expect red <= 1 and green <= 1 and blue >= 254
}

test "pixels that are inside come out as they went in, and so do those that were prepared" {
  inside: List<[u8; 3]> = [[255, 0, 0], [255, 255, 0], [0, 0, 255]]
  prepared = Photo.from_8_bit(DisplayP3.profile, portrait).prepare_8_bit(Srgb.profile)
  for pixels in [inside, prepared] {
    expect Photo.from_8_bit(Srgb.profile, pixels).prepare_8_bit(Srgb.profile) == pixels
  }
}

fn as_from_a_file(profile: Profile) -> Profile {
  Profile.new(profile.primaries, profile.white, profile.transfer)
}

test "profiles made at run time give what their types do" {
  (source, target) = (as_from_a_file(DisplayP3.profile), as_from_a_file(Srgb.profile))
  colours = in_p3(portrait)
  typed = Photo(colours).prepare<Srgb>()
  expect Photo.from_8_bit(source, portrait).prepare_8_bit(target)
    == typed.map(colour => colour.to_8_bit())

  coordinates = colours.map(colour => colour.coordinates())
  expect Photo.from_space(Space.rgb(source), coordinates).prepare_profile(target)
    == typed.map(colour => colour.coordinates())
}

test "pixels are read and rounded as one colour's are" (
  bytes: List<[u8; 3]>,
  words: List<[u16; 3]>,
) {
  colours = in_p3(bytes)
  from_8 = Photo.from_8_bit(DisplayP3.profile, bytes)
  expect from_8.prepare<Srgb>() == Photo(colours).prepare<Srgb>()
  expect from_8.prepare_8_bit(Srgb.profile) == from_8.prepare<Srgb>().map(c => c.to_8_bit())

  deep_colours = words.map(pixel => Rgb<ProPhoto>.from_16_bit(pixel))
  from_16 = Photo.from_16_bit(ProPhoto.profile, words)
  expect from_16.prepare<Srgb>() == Photo(deep_colours).prepare<Srgb>()
  expect from_16.prepare_16_bit(Srgb.profile) == from_16.prepare<Srgb>().map(c => c.to_16_bit())
}

test "the blue ramp has no edge when it's given a grey photo's measurement" {
  greys = List.filled_by(256, level => [u8.wrap(level); 3])
  measurement = Photo.from_8_bit(DisplayP3.profile, greys).measure(Srgb.profile)
  expect measurement.reach == 0.0

  prepared = Photo.from_8_bit(DisplayP3.profile, blue_ramp).prepare<Srgb>(measurement)
  expect Srgb.to_hex(prepared[0]) == "#000000" and has_no_edge_from_200(prepared)
}

test "tiles that are measured, combined in any order and applied give what the whole photo does" {
  pixels = blue_ramp + portrait
  tiles = [pixels[..87], pixels[87..174], pixels[174..], pixels[..0]].map(
    tile => Photo.from_8_bit(DisplayP3.profile, tile)
  )

  var waiting = tiles.map(tile => tile.measure(Srgb.profile))
  var measurement = waiting.remove(each(0..4))
  measurement = measurement.combined(waiting.remove(each(0..3)))
  measurement = waiting.remove(each(0..2)).combined(measurement).combined(waiting[0])

  prepared = tiles.flat_map(tile => tile.prepare<Srgb>(measurement))
  expect prepared == Photo.from_8_bit(DisplayP3.profile, pixels).prepare<Srgb>()
  expect prepared == Photo(in_p3(pixels.reversed())).prepare<Srgb>().reversed()
  expect tiles.flat_map(tile => tile.prepare_8_bit(Srgb.profile, measurement))
    == prepared.map(colour => colour.to_8_bit())
  expect tiles.flat_map(tile => tile.prepare_16_bit(Srgb.profile, measurement))
    == prepared.map(colour => colour.to_16_bit())
  expect tiles.flat_map(tile => tile.prepare_profile(Srgb.profile, measurement))
    == prepared.map(colour => colour.coordinates())
}

test "a measurement is only for its own target's gamut" {
  photo = Photo.from_8_bit(ProPhoto.profile, portrait)
  (for_srgb, for_p3) = (photo.measure(Srgb.profile), photo.measure(DisplayP3.profile))
  expect for_srgb.combined(for_p3) fails DifferentTargets {}
  expect photo.prepare<Srgb>(for_p3) fails DifferentTargets {}
  expect photo.prepare_8_bit(as_from_a_file(Srgb.profile), for_srgb) succeeds
}

test "a measurement suits a target with another curve, but not one with another white" {
  pixels: List<[u8; 3]> = [[255, 0, 0], [240, 30, 20]]
  photo = Photo.from_8_bit(DisplayP3.profile, pixels)
  measurement = photo.measure(Srgb.profile)

  other_curve = Profile.new(Srgb.profile.primaries, Srgb.profile.white, Transfer.new(1.8))
  expect photo.prepare_8_bit(other_curve, measurement) == [[255, 39, 30], [248, 24, 19]]

  other_white = Profile.new(Srgb.profile.primaries, D50.white, Srgb.profile.transfer)
  expect photo.prepare_8_bit(other_white, measurement) fails DifferentTargets {}
}
