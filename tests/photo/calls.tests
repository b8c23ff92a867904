// The ways of passing a photo in and getting it back, and the pixels that are refused.

import colourspace {
  Colour, DisplayP3, Oklab, Photo, PixelNotFinite, ProPhoto, Rgb, RgbSpace, Space, Srgb,
}
import ./samples { as_from_a_file, in_p3, portrait }

test "pixels are read and rounded as one colour's are" (
  bytes: List<[u8; 3]>,
  words: List<[u16; 3]>,
) {
  colours = in_p3(bytes)
  from_8 = Photo.from_8_bit(DisplayP3.profile, bytes)
  expect from_8.prepare<Srgb>() == Photo(colours).prepare<Srgb>()
  expect from_8.prepare_8_bit(Srgb.profile) == from_8.prepare<Srgb>().map(c => c.to_8_bit())

  deep_colours = words.map(pixel => Rgb<ProPhoto>.from_16_bit(pixel))
  from_16 = Photo.from_16_bit(ProPhoto.profile, words)
  expect from_16.prepare<Srgb>() == Photo(deep_colours).prepare<Srgb>()
  expect from_16.prepare_16_bit(Srgb.profile) == from_16.prepare<Srgb>().map(c => c.to_16_bit())
}

test "profiles made at run time give what their types do" {
  (source, target) = (as_from_a_file(DisplayP3.profile), as_from_a_file(Srgb.profile))
  colours = in_p3(portrait)
  typed = Photo(colours).prepare<Srgb>()
  expect Photo.from_8_bit(source, portrait).prepare_8_bit(target)
    == typed.map(colour => colour.to_8_bit())

  coordinates = colours.map(colour => colour.coordinates())
  expect Photo.from_space(Space.rgb(source), coordinates).prepare_profile(target)
    == typed.map(colour => colour.coordinates())
}

test "an empty photo gives an empty one" {
  colours = List<Oklab>()
  expect Photo(colours).prepare<Srgb>().is_empty()
}

test "a bad photo fails at its first bad pixel" {
  var colours = in_p3(portrait)
  colours[2].green = each(F64.nan(), -F64.infinity(), 1e130)
  colours[4].red = F64.infinity()
  photo = Photo(colours)
  expect photo.prepare<Srgb>() fails PixelNotFinite { position: 2 }
  expect photo.measure(Srgb.profile) fails PixelNotFinite { position: 2 }

  measurement = Photo(colours[..each(0, 2)]).measure(Srgb.profile)
  expect photo.prepare<Srgb>(measurement) fails PixelNotFinite { position: 2 }
}
