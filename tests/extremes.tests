// A pixel that comes out nearly black or white barely changes the rest of a photo.

import colourspace { Colour, LinearRgb, Oklch, Photo, ProPhoto, RgbSpace, Srgb }
import ./helpers { srgb }

test "noise in the shadows doesn't dull a bright cyan" {
  pixels: List<[u8; 3]> = [[148, 211, 221], [0, 0, 1]]
  alone = Photo.from_8_bit(ProPhoto.profile, pixels[..1]).prepare<Srgb>()[0]
  prepared = Photo.from_8_bit(ProPhoto.profile, pixels).prepare<Srgb>()
  expect Srgb.to_hex(alone) == "#19e6e5" and Srgb.to_hex(prepared[1]) == "#000000"
  expect prepared[1].to<Oklch>().chroma.to_fixed(4) == "0.0023"
  expect prepared[0].distance(alone) <= 0.0047
}

test "a highlight that's nearly as light as white doesn't dull a red" {
  colours = [LinearRgb<Srgb>(1, 0, 0), LinearRgb<Srgb>(4.03, 0, 0)]
  prepared = Photo(colours).prepare<Srgb>()
  expect Srgb.to_hex(prepared[1]) == "#ffffff"
  expect prepared[1].to<Oklch>().chroma.to_fixed(5) == "0.00033"
  expect prepared[0].distance(srgb("#ff0000")) <= 0.0007

  next_frame = [colours[0], LinearRgb<Srgb>(4.05, 0, 0)]
  expect Photo(next_frame).prepare<Srgb>()[0] == srgb("#ff0000")
}
