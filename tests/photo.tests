// The cases that preparing a photo was asked to meet, and some odd input.

import colourspace { Colour, DisplayP3, Photo, Rgb, RgbSpace, Srgb }
import ./helpers { hex }
import ./photo/samples { blue_ramp, in_p3 }

fn has_no_edge_from_200(ramp: [Rgb<Srgb>]) -> Bool {
  every level in 200..256 { ramp[level].distance(ramp[level - 1]) <= 0.01 }
}

test "the blue ramp has no edge, where mapping one colour at a time has" {
  colours = in_p3(blue_ramp)
  expect hex(colours[244..246].map(colour => colour.fit<Srgb>())) == ["#0000fe", "#0031e6"]

  prepared = Photo(colours).prepare<Srgb>()
  expect prepared.size == 256 and Srgb.to_hex(prepared[0]) == "#000000"
  expect has_no_edge_from_200(prepared)
}

test "the blue ramp has no edge when it's given a grey photo's measurement" {
  greys = List.filled_by(256, level => [u8.wrap(level); 3])
  measurement = Photo.from_8_bit(DisplayP3.profile, greys).measure(Srgb.profile)
  expect measurement.reach == 0.0

  prepared = Photo.from_8_bit(DisplayP3.profile, blue_ramp).prepare<Srgb>(measurement)
  expect Srgb.to_hex(prepared[0]) == "#000000" and has_no_edge_from_200(prepared)
}
