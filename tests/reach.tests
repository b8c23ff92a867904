// A photo's reach is the most chroma that any of its pixels loses when it's prepared alone.

import colourspace { DisplayP3, Photo, ProPhoto, Rec2020, RgbSpace, Srgb }

test "a blue that's well outside has a reach, and still comes out as it did" {
  pixels: List<[u8; 3]> = [[5, 55, 210]]
  photo = Photo.from_8_bit(DisplayP3.profile, pixels)
  expect photo.measure(Srgb.profile).reach.to_fixed(4) == "0.0025"
  expect Srgb.to_hex(photo.prepare<Srgb>()[0]) == "#0038db"
}

test "so have ProPhoto's blues, going to Rec. 2020" {
  (pixel, reach) = each<([u8; 3], Str)>(([36, 58, 128], "0.023"), ([12, 56, 128], "0.190"))
  expect Photo.from_8_bit(ProPhoto.profile, [pixel]).measure(Rec2020.profile).reach.to_fixed(3)
    == reach
}
