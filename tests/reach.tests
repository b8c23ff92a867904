// A photo's reach is the most chroma that any of its pixels loses when it's prepared alone.

import colourspace { Colour, DisplayP3, Oklch, Photo, ProPhoto, Rec2020, RgbSpace, Space, Srgb }
import random
import ./helpers { any_channel, any_target, between, in_oklch }

test "a blue that's well outside has a reach, and still comes out as it did" {
  pixels: List<[u8; 3]> = [[5, 55, 210]]
  photo = Photo.from_8_bit(DisplayP3.profile, pixels)
  expect photo.measure(Srgb.profile).reach.to_fixed(4) == "0.0025"
  expect Srgb.to_hex(photo.prepare<Srgb>()[0]) == "#0038db"
}

test "so have ProPhoto's blues, going to Rec. 2020" {
  (pixel, reach) = each<([u8; 3], Str)>(([36, 58, 128], "0.023"), ([12, 56, 128], "0.190"))
  expect Photo.from_8_bit(ProPhoto.profile, [pixel]).measure(Rec2020.profile).reach.to_fixed(3)
    == reach
}

// From a hair outside a face, an edge or a corner to far outside, in linear light.
fn any_light_outside(edit rng: random.Rng) -> [F64; 3] {
  var light = [any_channel(edit rng), any_channel(edit rng), any_channel(edit rng)]
  stray = 10.0.pow(between(edit rng, [-11.0, -3.0][rng.below(2)], 0.5))
  light[rng.below(3)] = [-stray, 1.0 + stray][rng.below(2)]
  light
}

test "in any target, the reach is the most that a pixel loses alone, and isn't 0" (seed: Int) {
  var rng = random.new(seed)
  target = any_target(edit rng)
  source = Space.linear_rgb(target)
  pixels = List.filled_by(1 + rng.below(4), _ => any_light_outside(edit rng))
  losses = pixels.filter_map(pixel => {
    before = Oklch.from_space(source, pixel)
    after = in_oklch(target, Photo.from_space(source, [pixel]).prepare_profile(target)[0])
    if 0.0 < before.lightness < 1.0 { some(before.chroma - after.chroma) } else { none }
  })

  reach = Photo.from_space(source, pixels).measure(target).reach
  expect (reach == 0.0) == losses.is_empty()
  expect losses.all(loss => loss <= reach)
  expect reach <= max(losses.max() else 0.0, 0.0) + 1e-9
}
