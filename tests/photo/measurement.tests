// A photo's reach, measuring it in tiles, and which targets a measurement suits.

import colourspace {
  Colour, D50, DifferentTargets, DisplayP3, Illuminant, Oklch, Photo, ProPhoto, Profile, Rec2020,
  RgbSpace, Space, Srgb, Transfer,
}
import random
import ../helpers { any_channel, any_target, between, in_oklch }
import ./samples { any_colours, as_from_a_file, blue_ramp, in_p3, portrait }

test "a Display P3 blue that's well outside sRGB has a reach above 0, and comes out as #0038db" {
  pixels: List<[u8; 3]> = [[5, 55, 210]]
  photo = Photo.from_8_bit(DisplayP3.profile, pixels)
  expect photo.measure(Srgb.profile).reach.to_fixed(4) == "0.0025"
  expect Srgb.to_hex(photo.prepare<Srgb>()[0]) == "#0038db"
}

test "going to Rec. 2020, the reach of a ProPhoto blue is the chroma that it loses" {
  (pixel, reach) = each<([u8; 3], Str)>(([36, 58, 128], "0.023"), ([12, 56, 128], "0.190"))
  expect Photo.from_8_bit(ProPhoto.profile, [pixel]).measure(Rec2020.profile).reach.to_fixed(3)
    == reach
}

// From a hair outside a face, an edge or a corner to far outside, in linear light.
fn any_light_outside(edit rng: random.Rng) -> [F64; 3] {
  var light = [any_channel(edit rng), any_channel(edit rng), any_channel(edit rng)]
  stray = 10.0.pow(between(edit rng, [-11.0, -3.0][rng.below(2)], 0.5))
  light[rng.below(3)] = [-stray, 1.0 + stray][rng.below(2)]
  light
}

test "in any target, the reach is the most that a pixel loses alone, and isn't 0" (seed: Int) {
  var rng = random.new(seed)
  target = any_target(edit rng)
  source = Space.linear_rgb(target)
  pixels = List.filled_by(1 + rng.below(4), _ => any_light_outside(edit rng))
  losses = pixels.filter_map(pixel => {
    before = Oklch.from_space(source, pixel)
    after = in_oklch(target, Photo.from_space(source, [pixel]).prepare_profile(target)[0])
    if 0.0 < before.lightness < 1.0 { some(before.chroma - after.chroma) } else { none }
  })

  reach = Photo.from_space(source, pixels).measure(target).reach
  expect (reach == 0.0) == losses.is_empty()
  expect losses.all(loss => loss <= reach)
  expect reach <= max(losses.max() else 0.0, 0.0) + 1e-9
}

test "tiles that are measured, combined in any order and applied give what the whole photo does" {
  pixels = blue_ramp + portrait
  tiles = [pixels[..87], pixels[87..174], pixels[174..], pixels[..0]].map(
    tile => Photo.from_8_bit(DisplayP3.profile, tile)
  )

  var waiting = tiles.map(tile => tile.measure(Srgb.profile))
  var measurement = waiting.remove(each(0..4))
  measurement = measurement.combined(waiting.remove(each(0..3)))
  measurement = waiting.remove(each(0..2)).combined(measurement).combined(waiting[0])

  prepared = tiles.flat_map(tile => tile.prepare<Srgb>(measurement))
  expect prepared == Photo.from_8_bit(DisplayP3.profile, pixels).prepare<Srgb>()
  expect prepared == Photo(in_p3(pixels.reversed())).prepare<Srgb>().reversed()
  expect tiles.flat_map(tile => tile.prepare_8_bit(Srgb.profile, measurement))
    == prepared.map(colour => colour.to_8_bit())
  expect tiles.flat_map(tile => tile.prepare_16_bit(Srgb.profile, measurement))
    == prepared.map(colour => colour.to_16_bit())
  expect tiles.flat_map(tile => tile.prepare_profile(Srgb.profile, measurement))
    == prepared.map(colour => colour.coordinates())
}

test "tiles of one pixel each combine to the whole photo's reach, and give its answers" (
  seed: Int,
) {
  var rng = random.new(seed)
  colours = any_colours(edit rng, Srgb.profile, 12)
  tiles = colours.map(colour => Photo([colour]).measure(Srgb.profile))
  expect Photo(colours).measure(Srgb.profile).reach == tiles.map(tile => tile.reach).max()

  var whole = tiles[0]
  for tile in reverse tiles { whole = whole.combined(tile) }
  expect whole.reach == tiles.map(tile => tile.reach).max()
  expect Photo(colours).prepare<Srgb>(whole) == Photo(colours).prepare<Srgb>()
}

test "a measurement is only for its own target's gamut" {
  photo = Photo.from_8_bit(ProPhoto.profile, portrait)
  (for_srgb, for_p3) = (photo.measure(Srgb.profile), photo.measure(DisplayP3.profile))
  expect for_srgb.combined(for_p3) fails DifferentTargets {}
  expect photo.prepare<Srgb>(for_p3) fails DifferentTargets {}
  expect photo.prepare_8_bit(as_from_a_file(Srgb.profile), for_srgb) succeeds
}

test "a measurement suits a target with another curve, but not one with another white" {
  pixels: List<[u8; 3]> = [[255, 0, 0], [240, 30, 20]]
  photo = Photo.from_8_bit(DisplayP3.profile, pixels)
  measurement = photo.measure(Srgb.profile)

  other_curve = Profile.new(Srgb.profile.primaries, Srgb.profile.white, Transfer.new(1.8))
  expect photo.prepare_8_bit(other_curve, measurement) == [[255, 39, 30], [248, 24, 19]]

  other_white = Profile.new(Srgb.profile.primaries, D50.white, Srgb.profile.transfer)
  expect photo.prepare_8_bit(other_white, measurement) fails DifferentTargets {}
}
