// Which of a photo's colours give way to a pixel that's outside: only those near it in hue.

import colourspace { Colour, DisplayP3, Oklch, Photo, Rec2020, Rgb, RgbSpace, Space, Srgb }
import random
import ../helpers { any_channel, any_target, hex, hue_gap, in_oklch }
import ./samples { any_colours, chromas_of, wide_green }

const wide_red = Rgb<DisplayP3>(1, 0, 0)

test "a green leaf doesn't change a red, blue or orange coat" {
  pixels: List<[u8; 3]> = [[255, 0, 0], [0, 0, 255], [255, 128, 0]]
  coats = pixels.map(pixel => Rgb<Srgb>.from_8_bit(pixel))
  colours = [wide_green.to<Rgb<Srgb>>()] + coats
  prepared = Photo(colours).prepare<Srgb>()
  expect hex(prepared) == ["#00f74f", "#ff0000", "#0000ff", "#ff8000"]
  expect prepared[1..] == coats

  all_in_p3 = [wide_green] + coats.map(coat => coat.to<Rgb<DisplayP3>>())
  expect hex(Photo(all_in_p3).prepare<Srgb>()) == hex(prepared)
}

test "two colours that are outside each give what they do alone, and the reach is the greater" {
  colours = [wide_red, wide_green]
  prepared = Photo(colours).prepare<Srgb>()
  expect hex(prepared) == ["#ff3428", "#00f74f"]
  expect prepared == colours.flat_map(colour => Photo([colour]).prepare<Srgb>())
  expect Photo(colours).measure(Srgb.profile).reach.to_fixed(4) == "0.1065"
}

test "a colour at a pixel's own hue gives way, and those far to either side don't" {
  colours = [
    Oklch(0.65, 0.32, 350),
    Oklch(0.65, 0.26, 350),
    Oklch(0.65, 0.15, 60),
    Oklch(0.65, 0.19, 290),
  ]
  expect colours.map(colour => colour.is_inside<Srgb>()) == [false, true, true, true]

  prepared = Photo(colours).prepare<Srgb>()
  after = chromas_of(prepared)
  expect after[1] < 0.255 and after[1] < after[0]
  expect prepared[2..] == colours[2..].map(colour => colour.to<Rgb<Srgb>>())
}

test "a frame with a green light doesn't dull the reds of another" {
  first = Photo([wide_green]).measure(Srgb.profile)
  frame = Photo([wide_red, Rgb<Srgb>(1, 0, 0).to<Rgb<DisplayP3>>()])
  expect hex(frame.prepare<Srgb>(first)) == ["#ff3428", "#ff0000"]

  second = frame.measure(Srgb.profile)
  expect frame.prepare<Srgb>(first.combined(second)) == frame.prepare<Srgb>()
  expect frame.prepare<Srgb>(second.combined(first)) == frame.prepare<Srgb>()
}

test "Rec. 2020's green doesn't dull Display P3's red in Display P3" {
  colours = [Rgb<Rec2020>(0, 1, 0), wide_red.to<Rgb<Rec2020>>()]
  expect Photo(colours).prepare<DisplayP3>()[1].to_8_bit() == [255, 0, 0]
}

test "a pixel makes no difference 45 degrees away, in the photo or behind a measurement" (
  seed: Int,
) {
  var rng = random.new(seed)
  target = any_target(edit rng)
  extra = any_colours(edit rng, target, 1)
  var colours = any_colours(edit rng, target, 6)
  colours[0].hue = extra[0].hue + 45.0
  colours[1].hue = extra[0].hue - 45.0
  together = colours + extra
  (photo, tile) = (Photo(colours), Photo(extra).measure(target))
  empty = Photo(colours[..0]).measure(target)

  for (without, with_extra) in [
    (photo.prepare_profile(target), Photo(together).prepare_profile(target)),
    (
      photo.prepare_profile(target),
      photo.prepare_profile(target, tile.combined(photo.measure(target))),
    ),
    (photo.prepare_profile(target, empty), photo.prepare_profile(target, tile)),
  ] {
    for i, colour in colours {
      if i < 2 or hue_gap(colour.hue, extra[0].hue) >= 45.0 { expect with_extra[i] == without[i] }
    }
  }
}

test "a colour that's inside is only converted, unless one that's outside is within 45 degrees" (
  seed: Int,
) {
  var rng = random.new(seed)
  target = any_target(edit rng)
  others = any_colours(edit rng, target, 4)
  inside =
    List.filled_by(20, _ => [any_channel(edit rng), any_channel(edit rng), any_channel(edit rng)])
  prepared = Photo.from_space(Space.rgb(target), inside)
    .prepare_profile(target, Photo(others).measure(target))
  for i, channels in inside {
    hue = in_oklch(target, channels).hue
    if others.all(other => hue_gap(other.hue, hue) >= 45.0) { expect prepared[i] == channels }
  }
}
