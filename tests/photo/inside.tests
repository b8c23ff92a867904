// A prepared photo is inside the target, and a colour that needn't move is only converted.

import colourspace { Colour, DisplayP3, Oklab, Oklch, Photo, ProPhoto, Rgb, RgbSpace, Space, Srgb }
import random
import ../helpers { Aces, any_channel, any_target, any_triple, between, hex, most_chroma }
import ./samples { any_measurement, in_p3, portrait }

test "any photo lands inside any target, and preparing it again changes nothing" (seed: Int) {
  var rng = random.new(seed)
  (source, target) = (any_target(edit rng), any_target(edit rng))
  size = 10.0.pow(between(edit rng, -3.0, 3.0))
  photo = Photo.from_space(Space.rgb(source), List.filled_by(20, _ => any_triple(edit rng, size)))
  prepared = photo.prepare_profile(target, each(none, any_measurement(edit rng, target)))
  expect prepared.all(channels => channels.all(channel => 0.0 <= channel <= 1.0))
  expect Photo.from_space(Space.rgb(target), prepared).prepare_profile(target) == prepared
}

test "pixels that are inside come out as they went in, and so do those that were prepared" {
  inside: List<[u8; 3]> = [[255, 0, 0], [255, 255, 0], [0, 0, 255]]
  prepared = Photo.from_8_bit(DisplayP3.profile, portrait).prepare_8_bit(Srgb.profile)
  for pixels in [inside, prepared] {
    expect Photo.from_8_bit(Srgb.profile, pixels).prepare_8_bit(Srgb.profile) == pixels
  }
}

test "a photo that's inside is unchanged, even beside a colour that's too light or too dark" {
  inside: List<Rgb<Srgb>> = [Rgb(1, 0, 0), Rgb(1, 1, 0), Rgb(0, 0, 1)]
  expect Photo(inside).prepare<Srgb>() == inside

  (extra, answer) = each<(Rgb<Srgb>, Rgb<Srgb>)>(
    (Rgb(1.4, 1.1, 1.1), Rgb(1, 1, 1)),
    (Rgb(-0.4, -0.1, -0.1), Rgb(0, 0, 0)),
  )

  colours = inside + [extra]
  expect Photo(colours).prepare<Srgb>() == inside + [answer]
}

test "a lightness of exactly 1 or 0 is white or black, and makes no other colour give way" {
  red = Rgb<Srgb>(1, 0, 0).to<Oklch>()
  colours = [Oklch(1, 0.2, 110), Oklch(0, 0.2, 264), red]
  expect Photo(colours).prepare<Srgb>() == [Rgb<Srgb>(1, 1, 1), Rgb<Srgb>(0, 0, 0), red.fit<Srgb>()]
}

test "an imaginary colour that's inside is only converted, even if it's as dark as black" {
  blue = Rgb<Aces>(0, 0, 1)
  expect blue.to<Oklab>().lightness < 0.0

  colours = [blue, Rgb<Aces>(0.9, 0.2, -0.1), Oklch(0.5, 9, blue.to<Oklch>().hue).to<Rgb<Aces>>()]
  expect Photo(colours).measure(Aces.profile).reach > 0.0
  expect Photo(colours).prepare<Aces>()[0] == colours[0]
}

test "a portrait's skin, grey and white are only converted, and preparing it again changes nothing" {
  colours = in_p3(portrait)
  prepared = Photo(colours).prepare<Srgb>()
  expect hex(prepared[2..]) == ["#ca947f", "#808080", "#ffffff"]
  expect prepared[2..] == colours[2..].map(colour => colour.fit<Srgb>())
  expect Photo(prepared).prepare<Srgb>() == prepared
}

test "a grey or a muted colour is only converted, whatever the target and the photo" (seed: Int) {
  var rng = random.new(seed)
  target = any_target(edit rng)
  (lightness, hue) = (between(edit rng, 0.001, 0.999), between(edit rng, 0.0, 360.0))
  half = most_chroma(target, lightness, hue) / 2.0
  colours = [0.0, rng.float(), 1.0 - 1e-6].map(share => Oklch(lightness, share * half, hue))
  prepared = Photo(colours).prepare_profile(target, any_measurement(edit rng, target))
  for i, colour in colours {
    // An odd gamut may have a hole nearer to grey than that, and nothing can be left in a hole.
    converted = colour.to_space(Space.rgb(target))
    if converted.all(channel => 0.0 <= channel <= 1.0) { expect prepared[i] == converted }
  }
}

test "a muted colour is only converted at the hues where sRGB shows its most chroma beyond a gap" {
  hue = 264.0 + F64(each(0..25)) * 0.01
  colours = [Oklch(0.4, most_chroma(Srgb.profile, 0.4, hue) / 2.0 - 1e-9, hue), Oklch(0.4, 9, hue)]
  expect Photo(colours).prepare<Srgb>()[0] == colours[0].to<Rgb<Srgb>>()
}

test "a photo that's barely beyond a face, an edge or a corner barely changes" (seed: Int) {
  var rng = random.new(seed)
  nudge = 10.0.pow(between(edit rng, -9.0, -3.0))
  colours = List.filled_by(20, _ => {
    channels = List.filled_by(3, _ => any_channel(edit rng))
    inside = Rgb<Srgb>(channels[0], channels[1], channels[2]).to<Oklab>()
    [lightness, a, b] = any_triple(edit rng, nudge)
    Oklab(inside.lightness + lightness, inside.a + a, inside.b + b)
  })

  // The worst place is next to yellow. A nudge of all three coordinates adds up to 6 times as much
  // green light there, and it takes 5 times that much chroma to remove it.
  prepared = Photo(colours).prepare<Srgb>()
  expect every i, colour in colours { prepared[i].distance(colour) <= 35.0 * nudge }
}

test "sRGB's blue, rounded to 16-bit ProPhoto, is barely outside and comes out as blue" {
  pixels: List<[u16; 3]> = [[22033, 9020, 60480]]
  expect Srgb.to_hex(Rgb<ProPhoto>.from_16_bit(pixels[0]).fit<Srgb>()) == "#0031e5"
  [red, green, blue] = Photo.from_16_bit(ProPhoto.profile, pixels).prepare_8_bit(Srgb.profile)[0]
  expect red <= 1 and green <= 1 and blue >= 254
}
