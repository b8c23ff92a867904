// How far a colour gives way to a pixel that's outside. One that comes out nearly black or white
// barely moves any.

import colourspace {
  AdobeRgb, Colour, DisplayP3, LinearRgb, Oklch, Photo, ProPhoto, Profile, Rec2020, Rgb, RgbSpace,
  Srgb,
}
import random
import ../helpers { any_target, between, hue_gap, in_oklch, most_chroma, srgb }
import ./samples { any_colours }

test "a strong colour that's inside gives way, and by more in a photo that goes further out" {
  edge = most_chroma(Srgb.profile, 0.6, 29.0)
  chromas = [0.0, 0.001, 0.01, 0.1].map(beyond => {
    colours = [Oklch(0.6, edge - 1e-6, 29), Oklch(0.6, edge + beyond, 29)]
    Photo(colours).prepare<Srgb>()[0].to<Oklch>().chroma
  })

  expect chromas[0].is_near(edge - 1e-6, 1e-12)
  expect every i in 1..4 { chromas[i] < chromas[i - 1] - 1e-4 }
}

test "a colour gives way no more than if each pixel near it were at its own hue" (seed: Int) {
  var rng = random.new(seed)
  (lightness, hue) = (between(edit rng, 0.01, 0.99), between(edit rng, -90.0, 240.0))
  edge = most_chroma(Srgb.profile, lightness, hue)

  // The pixels move to where this hue is widest. Beyond four times that, one would ask for less.
  edges = List.filled_by(19, i => Oklch(F64(i + 1) / 20.0, 1, hue).fit<Srgb>().to<Oklch>())
  widest = edges.max_by(colour => colour.chroma) else panic("there are edges")
  others = any_colours(edit rng, Srgb.profile, 8).filter(other => {
    Photo([other]).measure(Srgb.profile).reach <= 3.0 * widest.chroma
  })

  moved = others.filter(other => hue_gap(other.hue, hue) < 45.0).map(other => {
    Oklch(widest.lightness, widest.chroma + Photo([other]).measure(Srgb.profile).reach, hue)
  })

  colours = [Oklch(lightness, edge, hue)]
  [chroma, least] = [others, moved].map(pixels => {
    Photo(colours).prepare<Srgb>(Photo(pixels).measure(Srgb.profile))[0].to<Oklch>().chroma
  }) else panic("there are two")

  expect chroma >= least - 1e-8
}

test "noise in the shadows doesn't dull a bright cyan" {
  pixels: List<[u8; 3]> = [[148, 211, 221], [0, 0, 1]]
  alone = Photo.from_8_bit(ProPhoto.profile, pixels[..1]).prepare<Srgb>()[0]
  prepared = Photo.from_8_bit(ProPhoto.profile, pixels).prepare<Srgb>()
  expect Srgb.to_hex(alone) == "#19e6e5" and Srgb.to_hex(prepared[1]) == "#000000"
  expect prepared[1].to<Oklch>().chroma.to_fixed(4) == "0.0023"
  expect prepared[0].distance(alone) <= 0.0047
}

test "a highlight that's nearly as light as white doesn't dull a red" {
  colours = [LinearRgb<Srgb>(1, 0, 0), LinearRgb<Srgb>(4.03, 0, 0)]
  prepared = Photo(colours).prepare<Srgb>()
  expect Srgb.to_hex(prepared[1]) == "#ffffff"
  expect prepared[1].to<Oklch>().chroma.to_fixed(5) == "0.00033"
  expect prepared[0].distance(srgb("#ff0000")) <= 0.0007

  next_frame = [colours[0], LinearRgb<Srgb>(4.05, 0, 0)]
  expect Photo(next_frame).prepare<Srgb>()[0] == srgb("#ff0000")
}

// The trim leaves this shadow far less chroma than the gamut has at its lightness and hue. So it's
// what the shadow keeps that limits how far it moves the other colour.
test "a shadow that keeps little chroma moves a light colour by less than twice that" {
  (shadow, light) = (Oklch(0.05, 0.5, 186), Oklch(0.85, 0.436, 186))
  kept = Photo([shadow]).prepare<ProPhoto>()[0].to<Oklch>().chroma
  expect kept.to_fixed(4) == "0.0309" and light.is_inside<ProPhoto>()

  moved = Photo([shadow, light]).prepare<ProPhoto>()[1]
  expect moved.to<Oklch>().chroma.to_fixed(4) == "0.3848"
  expect moved.distance(light).to_fixed(4) == "0.0512" and moved.distance(light) < 2.0 * kept
}

// A colour near this hue, from muted to far outside. Most are very dark or very light.
fn any_colour_near(edit rng: random.Rng, target: Profile, near: F64) -> Oklch {
  gap = 10.0.pow(between(edit rng, -5.0, 0.0))
  lightness = [gap, 1.0 - gap, between(edit rng, 0.01, 0.99)][rng.below(3)]
  hue = near + [0.0, between(edit rng, -45.0, 45.0)][rng.below(2)]
  share = [1.0, between(edit rng, 0.4, 5.0), 10.0.pow(between(edit rng, 0.0, 6.0))][rng.below(3)]
  Oklch(lightness, share * most_chroma(target, lightness, hue), hue)
}

// Other gamuts may have a deep hole, beside which a colour can move further, as NOTES.md allows.
const displays = [Srgb.profile, DisplayP3.profile, AdobeRgb.profile, Rec2020.profile]

fn is_bent(colour: Oklch, answer: Oklch) -> Bool {
  answer.distance(Oklch { ..colour, chroma: answer.chroma }) > 1e-9
}

test "adding a pixel moves no colour further than twice the chroma that it comes out with" (
  seed: Int,
) {
  var rng = random.new(seed)
  target = any_target(edit rng)
  for _ in 0..10 {
    hue = between(edit rng, 0.0, 360.0)
    colours = List.filled_by(2 + rng.below(3), _ => any_colour_near(edit rng, target, hue))
    [alone, without, together] = [colours[..1], colours[1..], colours[..]].map(pixels => {
      Photo(pixels).prepare_profile(target).map(channels => in_oklch(target, channels))
    }) else panic("there are three")

    for i, before in without {
      (colour, after) = (colours[i + 1], together[i + 1])
      if displays.has(target) or not (is_bent(colour, before) or is_bent(colour, after)) {
        expect after.distance(before) <= 2.0 * alone[0].chroma
      }
    }
  }
}

// Oklab is so steep there that one level can be a move of 0.26.
test "a blue that a nearly white pixel moves past the limit changes by one level at most" {
  highlight = Photo([Oklch(0.997, 0.5, each(190.0, 200.0, 220.0))])
  limit = 2.0 * highlight.prepare<ProPhoto>()[0].to<Oklch>().chroma
  blues: List<[u8; 3]> = List.filled_by(256 * 16, n => [0, u8(n / 16), u8(17 * (n % 16))])
  photo = Photo.from_8_bit(ProPhoto.profile, blues)
  for i, colour in photo.prepare<ProPhoto>(highlight.measure(ProPhoto.profile)) {
    if colour.distance(Rgb<ProPhoto>.from_8_bit(blues[i])) <= limit { continue }
    for c, level in colour.to_8_bit() { expect (Int(level) - Int(blues[i][c])).abs() <= 1 }
  }
}
