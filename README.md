# colourspace
Colours typed by their space, so that gamma-encoded values can't be mistaken for linear light. It
converts among spaces, adapts between white points, samples gradients, brings colours into a gamut
without changing their hue, and prepares whole photos for a smaller gamut.

Add it with `stet add DIR local/colourspace`, where DIR is this folder. Then:

```stet
import local/colourspace { Colour, DisplayP3, Gradient, Oklab, Rgb, Srgb }

fn main() {
  // A wide-gamut red, for an ordinary display.
  red = Rgb<DisplayP3>(1, 0, 0)
  Console.print("{red.to<Rgb<Srgb>>().red.to_fixed(3)}")  // 1.093, since converting never clips
  Console.print(Srgb.to_hex(red.fit<Srgb>()))  // #ff3428

  // A perceptually even scale for a chart.
  ends = [Rgb<Srgb>.from_8_bit([8, 48, 107]), Rgb<Srgb>.from_8_bit([247, 251, 255])]
  for colour in Gradient.new(ends, Oklab.space).even_samples(5) {
    Console.print(Srgb.to_hex(colour.fit_smoothly<Srgb>()))  // from #08306b to #f7fbff
  }
}
```

Import `Colour` too, since it has the methods that all colours share. demo/main.stet is a longer
example.

## Colour types
| Kind | Types | Usual ranges |
|-|-|-|
| Encoded | `Rgb<S>` | 0 to 1 |
| Linear | `LinearRgb<S>`, `Xyz<W>` | White has a Y, and channels, of 1 |
| Perceptual | `Oklab`, `Lab<W>` | Lightness to 1 in Oklab, and to 100 in CIELAB |
| Cylindrical | `Oklch`, `Lch<W>`, `Hsl<S>`, `Hsv<S>` | Hue in degrees, and saturation from 0 to 1 |

S is `Srgb`, `DisplayP3`, `AdobeRgb`, `Rec2020`, `ProPhoto` or your own. W is `D65`, `D50` or your
own. There's no alpha.

| Call | What it does |
|-|-|
| `colour.to<T>()` | Converts, adapting by the Bradford method if the white points differ. It never clips. |
| `colour.is_inside<S>()` | Says whether S can show the colour, give or take 1e-12 of its largest linear channel. |
| `colour.fit<S>()` | Maps the colour into S's gamut, as an `Rgb<S>`. |
| `colour.fit_smoothly<S>()` | Brings a gradient's sample into S's gamut, with no edge between it and its neighbours. |
| `colour.distance(other)` | Measures their difference in Oklab. |
| `colour.adapted(from, to)` | Changes the white balance, as in `adapted(White.new(0.4476, 0.4074), D65.white)`. |
| `linear.plus(other)`, `linear.scaled(k)` | Adds and scales light. Only `LinearRgb` has these. |
| `Rgb<S>.from_8_bit(pixel)`, `rgb.to_8_bit()` | Reads and writes pixels, and there are `16_bit` forms too. Writing fails with `OutOfGamut` where it would have to clip. |
| `Srgb.from_hex(text)`, `Srgb.to_hex(rgb)` | The same for `#rrggbb`. It also reads `#rgb`. |

## Gamut mapping
`fit` leaves a colour that's inside as it is, and only trims one that's within `is_inside`'s
allowance. Any other keeps its lightness and hue, and gets the most chroma that fits. If it's as
light as white or as dark as black, it becomes that. Lightness and hue are Oklab's, or CIELAB's with
`fit<S>(:cielab(D50.white))`. NaN, infinity, and numbers so large that they overflow fail with
`NotFinite`.

Holding hue exactly has a price where a gamut is dented. In Oklab that's at sRGB's pure blue, where
a colour that's just outside can lose about 15% of its chroma, which may show as an edge in a smooth
wide-gamut blue. Even #0000ff, once it's rounded to 16-bit ProPhoto, maps back to #0031e5. CIELAB
has its dent at bright yellow instead, where Display P3's yellow loses 80% and becomes #fff9c6. So
for a picture, prepare the whole photo instead, and for a gradient, use `fit_smoothly`.

In bench/main.stet, mapping an 8-bit Display P3 pixel to sRGB took about 0.25 µs on one core if it
was inside, and 0.8 µs if it wasn't.

## Preparing a photo
Mapping a photo's pixels one at a time makes a strong colour flat, and can put an edge in a smooth
one. Preparing the photo eases its strongest colours inward, to make room for those outside.
Colours give way only near the hues that need the room, so a green leaf doesn't change a red coat.

```stet
import local/colourspace { DisplayP3, Photo, RgbSpace, Srgb }

fn main() {
  pixels: List<[u8; 3]> = [[255, 0, 0], [240, 30, 20], [0, 255, 0], [194, 150, 130]]

  // The two reds come out the same with the green as without it, and the skin is only converted.
  for colour in Photo.from_8_bit(DisplayP3.profile, pixels).prepare<Srgb>() {
    Console.print(Srgb.to_hex(colour))  // #ff3428, #fa2019, #00f74f, #ca947f
  }

  // For tiles, or a film's frames, measure them all first. Then the seams don't show.
  tiles = [pixels[..2], pixels[2..]].map(tile => Photo.from_8_bit(DisplayP3.profile, tile))
  whole = tiles[0].measure(Srgb.profile).combined(tiles[1].measure(Srgb.profile))
  for tile in tiles {
    Console.print("{tile.prepare_8_bit(Srgb.profile, whole)}")
  }
}
```

| Call | What it does |
|-|-|
| `Photo(colours)`, `Photo.from_space(space, coordinates)` | Copies colours of any one type, or of a space that's only known at run time. |
| `Photo.from_8_bit(profile, pixels)`, `from_16_bit` | Borrows pixels. A typed space's profile is `S.profile`. |
| `photo.prepare<S>()` | Gives an `Rgb<S>` for each pixel, in order. |
| `photo.prepare_profile(target)`, `prepare_8_bit`, `prepare_16_bit` | The same for a profile, as channels from 0 to 1 or rounded to levels. |
| `photo.measure(target)`, `measurement.combined(other)` | Measures how far pixels go outside, at each hue. Each `prepare` call takes a measurement as its last argument, in place of the photo's own. |
| `measurement.reach` | The most chroma that any of its pixels loses when prepared alone, to within 1e-9. It's above 0 whenever one is outside. Pixels as light as white or as dark as black don't count. |

Lightness, chroma, hue and distance here are Oklab's.

- The answer is always inside the target, and preparing it again, as a new photo, changes nothing.
- A photo that's wholly inside is only converted, and one that's barely outside barely changes.
- A pixel makes no difference to a colour whose hue is 45° or more from its own, the short way
  round. So a colour that's inside is only converted, unless a pixel that's outside is nearer than
  that. The same goes for the pixels behind a measurement that you pass in.
- Greys are only converted. So are muted colours, which have at most half the chroma that the target
  can show at their lightness and hue.
- A colour as light as white or as dark as black becomes that, and makes no other give way.
- Adding a pixel moves no other colour further than twice the chroma that the pixel comes out with
  when it's prepared alone. So noise in the shadows, or a highlight, barely changes the rest. The
  exception is a colour that bends in a deep hole of the gamut. Among the built-in targets, that's
  only so of a few imaginary blues in ProPhoto.
- A colour with over four times the chroma that the target can show at its lightness and hue may
  lose detail. So may one that bends in such a hole, in a gamut of your own.
- Tiles with their combined measurement come out exactly as the whole photo would. A colour that's
  further out than those measured at its hue lands inside with no edge, but may lose detail.
- NaN, infinity and overflow fail with `PixelNotFinite`, which has the first such pixel's position.
  A measurement for another target fails with `DifferentTargets`.

From Display P3 or Adobe RGB to sRGB, more chroma comes out as more at the same lightness and hue,
up to that limit, and no colour gains chroma. slow/survey.stet found that for Rec. 2020 and ProPhoto
too, and that no muted pixel moved. These are its worst figures over every 8-bit pixel going to
sRGB, before rounding. The first of each pair is for a photo of them all. The second is the worst
for the same pixels given an empty photo's measurement, or one of twelve that change sharply with
hue.

| From | Lightness moves | Hue bends, where chroma above 0.02 is left | Pixels one level apart get further apart by |
|-|-|-|-|
| Promised for the next two | 0.005 | 4° | 0.02 |
| Display P3 | 0.0022, 0.0031 | 1.2°, 1.7° | 0.011, 0.015 |
| Adobe RGB | 0.0021, 0.0031 | 1.1°, 1.7° | 0.010, 0.014 |
| Rec. 2020 | 0.0017, 0.0031 | 1.0°, 1.7° | 0.026, 0.045 |
| ProPhoto | 0.0020, 0.0031 | 1.1°, 1.7° | 0.033, 0.054 |

The figures for hue and lightness are promised for sRGB alone. Going to Rec. 2020, ProPhoto's 8-bit
pixels move by up to 0.038 in lightness, and bend by up to 21° in hue, as (23, 33, 121) does.

In sRGB, lightness and hue only move near blue, apart from what becomes white or black. A target of
your own with imaginary primaries can hold an imaginary colour that's as dark as black or as light
as white, as ACES2065-1 holds its blue. That colour is only converted, while its neighbour just
outside becomes black or white, so there can be an edge between the two. No built-in target has one.

In bench/photo.stet, 12 million 8-bit Display P3 pixels took about 11 seconds on one core if they
were mostly muted, and 26 if they were random colours. That includes measuring them.

## Gradients
A gradient takes and gives colours of one type, and mixes them in the space that you choose.

| Call | What it does |
|-|-|
| `Gradient.new(colours, Oklch.space)` | Spreads the colours from position 0 to 1. `hue:` is `:shorter` unless you say `:longer`, `:increasing` or `:decreasing`. |
| `Gradient.with_stops(stops, Oklab.space)` | Takes each `Stop { position, colour }` in your own units, such as degrees Celsius. |
| `at(position)` | Gives one colour. Beyond an end, it's that end's. |
| `samples(count)` | Gives colours at evenly spaced positions. |
| `even_samples(count)` | Gives colours at even steps of `distance` along the path. |

In a space with a hue, a colour whose Oklab chroma is at most 0.0002 of its lightness is mixed as
the grey of that lightness, so a published white adds no tint. In Oklch and LCh, a negative chroma
is mixed as the positive one at the opposite hue. The stops themselves come back exactly.

For 256 samples between two sRGB colours, the steps of `even_samples` are equal to within 1%, except
that one is shorter where it cuts a corner of the path. An end that's mixed as a grey can also be
more than a step from that grey, in a gradient that's under 0.05 long.

A path may leave the gamut between two colours that are inside, so call `fit_smoothly<S>()` on each
sample before you show it. `fit` could put an edge in the scale, as it does from blue to white.

- Every colour lands inside. A sample that's already inside is only converted.
- The others give up chroma, so they're no longer quite evenly spaced, and they may bend as a
  photo's pixels do. In sRGB that's at most 0.005 in lightness and 4° in hue, apart from what
  becomes white or black.
- Between two sRGB colours through Oklab, bringing 256 even samples into sRGB lengthens no step by
  more than 0.01. A search found the same between the colours of Display P3, Adobe RGB and
  Rec. 2020, each in its own gamut. From ProPhoto's imaginary blues, a scale in ProPhoto has no
  break, but can be so steep that a step gets longer by about 0.4.

## Your own spaces
```stet
import local/colourspace {
  Colour, D65, Primaries, Profile, Rgb, RgbSpace, Space, Srgb, Transfer, White, Xyz,
}

data Cinema {}

Cinema is RgbSpace {
  profile = Profile.new(
    Primaries(red: (0.68, 0.32), green: (0.265, 0.69), blue: (0.15, 0.06)),
    White.new(0.314, 0.351),
    Transfer.new(gamma: 2.6),
  )
}

fn main() {
  Console.print(Srgb.to_hex(Rgb<Cinema>(0.2, 0.6, 0.9).fit<Srgb>()))

  // A profile that's only known at run time, as from an image file, needs no type.
  from_file = Profile.new(Srgb.profile.primaries, D65.white, Transfer.new(1.8))
  colour = Xyz<D65>.from_space(Space.rgb(from_file), [0.2, 0.6, 0.9])
  Console.print(Srgb.to_hex(colour.fit<Srgb>()))
}
```

`to_space`, `fit_profile` and `fit_profile_smoothly` go the other way. A curve with a straight toe
is written as `Transfer.new(2.4, offset: 0.055, threshold: 0.04045)`, where the threshold is an
encoded value, and the toe's slope follows from those. Curves such as PQ and HLG don't have this
form. A white point is declared as `Lamp is Illuminant { white = White.new(x, y) }`. A definition
that makes no usable space stops the build, or fails if it's made at run time.

## Tolerances
| There and back through any type | Comes back within |
|-|-|
| Any colour whose X, Y and Z are from -10 to 10, where white's Y is 1 | 1e-9 in X, Y and Z |
| A built-in `Rgb` whose channels are from 0 to 1 | 1e-9 in each channel, or 1e-6 for `AdobeRgb`, whose curve has no toe |
| The Oklch hue of a real colour, with lightness from 0.1 to 1 and chroma of at least 0.0001 | 1e-6 degrees |

- A grey has no meaningful hue, so converting it from another type gives it a hue of 0.
- Outside the gamut, saturation may be negative, and it's huge near an HSL lightness of 0 or 1, or
  an HSV value of 0. Such a colour comes back, but `fit` it before you mix in HSL or HSV.
- `fit` holds hue to 1e-6 degrees, and lightness to 1e-6. Next to white, where the chroma that's
  left is under 0.0001 of the lightness, rounding turns the hue by more, in proportion.
- A few imaginary colours, which leave one of Oklab's three cones with no light, keep their Oklab
  coordinates only to 1e-4. The figures for hue and lightness don't cover those.

## What's proved
The proofs about mapping, scales, photos and stops take a conversion's answer as given. That it's
the right answer is only tested, and so is that a hue comes out from 0 to 360.

The rules for `fit_profile`, mapping twice, scales, photos and a gradient's ends are proved for any
colour type and profile, including yours. The others for `fit`, `is_inside`, stops and 8-bit pixels
are proved for some sRGB and Display P3 types, though every type runs the same code.

- **Mapping,** by `fit` or `fit_profile`:
  - Every channel of the answer is from 0 to 1. A colour that converts to such channels gets exactly
    those, and calling `fit` on its own answer changes nothing.
  - `is_inside` allows for just the 1e-12 that's stated above. A colour that needs that allowance
    only has its stray channels set to 0 or 1.
  - Any other colour becomes white if its lightness is white's or more, and black if it's 0 or less.
    Mapping it fails exactly when it isn't finite in the perceptual space.
- **Scales,** by `fit_smoothly` or `fit_profile_smoothly`: every channel of the answer is from 0 to
  1, and a sample that's inside is only converted. `fit_profile_smoothly` fails exactly when
  `fit_profile` does. That a scale has no edge is only tested.
- **Photos,** by `prepare_profile`. The first rule is proved for `prepare` too. Otherwise, that the
  other `prepare` calls agree with it is only tested.
  - There's an answer for each pixel, and its channels are from 0 to 1, whatever the measurement.
    Preparing those answers again, with no measurement passed in, changes nothing. Passing the old
    one again can dull them further.
  - A pixel that's inside stays the same colour in each of these cases:
    - The measurement's `reach` is 0, as it is when all the measured pixels are inside.
    - Every measured pixel that's outside is 45° or more from it in hue.
    - It would still be inside with twice its chroma.
  - Adding or removing pixels changes nothing for a colour that's 45° or more from each of them in
    hue. Nor does combining their measurement with the one that you pass in.
  - A measurement, alone or combined, records at each pixel's hue at least the room that the pixel
    asks for. Finding that amount, and easing colours to make room for it, are only tested. So
    detail, smoothness, hue and lightness aren't proved.
  - A photo's `reach` is above 0 if a pixel is outside, between black and white, and not a grey.
    It's never less than the chroma that such a pixel loses when it's prepared alone. That it's no
    more than the greatest loss is only tested.
  - A pixel that's outside, and as light as white or as dark as black, becomes that, and adds
    nothing to the measurement.
  - With one measurement, equal pixels get equal answers in any position or tile. Two tiles'
    measurements combine, either way round, to that of the two together.
  - Preparing fails exactly when the measurement is another target's, or `fit` would fail on a
    pixel. The position in the failure is the first such pixel's.
- **Gradients:** `at`, `samples` and `even_samples` give exactly the end colours at the ends.
  `with_stops` accepts exactly those lists that have two stops or more, in order over a finite
  length above zero, whose colours are finite in the mixing space. `Gradient.new` puts its colours
  at evenly spaced positions.
- **Light:** `plus` and `scaled` add and multiply each channel, and never clip it.
- **Pixels:** `to_8_bit` and `to_16_bit` accept all channels from 0 to 1, round to the nearest
  level, and refuse any channel that's outside by more than about half a level. Every pixel that's
  read is inside, and is written back the same. The lowest and highest levels are exactly 0 and 1.
- The package doesn't panic, unless memory runs out.

## What's only tested
| What | How |
|-|-|
| Each type means its own space, and neither converting nor `adapted` clips | Against published values, and against a plain model of the standards in tests/model.tests, with colours far outside every gamut |
| The tolerances, and that white and grey stay so | In the built-in spaces, and in random profiles, some at the limits of what's accepted |
| The search in `fit` keeps hue, lightness and the most chroma | Against a plain scan of chromas. The proof that its answer is inside rests on a final limit to 0 to 1, so only this shows that the limit trims no more than rounding errors |
| A photo's detail, lightness, hue and smoothness, that a colour gives way no more than the pixels near it need, that every muted colour is left alone, and that barely outside barely changes | On generated photos, some in random profiles, and on every 8-bit pixel by slow/survey.stet, which is run by hand. As with `fit`, the proof that a photo is inside rests on a final limit to 0 to 1, so only these show how little that changes |
| How far an added pixel moves the others, and the exact `reach` | On generated photos, some in random profiles |
| A scale's steps, and how far its samples bend | On generated scales, some in random profiles, and on those that a search found to be worst |
| Reading and rounding a photo's levels | Against the calls for one pixel |
| The colours between a gradient's ends | Against a plain model, for every hue path and kind of space. `even_samples` is tested by measuring its steps, and samples on hard edges in random units |
| Which whites, primaries and curves are accepted, and what counts as a grey or as equal hues | From just inside and just outside each limit |
| Hex, `distance`, and that `Gradient.new` and `even_samples` accept what they should | By examples and generated inputs |
| Mixing up two colour types, or an invalid definition, stops the build | The compiler enforces it, and test/misuse.sh checks that it does |

A definition that's made at run time is checked then, by `White.new`, `Transfer.new` and
`Profile.new`. To check everything, run `stet prove --thorough` and `stet test --thorough
--scripts`.
