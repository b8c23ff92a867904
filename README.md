# colourspace
This package is for programs that work with colour, such as a charting tool or a photo pipeline. It
converts colours among spaces and white points, makes gradients, and brings colours into a *gamut*,
which is the range that a display can show. Each kind of colour has its own type, so a gamma-encoded
value can't be mistaken for linear light.

To use it, run `stet add DIR local/colourspace` in your project, where DIR is this folder. Each
example below is a whole program, and is followed by what it prints. demo/main.stet is one more.

## Which call to use
Converting a colour never clips it, so the result may be outside the gamut. There are three ways to
bring it inside, and each suits one job.

| For | Use | Why |
|-|-|-|
| One colour | `colour.fit<Srgb>()` | It keeps the colour's hue and lightness, and as much chroma as will fit. |
| A chart's scale | `sample.fit_smoothly<Srgb>()` on each sample | It bends hue a little, so that there's no edge between neighbouring samples. |
| A photo | `photo.prepare<Srgb>()` | It keeps the picture smooth too, and eases strong colours inward so that they keep their detail. |

*Chroma* is how far a colour is from grey. Unless this page says otherwise, lightness, chroma, hue
and distance are those of Oklab, a space in which equal distances look about equally different.

**An imaginary colour can come out unlike its name.** Some spaces have coordinates that no real
light matches. ProPhoto's blue, (0, 0, 1), is one of them. Oklab gives it a lightness of 0.217 and a
hue of 197.6°, so all three calls turn it into the dark teal #001f20 in sRGB.

## Converting and fitting one colour
```stet
import local/colourspace { Colour, DisplayP3, Rgb, Srgb }

fn main() {
  // This red is beyond what an ordinary display can show.
  red = Rgb<DisplayP3>(1, 0, 0)
  Console.print("Inside sRGB: {red.is_inside<Srgb>()}")
  Console.print("Converted, its red channel is {red.to<Rgb<Srgb>>().red.to_fixed(3)}")
  Console.print("Fitted, it's {Srgb.to_hex(red.fit<Srgb>())}")
}
```
```text
Inside sRGB: false
Converted, its red channel is 1.093
Fitted, it's #ff3428
```

Import `Colour` along with the types that you use, since it has the methods that they all share.

| Kind | Types | Usual ranges |
|-|-|-|
| Encoded | `Rgb<S>` | Each channel is from 0 to 1. |
| Linear | `LinearRgb<S>`, `Xyz<W>` | White has a Y, and channels, of 1. |
| Perceptual | `Oklab`, `Lab<W>` | Lightness runs to 1 in Oklab, and to 100 in CIELAB. |
| Cylindrical | `Oklch`, `Lch<W>`, `Hsl<S>`, `Hsv<S>` | Hue is in degrees, and saturation is from 0 to 1. |

S is an RGB space: `Srgb`, `DisplayP3`, `AdobeRgb`, `Rec2020`, `ProPhoto` or your own. W is a white
point: `D65`, `D50` or your own. No type has an alpha channel.

| Call | What it does |
|-|-|
| `colour.to<T>()` | It converts to the type T, and adapts by the Bradford method if the white points differ. |
| `colour.is_inside<S>()` | It says whether S can show the colour. |
| `colour.fit<S>()` | It maps the colour into S's gamut, and gives an `Rgb<S>`. |
| `colour.distance(other)` | It measures how different two colours look. Black to white is 1. |
| `colour.adapted(from, to)` | It changes the white balance, as in `adapted(White.new(0.4476, 0.4074), D65.white)`. |
| `linear.plus(other)`, `linear.scaled(k)` | They add and scale light. Only `LinearRgb` has them. |
| `Rgb<S>.from_8_bit(pixel)`, `rgb.to_8_bit()` | They read and write a pixel, and have `16_bit` forms too. Writing fails with `OutOfGamut` where it would have to clip. |
| `Srgb.from_hex(text)`, `Srgb.to_hex(rgb)` | They do the same for `#rrggbb`, and `from_hex` also reads `#rgb`. |

`fit` leaves a colour that's inside as it is. Any other keeps its lightness and hue, and gets the
most chroma that fits. If it's as light as white or as dark as black, it becomes that. To hold
CIELAB's lightness and hue and not Oklab's, write `fit<S>(:cielab(D50.white))`. NaN, infinity, and
numbers so large that they overflow make it fail with `NotFinite`.

## Making a chart's scale
```stet
import local/colourspace { Colour, Gradient, Oklab, Rgb, Srgb }

fn main() {
  (blue, white) = (Rgb<Srgb>(0, 0, 1), Rgb<Srgb>(1, 1, 1))
  samples = Gradient.new([blue, white], Oklab.space).even_samples(9)
  scale = samples.map(sample => Srgb.to_hex(sample.fit_smoothly<Srgb>()))
  Console.print(scale.join(" "))
}
```
```text
#0000ff #0f4cff #346fff #578bff #79a4ff #9abbff #bcd2ff #dde9ff #ffffff
```

A gradient takes and gives colours of one type, and mixes them in the space that you choose. It
begins and ends on exactly the colours that you gave it.

| Call | What it does |
|-|-|
| `Gradient.new(colours, Oklch.space)` | It spreads the colours from position 0 to 1. Hue goes the `:shorter` way round, unless you pass `hue:` as `:longer`, `:increasing` or `:decreasing`. |
| `Gradient.with_stops(stops, Oklab.space)` | It takes a `Stop { position, colour }` for each colour, in order, and in your own units, such as degrees Celsius. |
| `gradient.at(position)` | It gives one colour. Beyond an end, that's the end's colour. |
| `gradient.samples(count)` | It gives colours at evenly spaced positions. |
| `gradient.even_samples(count)` | It gives colours at even steps of `distance` along the path. |

The path between two colours may leave the gamut even though both are inside, so call
`fit_smoothly<S>()` on each sample before you show it. Every sample then lands inside, and one that
was inside already is only converted. `fit` could put an edge in the scale, as it does from blue to
white.

## Preparing a photo
Fitting a photo's pixels one at a time makes a strong colour flat, and can put an edge in a smooth
one. Preparing the photo eases its strongest colours inward, to make room for those that are
outside. Colours give way only near the hues that need the room, so a green leaf doesn't change a
red coat.

```stet
import local/colourspace { DisplayP3, Photo, RgbSpace, Srgb }

fn main() {
  // Two reds, a green and a skin tone. The reds stay apart, and the skin is only converted.
  pixels: List<[u8; 3]> = [[255, 0, 0], [240, 30, 20], [0, 255, 0], [194, 150, 130]]
  prepared = Photo.from_8_bit(DisplayP3.profile, pixels).prepare<Srgb>()
  Console.print(prepared.map(colour => Srgb.to_hex(colour)).join(" "))

  // For tiles, or a film's frames, measure them all first. Then the seams don't show.
  tiles = [pixels[..2], pixels[2..]].map(tile => Photo.from_8_bit(DisplayP3.profile, tile))
  whole = tiles[0].measure(Srgb.profile).combined(tiles[1].measure(Srgb.profile))
  for tile in tiles {
    Console.print("{tile.prepare_8_bit(Srgb.profile, whole)}")
  }
}
```
```text
#ff3428 #fa2019 #00f74f #ca947f
[[255, 52, 40], [250, 32, 25]]
[[0, 247, 79], [202, 148, 127]]
```

A *profile* is an RGB space as a value, and a typed space's profile is `S.profile`.

| Call | What it does |
|-|-|
| `Photo(colours)`, `Photo.from_space(space, coordinates)` | They copy colours of any one type, or of a space that's only known at run time. |
| `Photo.from_8_bit(profile, pixels)`, `from_16_bit` | They borrow the pixels. |
| `photo.prepare<S>()` | It gives an `Rgb<S>` for each pixel, in order. |
| `photo.prepare_profile(target)`, `prepare_8_bit`, `prepare_16_bit` | They do the same for a profile, and give channels from 0 to 1 or rounded to levels. |
| `photo.measure(target)`, `measurement.combined(other)` | They measure how far pixels go outside, at each hue. Each `prepare` call can take a measurement as its last argument, in place of the photo's own. |
| `measurement.reach` | It's the most chroma that any of the pixels loses when prepared alone. |

- The answer is always inside the target, and preparing it again, as a new photo, changes nothing.
- A photo that's wholly inside is only converted, and one that's barely outside barely changes.
- Greys are only converted. So are *muted* colours, which have at most half the chroma that the
  target can show at their lightness and hue.
- A colour that's as light as white or as dark as black becomes that, and makes no other give way.
- Tiles with their combined measurement come out exactly as the whole photo would.
- NaN, infinity and overflow fail with `PixelNotFinite`, which has the first such pixel's position.
  A measurement that was made for another target fails with `DifferentTargets`.

## Defining your own space
An RGB space is defined by its primaries, its white point and its transfer curve.

```stet
import local/colourspace {
  Colour, D65, Illuminant, Primaries, Profile, Rgb, RgbSpace, Space, Srgb, Transfer, White, Xyz,
}

data Cinema {}

Cinema is RgbSpace {
  profile = Profile.new(
    Primaries(red: (0.68, 0.32), green: (0.265, 0.69), blue: (0.15, 0.06)),
    White.new(0.314, 0.351),
    Transfer.new(gamma: 2.6),
  )
}

fn main() {
  Console.print(Srgb.to_hex(Rgb<Cinema>(0.2, 0.6, 0.9).fit<Srgb>()))

  // A profile that's only known at run time, as from an image file, needs no type.
  from_file = Profile.new(Srgb.profile.primaries, D65.white, Transfer.new(1.8))
  colour = Xyz<D65>.from_space(Space.rgb(from_file), [0.2, 0.6, 0.9])
  Console.print(Srgb.to_hex(colour.fit<Srgb>()))
}
```
```text
#008fde
#42a9eb
```

To go from a typed colour to such a profile, use `to_space`, `fit_profile` or
`fit_profile_smoothly`. A white point of your own is declared as
`Lamp is Illuminant { white = White.new(x, y) }`.

A curve with a straight toe is written as `Transfer.new(2.4, offset: 0.055, threshold: 0.04045)`,
where the threshold is an encoded value, and the toe's slope follows from those. Curves such as PQ
and HLG don't have this form.

A definition that makes no usable space stops the build. If it's made at run time, then `White.new`,
`Transfer.new` or `Profile.new` fails. NOTES.md has their limits, and the package's other fine
points.

## Limits and figures
### Converting
| There and back through any type | Comes back within |
|-|-|
| Any colour whose X, Y and Z are from -10 to 10, where white's Y is 1 | 1e-9 in X, Y and Z |
| A built-in `Rgb` whose channels are from 0 to 1 | 1e-9 in each channel, or 1e-6 for `AdobeRgb`, whose curve has no toe |
| The Oklch hue of a real colour, with lightness from 0.1 to 1 and chroma of at least 0.0001 | 1e-6 degrees |

- A grey has no meaningful hue, so converting it from another type gives it a hue of 0.
- Outside the gamut, saturation may be negative, and it's huge near an HSL lightness of 0 or 1, or
  an HSV value of 0. Such a colour comes back, but `fit` it before you mix in HSL or HSV.
- A few imaginary colours, which leave one of Oklab's three cones with no light, keep their Oklab
  coordinates only to 1e-4. The figures for hue and lightness don't cover those.

### Fitting one colour
- `is_inside` allows a colour to be outside by 1e-12 of its largest linear channel. `fit` only trims
  such a colour, by setting each stray channel to 0 or 1.
- `fit` holds hue to 1e-6 degrees, and lightness to 1e-6. Next to white, where the chroma that's
  left is under 0.0001 of the lightness, rounding turns the hue by more, in proportion.
- Holding hue exactly has a price where a gamut is dented. In Oklab, sRGB is dented at pure blue. A
  colour that's just outside can lose about 15% of its chroma there, which may show as an edge in a
  smooth wide-gamut blue. Even #0000ff, once it's rounded to 16-bit ProPhoto, maps back to #0031e5.
- In CIELAB the dent is at bright yellow, where Display P3's yellow loses 80% of its chroma and
  becomes #fff9c6.

### Gradients and scales
- In a space with a hue, a colour whose Oklab chroma is at most 0.0002 of its lightness is mixed as
  the grey of that lightness, so a published white adds no tint. The exception is an exact white or
  black that's given in the HSL or HSV that it's mixed in, which keeps its saturation.
- In Oklch and LCh, a negative chroma is mixed as the positive one at the opposite hue. A negative
  saturation in HSL or HSV is mixed as it's given. The stops themselves always come back exactly.
- For 256 samples between two sRGB colours, the steps of `even_samples` are equal to within 1%,
  except that one is shorter where it cuts a corner of the path. An end that's mixed as a grey can
  also be more than a step from that grey, in a gradient that's under 0.05 long.
- Samples that are outside give up chroma in `fit_smoothly`, so they're no longer quite evenly
  spaced. They may also bend as a photo's pixels do. In sRGB that's at most 0.005 in lightness and
  4° in hue, apart from what becomes white or black.
- Between two sRGB colours through Oklab, bringing 256 even samples into sRGB lengthens no step by
  more than 0.01. A search found the same between the colours of Display P3, Adobe RGB and
  Rec. 2020, each in its own gamut. From ProPhoto's imaginary blues, a scale in ProPhoto has no
  break, but can be so steep that a step gets longer by about 0.4.

### Photos
- A pixel makes no difference to a colour whose hue is 45° or more from its own, the short way
  round. So a colour that's inside is only converted, unless a pixel that's outside is nearer than
  that. The same goes for the pixels behind a measurement that you pass in.
- Adding a pixel moves no other colour further than twice the chroma that the pixel comes out with
  when it's prepared alone. So noise in the shadows, or a highlight, barely changes the rest.
- The exception is a colour that bends beside a deep *hole*, which is where the colours of one
  lightness and hue leave the gamut and come back in as their chroma grows. Smoothness and detail
  come first there, so it may move further. Among the built-in targets, that's only so of a few
  imaginary blues in ProPhoto. For example, Oklch (0.997, 0.5, 190) comes out with a chroma of
  0.0066, yet turns (0, 102, 255) into (0, 102, 254), which Oklab calls a move of 0.26.
- A colour may lose detail if it has over four times the chroma that the target can show at its
  lightness and hue. So may one that bends in a deep hole, in a gamut of your own.
- If you pass in a measurement, a colour that's further out than those measured at its hue lands
  inside with no edge, but may lose detail.
- `reach` is right to within 1e-9, and is above 0 whenever a pixel is outside. Pixels that are as
  light as white or as dark as black don't count toward it.
- In sRGB, lightness and hue only move near blue, apart from what becomes white or black.
- A target of your own with imaginary primaries can hold an imaginary colour that's as dark as black
  or as light as white, as ACES2065-1 holds its blue. That colour is only converted, while its
  neighbour just outside becomes black or white, so there can be an edge between the two, in a photo
  or a scale. No built-in target has such a colour.

From Display P3 or Adobe RGB to sRGB, no colour gains chroma. At one lightness and hue, more chroma
comes out as more, up to that limit of four times. slow/survey.stet found the same from Rec. 2020
and ProPhoto, and that no muted pixel moved.

The table has the survey's worst figures over every 8-bit pixel going to sRGB, before rounding. The
first of each pair is for a photo of all those pixels. The second is the worst when they're given an
empty photo's measurement, or one of twelve that change sharply with hue.

| From | Lightness moves | Hue bends, where chroma above 0.02 is left | Pixels one level apart get further apart by |
|-|-|-|-|
| Promised for Display P3 and Adobe RGB | 0.005 | 4° | 0.02 |
| Display P3 | 0.0022, 0.0031 | 1.2°, 1.7° | 0.011, 0.015 |
| Adobe RGB | 0.0021, 0.0031 | 1.1°, 1.7° | 0.010, 0.014 |
| Rec. 2020 | 0.0017, 0.0031 | 1.0°, 1.7° | 0.026, 0.045 |
| ProPhoto | 0.0020, 0.0031 | 1.1°, 1.7° | 0.033, 0.054 |

The figures for hue and lightness are promised only when the target is sRGB. Going to Rec. 2020,
ProPhoto's 8-bit pixels move by up to 0.038 in lightness, and bend by up to 21° in hue, as
(23, 33, 121) does.

### Speed
These times are for 8-bit Display P3 pixels going to sRGB, on one core.

- In bench/main.stet, `fit` took about 0.25 µs for a pixel that was inside, and 0.8 µs for one that
  wasn't.
- In bench/photo.stet, measuring and preparing 12 million pixels took about 11 seconds if they were
  mostly muted, and 26 if they were random colours.

## What's proved
A rule that's proved holds for every input, and not just for those that a test tried. The proofs
about mapping, scales, photos and stops take a conversion's answer as given. That it's the right
answer is only tested, and so is that a hue comes out from 0 to 360.

The rules for `fit_profile`, scales, photos and a gradient's ends are proved for any colour type and
profile, including yours. So is that `fit` lands inside, and that fitting twice equals fitting once.
The other rules for `fit`, `is_inside`, stops and 8-bit pixels are proved for some sRGB and
Display P3 types, though every type runs the same code.

- **Mapping,** by `fit` or `fit_profile`:
  - Every channel of the answer is from 0 to 1. A colour that converts to such channels gets exactly
    those, and calling `fit` on its own answer changes nothing.
  - `is_inside` allows for just the 1e-12 that's stated above. A colour that needs that allowance
    only has its stray channels set to 0 or 1.
  - Any other colour becomes white if its lightness is white's or more, and black if it's 0 or less.
    Mapping it fails exactly when it isn't finite in the perceptual space.
- **Scales,** by `fit_smoothly` or `fit_profile_smoothly`: every channel of the answer is from 0 to
  1, and a sample that's inside is only converted. `fit_profile_smoothly` fails exactly when
  `fit_profile` does. That a scale has no edge is only tested.
- **Photos,** by `prepare_profile`. The first rule is proved for `prepare` too. Otherwise, that the
  other `prepare` calls agree with it is only tested.
  - There's an answer for each pixel, and its channels are from 0 to 1, whatever the measurement.
    Preparing those answers again, with no measurement passed in, changes nothing. Passing the old
    one again can dull them further.
  - A pixel that's inside stays the same colour in each of these cases:
    - The measurement's `reach` is 0, as it is when all the measured pixels are inside.
    - Every measured pixel that's outside is 45° or more from it in hue.
    - It would still be inside with twice its chroma.
  - Adding or removing pixels changes nothing for a colour that's 45° or more from each of them in
    hue. Nor does combining their measurement with the one that you pass in.
  - A measurement, alone or combined, records at each pixel's hue at least the room that the pixel
    asks for, which is the chroma that it needs to have squeezed inside. Finding that amount, and
    easing colours to make that room, are only tested. So detail, smoothness, hue and lightness
    aren't proved.
  - A photo's `reach` is above 0 if a pixel is outside, between black and white, and not a grey.
    It's never less than the chroma that such a pixel loses when it's prepared alone. That it's no
    more than the greatest loss is only tested.
  - A pixel that's outside, and as light as white or as dark as black, becomes that, and adds
    nothing to the measurement.
  - With one measurement, equal pixels get equal answers in any position or tile. Two tiles'
    measurements combine, either way round, to that of the two together.
  - Preparing fails exactly when the measurement is another target's, or `fit` would fail on a
    pixel. The position in the failure is the first such pixel's.
- **Gradients:** `at`, `samples` and `even_samples` give exactly the end colours at the ends.
  `with_stops` accepts exactly those lists that have two stops or more, in order over a finite
  length above zero, whose colours are finite in the mixing space. `Gradient.new` puts its colours
  at evenly spaced positions.
- **Light:** `plus` and `scaled` add and multiply each channel, and never clip it.
- **Pixels:** `to_8_bit` and `to_16_bit` accept all channels from 0 to 1, round to the nearest
  level, and refuse any channel that's outside by more than about half a level. Every pixel that's
  read is inside, and is written back the same. The lowest and highest levels are exactly 0 and 1.
- The package doesn't panic, unless memory runs out.

## What's only tested
- Each type means its own space, and neither converting nor `adapted` clips. That's tested against
  published values, and against a plain model of the standards in tests/model.tests, with colours
  far outside every gamut.
- The tolerances, and that white and grey stay so, are tested in the built-in spaces and in random
  profiles, some of which are at the limits of what's accepted.
- The search in `fit` keeps hue, lightness and the most chroma. That's tested against a plain scan
  of chromas. The proof that its answer is inside rests on a final trim to 0 to 1, so only the tests
  show that the trim removes no more than rounding errors.
- A photo's detail, lightness, hue and smoothness are tested on generated photos, some in random
  profiles, and on every 8-bit pixel by slow/survey.stet, which is run by hand. Tests also show that
  a colour gives way no more than the pixels near it need, that every muted colour is left alone,
  and that a photo that's barely outside barely changes. As with `fit`, the proof that a photo is
  inside rests on a final trim, so only these show how little that changes.
- How far an added pixel moves the others, and the exact `reach`, are tested on generated photos,
  some in random profiles.
- Reading and rounding a photo's levels are tested against the calls for one pixel.
- A scale's steps, and how far its samples bend, are tested on generated scales, some in random
  profiles, and on those that a search found to be worst.
- The colours between a gradient's ends are tested against a plain model, for every hue path and
  kind of space. `even_samples` is tested by measuring its steps, and samples on hard edges are
  tested in random units.
- Which whites, primaries and curves are accepted, and what counts as a grey or as equal hues, are
  tested from just inside and just outside each limit.
- Hex, `distance`, and that `Gradient.new` and `even_samples` accept what they should, are tested by
  examples and generated inputs.
- The compiler refuses a program that mixes up two colour types or has an invalid definition, and
  test/misuse.sh checks that it does.
- test/readme.sh runs this page's examples, and compares what they print with what's shown.

To check everything, run `stet prove --thorough` and then `stet test --thorough --scripts`.
