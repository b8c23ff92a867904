# colourspace
Colours typed by their space, so that gamma-encoded values can't be mistaken for linear light. It
converts among spaces, adapts between white points, samples gradients, and brings colours into a
gamut without changing their hue.

Add it with `stet add DIR local/colourspace`, where DIR is this folder. Then:

```stet
import local/colourspace { Colour, DisplayP3, Gradient, Oklab, Rgb, Srgb }

fn main() {
  // A wide-gamut red, for an ordinary display.
  red = Rgb<DisplayP3>(1, 0, 0)
  Console.print("{red.to<Rgb<Srgb>>().red.to_fixed(3)}")  // 1.093, since converting never clips
  Console.print(Srgb.to_hex(red.fit<Srgb>()))  // #ff3428

  // A perceptually even scale for a chart.
  ends = [Rgb<Srgb>.from_8_bit([8, 48, 107]), Rgb<Srgb>.from_8_bit([247, 251, 255])]
  for colour in Gradient.new(ends, Oklab.space).even_samples(5) {
    Console.print(Srgb.to_hex(colour.fit<Srgb>()))  // from #08306b to #f7fbff
  }
}
```

Import `Colour` too, since it has the methods that all colours share. demo/main.stet is a longer
example.

## Colour types
| Kind | Types | Usual ranges |
|-|-|-|
| Encoded | `Rgb<S>` | 0 to 1 |
| Linear | `LinearRgb<S>`, `Xyz<W>` | White has a Y, and channels, of 1 |
| Perceptual | `Oklab`, `Lab<W>` | Lightness to 1 in Oklab, and to 100 in CIELAB |
| Cylindrical | `Oklch`, `Lch<W>`, `Hsl<S>`, `Hsv<S>` | Hue in degrees, and saturation from 0 to 1 |

S is `Srgb`, `DisplayP3`, `AdobeRgb`, `Rec2020`, `ProPhoto` or your own. W is `D65`, `D50` or your
own. There's no alpha.

| Call | What it does |
|-|-|
| `colour.to<T>()` | Converts, adapting by the Bradford method if the white points differ. It never clips. |
| `colour.is_inside<S>()` | Says whether S can show the colour, give or take 1e-12 of rounding. |
| `colour.fit<S>()` | Maps the colour into S's gamut, as an `Rgb<S>`. |
| `colour.distance(other)` | Measures their difference in Oklab. |
| `colour.adapted(from, to)` | Changes the white balance, as in `adapted(White.new(0.4476, 0.4074), D65.white)`. |
| `linear.plus(other)`, `linear.scaled(k)` | Adds and scales light. Only `LinearRgb` has these. |
| `Rgb<S>.from_8_bit(pixel)`, `rgb.to_8_bit()` | Reads and writes pixels, and there are `16_bit` forms too. Writing fails with `OutOfGamut` where it would have to clip. |
| `Srgb.from_hex(text)`, `Srgb.to_hex(rgb)` | The same for `#rrggbb`. It also reads `#rgb`. |

## Gamut mapping
`fit` leaves a colour that's inside as it is. Any other keeps its lightness and hue, and gets the
most chroma that fits. If it's as light as white or as dark as black, it becomes that. Lightness and
hue are Oklab's, or CIELAB's with `fit<S>(:cielab(D50.white))`. NaN, infinity, and numbers so large
that they overflow fail with `NotFinite`.

Holding hue exactly has a price where a gamut is dented. In Oklab that's at sRGB's pure blue, where
a colour that's just outside can lose about 15% of its chroma, which may show as an edge in a smooth
wide-gamut blue. CIELAB has its dent at bright yellow instead.

In bench/main.stet, mapping an 8-bit Display P3 pixel to sRGB took about 0.25 µs on one core if it
was inside, and 0.8 µs if it wasn't.

## Gradients
A gradient takes and gives colours of one type, and mixes them in the space that you choose.

| Call | What it does |
|-|-|
| `Gradient.new(colours, Oklch.space)` | Spreads the colours from position 0 to 1. `hue:` is `:shorter` unless you say `:longer`, `:increasing` or `:decreasing`. |
| `Gradient.with_stops(stops, Oklab.space)` | Takes each `Stop { position, colour }` in your own units, such as degrees Celsius. |
| `at(position)` | Gives one colour. Beyond an end, it's that end's. |
| `samples(count)` | Gives colours at evenly spaced positions. |
| `even_samples(count)` | Gives colours at even steps of `distance` along the path. |

A path may leave the gamut between two colours that are inside, so `fit` the samples before you show
them. Those that it moves are no longer quite evenly spaced.

## Your own spaces
```stet
import local/colourspace {
  Colour, D65, Primaries, Profile, Rgb, RgbSpace, Space, Srgb, Transfer, White, Xyz,
}

data Cinema {}

Cinema is RgbSpace {
  profile = Profile.new(
    Primaries(red: (0.68, 0.32), green: (0.265, 0.69), blue: (0.15, 0.06)),
    White.new(0.314, 0.351),
    Transfer.new(gamma: 2.6),
  )
}

fn main() {
  Console.print(Srgb.to_hex(Rgb<Cinema>(0.2, 0.6, 0.9).fit<Srgb>()))

  // A profile that's only known at run time, as from an image file, needs no type.
  from_file = Profile.new(Srgb.profile.primaries, D65.white, Transfer.new(1.8))
  colour = Xyz<D65>.from_space(Space.rgb(from_file), [0.2, 0.6, 0.9])
  Console.print(Srgb.to_hex(colour.fit<Srgb>()))
}
```

`to_space` and `fit_profile` go the other way. A curve with a straight toe is written as
`Transfer.new(2.4, offset: 0.055, threshold: 0.04045)`, where the threshold is an encoded value, and
the toe's slope follows from those. Curves such as PQ and HLG don't have this form. A white point is
declared as `Lamp is Illuminant { white = White.new(x, y) }`. A definition that makes no usable
space stops the build, or fails if it's made at run time.

## Tolerances
| There and back through any type | Comes back within |
|-|-|
| Any colour whose X, Y and Z are from -10 to 10, where white's Y is 1 | 1e-9 in X, Y and Z |
| A built-in `Rgb` whose channels are from 0 to 1 | 1e-9 in each channel, or 1e-6 for `AdobeRgb`, whose curve has no toe |
| The Oklch hue of a real colour, with lightness from 0.1 to 1 and chroma of at least 0.0001 | 1e-6 degrees |

- A grey has no meaningful hue, so converting it from another type gives it a hue of 0.
- Outside the gamut, a colour may have chroma at an HSL lightness of exactly 0 or 1, or an HSV value
  of exactly 0. Its saturation is then infinite, and it doesn't come back.
- `fit` holds hue to 1e-6 degrees, and lightness to 1e-6. Next to white, where the chroma that's left
  is under 0.0001 of the lightness, rounding turns the hue by more, in proportion.
- A few imaginary colours, which leave one of Oklab's three cones with no light, keep their Oklab
  coordinates only to 1e-4. The figures for hue and lightness don't cover those.

## What's proved
- Whatever `fit` returns has every channel from 0 to 1. A colour that converts to such channels gets
  exactly those, and mapping twice equals mapping once. This holds for any profile, including yours.
- A colour that's outside becomes white if its lightness is white's or more, and black if it's 0 or
  less. Mapping fails only if the colour isn't finite in the perceptual space.
- `at`, `samples` and `even_samples` give exactly a gradient's end colours at its ends.
- `to_8_bit` and `to_16_bit` accept all channels from 0 to 1, and refuse any that's outside by more
  than about half a level.
- The package doesn't panic, unless memory runs out.

The compiler keeps the colour types apart. The rest is only tested: that conversions agree with
published values and don't clip, the tolerances, that greys stay grey, `is_inside`, which
definitions and stops are accepted, and the colours between a gradient's ends. So is the search in
`fit`. Its answer is inside because it's finally limited to 0 to 1. That this only trims rounding
errors, and that hue, lightness and the most chroma are kept, is tested against a plain scan of
chromas.
