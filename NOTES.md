# Notes

## Open questions about the spec
- **May gamut mapping bend hue a little, to keep more chroma?** The spec says that hue is held, so
  it is held exactly. That has a price near sRGB's pure blue, where the gamut has a dent as Oklab
  sees it: a blue that's only just outside can lose about 15% of its chroma. Rounding to a file's
  levels is enough, so #0000ff saved as 16-bit ProPhoto comes back as #0031e5. With CIELAB held,
  Display P3's yellow becomes a pale #fff9c6. The alternative is CSS's, which clips a colour if the
  change can't be seen, and so gives up README.md's 1e-6 degrees.
- **What should mapping do with NaN or infinity?** It "always lands inside", but such a value isn't
  a colour, and any answer would be a silent guess. So mapping fails with `NotFinite`. So does a
  finite colour whose light overflows, such as an sRGB channel of 1e130, which could be white
  instead.
- **Should a gradient refuse to mix in HSL or HSV if a stop is outside that gamut?** It mixes the
  coordinates as they are. Such a stop's saturation may be negative or huge, so the colours on the
  way can have the opposite hue, or be far outside. Refusing would also stop the many wide-gamut
  stops that mix well.

## Rules that must always hold
1. I can't pass one kind of colour where another is expected, such as gamma-encoded for linear.
2. If I convert a colour there and back, I get it again, within the tolerance that README.md states.
   Only a grey may lose its hue.
3. A conversion never clips my colour. It keeps the out-of-range values, or it fails.
4. Gamut mapping always lands inside, and leaves a colour that's inside alone. So mapping twice
   equals mapping once.
5. Gamut mapping gives up only chroma, and no more than it must. Hue and lightness stay, except that
   too light becomes white and too dark becomes black.
6. A gradient begins and ends on exactly the colours that I gave it.
7. White stays white, and grey stays grey, in every space and under every white point.

## Other rules
- A gamma must be from 1 to 10, and an offset from 0 to 1. An offset above 0 needs a toe, whose
  slope comes to between 0.001 and 1,000,000.
- Transfer curves carry on above 1, and are mirrored below 0.
- A white's x, y and 1 - x - y must each be at least 0.01. A white or a set of primaries that would
  magnify rounding errors more than 100 times is refused, and so is a white outside its primaries.
  Primaries have to pass both as they're given and once they're scaled to add up to the white.
- `Rec2020` uses BT.2020's own curve, and not a television's gamma of 2.4.
- Converting to the same type changes nothing, not even a grey's hue or a hue beyond 360.
- A colour whose chroma is within 1e-12 of its lightness, as a fraction, converts as a grey.
- In a gradient, a grey takes the hue of the colour that it's mixed with. A negative chroma is mixed
  as it's given, and isn't first turned into the opposite hue.
- Between opposite hues, `:shorter` increases and `:longer` decreases. Between equal hues, only
  `:longer` makes a full turn. Hues within 1e-6 degrees of equal, or of opposite, count as such. In
  HSL and HSV, that's judged as if a linear channel under 1e-12 of the largest were 0.
- Stops must be in order, and not all at one position. Two at the same position make a hard edge,
  where `at` gives the later colour, except at the gradient's start. `at` fails for NaN.
- A sample that falls on a stop, give or take 1e-12 of the gradient's length, has exactly that
  stop's colour. On a hard edge, it has the later one.
- A hard edge adds no length for `even_samples`. A gradient with no length at all is sampled by
  position.
- Asking a gradient for one sample gives its first colour.
