# Notes

## Open questions about the spec
1. May an added pixel move a colour by more than twice the pixel's own chroma, in a target with a
   deep hole in Oklab? I took it that it may. Going to ProPhoto, a few imaginary blues are eased
   into the hole and bend out of it, where Oklab is so steep that one 8-bit level is a long way.
   Oklch (0.997, 0.5, 190) comes out with a chroma of 0.0066, and turns (0, 102, 255) into
   (0, 102, 254), a move of 0.26. Holding such colours back made edges and lost detail, against
   rules 9 and 12.

## Rules that must always hold
1. I can't pass one kind of colour where another is expected, such as gamma-encoded for linear.
2. If I convert a colour there and back, I get it again, within the tolerance that README.md states.
   Only a grey may lose its hue.
3. A conversion never clips my colour. It keeps the out-of-range values, or it fails.
4. Mapping one colour always lands inside, and leaves a colour that's inside alone. So mapping twice
   equals mapping once.
5. Mapping one colour gives up only chroma, and no more than it must. Hue and lightness stay, except
   that too light becomes white and too dark becomes black.
6. A gradient begins and ends on exactly the colours that I gave it.
7. White stays white, and grey stays grey, in every space and under every white point.
8. A prepared photo is always inside the target, and preparing it again changes nothing.
9. What's smooth in my photo stays smooth, within a tile and across tiles.
10. Greys and muted colours, such as skin, are only converted, whatever else is in the photo.
11. Adding a pixel to my photo never changes the answer for a colour that's 45 degrees or more from
    it in hue.
12. Strong colours that are outside keep their detail, up to four times the chroma that the target
    can show at their lightness and hue.
13. My chart's scale is inside the target, has no edge between two sRGB colours through Oklab, and
    keeps every sample that's already inside.
14. A pixel that comes out nearly black or white barely changes the rest of my photo.
15. A photo's reach is never less than the chroma that one of its pixels, between black and white,
    loses when prepared alone.

## Other rules
- A gamma must be from 1 to 10, and an offset from 0 to 1. An offset above 0 needs a toe, whose
  slope comes to between 0.001 and 1,000,000.
- Transfer curves carry on above 1, and are mirrored below 0.
- A white's x, y and 1 - x - y must each be at least 0.01. A white or a set of primaries that would
  magnify rounding errors more than 100 times is refused, and so is a white outside its primaries.
  Primaries have to pass both as they're given and once they're scaled to add up to the white.
- `Rec2020` uses BT.2020's own curve, and not a television's gamma of 2.4.
- Converting to the same type changes nothing, not even a grey's hue or a hue beyond 360.
- A colour whose chroma is within 1e-12 of its lightness, as a fraction, converts as a grey. In
  HSL and HSV, that's only so if it moves X, Y and Z by at most 1e-11 of the grey's light, which
  narrows it for a steep curve or odd primaries of your own.
- Mapping one colour means `fit` or `fit_profile`. Only preparing a photo and fitting a scale
  smoothly may bend hue, and only the first may move a colour that's inside.
- A photo is measured hue by hue. At its own hue, a pixel that's outside asks for as much room as
  it is beyond the gamut's edge, but for no more than three times the edge's chroma, or five times
  the chroma that it comes out with. Colours within that much of the edge are eased inward, unless
  they're muted.
- The room that a pixel asks for fades with the gap in hue, and is gone by 42 degrees, however far
  outside the pixel is. Colours of every lightness give way to it. Pixels don't add up: a hue gives
  way by the most that any of them asks for.
- If an odd gamut has a hole among its muted colours, one in the hole is still brought inside.
- A measurement is for one target's primaries and white, whatever its curve. Combining it with
  another target's, or applying it to another target, fails.
- Measuring or preparing fails on just the pixels that `fit` fails on. A position counts from 0, in
  the tile that was given.
- In a gradient, a grey takes the hue of the colour that it's mixed with. An exact white or black
  that's given in the HSL or HSV that it's mixed in keeps the saturation that it was given.
- A negative saturation in HSL or HSV is mixed as it is, and isn't first turned into the opposite
  hue.
- Between opposite hues, `:shorter` increases and `:longer` decreases. Between equal hues, only
  `:longer` makes a full turn. Hues within 1e-6 degrees of equal, or of opposite, count as such. In
  HSL and HSV, that's judged as if a linear channel under 1e-12 of the largest were 0.
- Stops must be in order, and not all at one position. Two at the same position make a hard edge,
  where `at` gives the later colour, except at the gradient's start. `at` fails for NaN.
- A sample that falls on a stop, give or take 1e-12 of the gradient's length, has exactly that
  stop's colour. On a hard edge, it has the later one.
- A hard edge adds no length for `even_samples`. A gradient with no length at all is sampled by
  position.
- Asking a gradient for one sample gives its first colour.
