# Notes

## Rules that must always hold
1. I can't pass one kind of colour where another is expected, such as gamma-encoded for linear.
2. If I convert a colour there and back, I get it again, within the tolerance that README.md states.
   Only a grey may lose its hue.
3. A conversion never clips my colour. It keeps the out-of-range values, or it fails.
4. White stays white, and grey stays grey, in every space and under every white point.
5. A gradient begins and ends on exactly the colours that I gave it.
6. My colour, my chart's scale and my photo always land inside the target, and bringing them in a
   second time changes nothing. Only preparing a photo may move a colour that's already inside.
7. Mapping one colour, by `fit` or `fit_profile`, gives up only chroma, and no more than it must.
   Hue and lightness stay, except that too light becomes white and too dark becomes black.
8. What's smooth in my photo stays smooth, within a tile and across tiles. My chart's scale has no
   edge between two sRGB colours through Oklab.
9. A photo's strong colours keep their detail, up to four times the chroma that the target can show
   at their lightness and hue.
10. Greys and muted colours, such as skin, are only converted, whatever else is in the photo.
11. Adding a pixel to my photo never changes a colour that's 45 degrees or more from it in hue, and
    one that comes out nearly black or white barely changes any. But beside a deep hole in a gamut,
    smoothness and detail come first, and a nearer colour may move further than twice the chroma
    that the pixel comes out with.
12. A photo's reach is never less than the chroma that one of its pixels, between black and white,
    loses when prepared alone.

## Other rules
### Spaces and converting
- A gamma must be from 1 to 10, and an offset from 0 to 1. An offset above 0 needs a toe, whose
  slope comes to between 0.001 and 1,000,000.
- Transfer curves carry on above 1, and are mirrored below 0.
- A white's x, y and 1 - x - y must each be at least 0.01. A white or a set of primaries that would
  magnify rounding errors more than 100 times is refused, and so is a white outside its primaries.
  Primaries have to pass both as they're given and once they're scaled to add up to the white.
- `Rec2020` uses BT.2020's own curve, and not a television's gamma of 2.4.
- Converting to the same type changes nothing, not even a grey's hue or a hue beyond 360.
- A colour whose chroma is within 1e-12 of its lightness, as a fraction, converts as a grey. In
  HSL and HSV, that's only so if it moves X, Y and Z by at most 1e-11 of the grey's light, which
  narrows it for a steep curve or odd primaries of your own.

### Photos
- At its own hue, a pixel that's outside asks for as much room as it is beyond the gamut's edge, but
  for no more than three times the edge's chroma, or five times the chroma that it comes out with.
  Colours of every lightness that are within that much of the edge are eased inward.
- The room that a pixel asks for fades with the gap in hue, and is gone by 42 degrees, however far
  outside the pixel is. Pixels don't add up: a hue gives way by the most that any of them asks for.
- If an odd gamut has a hole among its muted colours, one in the hole is still brought inside.
- A measurement is for one target's primaries and white, whatever its curve. Combining it with
  another target's fails.
- Measuring fails on just the pixels that preparing does. A position counts from 0, in the tile that
  was given.

### Gradients
- A grey takes the hue of the colour that it's mixed with.
- Between opposite hues, `:shorter` increases and `:longer` decreases. Between equal hues, only
  `:longer` makes a full turn. Hues within 1e-6 degrees of equal, or of opposite, count as such. In
  HSL and HSV, that's judged as if a linear channel under 1e-12 of the largest were 0.
- Two stops at the same position make a hard edge, which has the later colour, except at the
  gradient's start. It adds no length for `even_samples`, and a gradient with no length at all is
  sampled by position.
- A sample that falls on a stop, give or take 1e-12 of the gradient's length, has exactly that
  stop's colour.
- `at` fails for NaN, and asking for one sample gives the gradient's first colour.
