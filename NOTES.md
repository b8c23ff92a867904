# Notes

## Open questions about the spec
- **May gamut mapping bend hue a little, to keep more chroma?** The spec says that hue is held, so it
  is held exactly. That has a price near sRGB's pure blue, where the gamut has a dent as Oklab sees
  it: a blue that's only just outside can lose about 15% of its chroma. CSS would clip it instead.
- **What should mapping do with NaN or infinity?** It "always lands inside", but such a value isn't a
  colour, and any answer would be a silent guess. So mapping fails with `NotFinite`.

## Rules that must always hold
1. I can't pass one kind of colour where another is expected, such as gamma-encoded for linear.
2. If I convert a colour there and back, I get it again, within the tolerance that README.md states.
   Only a grey may lose its hue.
3. A conversion never clips my colour. It keeps the out-of-range values, or it fails.
4. Gamut mapping always lands inside, and leaves a colour that's inside alone. So mapping twice
   equals mapping once.
5. Gamut mapping gives up only chroma, and no more than it must. Hue and lightness stay, except that
   too light becomes white and too dark becomes black.
6. A gradient begins and ends on exactly the colours that I gave it.
7. White stays white, and grey stays grey, in every space and under every white point.
