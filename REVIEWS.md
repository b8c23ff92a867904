# Reviews

## 2027-01-06, at 5ae2c3b
### What I tried
All through the public calls, from programs that aren't committed.

- **Photos:** README.md's examples, and the colours of the ticket's cases. 1.5 million pairs of
  neighbouring pixels for each of twelve pairs of built-in spaces, alone or with a stray pixel near
  their hue, and ramps of 200 chromas. sRGB's whole surface, stored as 8 and 16 bits of each wider
  space. Hues at 0 and 360, negative and huge chromas, and pixels near black and white. Going to
  sRGB, README.md's figures held, no colour gained chroma, and no ramp lost its order.
  bench/photo.stet took 12.5 and 26 seconds. I didn't run slow/survey.stet.
- **The rest:** round trips through twelve spaces, `fit` against a scan of chromas in five targets,
  odd hex, and `even_samples` on about half a million gradients between two sRGB colours.

### Bugs
1. **`even_samples` can make a step 5% too long.** This is minor.
   - Input: `Gradient.new([a, b], Lch<D50>.space, :longer).even_samples(256)`, where `a` and `b`
     are sRGB's #2b2bd8 and #1729f5.
   - Right answer: no step is more than 1% longer than the rest. README.md promises that for 256
     samples between two sRGB colours, and only excuses a step that's shorter.
   - What it did: samples 164 and 165, counting from 0, are 0.01718 apart by `distance`, and the
     median step is 0.01634. That's 5.1% more. #411697 to #1a082d through `Lch<D65>` with `:longer`
     gives 5.0% more, between samples 136 and 137.
   - I only saw it in `Lch` with `:longer`, for about 1 in 3,500 pairs of colours whose red and
     green are under 70. In both cases above, the long step starts outside sRGB.

### For the owner to decide
These break no rule as it's written, but could hurt a user. The target is sRGB, except in the last.

1. **Should a pixel that comes out black dull a bright colour?** NOTES.md says that a pixel's
   lightness makes no difference to which colours give way, and Oklab gives noise in the shadows a
   large chroma.
   - The 8-bit ProPhoto pixel (148, 211, 221) comes out as #19e6e5 beside (0, 0, 0), and as #5ae1e1
     beside (0, 0, 1). That one comes out as #000000, yet its reach is 0.086, where Display P3's
     pure green has 0.107.
   - In 16-bit ProPhoto, sRGB's cyan comes out as #27fefe beside (0, 0, 1), and #57fbfb beside
     (0, 0, 100). Beside `Lab<D50>(0, 0, -1)` it's #67faf9.
   - A user would call such a photo barely outside, and README.md says that it then barely changes.
     That's only so as Oklab measures it.
2. **Should a highlight that comes out white?** `LinearRgb<Srgb>(4.03, 0, 0)` comes out as #ffffff,
   and turns #ff0000 beside it into #e94637. At 4.05 it's as light as white, and the red stays
   #ff0000. So frames that are prepared one by one can flicker. One such pixel costs detail too.
   The ticket's petal makes 39 different 8-bit pixels alone, and 15 beside a linear red of 4.
3. **How far may hue bend in a target other than sRGB?** README.md's figures are all for sRGB, and
   going to Rec. 2020 is far worse near blue. The 8-bit ProPhoto pixel (23, 33, 121), prepared alone,
   goes from hue 208 to 229, and from lightness 0.275 to 0.305. About 0.6% of ProPhoto's pixels bend
   by over 4 degrees. That pixel is imaginary, but real light of 475 nm bends by nearly 7. Going to
   Display P3 or Adobe RGB, I saw under 0.3 degrees.

## 2027-01-06, at 7f96989
### What I tried
What the review above left out, from a separate project that adds the package as README.md says.
The code hasn't changed since that review, so its findings are still open.

- **Your own spaces:** the five built-in profiles and 17 others, from a narrow laptop panel to ACES,
  cameras' gamuts and cinema's XYZ. Round trips through 90 spaces, nearly all made from those, kept
  their tolerances, and a photo in each refused every mix of NaN and infinity.
- **`fit`, from a known answer:** millions of colours on each gamut's faces, edges and corners, given
  more chroma, in Oklab and in CIELAB under two whites. Each kept its hue, and at least the chroma
  that it began with. In Oklab that was so for colours given as `Oklch`. Some that I first converted
  to XYZ did worse, though not in sRGB, Display P3 or Adobe RGB. I took those for the imaginary
  colours that README.md excuses, and didn't check each.
- **Photos going to all 22 targets,** from each built-in space: no ramp of chromas lost its order,
  and no pixel that was prepared alone gained chroma.
- **Gradients:** README.md's recipe for a chart between 17 common colours, greys among the stops,
  hard edges at the ends and in real units, and 65,536 stops, which took about 3 seconds at most.
- **The rest:** README.md's three programs, `adapted` on D50 and D65 types, and five more ways to mix
  up types, all of which stop the build.

### Bugs
1. **`reach` can be 0, or far too small, for a blue that has to give up chroma.** This is minor,
   unless a caller goes by `reach` to decide whether a photo needs preparing.
   - Input: `Photo.from_8_bit(DisplayP3.profile, [[5, 55, 210]]).measure(Srgb.profile).reach`, and
     the same for the other two rows below.
   - Right answer: README.md and the ticket say that it's "the most chroma that any of its pixels has
     to give up". So it's at least what the pixel loses when it's prepared alone.
   - What it did:

     | 8-bit pixel | Target | `reach` | Chroma lost in `prepare` | In `fit` |
     |-|-|-|-|-|
     | Display P3 (5, 55, 210) | sRGB | 0 | 0.0025 | 0.042 |
     | ProPhoto (36, 58, 128) | Rec. 2020 | 0 | 0.023 | 0.044 |
     | ProPhoto (12, 56, 128) | Rec. 2020 | 0.052 | 0.190 | 0.234 |

   - These pixels are well outside. The first converts to a red of -19.5 levels, and `to_8_bit`
     refuses it. At least 55,040 of Display P3's 8-bit pixels are outside sRGB with a reach of
     exactly 0. Going to sRGB, the reach was never short of `prepare`'s loss by more than 0.003.

### For the owner to decide
These follow from rules that are written down, but could hurt a user. The first matters more than
the bug.

1. **May a chart's scale from blue to white have an edge in it?**
   - README.md's own recipe is `Gradient.new(ends, Oklab.space).even_samples(256)`, and then
     `fit<Srgb>()`. From #0000ff to #ffffff, that begins #0000ff, #0031e7, #0031e8. The first step is
     0.046, which is 19 times the median, and over twice what's just noticeable. With 32 samples
     it's twice the median, and with 9 it doesn't show.
   - Navy (#000080) to white jumps too, and so does blue to grey, yellow, green or cyan, in `Oklch`
     as well. From #4169e1 to #0000ff, the last step is 72 times the median.
   - It's the dent at blue, and `fit` keeps its rules. But README.md warns of an edge only for "a
     smooth wide-gamut blue", and says that fitted samples are just "no longer quite evenly spaced".
     Both ends here are plain sRGB, and SPEC.md names even scales as a main use.
   - For blue to white, `fit<Srgb>(:cielab(D50.white))` leaves no step more than 3% over the median.
     Preparing the samples as a photo removes the edge too, but moves the end to #000cfc.
2. **Should a published white count as a grey in a gradient?** NOTES.md's limit for a grey is 1e-12,
   which a white that's given to five or six places doesn't meet. Through `Oklch`, halfway from
   #ffffff to #0000ff is a light blue, #79a4ff. From the textbook's `Xyz<D65>(0.95047, 1, 1.08883)`
   it's pink, #ec7ab7, and from ICC's `Xyz<D50>(0.9642, 1, 0.8249)` it's teal, #00bdc6. Both whites
   show as #ffffff, and have a chroma under 0.0001.
3. **Should a hard edge hold in a narrow range far from 0?** With red at 51.501 and 51.502, and blue
   at 51.502 and 51.503, the middle of `samples(5)` is red, while `at(51.502)` is blue. With the
   stops at 0, 1, 1 and 2, both are blue. As floats, those positions put the sample 1.8e-12 of the
   length from the stop, just beyond NOTES.md's 1e-12.
