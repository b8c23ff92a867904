# Reviews

## 2027-01-06, at 5ae2c3b
### What I tried
All through the public calls, from programs that aren't committed.

- **Photos:** README.md's examples, and the colours of the ticket's cases. 1.5 million pairs of
  neighbouring pixels for each of twelve pairs of built-in spaces, alone or with a stray pixel near
  their hue, and ramps of 200 chromas. sRGB's whole surface, stored as 8 and 16 bits of each wider
  space. Hues at 0 and 360, negative and huge chromas, and pixels near black and white. Going to
  sRGB, README.md's figures held, no colour gained chroma, and no ramp lost its order.
  bench/photo.stet took 12.5 and 26 seconds. I didn't run slow/survey.stet.
- **The rest:** round trips through twelve spaces, `fit` against a scan of chromas in five targets,
  odd hex, and `even_samples` on about half a million gradients between two sRGB colours.

### Bugs
1. **`even_samples` can make a step 5% too long.** This is minor.
   - Input: `Gradient.new([a, b], Lch<D50>.space, :longer).even_samples(256)`, where `a` and `b`
     are sRGB's #2b2bd8 and #1729f5.
   - Right answer: no step is more than 1% longer than the rest. README.md promises that for 256
     samples between two sRGB colours, and only excuses a step that's shorter.
   - What it did: samples 164 and 165, counting from 0, are 0.01718 apart by `distance`, and the
     median step is 0.01634. That's 5.1% more. #411697 to #1a082d through `Lch<D65>` with `:longer`
     gives 5.0% more, between samples 136 and 137.
   - I only saw it in `Lch` with `:longer`, for about 1 in 3,500 pairs of colours whose red and
     green are under 70. In both cases above, the long step starts outside sRGB.

### For the owner to decide
These break no rule as it's written, but could hurt a user. The target is sRGB, except in the last.

1. **Should a pixel that comes out black dull a bright colour?** NOTES.md says that a pixel's
   lightness makes no difference to which colours give way, and Oklab gives noise in the shadows a
   large chroma.
   - The 8-bit ProPhoto pixel (148, 211, 221) comes out as #19e6e5 beside (0, 0, 0), and as #5ae1e1
     beside (0, 0, 1). That one comes out as #000000, yet its reach is 0.086, where Display P3's
     pure green has 0.107.
   - In 16-bit ProPhoto, sRGB's cyan comes out as #27fefe beside (0, 0, 1), and #57fbfb beside
     (0, 0, 100). Beside `Lab<D50>(0, 0, -1)` it's #67faf9.
   - A user would call such a photo barely outside, and README.md says that it then barely changes.
     That's only so as Oklab measures it.
2. **Should a highlight that comes out white?** `LinearRgb<Srgb>(4.03, 0, 0)` comes out as #ffffff,
   and turns #ff0000 beside it into #e94637. At 4.05 it's as light as white, and the red stays
   #ff0000. So frames that are prepared one by one can flicker. One such pixel costs detail too.
   The ticket's petal makes 39 different 8-bit pixels alone, and 15 beside a linear red of 4.
3. **How far may hue bend in a target other than sRGB?** README.md's figures are all for sRGB, and
   going to Rec. 2020 is far worse near blue. The 8-bit ProPhoto pixel (23, 33, 121), prepared alone,
   goes from hue 208 to 229, and from lightness 0.275 to 0.305. About 0.6% of ProPhoto's pixels bend
   by over 4 degrees. That pixel is imaginary, but real light of 475 nm bends by nearly 7. Going to
   Display P3 or Adobe RGB, I saw under 0.3 degrees.
