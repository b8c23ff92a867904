// What counts as a grey. There are two tests, for two jobs.
//
// Converting only drops a tint that's a rounding error, since a round trip has to come back.
// - A polar form tests its chroma against its lightness, in form.stet.
// - HSL and HSV test how far apart their channels are, by `Form.grey_within_rounding`. A steep
//   curve or odd primaries can make a real tint look that small, so `Space.settle_grey` also checks
//   how far the grey's light is from the colour's.
//
// Mixing drops any tint that's too faint to see, since its hue would colour the whole gradient.
// - `MixingPoint.of` swaps such a stop for the grey of its lightness.
// - `Form.has_no_hue` finds coordinates that are a grey already, to within rounding. Those need no
//   swap, and `Blend.new` gives them the hue of the blend's other end.

const max_rounding_error = 1e-12

// Only a steep curve or odd primaries come near this. Beyond it, round trips would miss their
// tolerance.
const max_light_error = 1e-11

// This covers a white that's published to four places, but not a colour that's one 8-bit level from
// a grey.
const max_faint_chroma = 0.0002

// Whether a colour converts as a grey. It then gets a chroma and a hue of zero, and not whatever
// the errors would suggest.
internal fn is_rounding_error(chroma: F64, lightness: F64) -> Bool {
  chroma.is_finite() and chroma <= max_rounding_error * lightness.abs()
}

// Whether converting a colour as the grey with this much light would move its X, Y or Z too far.
internal fn moves_light_too_far(error: F64, light: F64) -> Bool {
  error > max_light_error * light.abs()
}

// Whether a colour with this Oklab chroma and lightness is mixed as a grey.
internal fn is_faint(chroma: F64, lightness: F64) -> Bool {
  chroma.is_finite() and chroma.abs() <= max_faint_chroma * lightness.abs()
}
