// Bringing a gradient's samples into a gamut, where `fit` could put an edge between two of them.

part of colourspace

// Like `fit`, but colours that are near each other stay so, as a chart's scale needs. For that, one
// that's outside may bend a little in hue and lightness. One that's inside is only converted.
pub fn Colour.fit_smoothly<S: RgbSpace>(self) -> Rgb<S> fails NotFinite {
  Rgb<S>.from_coordinates(@fit_profile_smoothly(S.profile))
}

// Like `fit_smoothly`, for a profile. It returns the encoded channels, each from 0 to 1.
pub fn Colour.fit_profile_smoothly(self, target: Profile) -> [F64; 3] fails NotFinite {
  // A scale makes no room, so that the samples which are inside stay as they are.
  Easing.for_scale(target).apply(Measurement.empty(target.basis), Self.space, @coordinates())
}
