// Sampling a gradient at even steps of perceived difference.

part of colourspace

// Colours that are evenly spaced by `distance` along the gradient's path, from its first colour to
// its last, wherever its stops are and whichever space it mixes in. This suits a chart's scale. A
// hard edge adds no length, so the step across one is larger than the rest.
pub fn Gradient.even_samples(self, count: Size) -> List<C> fails NotFinite {
  claim if succeeds { @is_spanned_by(result, count) }

  path = @measured_path()
  length = path.length()
  if not length.is_finite() { fail NotFinite {} }
  if length == 0.0 { return @samples(count) }

  // The steps are spread over the path and the gap at each of its ends. This doesn't go by
  // positions, since two stops may be too close to have any between them.
  (before, after) = (@gap_at(@ends[0], length, count), @gap_at(@ends[1], length, count))
  @spread(count, share => {
    (index, share_of_blend) = path.place_at(share * (before + 1.0 + after) - before)
    @colour_in(index, share_of_blend)
  })
}

// An end that's mixed as a grey is a little off the path, which takes up some of its step. This is
// that gap as a share of the path's length, but no more than the one step.
fn Gradient.gap_at(self, end: MixingPoint, length: F64, count: Size) -> F64 {
  gap = Oklab.from_space(@space, end.mixed).distance(Oklab.from_space(@space, end.given))
  (gap / length).min_ignoring_nan(1.0 / F64(count - 1))
}
