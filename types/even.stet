// Sampling a gradient at even steps of perceived difference.

part of colourspace

// How many straight pieces stand in for each blend when its length is measured.
const pieces_per_blend = 1024

// Colours that are evenly spaced by `distance` along the gradient's path, from its first colour to
// its last, wherever its stops are and whichever space it mixes in. This suits a chart's scale. A
// hard edge adds no length, so the step across one is larger than the rest.
pub fn Gradient.even_samples(self, count: Size) -> List<C> fails NotFinite {
  claim if succeeds { @is_spanned_by(result, count) }

  lengths = @running_lengths()
  total = lengths[lengths.size - 1]
  if not total.is_finite() { fail NotFinite {} }
  if total == 0.0 { return @samples(count) }

  // This doesn't go by positions, since two stops may be too close to have any between them.
  @spread(count, share => {
    (piece, fraction) = locate(lengths, share)
    @colour_in(piece / pieces_per_blend, share_after(F64(piece % pieces_per_blend) + fraction))
  })
}

// The length of the path at its start, and at the end of each piece.
fn Gradient.running_lengths(self) -> List<F64> {
  claim result.size == @blends.size * pieces_per_blend + 1

  var lengths: List<F64> = [0.0], total = 0.0
  for index, blend in @blends {
    is_hard_edge = @stops[index].position == @stops[index + 1].position
    var previous = @oklab_at(blend, 0.0)
    for piece in 0..pieces_per_blend {
      next = @oklab_at(blend, share_after(F64(piece + 1)))
      if not is_hard_edge { total += previous.distance(next) }
      lengths.push(total)
      previous = next
    }
  }

  lengths
}

fn Gradient.oklab_at(self, blend: Blend, share: F64) -> Oklab {
  Oklab.from_coordinates(convert(@space, Oklab.space, blend.at(@space.form, share)))
}

// How much of a blend this many pieces cover. They shrink toward each end as a cube does, because
// an end may be black, where lightness grows as the cube root of light.
fn share_after(pieces: F64) -> F64 {
  t = pieces / F64(pieces_per_blend)
  t * t * t * (10.0 - 15.0 * t + 6.0 * t * t)
}
