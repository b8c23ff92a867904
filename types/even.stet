// Sampling a gradient at even steps of perceived difference.

part of colourspace

// Colours that are evenly spaced by `distance` along the gradient's path, from its first colour to
// its last, wherever its stops are and whichever space it mixes in. This suits a chart's scale. A
// hard edge adds no length, so the step across one is larger than the rest.
pub fn Gradient.even_samples(self, count: Size) -> List<C> fails NotFinite {
  claim if succeeds { @is_spanned_by(result, count) }

  // Each piece is kept with its blend's index, and the lengths are those up to each piece's end.
  var pieces = List<(Int, Piece)>(), lengths: List<F64> = [0.0], total = 0.0
  for index, blend in @blends {
    if @stops[index].position == @stops[index + 1].position { continue }
    for piece in straight_pieces(blend, @space) {
      total += piece.length
      pieces.push((index, piece))
      lengths.push(total)
    }
  }

  if not total.is_finite() { fail NotFinite {} }
  if total == 0.0 { return @samples(count) }

  // This doesn't go by positions, since two stops may be too close to have any between them.
  @spread(count, share => {
    (at, fraction) = locate(lengths, share)
    (index, piece) = pieces[at]
    @colour_in(index, piece.start + fraction * (piece.end - piece.start))
  })
}

// A blend is measured in straight pieces. They start out equal, and then the one that's furthest
// from the real path is halved, again and again. That puts them where the path bends or changes
// speed: at HSL's corners, and wherever one of Oklab's cones goes dark, as they all do at black.
const first_pieces = 32
const max_halvings = 1024

// A piece that's this near to the path is left whole. Black to white is 1.
const close_enough = 1e-8

// A part of a blend, from one share of it to another.
data Piece { start: F64, end: F64, length: F64 }

// A piece that may still be halved. The colours are the path's at its start, middle and end, and
// the error is how far that middle is from halfway between the other two.
data Draft { start: F64, end: F64, colours: [Oklab; 3], error: F64 }

// The pieces are in order.
fn straight_pieces(blend: Blend, space: Space) -> List<Piece> {
  var drafts = Heap<Draft>()
  for i in 0..first_pieces {
    (start, end) = (F64(i) / F64(first_pieces), F64(i + 1) / F64(first_pieces))
    (from, to) = (oklab_at(blend, space, start), oklab_at(blend, space, end))
    drafts.push(Draft.new(blend, space, start, end, from, to), is_worse)
  }

  for _ in 0..max_halvings {
    some(Draft { start, end, colours: [from, between, to], error }) = drafts.peek() else break
    if not (error > close_enough) { break }

    middle = (start + end) / 2.0
    drafts.replace_first(Draft.new(blend, space, start, middle, from, between), is_worse)
    drafts.push(Draft.new(blend, space, middle, end, between, to), is_worse)
  }

  drafts.unordered().sorted_by(draft => draft.start).flat_map(Draft.halves)
}

fn Draft.new(blend: Blend, space: Space, start: F64, end: F64, from: Oklab, to: Oklab) -> Draft {
  middle = (start + end) / 2.0
  between = oklab_at(blend, space, middle)
  halfway =
    Oklab((from.lightness + to.lightness) / 2.0, (from.a + to.a) / 2.0, (from.b + to.b) / 2.0)

  // One that's too narrow to halve would otherwise stay the worst for ever.
  error = if start < middle < end { between.distance(halfway) } else { 0.0 }
  Draft { start, end, colours: [from, between, to], error }
}

// The middle is known by now, so it's used.
fn Draft.halves(self) -> List<Piece> {
  [from, between, to] = @colours
  middle = (@start + @end) / 2.0
  [
    Piece { start: @start, end: middle, length: from.distance(between) },
    Piece { start: middle, end: @end, length: between.distance(to) },
  ]
}

fn is_worse(a: Draft, b: Draft) -> Bool { a.error > b.error }

fn oklab_at(blend: Blend, space: Space, share: F64) -> Oklab {
  Oklab.from_space(space, blend.at(space.form, share))
}
