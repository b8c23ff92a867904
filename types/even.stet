// Sampling a gradient at even steps of perceived difference.

part of colourspace

// Colours that are evenly spaced by `distance` along the gradient's path, from its first colour to
// its last, wherever its stops are and whichever space it mixes in. This suits a chart's scale. A
// hard edge adds no length, so the step across one is larger than the rest.
pub fn Gradient.even_samples(self, count: Size) -> List<C> fails NotFinite {
  claim if succeeds { @is_spanned_by(result, count) }

  // Each piece is kept with its blend's index, and the lengths are those up to each piece's end.
  var pieces = List<(Int, Piece)>(), lengths: List<F64> = [0.0], total = 0.0
  for index, blend in @blends {
    invariant every kept in pieces { 0 <= kept.0 < @blends.size }

    if @stops[index].position == @stops[index + 1].position { continue }
    for piece in straight_pieces(blend, @space) {
      total += piece.length
      pieces.push((index, piece))
      lengths.push(total)
    }
  }

  if not total.is_finite() { fail NotFinite {} }
  if total == 0.0 { return @samples(count) }

  // An end that's mixed as a grey is a little off the path, which takes up some of its step.
  step = 1.0 / F64(count - 1)
  before = (@gap_to_path(@ends[0]) / total).min_ignoring_nan(step)
  after = (@gap_to_path(@ends[1]) / total).min_ignoring_nan(step)

  // This doesn't go by positions, since two stops may be too close to have any between them.
  @spread(count, share => {
    (at, fraction) = locate(lengths, share * (before + 1.0 + after) - before)
    (index, piece) = pieces[at]
    @colour_in(index, piece.start + fraction * (piece.end - piece.start))
  })
}

// The distance from a stop's colour to the one that it's mixed as.
fn Gradient.gap_to_path(self, end: MixingPoint) -> F64 {
  Oklab.from_space(@space, end.mixed).distance(Oklab.from_space(@space, end.given))
}

// A blend is measured in straight pieces. They start out equal, and then the one that's furthest
// from the real path is halved, again and again. That puts them where the path bends or changes
// speed: at HSL's corners, and wherever one of Oklab's cones goes dark, as they all do at black.
const first_pieces = 16
const usual_halvings = 512

// A piece that's this near to the path is left whole. Black to white is 1.
const close_enough = 1e-8

// A path on which cones go dark several times uses those halvings up. It gets more, until each
// piece is within this share of the blend's length.
const max_halvings = 4096
const max_error_share = 2e-6

// A part of a blend, from one share of it to another.
data Piece { start: F64, end: F64, length: F64 }

// A piece that may still be halved. The colours are the path's at its ends and each quarter
// between, and the error is the furthest that one is from halfway between its neighbours. The
// middle alone wouldn't do, since it's exactly halfway where a cone goes dark right there.
data Draft { start: F64, end: F64, colours: [Oklab; 5], error: F64 }

// The pieces are in order.
fn straight_pieces(blend: Blend, space: Space) -> List<Piece> {
  var drafts = Heap<Draft>()
  for i in 0..first_pieces {
    (start, end) = (F64(i) / F64(first_pieces), F64(i + 1) / F64(first_pieces))
    known = map_three([start, (start + end) / 2.0, end], share => oklab_at(blend, space, share))
    drafts.push(Draft.new(blend, space, start, end, known), is_worse)
  }

  length = drafts.unordered().sum(draft => draft.colours[0].distance(draft.colours[4]))
  for halvings in 0..max_halvings {
    some(Draft { start, end, colours: [from, early, between, late, to], error }) =
      drafts.peek() else break
    if not (error > close_enough) { break }
    if halvings >= usual_halvings and error <= max_error_share * length { break }

    middle = (start + end) / 2.0
    drafts.replace_first(Draft.new(blend, space, start, middle, [from, early, between]), is_worse)
    drafts.push(Draft.new(blend, space, middle, end, [between, late, to]), is_worse)
  }

  drafts.unordered().sorted_by(draft => draft.start).flat_map(Draft.quarters)
}

// Takes the colours at the start, the middle and the end.
fn Draft.new(blend: Blend, space: Space, start: F64, end: F64, known: [Oklab; 3]) -> Draft {
  [from, between, to] = known
  quarter = (end - start) / 4.0
  (early, late) = (oklab_at(blend, space, start + quarter), oklab_at(blend, space, end - quarter))
  worst = max(bend(early, between, late), max(bend(from, early, between), bend(between, late, to)))

  // One that's too narrow to divide would otherwise stay the worst for ever.
  error = if end - quarter < end { worst } else { 0.0 }
  Draft { start, end, colours: [from, early, between, late, to], error }
}

// How far a colour is from halfway between two others.
fn bend(from: Oklab, between: Oklab, to: Oklab) -> F64 {
  halfway =
    Oklab((from.lightness + to.lightness) / 2.0, (from.a + to.a) / 2.0, (from.b + to.b) / 2.0)
  between.distance(halfway)
}

// The colours between are known by now, so they're used.
fn Draft.quarters(self) -> List<Piece> {
  quarter = (@end - @start) / 4.0
  List.filled_by(4, i => Piece {
    start: @start + F64(i) * quarter,
    end: @start + F64(i + 1) * quarter,
    length: @colours[i].distance(@colours[i + 1]),
  })
}

fn is_worse(a: Draft, b: Draft) -> Bool { a.error > b.error }

fn oklab_at(blend: Blend, space: Space, share: F64) -> Oklab {
  Oklab.from_space(space, blend.at(space.form, share))
}
