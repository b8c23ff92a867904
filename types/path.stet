// Measuring the path that a gradient takes through Oklab, in pieces that are nearly straight.

part of colourspace

// A blend starts out in this many equal drafts of its pieces.
const first_drafts = 16

// The worst drafts are then halved, in two rounds. The first aims at an error that could never
// matter, since black to white is 1. It's all that most blends need.
const first_halvings = 512
const negligible_error = 1e-8

// A path on which Oklab's cones go dark several times is still rough after that. The second round
// has more halvings to spend, but settles for an error that's this share of the blend's length.
const second_halvings = 3584
const max_error_share = 2e-6

// A part of the blend at an index, from one share of it to another.
data Piece { blend: Int, start: F64, end: F64 }

// The pieces in order, and the path's length at its start and at the end of each piece.
data MeasuredPath { pieces: List<Piece>, lengths: List<F64> } where lengths.size == pieces.size + 1

fn Gradient.measured_path(self) -> MeasuredPath {
  claim every piece in result.pieces { 0 <= piece.blend < @blends.size }
  claim result.lengths[0] == 0.0

  var pieces = List<Piece>(), lengths: List<F64> = [0.0], total = 0.0
  for index, blend in @blends {
    is_hard_edge = @stops[index].position == @stops[index + 1].position
    if is_hard_edge { continue }

    // A draft already has the path's colours at its quarters, so it makes four pieces at no more
    // cost than one, and those follow the path more closely.
    for draft in straight_drafts(blend, @space) {
      for i in 0..4 {
        total += draft.colours[i].distance(draft.colours[i + 1])
        pieces.push(Piece { blend: index, start: draft.share_at(i), end: draft.share_at(i + 1) })
        lengths.push(total)
      }
    }
  }

  MeasuredPath { pieces, lengths }
}

fn MeasuredPath.length(self) -> F64 { @lengths[@pieces.size] }

// Takes a share of the path's length. Returns the index of the blend there, and a share of that.
fn MeasuredPath.place_at(self, share: F64) -> (Int, F64) {
  require @pieces.size >= 1

  (at, fraction) = locate(@lengths, share)
  piece = @pieces[at]
  (piece.blend, piece.start + fraction * (piece.end - piece.start))
}

// A part of a blend that may still be halved. The colours are the path's at its ends and each
// quarter between, and the error is the furthest that one is from halfway between its neighbours.
// The middle alone wouldn't do, since it's exactly halfway where a cone goes dark right there.
data Draft { start: F64, end: F64, colours: [Oklab; 5], error: F64 }

// Divides a blend, in order. The drafts are shortest where the path bends or changes speed: at
// HSL's corners, and wherever one of Oklab's cones goes dark, as they all do at black.
fn straight_drafts(blend: Blend, space: Space) -> List<Draft> {
  var drafts = Heap<Draft>()
  for i in 0..first_drafts {
    (start, end) = (F64(i) / F64(first_drafts), F64(i + 1) / F64(first_drafts))
    known = map_three([start, (start + end) / 2.0, end], share => oklab_at(blend, space, share))
    drafts.push(Draft.new(blend, space, start, end, known), is_worse)
  }

  length = drafts.unordered().sum(draft => draft.colours[0].distance(draft.colours[4]))
  tolerable_error = negligible_error.max_ignoring_nan(max_error_share * length)
  halve_worst(edit drafts, blend, space, negligible_error, first_halvings)
  halve_worst(edit drafts, blend, space, tolerable_error, second_halvings)

  drafts.unordered().sorted_by(draft => draft.start)
}

// Halves the draft with the greatest error, until that's within the goal or the halvings are spent.
fn halve_worst(edit drafts: Heap<Draft>, blend: Blend, space: Space, goal: F64, halvings: Int) {
  for _ in 0..halvings {
    some(Draft { start, end, colours: [from, early, between, late, to], error }) =
      drafts.peek() else break
    if not (error > goal) { break }

    middle = (start + end) / 2.0
    drafts.replace_first(Draft.new(blend, space, start, middle, [from, early, between]), is_worse)
    drafts.push(Draft.new(blend, space, middle, end, [between, late, to]), is_worse)
  }
}

// Takes the colours at the start, the middle and the end.
fn Draft.new(blend: Blend, space: Space, start: F64, end: F64, known: [Oklab; 3]) -> Draft {
  [from, between, to] = known
  quarter = (end - start) / 4.0
  (early, late) = (oklab_at(blend, space, start + quarter), oklab_at(blend, space, end - quarter))
  worst = max(bend(early, between, late), max(bend(from, early, between), bend(between, late, to)))

  // One that's too narrow to divide would otherwise stay the worst for ever.
  error = if end - quarter < end { worst } else { 0.0 }
  Draft { start, end, colours: [from, early, between, late, to], error }
}

// The share of the blend at which the draft has one of its five colours.
fn Draft.share_at(self, colour: Int) -> F64 { @start + F64(colour) * ((@end - @start) / 4.0) }

// How far a colour is from halfway between two others.
fn bend(from: Oklab, between: Oklab, to: Oklab) -> F64 {
  halfway =
    Oklab((from.lightness + to.lightness) / 2.0, (from.a + to.a) / 2.0, (from.b + to.b) / 2.0)
  between.distance(halfway)
}

fn is_worse(a: Draft, b: Draft) -> Bool { a.error > b.error }

fn oklab_at(blend: Blend, space: Space, share: F64) -> Oklab {
  Oklab.from_space(space, blend.at(space.form, share))
}
