// Gradients, which take and give colours of one type, and mix them in any space.

part of colourspace

// A sample that's within this share of a gradient's length from a stop falls on that stop.
// Otherwise rounding would decide which side of a hard edge it's on.
const stop_tolerance = 1e-12

// A colour, and where a gradient has it. The position is in any unit, such as a chart's own.
pub data Stop<C: Colour> { position: F64, colour: C }

pub type InvalidGradient = too_few_stops | bad_positions | not_finite

InvalidGradient is Shown {
  fn text(self) -> Text {
    match self {
      :too_few_stops => "a gradient needs at least two colours"
      :bad_positions => "the positions must be in order, and span a finite length above zero"
      :not_finite => "a colour is NaN or infinite in the space that it would be mixed in"
    }
  }
}

// Each blend leads from the stop at its index to the next one. `ends` has the first and last stops.
pub type Gradient<C: Colour> {
  pub readonly stops: List<Stop<C>>,
  space: Space,
  blends: List<Blend>,
  ends: [MixingPoint; 2],
} where stops.size >= 2, blends.size == stops.size - 1
  claim @stops[0].position < @stops[@stops.size - 1].position

// Spreads the colours evenly over the positions from 0 to 1. They're mixed in the space `through`,
// such as `Oklab.space`, and `hue` only matters if that has a hue.
pub fn Gradient.new(colours: [C], through: Space, hue: HuePath = :shorter) -> Gradient<C>
    fails InvalidGradient {
  claim if succeeds {
    identical(result.first().colour, colours[0])
      and identical(result.last().colour, colours[colours.size - 1])
  }

  claim if succeeds {
    result.first().position == 0.0 and result.last().position == 1.0
  }

  claim if succeeds {
    result.stops.size == colours.size and every i, stop in result.stops {
      identical(stop.colour, colours[i])
        and identical(stop.position, F64(i) / F64(colours.size - 1))
    }
  }

  last = F64(colours.size - 1)
  stops = List.filled_by(colours.size, i => Stop { position: F64(i) / last, colour: colours[i] })

  // The proof needs this apart from the rest, since it depends on a division being exact.
  prove if stops.size >= 2 {
    stops[0].position == 0.0 and stops[stops.size - 1].position == 1.0
  }

  Gradient.with_stops(stops, through, hue)
}

// Stops may share a position, which makes a hard edge.
pub fn Gradient.with_stops(stops: [Stop<C>], through: Space, hue: HuePath = :shorter) -> Gradient<C>
    fails InvalidGradient {
  claim if succeeds { identical(result.stops, stops) }
  claim succeeds
    == (has_usable_positions(stops)
      and every stop in stops { is_finite(stop.colour.to_space(through)) })

  if stops.size < 2 { fail :too_few_stops }
  span = stops[stops.size - 1].position - stops[0].position
  if not (span > 0.0 and span.is_finite()) { fail :bad_positions }
  for i in 1..stops.size {
    if not (stops[i - 1].position <= stops[i].position) { fail :bad_positions }
  }

  points = stops.map(stop => MixingPoint.of(C.space, through, stop.colour.coordinates()))
  if not points.all(point => point.given.all(value => value.is_finite())) { fail :not_finite }

  last = points.size - 1
  blends = List.filled_by(last, i => Blend.new(through, points[i].mixed, points[i + 1].mixed, hue))
  Gradient { stops: copy stops, space: through, blends, ends: [points[0], points[last]] }
}

// There are two stops or more, in order, over a finite length above zero.
spec fn has_usable_positions<C: Colour>(stops: [Stop<C>]) -> Bool {
  stops.size >= 2
    and 0.0 < stops[stops.size - 1].position - stops[0].position < F64.infinity()
    and every i in 1..stops.size { stops[i - 1].position <= stops[i].position }
}

// The colour at a position. Beyond either end it's that end's colour, and at a hard edge in between
// it's the later one. A mixed colour may be outside the gamut, even if the stops are inside.
pub fn Gradient.at(self, position: F64) -> C fails NotFinite {
  claim fails == position.is_nan()
  claim if position <= @stops[0].position { succeeds and identical(result, @stops[0].colour) }
  claim if position >= @stops[@stops.size - 1].position {
    succeeds and identical(result, @stops[@stops.size - 1].colour)
  }

  if position.is_nan() { fail NotFinite {} }
  @colour_at(position)
}

// Colours at evenly spaced positions, from the first stop's to the last's. A count of 1 gives just
// the first.
pub fn Gradient.samples(self, count: Size) -> List<C> {
  claim @is_spanned_by(result, count)

  lengths = @stops.map(stop => stop.position - @first().position)
  @spread(count, share => {
    (index, fraction) = locate(lengths, share)
    @colour_in(index, fraction)
  })
}

// There are `count` samples, and they begin and end on the gradient's end colours.
pub spec fn Gradient.is_spanned_by(self, samples: [C], count: Int) -> Bool {
  samples.size == count
    and (if count >= 1 { identical(samples[0], @stops[0].colour) })
    and (if count >= 2 {
      identical(samples[count - 1], @stops[@stops.size - 1].colour)
    })
}

fn Gradient.first(self) -> Stop<C> { @stops[0] }

fn Gradient.last(self) -> Stop<C> { @stops[@stops.size - 1] }

// The two end colours, and between them those for evenly spaced shares of 1.
fn Gradient.spread(self, count: Size, colour_for: fn(F64) -> C) -> List<C> {
  List.filled_by(count, i => {
    if i == 0 { return @first().colour }
    if i == count - 1 { return @last().colour }
    colour_for(F64(i) / F64(count - 1))
  })
}

// Takes the length of a path at its start, and at the end of each of its pieces. Returns the piece
// that a share of the whole length falls in, and the fraction of that piece that it has covered.
fn locate(lengths: [F64], share: F64) -> (Int, F64) {
  require lengths.size >= 2

  claim 0 <= result.0 < lengths.size - 1

  total = lengths[lengths.size - 1]
  inner = lengths[1..lengths.size - 1]
  piece = inner.partition_point(length => length / total <= share + stop_tolerance)
  (start, end) = (lengths[piece] / total, lengths[piece + 1] / total)
  (piece, if share - start <= stop_tolerance { 0.0 } else { (share - start) / (end - start) })
}

fn Gradient.colour_at(self, position: F64) -> C {
  if position <= @first().position { return @first().colour }
  if position >= @last().position { return @last().colour }

  // The inner stops that have been reached each end one blend.
  index = @stops[1..@stops.size - 1].partition_point(stop => stop.position <= position)
  start = @stops[index].position
  @colour_in(index, (position - start) / (@stops[index + 1].position - start))
}

// The colour at a share of the way through one blend.
fn Gradient.colour_in(self, index: Int, share: F64) -> C {
  require 0 <= index < @blends.size

  if share == 0.0 { return @stops[index].colour }
  C.from_coordinates(convert(@space, C.space, @blends[index].at(@space.form, share)))
}
