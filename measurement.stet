// What measuring a photo finds, which is all that one pixel's answer knows of the others.
//
// It holds a reach at each of 60 marks round the hue circle, and a colour's reach is between those
// of the two marks beside its hue. A pixel asks for its whole excess at the two marks beside it, so
// there's always room for it, and for less and less at the next few. Each mark keeps the most that
// it's asked for, so the pixels' order makes no difference, and nor does cutting them into tiles.

import ./basis { Basis }

const mark_count = 60
const degrees_per_mark = 360.0 / F64(mark_count)

// A pixel asks for nothing this many marks away. A colour looks one mark further, which makes 42
// degrees, safely under the 45 that's promised.
const fade_marks = 6.0

// About half the chroma at sRGB's surface. A reach far beyond this moves colours little further.
const ample_reach = 0.125

pub data DifferentTargets {}

DifferentTargets is Shown {
  fn text(self) -> Text { "the measurement was made for another target's gamut" }
}

// The Oklab chroma that one pixel has to give up, and its hue, from 0 to 360 degrees.
internal data Excess { chroma: F64, hue: F64 }

// How far some pixels go outside one target's gamut, at each hue.
pub type Measurement {
  internal readonly target: Basis,

  // The most Oklab chroma that any of the pixels has to give up, whatever the hue.
  pub readonly reach: F64,
  internal readonly marks: [F64; mark_count],
}
  claim @reach >= 0.0

// The measurement of no pixels.
internal fn Measurement.empty(target: Basis) -> Measurement {
  Measurement { target, reach: 0.0, marks: [0.0; mark_count] }
}

internal fn Measurement.add(edit self, excess: Excess) {
  @reach = max(@reach, excess.chroma)
  for mark in 0..mark_count { @marks[mark] = max(@marks[mark], excess.asked_at(mark)) }
}

// The measurement of both sets of pixels together.
pub fn Measurement.combined(self, other: Measurement) -> Measurement fails DifferentTargets {
  claim fails == (@target != other.target)
  claim if succeeds {
    result.target == @target and result.reach == max(@reach, other.reach)
  }

  if @target != other.target { fail DifferentTargets {} }
  var marks = @marks
  for mark in 0..mark_count { marks[mark] = max(marks[mark], other.marks[mark]) }
  Measurement { target: @target, reach: max(@reach, other.reach), marks }
}

// How far beyond the rim the colours of one hue have to make room for.
internal fn Measurement.reach_at(self, hue: F64) -> F64 {
  position = hue / degrees_per_mark
  before = position.to_int_clamped(0, mark_count - 1)
  between(@marks[before], @marks[(before + 1) % mark_count], position - F64(before))
}

// The reach that a pixel asks for at one mark.
fn Excess.asked_at(self, mark: Int) -> F64 {
  apart = (@hue / degrees_per_mark - F64(mark)).abs()
  gap = min(apart, F64(mark_count) - apart)
  if gap <= 1.0 { return @chroma }
  if gap < fade_marks { between(@chroma, 0.0, (gap - 1.0) / (fade_marks - 1.0)) } else { 0.0 }
}

// The reach that's a share of the way from one to another, going by how far they move colours. On a
// straight line, a huge reach would have its full effect right up to the end, and make an edge.
fn between(from: F64, to: F64, share: F64) -> F64 {
  reach = 1.0 / ((1.0 - share) / (from + ample_reach) + share / (to + ample_reach)) - ample_reach

  // This only undoes rounding, which would otherwise cost a pixel some of its room.
  reach.max_ignoring_nan(min(from, to)).min_ignoring_nan(max(from, to))
}
