// What measuring a photo finds, which is all that one pixel's answer knows of the others.
//
// A pixel that's outside the target has two amounts of Oklab chroma:
// - Its loss is what it gives up when it's prepared alone. The greatest loss is the photo's reach,
//   which is there for users to read. It never decides how far a colour is eased.
// - Its room is the chroma beyond the rim that it asks to have squeezed inside.
//
// Room is recorded at 60 marks round the hue circle, and the room at any hue is between that of the
// two marks beside it. A pixel asks for all of its room at the two marks beside it, so it always
// has that much, and for less and less at the next few. Each mark keeps the most that it's asked
// for, so the pixels' order makes no difference, and nor does cutting them into tiles.

import ./basis { Basis }

internal const mark_count = 60
const degrees_per_mark = 360.0 / F64(mark_count)

// A pixel asks for nothing this many marks away. A colour looks one mark further, which makes 42
// degrees, safely under the 45 that's promised.
const fade_marks = 6.0

// About half the chroma at sRGB's surface. Room far beyond this moves colours little further.
const ample_room = 0.125

pub data DifferentTargets {}

DifferentTargets is Shown {
  fn text(self) -> Text { "the measurement was made for another target's gamut" }
}

// What's measured of one pixel that's outside. Its hue is from 0 to 360 degrees.
internal data Excess { loss: F64, room: F64, hue: F64 } where loss > 0.0, room >= 0.0

// How far some pixels go outside one target's gamut, at each hue.
pub type Measurement {
  internal readonly target: Basis,

  // The most Oklab chroma that any of the pixels loses when it's prepared alone. It's above 0 if
  // any is outside, not counting those that are as light as white or as dark as black.
  pub readonly reach: F64,
  internal readonly marks: [F64; mark_count],
}
  claim @reach >= 0.0
  claim every room in @marks { identical(room, 0.0) or (room > 0.0 and @reach > 0.0) }

// The measurement of no pixels.
internal fn Measurement.empty(target: Basis) -> Measurement {
  Measurement { target, reach: 0.0, marks: [0.0; mark_count] }
}

internal fn Measurement.add(edit self, excess: Excess) {
  claim identical(@target, old @target) and @reach == max(old @reach, excess.loss)
  claim every mark in 0..mark_count {
    @marks[mark] == max((old @marks)[mark], excess.asked_at(mark))
  }

  @reach = max(@reach, excess.loss)
  for mark in 0..mark_count { @marks[mark] = max(@marks[mark], excess.asked_at(mark)) }
}

// The measurement of both sets of pixels together.
pub fn Measurement.combined(self, other: Measurement) -> Measurement fails DifferentTargets {
  claim fails == (@target != other.target)
  claim if succeeds {
    result.target == @target
      and result.reach == max(@reach, other.reach)
      and every mark in 0..mark_count { result.marks[mark] == max(@marks[mark], other.marks[mark]) }
  }

  if @target != other.target { fail DifferentTargets {} }
  var marks = @marks
  for mark in 0..mark_count { marks[mark] = max(marks[mark], other.marks[mark]) }
  Measurement { target: @target, reach: max(@reach, other.reach), marks }
}

// The room that the colours of one hue have to make.
internal fn Measurement.room_at(self, hue: F64) -> F64 {
  claim result >= 0.0 and if @reach == 0.0 { result == 0.0 }

  (before, after) = marks_beside(hue)
  room_between(@marks[before], @marks[after], hue / degrees_per_mark - F64(before))
}

internal fn marks_beside(hue: F64) -> (Int, Int) {
  claim 0 <= result.0 < mark_count and 0 <= result.1 < mark_count
  claim if 0.0 <= hue <= 360.0 {
    F64(result.0) <= hue / degrees_per_mark <= F64(result.0) + 1.0
  }

  before = (hue / degrees_per_mark).to_int_clamped(0, mark_count - 1)
  (before, (before + 1) % mark_count)
}

// The room that a pixel asks for at one mark.
internal fn Excess.asked_at(self, mark: Int) -> F64 {
  claim 0.0 <= result <= @room

  apart = (@hue / degrees_per_mark - F64(mark)).abs()
  gap = min(apart, F64(mark_count) - apart)
  if gap <= 1.0 { return @room }
  if gap < fade_marks { room_between(@room, 0.0, (gap - 1.0) / (fade_marks - 1.0)) } else { 0.0 }
}

// The room that's a share of the way from one amount to another, going by how far they move
// colours. On a straight line, a huge amount would have its full effect right up to the end, and
// make an edge.
fn room_between(from: F64, to: F64, share: F64) -> F64 {
  claim if from >= 0.0 and to >= 0.0 { min(from, to) <= result <= max(from, to) }

  room = 1.0 / ((1.0 - share) / (from + ample_room) + share / (to + ample_room)) - ample_room

  // This only undoes rounding, which would otherwise cost a pixel some of its room.
  room.max_ignoring_nan(min(from, to)).min_ignoring_nan(max(from, to))
}

// Two hues are 45 degrees or more apart, the short way round.
internal spec fn are_far_apart(a: F64, b: F64) -> Bool {
  0.0 <= a <= 360.0 and 0.0 <= b <= 360.0 and 45.0 <= (a - b).abs() <= 315.0
}

internal proof fn a_far_pixel_asks_for_nothing(excess: Excess, hue: F64) {
  require are_far_apart(excess.hue, hue)

  claim excess.asked_at(marks_beside(hue).0) == 0.0
  claim excess.asked_at(marks_beside(hue).1) == 0.0

  (before, after) = marks_beside(hue)
  position = excess.hue / degrees_per_mark
  prove 7.4 <= (position - hue / degrees_per_mark).abs() <= 52.6
  prove 6.3 <= (position - F64(before)).abs() <= 53.7
  prove F64(after) == F64(before) + 1.0 or (F64(after) == 0.0 and F64(before) == 59.0)
  prove 6.3 <= (position - F64(after)).abs() <= 53.7
}

internal proof fn a_pixel_asks_for_all_beside_it(excess: Excess) {
  require 0.0 <= excess.hue <= 360.0

  claim excess.asked_at(marks_beside(excess.hue).0) == excess.room
  claim excess.asked_at(marks_beside(excess.hue).1) == excess.room

  (before, after) = marks_beside(excess.hue)
  position = excess.hue / degrees_per_mark
  prove (position - F64(before)).abs() <= 1.0 by { cases before }
  if before == 59 {
    prove after == 0 and 59.0 <= position <= 60.0
  } else {
    prove F64(after) - 1.0 <= position <= F64(after)
    prove (position - F64(after)).abs() <= 1.0 by { cases after }
  }
}
