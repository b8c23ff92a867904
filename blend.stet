// A straight path between two colours in one space.

import ./form { Form }
import ./grey { is_faint }
import ./matrix { Triple, map_three }
import ./space { Space, convert }

// Which way a gradient goes round the hue circle. Between opposite hues, `shorter` increases and
// `longer` decreases. Between equal ones, only `longer` makes a full turn.
pub type HuePath = shorter | longer | increasing | decreasing

// Hues that are within this many degrees of equal, or of opposite, count as exactly so. Otherwise
// rounding would decide whether a gradient from red to dark red goes through the whole rainbow.
const hue_tolerance = 1e-6

const oklch = Space.lch(:oklab)

// A stop's colour in the space that it's mixed in, and the coordinates there that it's mixed as.
internal data MixingPoint { given: Triple, mixed: Triple }

internal fn MixingPoint.of(source: Space, space: Space, coordinates: Triple) -> MixingPoint {
  given = convert(source, space, coordinates)
  point = MixingPoint { given, mixed: space.form.with_positive_chroma(given) }

  // In a space with no hue, a faint tint stays faint.
  if space.form is :rectangular { return point }

  // An exact grey isn't swapped for another. This is why a white or a black that's given in the HSL
  // or HSV that it's mixed in keeps its saturation, which the swap below would set to 0.
  if space.form.has_no_hue(point.mixed) { return point }

  [lightness, chroma, _] = convert(source, oklch, coordinates)
  if not is_faint(chroma, lightness) { return point }

  MixingPoint { given, mixed: convert(oklch, space, [lightness, 0.0, 0.0]) }
}

internal type Blend { from: Triple, to: Triple }

internal fn Blend.new(space: Space, from: Triple, to: Triple, path: HuePath) -> Blend {
  form = space.form
  var blend = Blend { from, to }
  hue = form.hue_position() else return blend

  // A grey has no hue of its own, so it takes that of the other end.
  if form.has_no_hue(from) {
    blend.from[hue] = to[hue]
  } else if form.has_no_hue(to) {
    blend.to[hue] = from[hue]
  } else {
    (start, end) = (from[hue].floor_mod(360.0), to[hue].floor_mod(360.0))

    // The way round is chosen as if there were no rounding, and then leads to the very hue given.
    turn = path.turn((end - space.hue_error(to)) - (start - space.hue_error(from)))
    blend.from[hue] = start
    blend.to[hue] = end + 360.0 * ((start + turn - end) / 360.0).round()
  }

  blend
}

// The coordinates at a share of the way along, from 0 to 1.
internal fn Blend.at(self, form: Form, share: F64) -> Triple {
  var mixed = map_three([0, 1, 2], i => mix(@from[i], @to[i], share))
  if form.hue_position() is some(hue) { mixed[hue] = mixed[hue].floor_mod(360.0) }
  mixed
}

// The limits stop rounding from going past an end, which could be the edge of a gamut.
fn mix(from: F64, to: F64, share: F64) -> F64 {
  (from * (1.0 - share) + to * share).clamp(min(from, to), max(from, to))
}

// The signed angle to turn through, in order to change a hue by `difference`.
fn HuePath.turn(self, difference: F64) -> F64 {
  up = difference.floor_mod(360.0)
  down = up - 360.0
  if min(up, -down) <= hue_tolerance {
    return if self is :longer { 360.0 } else { 0.0 }
  }

  is_up_shorter = up <= 180.0 + hue_tolerance
  match self {
    :shorter => if is_up_shorter { up } else { down }
    :longer => if is_up_shorter { down } else { up }
    :increasing => up
    :decreasing => down
  }
}
