// Cubic polynomials, and searches for their zeros and peaks.

// Newton's method usually takes about five steps. It takes more for a root that's tiny beside the
// range, and this is enough for one that's 1e-15 of it.
const max_steps = 100

// The error after a step is about the square of that step, so this is full precision.
const last_step = 1e-9

internal data Cubic { constant: F64, linear: F64 = 0.0, square: F64 = 0.0, cube: F64 = 0.0 }

pub Cubic is vector

// (start + step * x) ^ 3
internal fn Cubic.cubed(start: F64, step: F64) -> Cubic {
  Cubic {
    constant: start * start * start,
    linear: 3.0 * start * start * step,
    square: 3.0 * start * step * step,
    cube: step * step * step,
  }
}

internal fn Cubic.at(self, x: F64) -> F64 { ((@cube * x + @square) * x + @linear) * x + @constant }

fn Cubic.slope_at(self, x: F64) -> F64 { (3.0 * @cube * x + 2.0 * @square) * x + @linear }

// For a cubic that's positive at `high`, finds the highest point from `low` at which it's zero.
internal fn Cubic.last_zero(self, low: F64, high: F64) -> F64? {
  var top = high
  for turn in @turns() {
    if not (low < turn < top) { continue }
    if @at(turn) <= 0.0 { return @zero_while_rising(turn, top) }
    top = turn
  }

  if @at(low) <= 0.0 { @zero_while_rising(low, top) } else { none }
}

// Adds each point from `low` to `high` at which the cubic changes sign, highest first.
internal fn Cubic.add_zeros(self, low: F64, high: F64, edit zeros: List<F64>) {
  [upper_turn, lower_turn] = @turns()
  var top = high
  for bottom in [upper_turn, lower_turn, low] {
    if not (low <= bottom < top) { continue }
    if @at(bottom) <= 0.0 < @at(top) { zeros.push(@zero_while_rising(bottom, top)) }
    if @at(top) <= 0.0 < @at(bottom) { zeros.push((-self).zero_while_rising(bottom, top)) }
    top = bottom
  }
}

// The greatest value from `low` to `high`.
internal fn Cubic.peak(self, low: F64, high: F64) -> F64 {
  var peak = max(@at(low), @at(high))
  for turn in @turns() {
    if low < turn < high { peak = max(peak, @at(turn)) }
  }

  peak
}

// The points at which the slope is zero, highest first. One that doesn't exist is infinite or NaN.
fn Cubic.turns(self) -> [F64; 2] {
  // This form of the quadratic formula avoids cancellation, and allows a cube of zero.
  q = -(@square + (@square * @square - 3.0 * @cube * @linear).sqrt().copysign(@square))
  a = q / (3.0 * @cube)
  b = @linear / q
  if a < b { [b, a] } else { [a, b] }
}

// Newton's method, which halves the bracket instead whenever a step would leave it.
fn Cubic.zero_while_rising(self, low: F64, high: F64) -> F64 {
  // The zeros that matter are near 1 or below, while `high` may be astronomical.
  var below = low, above = high, x = min(high, low + 1.0)
  for _ in 0..max_steps {
    value = @at(x)
    if value > 0.0 { above = x } else { below = x }

    next = x - value / @slope_at(x)
    if (next - x).abs() <= last_step * x.abs() { return next }
    x = if below < next < above { next } else { (below + above) / 2.0 }
  }

  x
}
