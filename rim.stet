// A gamut's rim: the chroma that a photo or a scale may keep at each Oklab lightness and hue.
//
// The most chroma that fits would do, if it didn't jump. But near sRGB's blue a ray of one
// lightness and hue runs almost along the gamut's surface, so a tiny change of hue moves its last
// point inside by 15%. So the rim lets a colour stray outside, at a price. Each point of the ray is
// worth its chroma, less a cost for how far its channels are out of range, and the rim is the
// greatest worth.
//
// - The best point can jump, but its worth can't. So the rim has no steps, whatever the gamut.
// - A point inside costs nothing, so the rim is never less than the most chroma that fits.
// - Where the ray leaves the gamut steeply, as it nearly always does, straying doesn't pay, and the
//   rim is the gamut's surface. Elsewhere it's so little outside that trimming the stray channel
//   only bends the hue slightly.

import ./cubic { Cubic }
import ./matrix { Matrix, Triple, map_three }
import ./perceptual { Model, Perceptual }
import ./profile { Profile }

// The chroma that it costs for a linear channel to be below 0 by 1, at a lightness of 1. A lower
// cost is smoother, but trims more. From Display P3 to sRGB, a cost of 1 moves lightness by over
// the 0.005 that's allowed, and 2.5 makes steps of nearly the 0.02 that's allowed.
const cost_below_zero = 1.5

// A scale's steps have half that allowance, so for a scale the cost falls toward blue, by this
// much. At 0.2, a step from deep blue to green still gets longer by over 0.01. Lowering the cost at
// every hue would put an edge at Display P3's yellow.
const scale_discount = 0.4

// The cost for a channel above 1. Trimming that could add chroma, so this is high enough that
// straying never pays in sRGB.
const cost_above_one = 5.0

// Within this much lightness of white, that cost grows without limit. Otherwise a gamut that's very
// flat there, as ProPhoto is, would have chroma left at the point where colours become white.
const near_white = 0.01

// No colour of the gamut has one of Oklab's three responses below `lowest` or above `highest`.
internal type Rim {
  to_channels: Matrix,
  lowest: Triple,
  highest: Triple,
  discount_at_blue: F64 = 0.0,
}

internal fn Rim.for_photo(profile: Profile) -> Rim {
  cones = Perceptual.oklab.basis()
  to_signals = cones.from_hub.after(profile.basis.to_hub)
  Rim {
    to_channels: profile.basis.from_hub.after(cones.to_hub),
    lowest: map_three(to_signals.rows, row => row.sum(weight => min(weight, 0.0)).cbrt()),
    highest: map_three(to_signals.rows, row => row.sum(weight => max(weight, 0.0)).cbrt()),
  }
}

internal fn Rim.for_scale(profile: Profile) -> Rim {
  Rim { ..Rim.for_photo(profile), discount_at_blue: scale_discount }
}

// The lightness is between 0 and 1, and `a` and `b` are those of the hue at a chroma of 1.
internal fn Rim.chroma_at(self, lightness: F64, a: F64, b: F64) -> F64 {
  claim result >= 0.0

  steps = Model.oklab.responses([0.0, a, b])
  signals = map_three(steps, step => Cubic.cubed(lightness, step))
  channels = map_three(
    @to_channels.rows,
    row => signals[0] * row[0] + signals[1] * row[1] + signals[2] * row[2],
  )

  // Between two points at which a channel crosses 0 or 1, the worth is a single cubic.
  far = @farthest(lightness, steps)
  var ends: List<F64> = [0.0, far]
  for channel in channels {
    channel.add_zeros(0.0, far, edit ends)
    (channel - Cubic { constant: 1.0 }).add_zeros(0.0, far, edit ends)
  }

  ends.sort_by(end => end)
  cost_below = cost_below_zero - @discount_at_blue * max(-b, 0.0)
  var best = 0.0
  for i in 1..ends.size {
    (low, high) = (ends[i - 1], ends[i])
    peak = worth(channels, lightness, cost_below, (low + high) / 2.0).peak(low, high)
    best = best.max_ignoring_nan(peak)
  }

  best
}

// A chroma beyond which nothing is inside. Further out the channels level off, so that a distant
// point could seem worth its cost.
fn Rim.farthest(self, lightness: F64, steps: Triple) -> F64 {
  var far = F64.infinity()
  for i, step in steps {
    travel = if step > 0.0 { @highest[i] - lightness } else { lightness - @lowest[i] }
    far = far.min_ignoring_nan(travel / step.abs())
  }

  far
}

// The worth of each chroma at which the same channels are out of range as at `around`.
fn worth(channels: [Cubic; 3], lightness: F64, cost_below: F64, around: F64) -> Cubic {
  cost_above = cost_above_one * max(1.0, near_white / (1.0 - lightness))
  var cost = Cubic { constant: 0.0 }
  for channel in channels {
    light = channel.at(around)
    if light < 0.0 { cost -= channel * cost_below }
    if light > 1.0 { cost += (channel - Cubic { constant: 1.0 }) * cost_above }
  }

  // Light goes with the cube of lightness, so this gives a dark colour's rim a bright one's shape.
  Cubic { constant: 0.0, linear: 1.0 } - cost / lightness / lightness
}
