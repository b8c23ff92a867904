// Oklab and CIELAB. Both compress three linear signals by a cube root, and then mix those responses
// into a lightness and two opponent axes, a and b.

import ./basis { Basis }
import ./cubic { Cubic }
import ./matrix { Matrix, Triple, magnitude, map_three }
import ./white { White }

// A choice of perceptual space.
pub type Perceptual = oklab | cielab(White)

// The formula of a perceptual space, which is the same whatever its white.
internal table Model | white_lightness: F64 {
  oklab              | 1.0
  cielab             | 100.0
}

// Oklab's matrices are those of CSS Color 4, which take the hub's white to exactly (1, 0, 0).
const xyz_to_cones = Matrix {
  rows: [
    [0.8190224379967030, 0.3619062600528904, -0.1288737815209879],
    [0.0329836539323885, 0.9292868615863434, 0.0361446663506424],
    [0.0481771893596242, 0.2642395317527308, 0.6335478284694309],
  ],
}

const oklab_mix = Matrix {
  rows: [
    [0.2104542683093140, 0.7936177747023054, -0.0040720430116193],
    [1.9779985324311684, -2.4285922420485799, 0.4505937096174110],
    [0.0259040424655478, 0.7827717124575296, -0.8086757549230774],
  ],
}

const oklab_unmix = oklab_mix.inverse()
const oklab_basis = Basis.of(xyz_to_cones.inverse()) else panic("Oklab's cones are independent")

const cielab_mix = Matrix { rows: [[0.0, 116.0, 0.0], [500.0, -500.0, 0.0], [0.0, 200.0, -200.0]] }
const cielab_unmix = cielab_mix.inverse()

// CIELAB's response is a straight line below the knee. A response here is the standard's f(t) less
// its offset, so that black is exactly zero and dark colours keep their precision.
const cielab_offset = 4.0 / 29.0
const cielab_knee = 2.0 / 29.0
const cielab_slope = 841.0 / 108.0

internal fn Perceptual.model(self) -> Model {
  match self {
    :oklab => :oklab
    :cielab(_) => :cielab
  }
}

// The basis of the three signals. Each of them is 1 for white.
internal fn Perceptual.basis(self) -> Basis {
  match self {
    :oklab => oklab_basis
    :cielab(white) => white.basis.in_units_of(white.chromaticity.at_full_luminance())
  }
}

// From the linear signals to lightness, a and b.
internal fn Model.encode(self, signals: Triple) -> Triple {
  match self {
    :oklab => oklab_mix.apply(map_three(signals, signal => signal.cbrt()))
    :cielab => cielab_mix.apply(map_three(signals, cielab_response))
  }
}

// From lightness, a and b to the linear signals.
internal fn Model.decode(self, lab: Triple) -> Triple {
  match self {
    :oklab => map_three(@responses(lab), cube)
    :cielab => map_three(@responses(lab), cielab_signal)
  }
}

// From lightness, a and b to the responses, which in Oklab are the signals' cube roots.
internal fn Model.responses(self, lab: Triple) -> Triple {
  match self {
    :oklab => oklab_unmix.apply(lab)
    :cielab => cielab_unmix.apply(lab)
  }
}

fn cielab_response(signal: F64) -> F64 {
  line = signal * cielab_slope
  if line <= cielab_knee { line } else { signal.cbrt() - cielab_offset }
}

fn cielab_signal(response: F64) -> F64 {
  if response <= cielab_knee { response / cielab_slope } else { cube(response + cielab_offset) }
}

fn cube(x: F64) -> F64 { x * x * x }

// The colours of one lightness and hue. At a distance d from grey, the responses are grey + d *
// step.
internal type Ray { model: Model, grey: Triple, step: Triple, internal readonly length: F64 }

// The ray that ends at this colour. Distances are in responses, so both models have the same scale.
internal fn Model.ray_to(self, lab: Triple) -> Ray {
  // The direction is found apart from the length, which may overflow.
  scale = max(lab[1].abs(), lab[2].abs())
  direction = @responses([0.0, lab[1] / scale, lab[2] / scale])
  step = map_three(direction, response => response / magnitude(direction))
  length = min(scale * magnitude(direction), F64.max_value())
  Ray { model: self, grey: @responses([lab[0], 0.0, 0.0]), step, length }
}

// Gives the linear signals as cubics in the distance, and the distance from which those hold, up to
// `far`. That's the whole ray in Oklab, but in CIELAB it stops where a response passes the knee.
internal fn Ray.piece_before(self, far: F64) -> (F64, [Cubic; 3]) {
  match @model {
    :oklab => (0.0, map_three([0, 1, 2], i => Cubic.cubed(@grey[i], @step[i])))
    :cielab => {
      var near = 0.0
      for i in 0..3 {
        knee = (cielab_knee - @grey[i]) / @step[i]
        if near < knee < far { near = knee }
      }

      middle = near + (far - near) / 2.0
      (near, map_three([0, 1, 2], i => cielab_piece(@grey[i], @step[i], middle)))
    }
  }
}

// cielab_signal(start + d * step), for the d that are on the same side of the knee as `around`.
fn cielab_piece(start: F64, step: F64, around: F64) -> Cubic {
  if start + around * step <= cielab_knee {
    Cubic { constant: start, linear: step } / cielab_slope
  } else {
    Cubic.cubed(start + cielab_offset, step)
  }
}
