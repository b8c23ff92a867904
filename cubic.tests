fn with_zeros(a: F64, b: F64, c: F64) -> Cubic {
  Cubic { constant: -a * b * c, linear: a * b + b * c + a * c, square: -(a + b + c), cube: 1.0 }
}

fn finds(cubic: Cubic, low: F64, high: F64, expected: F64) -> Bool {
  cubic.last_zero(low, high) is some(zero) and zero.is_near(expected, 1e-12 * expected)
}

expect Cubic.cubed(1.0, 2.0).at(3.0) == 343.0

test "the highest zero in the range is found" {
  cubic = with_zeros(0.1, 0.2, 0.3)
  expect finds(cubic, 0.0, 1.0, 0.3)
  expect finds(cubic, 0.0, 0.19, 0.1)
  expect finds(-cubic, 0.0, 0.29, 0.2)
  expect cubic.last_zero(0.11, 0.19) is none
}

test "a narrow dip below zero isn't stepped over" {
  expect finds(with_zeros(0.1, 0.5, 0.501), 0.2, 1.0, 0.501)
}

test "lines and parabolas count as cubics" {
  expect finds(Cubic { constant: -1.0, linear: 4.0 }, 0.0, 1.0, 0.25)
  expect finds(Cubic { constant: 2.0, linear: -3.0, square: 1.0 }, 0.0, 9.0, 2.0)
}

test "the range may dwarf the zero" {
  expect finds(with_zeros(0.1, 0.2, 0.3), 0.0, 1e300, 0.3)
  expect finds(with_zeros(1e-15, 2e-15, 3e-15), 0.0, 1.0, 3e-15)
}

fn has_zeros(cubic: Cubic, low: F64, high: F64, expected: [F64]) -> Bool {
  var zeros = List<F64>()
  cubic.add_zeros(low, high, edit zeros)
  zeros.size == expected.size and every i, zero in zeros { zero.is_near(expected[i], 1e-12) }
}

test "every zero in a range is listed, whether the cubic rises or falls there" {
  cubic = with_zeros(0.1, 0.2, 0.3) * each(1.0, -1.0)
  expect has_zeros(cubic, 0.0, 1.0, [0.3, 0.2, 0.1])
  expect has_zeros(cubic, 0.15, 0.25, [0.2])
  expect has_zeros(cubic, 0.11, 0.19, [])
  expect has_zeros(Cubic { constant: 1.0, linear: -4.0 }, 0.0, 1.0, [0.25])
}

test "a peak is at a turn, or at either end" {
  cubic = Cubic { constant: 0.0, linear: -3.0, cube: 1.0 }
  expect cubic.peak(-2.0, 1.5) == 2.0
  expect cubic.peak(-2.0, 3.0) == 18.0
  expect cubic.peak(0.0, 1.5) == 0.0
}
