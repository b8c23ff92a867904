const rounded_srgb = Transfer.new(2.4, offset: 0.055, threshold: 0.04045)
const rounded_rec709 = Transfer.new(1.0 / 0.45, offset: 0.099, threshold: 0.081)

expect rounded_srgb.slope.is_near(12.92, 1e-4)
expect rounded_srgb.decode(0.5).is_near(0.21404114, 1e-8)
expect rounded_srgb.decode(-0.5).is_near(-0.21404114, 1e-8)
expect Transfer.new(2.0).decode(3.0) == 9.0
expect Transfer.new(2.0).encode(-0.25) == -0.5

test "a standard's rounded constants leave no step at the threshold" {
  encoded = 0.081 + F64(each(-30..=30)) * 1e-5
  expect rounded_rec709.encode(rounded_rec709.decode(encoded)).is_near(encoded, 1e-15)
}

test "any curve that's accepted keeps black and white, rises, and can be undone" (
  gamma: u8,
  offset: u8,
  threshold: u8,
  value: i16,
) {
  curve = Transfer.new(
    0.1 + F64(gamma) / 26.0,
    F64(offset) / 255.0,
    F64(threshold) / 256.0,
  ) catch _ {
    return
  }

  expect curve.decode(0.0) == 0.0 and curve.decode(1.0) == 1.0
  expect curve.encode(0.0) == 0.0 and curve.encode(1.0) == 1.0

  encoded = F64(value) / 16384.0
  expect curve.decode(encoded) < curve.decode(encoded + 1e-6)
  expect curve.encode(curve.decode(encoded)).is_near(encoded, 1e-13)
}

test "parameters that make no usable curve are refused" {
  expect Transfer.new(each(0.0, -2.2, 11.0, F64.nan(), F64.infinity())) fails :gamma
  expect Transfer.new(2.4, each(-0.1, 1.5, F64.nan()), 0.04) fails :offset
}

// On the first of these curves, bright channels grew so large that HSL lost the dim ones.
test "a gamma below 1 is refused, such as a PNG's that hasn't been inverted" {
  expect Transfer.new(each(0.1157262391709083, 0.45455)) fails :gamma
}

test "an offset needs a toe, or black would give off light" {
  expect Transfer.new(2.4, 0.055, each(0.0, 1e-9, -0.04, 1.0, F64.nan())) fails :threshold
}
