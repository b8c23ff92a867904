import colourspace { Colour, D50, D65, Illuminant, InvalidWhite, Rgb, Srgb, White, Xyz }
import ./helpers { Tungsten, error }

test "adaptation takes one white to the other" {
  daylight = Xyz<D65>(0.3127 / 0.3290, 1.0, 0.3583 / 0.3290)
  expect error(daylight.to<Xyz<D50>>(), [0.3457 / 0.3585, 1.0, 0.2958 / 0.3585]) < 1e-14
  expect error(daylight.to<Xyz<Tungsten>>(), [0.44757 / 0.40745, 1.0, 0.14498 / 0.40745]) < 1e-14
}

test "D65 to D50 is the matrix that CSS Color 4 publishes" {
  expect error(Xyz<D65>(1, 0, 0).to<Xyz<D50>>(), [1.04792979, 0.02962781, -0.00924304]) < 1e-8
  expect error(Xyz<D65>(0, 1, 0).to<Xyz<D50>>(), [0.02294687, 0.99043443, 0.01505519]) < 1e-8
  expect error(Xyz<D65>(0, 0, 1).to<Xyz<D50>>(), [-0.05019227, -0.01707380, 0.75187428]) < 1e-8
}

test "converting to the same type changes nothing" {
  colour = Xyz<Tungsten>(0.1, -0.7, 3.3)
  expect colour.to<Xyz<Tungsten>>() == colour
}

test "a candle and a blue sky are usable whites" {
  expect White.new(0.5611, 0.4043) succeeds
  expect White.new(0.2525, 0.2523) succeeds
}

test "a white that can't be adapted to is refused" {
  (x, y) = each((0.3, 0.0), (0.3, -0.3), (0.9, 0.3), (0.0, 0.9), (F64.nan(), 0.3), (0.3, 1e-9))
  expect White.new(x, y) fails InvalidWhite {}
}

test "white balance makes a lamp's orange white neutral, and can be undone" {
  paper = Xyz<D65>(0.44757 / 0.40745, 1.0, 0.14498 / 0.40745).to<Rgb<Srgb>>()
  balanced = paper.adapted(Tungsten.white, D65.white)
  expect paper.red > 1.2 and error(balanced, [1.0, 1.0, 1.0]) < 1e-12
  expect error(balanced.adapted(D65.white, Tungsten.white), paper.coordinates()) < 1e-12
}
