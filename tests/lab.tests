import colors
import colourspace { Colour, D50, D65, Lab, Oklab, Rgb, Srgb, Xyz }
import ./helpers { Tungsten, error }

test "Oklab gives the values in its author's table" {
  expect error(Xyz<D65>(1, 0, 0).to<Oklab>(), [0.450, 1.236, -0.019]) < 1e-3
  expect error(Xyz<D65>(0, 1, 0).to<Oklab>(), [0.922, -0.671, 0.263]) < 1e-3
  expect error(Xyz<D65>(0, 0, 1).to<Oklab>(), [0.153, -1.415, -0.449]) < 1e-3
}

test "Oklab agrees with the standard library's, which is only for 8-bit sRGB" (
  r: u8,
  g: u8,
  b: u8,
) {
  (lightness, green_red, blue_yellow) = colors.rgb(r, g, b).to_oklab()
  colour = Rgb<Srgb>(F64(r) / 255.0, F64(g) / 255.0, F64(b) / 255.0)
  expect error(colour.to<Oklab>(), [lightness, green_red, blue_yellow]) < 1e-6
}

test "CIELAB gives the published values for sRGB's primaries" {
  expect error(Rgb<Srgb>(1, 0, 0).to<Lab<D50>>(), [54.29, 80.80, 69.89]) < 0.01
  expect error(Rgb<Srgb>(0, 0, 1).to<Lab<D50>>(), [29.57, 68.29, -112.03]) < 0.01
  expect error(Rgb<Srgb>(0, 1, 0).to<Lab<D65>>(), [87.74, -86.18, 83.19]) < 0.01
}

fn standard_f(t: F64) -> F64 {
  if t > 216.0 / 24389.0 { t.cbrt() } else { (24389.0 / 27.0 * t + 16.0) / 116.0 }
}

test "CIELAB follows the standard's formula on both sides of its knee" {
  x = each(-0.1, 0.0, 0.009, 0.01, 0.7)
  y = each(0.0, 0.0088, 0.0089, 2.0)
  z = each(0.003, 0.004, 0.3)
  f = [standard_f(x * 0.40745 / 0.44757), standard_f(y), standard_f(z * 0.40745 / 0.14498)]
  expected = [116.0 * f[1] - 16.0, 500.0 * (f[0] - f[1]), 200.0 * (f[1] - f[2])]
  expect error(Xyz<Tungsten>(x, y, z).to<Lab<Tungsten>>(), expected) < 1e-11
  expect error(Lab<Tungsten>.from_coordinates(expected).to<Xyz<Tungsten>>(), [x, y, z]) < 1e-14
}

test "distance is measured in Oklab, whatever the types" {
  expect Rgb<Srgb>(0, 0, 0).distance(Lab<D50>(100, 0, 0)).is_near(1.0, 1e-14)
  expect Oklab(0.5, 0.1, 0.0).distance(Oklab(0.6, -0.1, 0.2)).is_near(0.3, 1e-14)
  expect Oklab(0, 0, 0).distance(Oklab(200, -300, 600)).is_near(700.0, 1e-12)
}
