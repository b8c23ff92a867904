// The expected values are from the standards, and from the matrices in CSS Color 4.

import colourspace {
  AdobeRgb, Colour, D50, D65, DisplayP3, Illuminant, LinearRgb, Primaries, ProPhoto, Profile,
  Rec2020, Rgb, RgbSpace, Srgb, Transfer, Xyz,
}
import ./helpers { Aces, error }

test "the built-in primaries give the published XYZ" {
  expect error(Rgb<Srgb>(1, 0, 0).to<Xyz<D65>>(), [0.41239080, 0.21263901, 0.01933082]) < 1e-8
  expect error(Rgb<Srgb>(0, 1, 0).to<Xyz<D65>>(), [0.35758434, 0.71516868, 0.11919478]) < 1e-8
  expect error(Rgb<DisplayP3>(1, 0, 0).to<Xyz<D65>>(), [0.48657095, 0.22897456, 0.0]) < 1e-8
  expect error(Rgb<DisplayP3>(0, 1, 0).to<Xyz<D65>>(), [0.26566769, 0.69173852, 0.04511338]) < 1e-8
  expect error(Rgb<AdobeRgb>(1, 0, 0).to<Xyz<D65>>(), [0.57666904, 0.29734498, 0.02703136]) < 1e-8
  expect error(Rgb<AdobeRgb>(0, 1, 0).to<Xyz<D65>>(), [0.18555824, 0.62736357, 0.07068885]) < 1e-8
  expect error(Rgb<Rec2020>(1, 0, 0).to<Xyz<D65>>(), [0.63695805, 0.26270021, 0.0]) < 1e-8
  expect error(Rgb<Rec2020>(0, 1, 0).to<Xyz<D65>>(), [0.14461690, 0.67799807, 0.02807269]) < 1e-8
  expect error(Rgb<ProPhoto>(1, 0, 0).to<Xyz<D50>>(), [0.79776664, 0.28807483, 0.0]) < 1e-8
  expect error(Rgb<ProPhoto>(0, 1, 0).to<Xyz<D50>>(), [0.13518130, 0.71183523, 0.0]) < 1e-8
}

fn decoded<S: RgbSpace>() -> LinearRgb<S> { Rgb<S>(0.01, 0.5, 1).to() }

test "the built-in curves follow their standards, in the toe and above it" {
  srgb = [0.01 / 12.92, (0.555 / 1.055).pow(2.4), 1.0]
  expect error(decoded<Srgb>(), srgb) < 1e-15 and error(decoded<DisplayP3>(), srgb) < 1e-15
  expect error(decoded<AdobeRgb>(), [0.01.pow(2.19921875), 0.5.pow(2.19921875), 1.0]) < 1e-15
  expect error(decoded<Rec2020>(), [0.01 / 4.5, (0.5993 / 1.0993).pow(1.0 / 0.45), 1.0]) < 2e-6
  expect error(decoded<ProPhoto>(), [0.01 / 16.0, 0.5.pow(1.8), 1.0]) < 1e-15
}

test "a colour outside the target's gamut isn't clipped" {
  expect error(Rgb<DisplayP3>(1, 0, 0).to<Rgb<Srgb>>(), [1.0931, -0.2267, -0.1501]) < 1e-4
}

test "a user's space converts as its standard says" {
  expect error(Rgb<Srgb>(1, 0, 0).to<Rgb<Aces>>(), [0.43963, 0.08978, 0.01754]) < 1e-5
  expect error(Rgb<Aces>(1, 1, 1).to<Rgb<Srgb>>(), [1.0, 1.0, 1.0]) < 1e-14
}

test "linear light can be added and scaled" {
  mixed = LinearRgb<Srgb>(1, 0, 0).plus(LinearRgb<Srgb>(0, 1, 0)).scaled(0.5)
  expect error(mixed.to<Rgb<Srgb>>(), [0.735357, 0.735357, 0.0]) < 1e-6
}

test "adding and scaling don't clip" {
  light = LinearRgb<Srgb>(2, -3, 1e30)
  expect light.plus(LinearRgb<Srgb>(0.5, -1, 1e30)) == LinearRgb(2.5, -4, 2e30)
  expect light.scaled(4.0) == LinearRgb(8, -12, 4e30)
  expect light.scaled(-4.0) == LinearRgb(-8, 12, -4e30)
}

fn with_blue(blue: (F64, F64)) -> Profile {
  Profile.new(Primaries((0.6, 0.3), (0.3, 0.6), blue), D65.white, Transfer.new(2.2))
}

test "primaries that span no usable triangle are refused" {
  expect with_blue(
    each((0.6, 0.3), (0.45, 0.45), (0.45, 0.4499), (F64.nan(), 0.1))
  ) fails :degenerate
}

test "primaries that can't add up to the white are refused" {
  expect with_blue((0.4, 0.1)) fails :white_outside
  expect with_blue((0.15, 0.06)) succeeds
}
