// Laws about the package's calls. This file is only here for its proofs, and users can't import it.

import ./colourspace {
  Colour, DisplayP3, Gradient, HuePath, LinearRgb, Measurement, Perceptual, Photo, Profile, Rgb,
  RgbSpace, Space, Srgb,
}
import ./gamut { is_in_cube }

// For any profile, built in or not, and a colour in any space.
pub proof fn mapping_twice_equals_mapping_once(
  target: Profile,
  from: Space,
  coordinates: [F64; 3],
  holding: Perceptual,
  holding_again: Perceptual,
) {
  claim if gamut.fit(target, from, coordinates, holding) returns once {
    identical(gamut.fit(target, Space.rgb(target), once, holding_again), once)
  }
}

// The same for the call that users make, from any colour type to any RGB space.
pub proof fn fitting_twice_equals_fitting_once<C: Colour, S: RgbSpace>(
  colour: C,
  holding: Perceptual,
  holding_again: Perceptual,
) {
  claim if colour.fit<S>(holding) returns once { identical(once.fit<S>(holding_again), once) }
}

// This doesn't go by what a conversion says, as the claims on `fit` do.
pub proof fn a_colour_that_is_inside_is_unchanged<S: RgbSpace>(
  colour: Rgb<S>,
  holding: Perceptual,
) {
  require colour.is_within(0.0, 1.0)

  claim identical(colour.fit<S>(holding), colour)
  claim identical(colour.fit_profile(S.profile, holding), [colour.red, colour.green, colour.blue])
}

pub proof fn srgb_mapping_lands_inside_and_stays(colour: Rgb<DisplayP3>, holding: Perceptual) {
  claim if colour.fit<Srgb>(holding) returns once {
    once.is_within(0.0, 1.0) and identical(once.fit<Srgb>(holding), once)
  }
}

// Whatever the measurement, even that of a photo which doesn't go as far.
pub proof fn a_prepared_photo_is_inside(photo: Photo, target: Profile, measurement: Measurement?) {
  claim if photo.prepare_profile(target, measurement) returns prepared {
    prepared.size == photo.size() and every channels in prepared { is_in_cube(channels) }
  }
}

pub proof fn a_photo_that_is_inside_is_unchanged(colours: List<[F64; 3]>, target: Profile) {
  require every channels in colours { is_in_cube(channels) }

  claim Photo.from_space(Space.rgb(target), colours).prepare_profile(target) returns prepared
    and prepared == colours
}

pub proof fn preparing_twice_equals_preparing_once(
  photo: Photo,
  target: Profile,
  measurement: Measurement?,
) {
  claim if photo.prepare_profile(target, measurement) returns once {
    Photo.from_space(Space.rgb(target), once).prepare_profile(target) returns twice
      and twice == once
  }

  if photo.prepare_profile(target, measurement) returns once {
    a_photo_that_is_inside_is_unchanged(once, target)
  }
}

// The same for typed colours.
pub proof fn a_typed_photo_is_inside_and_stays<S: RgbSpace>(
  photo: Photo,
  measurement: Measurement?,
) {
  claim if photo.prepare<S>(measurement) returns once {
    once.size == photo.size()
      and (every colour in once { colour.is_within(0.0, 1.0) })
      and Photo(once).prepare<S>() returns twice
      and twice == once
  }
}

// A pixel's answer doesn't depend on where it is, or on which tile it's in.
pub proof fn equal_pixels_get_equal_answers(
  a: Photo,
  i: Size,
  b: Photo,
  j: Size,
  target: Profile,
  measurement: Measurement,
) {
  require i < a.size(), j < b.size(), identical(a.space, b.space), identical(a.at(i), b.at(j))

  claim if a.prepare_profile(target, measurement) returns from_a
      and b.prepare_profile(target, measurement) returns from_b {
    identical(from_a[i], from_b[j])
  }
}

pub proof fn two_tiles_measure_as_the_whole(
  first: List<[F64; 3]>,
  second: List<[F64; 3]>,
  whole: List<[F64; 3]>,
  source: Space,
  target: Profile,
) {
  require identical(whole, first + second)

  claim if Photo.from_space(source, first).measure(target) returns a
      and Photo.from_space(source, second).measure(target) returns b
      and Photo.from_space(source, whole).measure(target) returns all {
    a.combined(b) returns both and both == all and b.combined(a) returns swapped and swapped == all
  }
}

pub proof fn gradients_begin_and_end_on_their_colours<C: Colour>(
  colours: [C],
  through: Space,
  hue: HuePath,
  count: Size,
) {
  require count >= 2

  claim if Gradient.new(colours, through, hue) returns gradient {
    identical(gradient.at(0.0), colours[0])
      and identical(gradient.at(1.0), colours[colours.size - 1])
      and (if gradient.samples(count) returns samples {
        identical(samples[0], colours[0])
          and identical(samples[count - 1], colours[colours.size - 1])
      })
      and if gradient.even_samples(count) returns even {
        identical(even[0], colours[0]) and identical(even[count - 1], colours[colours.size - 1])
      }
  }
}

pub proof fn srgb_inside_is_unchanged(colour: Rgb<Srgb>, holding: Perceptual) {
  require colour.is_within(0.0, 1.0)

  claim identical(colour.fit<Srgb>(holding), colour)
}

// However bright a highlight is, more light or more exposure never dims it.
pub proof fn more_light_never_dims<S: RgbSpace>(light: LinearRgb<S>, extra: F64, factor: F64) {
  require light.red >= 0.0, light.green >= 0.0, light.blue >= 0.0
  require 0.0 <= extra <= 1e30, 1.0 <= factor <= 1e30

  claim is_as_bright(light.plus(LinearRgb<S>(extra, extra, extra)), light)
  claim is_as_bright(light.scaled(factor), light)
}

fn is_as_bright<S: RgbSpace>(light: LinearRgb<S>, other: LinearRgb<S>) -> Bool {
  light.red >= other.red and light.green >= other.green and light.blue >= other.blue
}

pub proof fn an_8_bit_pixel_is_inside_and_comes_back<S: RgbSpace>(pixel: [u8; 3]) {
  claim Rgb<S>.from_8_bit(pixel).is_within(0.0, 1.0)
  claim Rgb<S>.from_8_bit(pixel).to_8_bit() == pixel

  if Rgb<S>.from_8_bit(pixel).to_8_bit() returns back {
    nearest_level_is_the_same(pixel[0], back[0], 255.0)
    nearest_level_is_the_same(pixel[1], back[1], 255.0)
    nearest_level_is_the_same(pixel[2], back[2], 255.0)
  }
}

pub proof fn a_16_bit_pixel_is_inside_and_comes_back<S: RgbSpace>(pixel: [u16; 3]) {
  claim Rgb<S>.from_16_bit(pixel).is_within(0.0, 1.0)
  claim Rgb<S>.from_16_bit(pixel).to_16_bit() == pixel

  if Rgb<S>.from_16_bit(pixel).to_16_bit() returns back {
    nearest_level_is_the_same(pixel[0], back[0], 65535.0)
    nearest_level_is_the_same(pixel[1], back[1], 65535.0)
    nearest_level_is_the_same(pixel[2], back[2], 65535.0)
  }
}

pub proof fn the_lowest_and_highest_levels_are_exactly_black_and_white<S: RgbSpace>() {
  claim Rgb<S>.from_8_bit([0; 3]) == Rgb(0, 0, 0) and Rgb<S>.from_16_bit([0; 3]) == Rgb(0, 0, 0)
  claim Rgb<S>.from_8_bit([255; 3]) == Rgb(1, 1, 1)
  claim Rgb<S>.from_16_bit([65535; 3]) == Rgb(1, 1, 1)
}

proof fn nearest_level_is_the_same(level: u16, nearest: u16, top: F64) {
  require 1.0 <= top <= 65535.0
  require (F64(nearest) - F64(level) / top * top).abs() <= 0.500001

  claim nearest == level
}
