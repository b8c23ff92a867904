// Laws about the package's calls. This file is only here for its proofs, and users can't import it.

import ./colourspace {
  Colour, DisplayP3, Gradient, HuePath, LinearRgb, Perceptual, Profile, Rgb, RgbSpace, Space, Srgb,
}
import ./gamut

// For any profile, built in or not, and a colour in any space.
pub proof fn mapping_twice_equals_mapping_once(
  target: Profile,
  from: Space,
  coordinates: [F64; 3],
  holding: Perceptual,
  holding_again: Perceptual,
) {
  claim if gamut.fit(target, from, coordinates, holding) returns once {
    identical(gamut.fit(target, Space.rgb(target), once, holding_again), once)
  }
}

// The same for the call that users make, from any colour type to any RGB space.
pub proof fn fitting_twice_equals_fitting_once<C: Colour, S: RgbSpace>(
  colour: C,
  holding: Perceptual,
  holding_again: Perceptual,
) {
  claim if colour.fit<S>(holding) returns once { identical(once.fit<S>(holding_again), once) }
}

// This doesn't go by what a conversion says, as the claims on `fit` do.
pub proof fn a_colour_that_is_inside_is_unchanged<S: RgbSpace>(
  colour: Rgb<S>,
  holding: Perceptual,
) {
  require colour.is_within(0.0, 1.0)

  claim identical(colour.fit<S>(holding), colour)
  claim identical(colour.fit_profile(S.profile, holding), [colour.red, colour.green, colour.blue])
}

pub proof fn srgb_mapping_lands_inside_and_stays(colour: Rgb<DisplayP3>, holding: Perceptual) {
  claim if colour.fit<Srgb>(holding) returns once {
    once.is_within(0.0, 1.0) and identical(once.fit<Srgb>(holding), once)
  }
}

pub proof fn gradients_begin_and_end_on_their_colours(
  colours: [Rgb<Srgb>],
  through: Space,
  hue: HuePath,
  count: Size,
) {
  require count >= 2

  claim if Gradient.new(colours, through, hue) returns gradient {
    identical(gradient.at(0.0), colours[0])
      and identical(gradient.at(1.0), colours[colours.size - 1])
      and identical(gradient.samples(count)[0], colours[0])
      and identical(gradient.samples(count)[count - 1], colours[colours.size - 1])
      and if gradient.even_samples(count) returns even {
        identical(even[0], colours[0]) and identical(even[count - 1], colours[colours.size - 1])
      }
  }
}

pub proof fn srgb_inside_is_unchanged(colour: Rgb<Srgb>, holding: Perceptual) {
  require colour.is_within(0.0, 1.0)

  claim identical(colour.fit<Srgb>(holding), colour)
}

// However bright a highlight is, more light or more exposure never dims it.
pub proof fn more_light_never_dims<S: RgbSpace>(light: LinearRgb<S>, extra: F64, factor: F64) {
  require light.red >= 0.0, light.green >= 0.0, light.blue >= 0.0
  require 0.0 <= extra <= 1e30, 1.0 <= factor <= 1e30

  claim is_as_bright(light.plus(LinearRgb<S>(extra, extra, extra)), light)
  claim is_as_bright(light.scaled(factor), light)
}

fn is_as_bright<S: RgbSpace>(light: LinearRgb<S>, other: LinearRgb<S>) -> Bool {
  light.red >= other.red and light.green >= other.green and light.blue >= other.blue
}
