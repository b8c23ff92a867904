// Colour spaces as values, and the one conversion that serves every pair of them.

import ./basis { Basis }
import ./form { Form }
import ./grey { moves_light_too_far }
import ./matrix { Triple, magnitude, map_three }
import ./perceptual { Model, Perceptual }
import ./profile { Profile }
import ./transfer { Transfer }
import ./white { White }

// A linear channel that's within this fraction of the brightest one is dark, with rounding errors.
const dark_tolerance = 1e-12

// How coordinates stand for the linear light on a basis.
type Encoding = linear | curved(Transfer) | perceptual(Model)

// Says what a colour's three coordinates mean.
pub type Space { basis: Basis, encoding: Encoding, internal readonly form: Form = :rectangular }

pub fn Space.xyz(white: White) -> Space { Space { basis: white.basis, encoding: :linear } }

pub fn Space.linear_rgb(profile: Profile) -> Space {
  Space { basis: profile.basis, encoding: :linear }
}

pub fn Space.rgb(profile: Profile) -> Space {
  Space { basis: profile.basis, encoding: :curved(profile.transfer) }
}

pub fn Space.hsl(profile: Profile) -> Space { Space { ..Space.rgb(profile), form: :hsl } }

pub fn Space.hsv(profile: Profile) -> Space { Space { ..Space.rgb(profile), form: :hsv } }

// Lightness, a and b.
pub fn Space.lab(perceptual: Perceptual) -> Space {
  Space { basis: perceptual.basis(), encoding: :perceptual(perceptual.model()) }
}

// Lightness, chroma and hue.
pub fn Space.lch(perceptual: Perceptual) -> Space {
  Space { ..Space.lab(perceptual), form: :polar }
}

// Undoes only the layers in which the two spaces differ, so that what they share adds no rounding.
internal fn convert(from: Space, to: Space, coordinates: Triple) -> Triple {
  claim if from == to { identical(result, coordinates) }

  if from == to { return coordinates }

  var values = from.form.to_rectangular(coordinates)
  if from.encoding != to.encoding or from.basis != to.basis {
    light = from.basis.change(to.basis, from.encoding.decode(values))

    // A grey is settled in linear light too, before a steep curve can magnify its rounding errors.
    values = to.encoding.encode(to.settle_grey(light, :linear))
  }

  to.form.from_rectangular(to.settle_grey(values, to.encoding))
}

// Makes a grey's channels equal on their way to HSL or HSV, so that rounding doesn't give it a hue.
fn Space.settle_grey(self, channels: Triple, encoding: Encoding) -> Triple {
  grey = @form.grey_within_rounding(channels) else return channels
  (light, level) = (encoding.decode(channels), encoding.decode(grey)[0])
  error = magnitude(@basis.to_hub.apply(map_three(light, channel => channel - level)))
  if moves_light_too_far(error, level) { channels } else { grey }
}

// How many degrees the rounding in a dark channel has turned an HSL or HSV colour's hue. A curve
// with no toe magnifies that rounding, as Adobe RGB's does from 1e-16 to 5e-8.
internal fn Space.hue_error(self, coordinates: Triple) -> F64 {
  if @form is not (:hsl | :hsv) { return 0.0 }

  channels = @form.to_rectangular(coordinates)
  light = @encoding.decode(channels)
  dark = dark_tolerance * magnitude(light)
  if not light.any(channel => channel.abs() < dark) { return 0.0 }

  cleaned = map_three([0, 1, 2], i => if light[i].abs() < dark { 0.0 } else { channels[i] })
  @form.from_rectangular(channels)[0] - @form.from_rectangular(cleaned)[0]
}

fn Encoding.decode(self, coordinates: Triple) -> Triple {
  match self {
    :linear => coordinates
    :curved(transfer) => map_three(coordinates, value => transfer.decode(value))
    :perceptual(model) => model.decode(coordinates)
  }
}

fn Encoding.encode(self, light: Triple) -> Triple {
  match self {
    :linear => light
    :curved(transfer) => map_three(light, value => transfer.encode(value))
    :perceptual(model) => model.encode(light)
  }
}
