// Cylindrical coordinates. Hues are in degrees, and come out from 0 up to but not including 360.

import ./grey { is_rounding_error }
import ./matrix { Triple, map_three }

// polar is lightness, chroma and hue, around a perceptual space. hsl and hsv are around RGB, and
// begin with the hue. Each has its chroma or saturation in the middle.
internal type Form = rectangular | polar | hsl | hsv

internal fn Form.from_rectangular(self, c: Triple) -> Triple {
  match self {
    :rectangular => c
    :polar => to_polar(c)
    :hsl => to_hsl(c)
    :hsv => to_hsv(c)
  }
}

internal fn Form.to_rectangular(self, c: Triple) -> Triple {
  match self {
    :rectangular => c
    :polar => from_polar(c)
    :hsl => from_hsl(c)
    :hsv => from_hsv(c)
  }
}

internal fn Form.hue_position(self) -> Int? {
  claim if result is some(position) { 0 <= position < 3 }

  match self {
    :rectangular => none
    :polar => 2
    :hsl | :hsv => 0
  }
}

// Whether a cylindrical colour's hue makes no difference, as with HSL's white at any saturation.
internal fn Form.has_no_hue(self, c: Triple) -> Bool {
  rectangular = @to_rectangular(c)
  @grey_within_rounding(rectangular) is not none or @from_rectangular(rectangular)[1] == 0.0
}

// The same colour, with a negative polar chroma turned into the positive one at the opposite hue.
internal fn Form.with_positive_chroma(self, c: Triple) -> Triple {
  if self is :polar and c[1] < 0.0 { [c[0], -c[1], c[2].floor_mod(360.0) + 180.0] } else { c }
}

// For channels on their way to HSL or HSV, the grey that they're within rounding errors of.
internal fn Form.grey_within_rounding(self, channels: Triple) -> Triple? {
  if self is not (:hsl | :hsv) { return none }
  cone = Hexcone.of(channels)
  if is_rounding_error(cone.chroma, cone.highest) { [cone.highest; 3] } else { none }
}

fn to_polar(lab: Triple) -> Triple {
  [lightness, a, b] = lab
  chroma = a.hypot(b)
  if is_rounding_error(chroma, lightness) { return [lightness, 0.0, 0.0] }
  [lightness, chroma, b.atan2(a).to_degrees().floor_mod(360.0)]
}

fn from_polar(lch: Triple) -> Triple {
  [lightness, chroma, hue] = lch
  angle = hue.floor_mod(360.0).to_radians()
  [lightness, chroma * angle.cos(), chroma * angle.sin()]
}

// What HSL and HSV both say about an RGB colour: its hue, its highest channel, and how far below
// that its lowest channel is.
data Hexcone { hue: F64, highest: F64, chroma: F64 }

fn Hexcone.of(rgb: Triple) -> Hexcone {
  [red, green, blue] = rgb
  highest = max(red, max(green, blue))
  chroma = highest - min(red, min(green, blue))
  if chroma == 0.0 { return Hexcone { hue: 0.0, highest, chroma } }

  sixths = if highest == red {
    (green - blue) / chroma
  } else if highest == green {
    2.0 + (blue - red) / chroma
  } else {
    4.0 + (red - green) / chroma
  }

  Hexcone { hue: (sixths * 60.0).floor_mod(360.0), highest, chroma }
}

// A channel is highest within 60 degrees of its own hue, and lowest from 120 degrees away.
fn Hexcone.to_rgb(self) -> Triple {
  hue = @hue.floor_mod(360.0)
  degrees_away = [min(hue, 360.0 - hue), (hue - 120.0).abs(), (hue - 240.0).abs()]
  map_three(degrees_away, away => @highest - @chroma * (away / 60.0 - 1.0).clamp(0.0, 1.0))
}

// The chroma as a fraction of the most that the gamut has at this level.
fn Hexcone.saturation(self, full_chroma: F64) -> F64 {
  if @chroma == 0.0 { 0.0 } else { @chroma / full_chroma }
}

// Outside the gamut, a colour may have chroma at black's level or white's, where the gamut has
// none. Moving the level by a rounding error makes its saturation finite, so that it can come back.
fn Hexcone.clear_of(self, limit: F64, level: F64) -> F64 {
  margin = F64.epsilon() * @chroma
  if not (@chroma > 0.0 and (level - limit).abs() <= margin) { return level }
  (limit + margin).nextafter(F64.infinity())
}

fn hsl_full_chroma(lightness: F64) -> F64 { 2.0 * min(lightness, 1.0 - lightness) }

fn to_hsl(rgb: Triple) -> Triple {
  cone = Hexcone.of(rgb)
  lightness = cone.clear_of(1.0, cone.clear_of(0.0, cone.highest - cone.chroma / 2.0))
  saturation = cone.saturation(hsl_full_chroma(lightness))

  // Inside the gamut, only the rounding of the lightness can take the saturation above 1.
  is_inside = rgb.all(channel => 0.0 <= channel <= 1.0)
  [cone.hue, if is_inside { min(saturation, 1.0) } else { saturation }, lightness]
}

fn from_hsl(hsl: Triple) -> Triple {
  [hue, saturation, lightness] = hsl
  chroma = saturation * hsl_full_chroma(lightness)
  Hexcone { hue, highest: lightness + chroma / 2.0, chroma }.to_rgb()
}

fn to_hsv(rgb: Triple) -> Triple {
  cone = Hexcone.of(rgb)
  value = cone.clear_of(0.0, cone.highest)
  [cone.hue, cone.saturation(value), value]
}

fn from_hsv(hsv: Triple) -> Triple {
  [hue, saturation, value] = hsv
  Hexcone { hue, highest: value, chroma: saturation * value }.to_rgb()
}
