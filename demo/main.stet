// A program that uses the package to make a chart's scale, and to show a few single colours from a
// camera's space in sRGB.

import colourspace {
  Colour, D50, Gradient, Illuminant, Oklch, Primaries, Profile, Rgb, RgbSpace, Srgb, Transfer,
}

// A space of our own: a wide-gamut camera's.
data Camera {}

Camera is RgbSpace {
  profile = Profile.new(
    Primaries((0.7347, 0.2653), (0.1152, 0.8264), (0.1566, 0.0177)),
    D50.white,
    Transfer.new(2.2),
  )
}

fn main() {
  print_chart_scale()
  print_single_colours()
}

fn print_chart_scale() {
  navy = Rgb<Srgb>.from_8_bit([0x2a, 0x18, 0x6c])
  yellow = Rgb<Srgb>.from_8_bit([0xfd, 0xe7, 0x25])
  gradient = Gradient.new([navy, yellow], Oklch.space, hue: :decreasing)

  // The path between two colours may leave the gamut, so each sample is mapped back into it.
  scale = gradient.even_samples(7).map(colour => Srgb.to_hex(colour.fit_smoothly<Srgb>()))
  Console.print("Chart scale: {scale.join(" ")}")
}

// Each pixel is mapped by itself, as a colour picker would show it. For a whole picture, use
// `Photo.prepare`, since `fit` would flatten its strong colours and could put edges in it.
fn print_single_colours() {
  pixels: List<[u8; 3]> = [[180, 150, 130], [230, 40, 30], [20, 200, 90], [128, 128, 128]]
  for pixel in pixels {
    shot = Rgb<Camera>.from_8_bit(pixel)
    shown = shot.fit<Srgb>()
    Console.print(
      "Pixel {pixel.map(Int)}: {describe(shot)} -> {Srgb.to_hex(shown)}, {describe(shown)}"
    )
  }
}

fn describe(colour: any Colour) -> Text {
  Oklch { lightness, chroma, hue } = colour.to<Oklch>()
  "oklch({lightness.to_fixed(3)} {chroma.to_fixed(3)} {hue.to_fixed(1)})"
}
