// Times a photo pipeline on every 8-bit Display P3 colour, which is about a 17-megapixel image.

import colourspace { Colour, DisplayP3, Rgb, Srgb }

const pixel_count = 1 << 24

fn main() {
  var inside = List<[u8; 3]>(), outside = List<[u8; 3]>()
  for n in 0..pixel_count {
    pixel = [u8.wrap(n >> 16), u8.wrap(n >> 8), u8.wrap(n)]
    if Rgb<DisplayP3>.from_8_bit(pixel).is_inside<Srgb>() {
      inside.push(pixel)
    } else {
      outside.push(pixel)
    }
  }

  time("inside sRGB", inside)
  time("outside sRGB", outside)
}

fn time(label: Str, pixels: [[u8; 3]]) {
  start = Clock.monotonic()
  var checksum = 0
  for pixel in pixels {
    [red, green, blue] = Rgb<DisplayP3>.from_8_bit(pixel).fit<Srgb>().to_8_bit()
    checksum += Int(red) + Int(green) + Int(blue)
  }

  nanoseconds = (Clock.monotonic() - start).float_seconds() * 1e9 / F64(pixels.size)
  Console.print(
    "{label}: {pixels.size} pixels, {nanoseconds.to_fixed(0)} ns each (checksum {checksum})"
  )
}
