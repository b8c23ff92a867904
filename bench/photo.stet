// Times preparing two 8-bit Display P3 photos of 12 million pixels for sRGB.

import colourspace { DisplayP3, Photo, RgbSpace, Srgb }
import random

const pixel_count = 12_000_000

fn main() {
  var rng = random.new(1)
  time("every colour alike", List.filled_by(pixel_count, _ => any_pixel(edit rng, 0, 256)))

  // Like most real photos, this is muted but for a patch.
  ordinary = List.filled_by(pixel_count, n => {
    if n < pixel_count / 20 { any_pixel(edit rng, 0, 256) } else { any_pixel(edit rng, 100, 160) }
  })

  time("mostly muted", ordinary)
}

fn any_pixel(edit rng: random.Rng, low: Int, high: Int) -> [u8; 3] {
  levels = List.filled_by(3, _ => u8(low + rng.below(high - low)))
  [levels[0], levels[1], levels[2]]
}

fn time(label: Str, pixels: [[u8; 3]]) {
  start = Clock.monotonic()
  prepared = Photo.from_8_bit(DisplayP3.profile, pixels).prepare_8_bit(Srgb.profile)
  seconds = (Clock.monotonic() - start).float_seconds()
  checksum = prepared.sum(pixel => Int(pixel[0]) + Int(pixel[1]) + Int(pixel[2]))
  Console.print("{label}: {seconds.to_fixed(1)} s (checksum {checksum})")
}
