// RGB as whole numbers, for image files and for the web.

part of colourspace

pub data OutOfGamut {}

OutOfGamut is Shown {
  fn text(self) -> Text {
    "the colour is outside the gamut, so it has to be mapped with `fit` first"
  }
}

pub fn Rgb.from_8_bit(pixel: [u8; 3]) -> Rgb<S> {
  claim every i in 0..3 { result.coordinates()[i] == F64(pixel[i]) / 255.0 }

  Rgb.new(F64(pixel[0]) / 255.0, F64(pixel[1]) / 255.0, F64(pixel[2]) / 255.0)
}

pub fn Rgb.from_16_bit(pixel: [u16; 3]) -> Rgb<S> {
  claim every i in 0..3 { result.coordinates()[i] == F64(pixel[i]) / 65535.0 }

  Rgb.new(F64(pixel[0]) / 65535.0, F64(pixel[1]) / 65535.0, F64(pixel[2]) / 65535.0)
}

// Rounds each channel to the nearest level. It fails, and doesn't clip, if that's not from 0
// to 255.
pub fn Rgb.to_8_bit(self) -> [u8; 3] fails OutOfGamut {
  claim if @is_within(0.0, 1.0) { succeeds }
  claim if succeeds { @is_within(-0.002, 1.002) }
  claim if succeeds {
    every i in 0..3 { is_nearest(result[i], @coordinates()[i] * 255.0) }
  }

  [u8(level(@red, 255)), u8(level(@green, 255)), u8(level(@blue, 255))]
}

// Like to_8_bit, with levels from 0 to 65535.
pub fn Rgb.to_16_bit(self) -> [u16; 3] fails OutOfGamut {
  claim if @is_within(0.0, 1.0) { succeeds }
  claim if succeeds { @is_within(-0.000008, 1.000008) }
  claim if succeeds {
    every i in 0..3 { is_nearest(result[i], @coordinates()[i] * 65535.0) }
  }

  [u16(level(@red, 65535)), u16(level(@green, 65535)), u16(level(@blue, 65535))]
}

// Whether every channel is from `low` to `high`.
pub spec fn Rgb.is_within(self, low: F64, high: F64) -> Bool {
  low <= @red <= high and low <= @green <= high and low <= @blue <= high
}

spec fn is_nearest(whole: u16, exact: F64) -> Bool { (F64(whole) - exact).abs() <= 0.500001 }

fn level(channel: F64, top: u16) -> Int fails OutOfGamut {
  claim if succeeds { 0 <= result <= top }

  (channel * F64(top)).round().to_int(0, top) else fail OutOfGamut {}
}

// Reads "#rrggbb" or "#rgb", in either case. On the web, hex always means sRGB.
pub fn Srgb.from_hex(text: Str) -> Rgb<Srgb>? {
  digits = try text.strip_prefix("#")
  number = try digits.parse_digits(16)
  match digits.size {
    3 => Rgb.from_8_bit(map_three([number >> 8, number >> 4, number], n => u8.wrap(n & 15) * 17))
    6 => Rgb.from_8_bit([u8.wrap(number >> 16), u8.wrap(number >> 8), u8.wrap(number)])
    else => none
  }
}

// Writes "#rrggbb". It takes only sRGB, since a browser would misread any other space's channels.
pub fn Srgb.to_hex(colour: Rgb<Srgb>) -> Text fails OutOfGamut {
  [red, green, blue] = colour.to_8_bit()
  "#{red.hex(2)}{green.hex(2)}{blue.hex(2)}"
}
