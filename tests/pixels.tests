import colourspace { Colour, DisplayP3, Oklch, OutOfGamut, ProPhoto, Rgb, Srgb }

test "an 8-bit pixel survives a trip through Oklch" (pixel: [u8; 3]) {
  expect Rgb<Srgb>.from_8_bit(pixel).to<Oklch>().to<Rgb<Srgb>>().to_8_bit() == pixel
}

test "a 16-bit pixel survives a trip through a narrower space" (pixel: [u16; 3]) {
  expect Rgb<ProPhoto>.from_16_bit(pixel).to<Rgb<Srgb>>().to<Rgb<ProPhoto>>().to_16_bit() == pixel
}

test "the top level is exactly 1, and an 8-bit level is the 16-bit one that's 257 times it" (
  pixel: [u8; 3],
) {
  expect Rgb<Srgb>.from_16_bit([65535; 3]) == Rgb(1, 1, 1)
  wide = [u16(pixel[0]) * 257, u16(pixel[1]) * 257, u16(pixel[2]) * 257]
  expect Rgb<Srgb>.from_16_bit(wide) == Rgb<Srgb>.from_8_bit(pixel)
}

test "channels round to the nearest level" {
  expect Rgb<Srgb>(-0.0019, 0.5, 1.0019).to_8_bit() == [0, 128, 255]
  expect Rgb<Srgb>(0, 0.25, 1).to_16_bit() == [0, 16384, 65535]
}

test "a colour outside the gamut is refused, and not clipped" {
  bad = each(-0.002, 1.002, 1e300, F64.nan(), F64.infinity())
  colour = each<Rgb<Srgb>>(Rgb(bad, 0, 0), Rgb(0, bad, 0), Rgb(0, 0, bad))
  expect colour.to_8_bit() fails OutOfGamut {}
  expect colour.to_16_bit() fails OutOfGamut {}
  expect Srgb.to_hex(colour) fails OutOfGamut {}
}

test "hex is read in both lengths and both cases" {
  expect Srgb.from_hex("#0A80fF") == Rgb<Srgb>.from_8_bit([10, 128, 255])
  expect Srgb.from_hex("#1aF") == Rgb<Srgb>.from_8_bit([0x11, 0xaa, 0xff])
  expect Srgb.to_hex(Rgb.from_8_bit([10, 128, 255])) == "#0a80ff"
}

test "hex that's written reads back the same" (pixel: [u8; 3]) {
  colour = Rgb<Srgb>.from_8_bit(pixel)
  expect Srgb.from_hex(Srgb.to_hex(colour)) == colour
}

test "a short hex colour doubles each digit" {
  digit = each(0..16).hex(1)
  expect Srgb.to_hex(Srgb.from_hex("#{digit}0f") else panic("it's hex")) == "#{digit}{digit}00ff"
}

test "anything else isn't hex" {
  text = each("", "#", "123456", "#12345", "#1234", "#12345678", "#12g", "#+12", "#-12", "#é1")
  expect Srgb.from_hex(text) is none
}
