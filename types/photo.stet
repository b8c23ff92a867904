// Preparing a whole photo for a smaller gamut. Unlike `fit`, this keeps the detail and the
// smoothness of the colours that are outside, by easing the strongest ones inward to make room for
// them.

part of colourspace

// The position of a photo's first pixel that is NaN or infinite, or overflows. It counts from 0.
pub data PixelNotFinite { position: Size }

PixelNotFinite is Shown {
  fn text(self) -> Text {
    "pixel {@position} is NaN or infinite, or so large that it overflows"
  }
}

// Some pixels, and what they mean. They may be a whole photo or one tile of it.
pub type Photo { space: Space, pixels: Pixels }

type Pixels = bytes([[u8; 3]]) | words([[u16; 3]]) | coordinates(List<[F64; 3]>)

pub fn Photo.new<C: Colour>(colours: [C]) -> Photo {
  Photo.from_space(C.space, colours.map(colour => colour.coordinates()))
}

// Colours that are plain coordinates, in a space that's only known at run time.
pub fn Photo.from_space(source: Space, take colours: List<[F64; 3]>) -> Photo {
  Photo { space: source, pixels: :coordinates(colours) }
}

// For a typed space, give its profile, as in `Photo.from_8_bit(DisplayP3.profile, pixels)`. The
// pixels are borrowed.
pub fn Photo.from_8_bit(source: Profile, pixels: [[u8; 3]]) -> Photo {
  from pixels

  Photo { space: Space.rgb(source), pixels: :bytes(pixels) }
}

pub fn Photo.from_16_bit(source: Profile, pixels: [[u16; 3]]) -> Photo {
  from pixels

  Photo { space: Space.rgb(source), pixels: :words(pixels) }
}

pub fn Photo.size(self) -> Size {
  match @pixels {
    :bytes(pixels) => pixels.size
    :words(pixels) => pixels.size
    :coordinates(pixels) => pixels.size
  }
}

// One pixel's coordinates. Levels stand for the same channels in every profile, so sRGB's will do.
fn Photo.at(self, position: Size) -> [F64; 3] {
  require position < @size()

  match @pixels {
    :bytes(pixels) => Rgb<Srgb>.from_8_bit(pixels[position]).coordinates()
    :words(pixels) => Rgb<Srgb>.from_16_bit(pixels[position]).coordinates()
    :coordinates(pixels) => pixels[position]
  }
}

// The photo's colours, in order, inside the gamut of S.
pub fn Photo.prepare<S: RgbSpace>(self) -> List<Rgb<S>> fails PixelNotFinite {
  @prepared(S.profile, channels => Rgb<S>.from_coordinates(channels))
}

// Like `prepare`, for a profile. It gives the encoded channels, each from 0 to 1.
pub fn Photo.prepare_profile(self, target: Profile) -> List<[F64; 3]> fails PixelNotFinite {
  @prepared(target, channels => channels)
}

// Like `prepare_profile`, but each channel is rounded to the nearest level.
pub fn Photo.prepare_8_bit(self, target: Profile) -> List<[u8; 3]> fails PixelNotFinite {
  @prepared(target, channels => map_three(channels, channel => u8(nearest_level(channel, 255))))
}

pub fn Photo.prepare_16_bit(self, target: Profile) -> List<[u16; 3]> fails PixelNotFinite {
  @prepared(target, channels => map_three(channels, channel => u16(nearest_level(channel, 65535))))
}

// A prepared channel is from 0 to 1, so unlike `level`, this has nothing to refuse.
fn nearest_level(channel: F64, top: u16) -> Int {
  claim 0 <= result <= top

  (channel * F64(top)).round().to_int_clamped(0, top)
}

fn Photo.prepared<Out: Plain>(self, target: Profile, write: fn([F64; 3]) -> Out) -> List<Out>
    fails PixelNotFinite {
  easing = Easing(target)
  reach = @reach(easing)
  var prepared = List<Out>()
  prepared.reserve(@size())
  for position in 0..@size() {
    channels = easing.apply(reach, @space, @at(position)) catch _ {
      fail PixelNotFinite { position }
    }

    prepared.push(write(channels))
  }

  prepared
}

// The most chroma that any pixel has beyond the target's rim.
fn Photo.reach(self, easing: Easing) -> F64 fails PixelNotFinite {
  var reach = 0.0
  for position in 0..@size() {
    excess = easing.excess(@space, @at(position)) catch _ { fail PixelNotFinite { position } }
    reach = max(reach, excess)
  }

  reach
}
