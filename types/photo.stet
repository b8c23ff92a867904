// Preparing a whole photo for a smaller gamut. Unlike `fit`, this keeps the detail and the
// smoothness of the colours that are outside, by easing the strongest ones inward to make room for
// them.

part of colourspace

// The position of a photo's first pixel that is NaN or infinite, or overflows. It counts from 0.
pub data PixelNotFinite { position: Size }

PixelNotFinite is Shown {
  fn text(self) -> Text {
    "pixel {@position} is NaN or infinite, or so large that it overflows"
  }
}

// Some pixels, which are borrowed, and what they mean. They may be a whole photo or one tile of it.
pub type Photo<Pixel: Plain> { pixels: [Pixel], space: Space, read: fn(Pixel) -> [F64; 3] }

pub fn Photo.new<Pixel: Colour>(colours: [Pixel]) -> Photo<Pixel> {
  Photo { pixels: colours, space: Pixel.space, read: coordinates_of<Pixel> }
}

fn coordinates_of<C: Colour>(colour: C) -> [F64; 3] { colour.coordinates() }

// The photo's colours, in order, inside the gamut of S.
pub fn Photo.prepare<Pixel, S: RgbSpace>(self) -> List<Rgb<S>> fails PixelNotFinite {
  easing = Easing(S.profile)
  reach = @reach(easing)
  var prepared = List<Rgb<S>>()
  prepared.reserve(@pixels.size)
  for position, pixel in @pixels {
    channels = easing.apply(reach, @space, @read(pixel)) catch _ {
      fail PixelNotFinite { position }
    }

    prepared.push(Rgb.from_coordinates(channels))
  }

  prepared
}

// The most chroma that any pixel has beyond the target's rim.
fn Photo.reach(self, easing: Easing) -> F64 fails PixelNotFinite {
  var reach = 0.0
  for position, pixel in @pixels {
    excess = easing.excess(@space, @read(pixel)) catch _ { fail PixelNotFinite { position } }
    reach = max(reach, excess)
  }

  reach
}
