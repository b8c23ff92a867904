// Preparing a whole photo for a smaller gamut. Unlike `fit`, this keeps the detail and the
// smoothness of the colours that are outside, by easing the strongest ones inward to make room for
// them.

part of colourspace

// The position of a photo's first pixel that is NaN or infinite, or overflows. It counts from 0.
pub data PixelNotFinite { position: Size }

PixelNotFinite is Shown {
  fn text(self) -> Text {
    "pixel {@position} is NaN or infinite, or so large that it overflows"
  }
}

// Some pixels, and what they mean. They may be a whole photo or one tile of it.
pub type Photo { internal readonly space: Space, pixels: Pixels }

type Pixels = bytes([[u8; 3]]) | words([[u16; 3]]) | coordinates(List<[F64; 3]>)

pub fn Photo.new<C: Colour>(colours: [C]) -> Photo {
  Photo.from_space(C.space, colours.map(colour => colour.coordinates()))
}

// Colours that are plain coordinates, in a space that's only known at run time.
pub fn Photo.from_space(source: Space, take colours: List<[F64; 3]>) -> Photo {
  Photo { space: source, pixels: :coordinates(colours) }
}

// For a typed space, give its profile, as in `Photo.from_8_bit(DisplayP3.profile, pixels)`. The
// pixels are borrowed.
pub fn Photo.from_8_bit(source: Profile, pixels: [[u8; 3]]) -> Photo {
  from pixels

  Photo { space: Space.rgb(source), pixels: :bytes(pixels) }
}

pub fn Photo.from_16_bit(source: Profile, pixels: [[u16; 3]]) -> Photo {
  from pixels

  Photo { space: Space.rgb(source), pixels: :words(pixels) }
}

pub fn Photo.size(self) -> Size {
  match @pixels {
    :bytes(pixels) => pixels.size
    :words(pixels) => pixels.size
    :coordinates(pixels) => pixels.size
  }
}

// One pixel's coordinates. Levels stand for the same channels in every profile, so sRGB's will do.
internal fn Photo.at(self, position: Size) -> [F64; 3] {
  require position < @size()

  match @pixels {
    :bytes(pixels) => Rgb<Srgb>.from_8_bit(pixels[position]).coordinates()
    :words(pixels) => Rgb<Srgb>.from_16_bit(pixels[position]).coordinates()
    :coordinates(pixels) => pixels[position]
  }
}

// The pixel at this position is the first one that `fit` would fail on.
pub spec fn Photo.is_first_bad(self, target: Profile, position: Int) -> Bool {
  0 <= position < @size()
    and is_bad(target, @space, @at(position))
    and every i in 0..position { not is_bad(target, @space, @at(i)) }
}

// The measurement is for this target, and its reach is the greatest loss of any pixel, or 0.
pub spec fn Photo.is_measured_by(self, target: Profile, measurement: Measurement) -> Bool {
  easing = Easing.for_photo(target)
  measurement.target == target.basis
    and (every i in 0..@size() {
      easing.excess(@space, @at(i)) returns found
        and if found is some(excess) { excess.loss <= measurement.reach }
    })
    and (measurement.reach == 0.0 or any i in 0..@size() {
      easing.excess(@space, @at(i)) returns some(excess) and excess.loss == measurement.reach
    })
}

// The mark holds the most that any of the first `count` pixels asks for there, or 0.
internal spec fn Photo.sets_mark(self, target: Profile, count: Int, mark: Int, room: F64) -> Bool {
  easing = Easing.for_photo(target)
  0 <= count <= @size()
    and (every i in 0..count {
      if easing.excess(@space, @at(i)) returns some(excess) { excess.asked_at(mark) <= room }
    })
    and (room == 0.0 or any i in 0..count {
      easing.excess(@space, @at(i)) returns some(excess) and excess.asked_at(mark) == room
    })
}

// To prepare a photo in tiles, or a film in frames, measure each one, combine the measurements, and
// give the result to each call of `prepare`.
pub fn Photo.measure(self, target: Profile) -> Measurement fails PixelNotFinite {
  claim if succeeds { @is_measured_by(target, result) }
  claim if succeeds {
    every mark, room in result.marks { @sets_mark(target, @size(), mark, room) }
  }

  claim if fails PixelNotFinite { position } { @is_first_bad(target, position) }

  easing = Easing.for_photo(target)
  var measurement = Measurement.empty(target.basis)
  for position in 0..@size() {
    invariant every mark, room in measurement.marks { @sets_mark(target, position, mark, room) }

    found = easing.excess(@space, @at(position)) catch _ { fail PixelNotFinite { position } }
    if found is some(excess) { measurement.add(excess) }
  }

  measurement
}

// The photo's colours, in order, inside the gamut of S. With no measurement, it takes its own. A
// colour gives way only to measured pixels that are less than 45 degrees from its hue. One that's
// further out than those measured at its hue still lands inside, but may lose its detail.
pub fn Photo.prepare<S: RgbSpace>(self, measurement: Measurement? = none) -> List<Rgb<S>>
    fails PixelNotFinite | DifferentTargets {
  @prepared(S.profile, measurement, channels => Rgb<S>.from_coordinates(channels))
}

// Like `prepare`, for a profile. It gives the encoded channels, each from 0 to 1.
pub fn Photo.prepare_profile(
  self,
  target: Profile,
  measurement: Measurement? = none,
) -> List<[F64; 3]> fails PixelNotFinite | DifferentTargets {
  @prepared(target, measurement, channels => channels)
}

// Like `prepare_profile`, but each channel is rounded to the nearest level.
pub fn Photo.prepare_8_bit(self, target: Profile, measurement: Measurement? = none) -> List<[u8; 3]>
    fails PixelNotFinite | DifferentTargets {
  @prepared(target, measurement, channels => map_three(channels, c => u8(nearest_level(c, 255))))
}

pub fn Photo.prepare_16_bit(
  self,
  target: Profile,
  measurement: Measurement? = none,
) -> List<[u16; 3]> fails PixelNotFinite | DifferentTargets {
  @prepared(target, measurement, channels => map_three(channels, c => u16(nearest_level(c, 65535))))
}

// A prepared channel is from 0 to 1, so unlike `level`, this has nothing to refuse.
fn nearest_level(channel: F64, top: u16) -> Int {
  claim 0 <= result <= top

  (channel * F64(top)).round().to_int_clamped(0, top)
}

spec fn Photo.measurement_for(self, target: Profile, given: Measurement?) -> Measurement {
  if given is some(other) { return other }
  if @measure(target) returns own { own } else { Measurement.empty(target.basis) }
}

fn Photo.prepared<Out: Plain>(
  self,
  target: Profile,
  given: Measurement?,
  write: pure fn([F64; 3]) -> Out,
) -> List<Out> fails PixelNotFinite | DifferentTargets {
  spec used = @measurement_for(target, given)

  claim succeeds
    == ((if given is some(other) { other.target == target.basis })
      and every i in 0..@size() { not is_bad(target, @space, @at(i)) })
  claim if fails PixelNotFinite { position } { @is_first_bad(target, position) }
  claim if succeeds {
    result.size == @size() and every i in 0..@size() {
      Easing.for_photo(target).apply(used, @space, @at(i)) returns channels
        and identical(result[i], write(channels))
    }
  }

  measurement = given else @measure(target)
  if measurement.target != target.basis { fail DifferentTargets {} }

  easing = Easing.for_photo(target)
  var prepared = List<Out>()
  prepared.reserve(@size())
  for position in 0..@size() {
    channels = easing.apply(measurement, @space, @at(position)) catch _ {
      fail PixelNotFinite { position }
    }

    prepared.push(write(channels))
  }

  prepared
}
