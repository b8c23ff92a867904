// Laws about the package's calls. This file is only here for its proofs, and users can't import it.
// The laws come first, by subject. The terms that they use follow, and then their lemmas.

import ./colourspace {
  Colour, Gradient, HuePath, LinearRgb, Measurement, Perceptual, Photo, Profile, Rgb, RgbSpace,
  Space,
}
import ./easing { Easing, chroma_lost }
import ./gamut { is_in_cube, is_outside, is_trimmed }
import ./measurement {
  a_far_pixel_asks_for_nothing, a_pixel_asks_for_all_beside_it, are_far_apart, mark_count,
  marks_beside,
}
import ./space { convert }
import ./tint { hue_of }

// ---- Mapping one colour ----

// For any profile, built in or not, and a colour in any space.
pub proof fn mapping_twice_equals_mapping_once(
  target: Profile,
  from: Space,
  coordinates: [F64; 3],
  holding: Perceptual,
  holding_again: Perceptual,
) {
  claim if gamut.fit(target, from, coordinates, holding) returns once {
    identical(gamut.fit(target, Space.rgb(target), once, holding_again), once)
  }
}

// The same for the call that users make, from any colour type to any RGB space.
pub proof fn fitting_lands_inside_and_stays<C: Colour, S: RgbSpace>(
  colour: C,
  holding: Perceptual,
  holding_again: Perceptual,
) {
  claim if colour.fit<S>(holding) returns once {
    once.is_within(0.0, 1.0) and identical(once.fit<S>(holding_again), once)
  }
}

// This doesn't go by what a conversion says, as the claims on `fit` do.
pub proof fn a_colour_that_is_inside_is_unchanged<S: RgbSpace>(
  colour: Rgb<S>,
  holding: Perceptual,
) {
  require colour.is_within(0.0, 1.0)

  claim identical(colour.fit<S>(holding), colour)
  claim identical(colour.fit_profile(S.profile, holding), [colour.red, colour.green, colour.blue])
}

// ---- Scales ----

// Any colour may be a scale's sample.
pub proof fn a_scale_is_inside_and_keeps_what_is<C: Colour>(sample: C, target: Profile) {
  claim if sample.fit_profile_smoothly(target) returns shown { is_in_cube(shown) }
  claim (sample.fit_profile_smoothly(target) returns _) == (sample.fit_profile(target) returns _)
  claim if not is_outside(target, C.space, sample.coordinates()) {
    sample.fit_profile_smoothly(target) returns shown
      and is_trimmed(shown, sample.to_space(Space.rgb(target)))
  }
}

// The same for typed colours. The second claim doesn't go by what a conversion says.
pub proof fn a_typed_scale_is_inside_and_keeps_what_is<C: Colour, S: RgbSpace>(
  sample: C,
  end: Rgb<S>,
) {
  claim if sample.fit_smoothly<S>() returns shown { shown.is_within(0.0, 1.0) }
  claim if end.is_within(0.0, 1.0) { end.fit_smoothly<S>() returns shown and shown == end }
  claim if sample.is_inside<S>() {
    sample.fit_smoothly<S>() returns shown
      and is_trimmed(shown.coordinates(), sample.to<Rgb<S>>().coordinates())
  }
}

// ---- Photos: landing inside ----

// Whatever the measurement, even that of a photo which doesn't go as far.
pub proof fn a_prepared_photo_is_inside(photo: Photo, target: Profile, measurement: Measurement?) {
  claim if photo.prepare_profile(target, measurement) returns prepared {
    prepared.size == photo.size() and every channels in prepared { is_in_cube(channels) }
  }
}

pub proof fn a_photo_that_is_inside_is_unchanged(colours: List<[F64; 3]>, target: Profile) {
  require every channels in colours { is_in_cube(channels) }

  claim Photo.from_space(Space.rgb(target), colours).prepare_profile(target) returns prepared
    and prepared == colours
}

pub proof fn preparing_twice_equals_preparing_once(
  photo: Photo,
  target: Profile,
  measurement: Measurement?,
) {
  claim if photo.prepare_profile(target, measurement) returns once {
    Photo.from_space(Space.rgb(target), once).prepare_profile(target) returns twice
      and twice == once
  }

  if photo.prepare_profile(target, measurement) returns once {
    a_photo_that_is_inside_is_unchanged(once, target)
  }
}

// The same for typed colours.
pub proof fn a_typed_photo_is_inside_and_stays<S: RgbSpace>(
  photo: Photo,
  measurement: Measurement?,
) {
  claim if photo.prepare<S>(measurement) returns once {
    once.size == photo.size()
      and (every colour in once { colour.is_within(0.0, 1.0) })
      and Photo(once).prepare<S>() returns twice
      and twice == once
  }

  if photo.prepare<S>(measurement) returns once {
    again = Photo(once)
    prove every i in 0..once.size { is_in_cube(again.at(i)) }
    prove every i in 0..once.size { not is_outside(S.profile, again.space, again.at(i)) }
    prove again.measure(S.profile) returns own and own.reach == 0.0
  }
}

// ---- Photos: which pixels a colour gives way to ----

// This covers adding or removing any number of pixels that are inside, or 45 degrees or more away
// in hue, anywhere in the photo.
pub proof fn far_pixels_make_no_difference(a: Photo, i: Size, b: Photo, j: Size, target: Profile) {
  require i < a.size(), j < b.size(), identical(a.space, b.space), identical(a.at(i), b.at(j))
  require shares_near_pixels(a, b, target, hue_at(a, i))
  require shares_near_pixels(b, a, target, hue_at(a, i))

  claim if a.prepare_profile(target) returns from_a and b.prepare_profile(target) returns from_b {
    from_a[i] == from_b[j]
  }

  if a.measure(target) returns of_a and b.measure(target) returns of_b {
    near_pixels_set_the_marks(a, b, target, hue_at(a, i))
    near_pixels_set_the_marks(b, a, target, hue_at(a, i))
    only_the_marks_beside_a_hue_matter(a, i, target, of_a, of_b)
  }
}

// The same for the pixels behind a measurement, which is combined with any other.
pub proof fn a_far_tile_makes_no_difference(
  photo: Photo,
  i: Size,
  tile: Photo,
  target: Profile,
  others: Measurement,
) {
  require i < photo.size()
  require every j in 0..tile.size() { is_inside_or_far(tile, j, target, hue_at(photo, i)) }

  claim if tile.measure(target) returns far
      and others.combined(far) returns both
      and photo.prepare_profile(target, others) returns without
      and photo.prepare_profile(target, both) returns with_tile {
    with_tile[i] == without[i]
  }

  if tile.measure(target) returns far and others.combined(far) returns both {
    far_pixels_leave_the_marks_empty(tile, target, hue_at(photo, i))
    only_the_marks_beside_a_hue_matter(photo, i, target, others, both)
  }
}

// The measured pixels may be the photo's own.
pub proof fn a_colour_inside_gives_way_only_to_near_pixels(
  photo: Photo,
  i: Size,
  measured: Photo,
  target: Profile,
) {
  require i < photo.size(), not is_outside(target, photo.space, photo.at(i))
  require every j in 0..measured.size() { is_inside_or_far(measured, j, target, hue_at(photo, i)) }

  claim if measured.measure(target) returns measurement
      and photo.prepare_profile(target, measurement) returns prepared {
    is_trimmed(prepared[i], convert(photo.space, Space.rgb(target), photo.at(i)))
  }

  far_pixels_leave_the_marks_empty(measured, target, hue_at(photo, i))
}

// ---- Photos: measurements and tiles ----

// A colour that needs more room than there is at its hue would lose its detail. No pixel that was
// measured does, alone or combined with any others.
pub proof fn a_measured_pixel_has_room(
  photo: Photo,
  i: Size,
  target: Profile,
  others: Measurement,
) {
  require i < photo.size(), 0.0 <= hue_at(photo, i) <= 360.0

  claim if Easing.for_photo(target).excess(photo.space, photo.at(i)) returns some(excess)
      and photo.measure(target) returns own {
    own.room_at(hue_at(photo, i)) >= excess.room
      and if own.combined(others) returns both { both.room_at(hue_at(photo, i)) >= excess.room }
  }

  if Easing.for_photo(target).excess(photo.space, photo.at(i)) returns some(excess) {
    a_pixel_asks_for_all_beside_it(excess)
  }
}

// For a pixel that's outside, between black and white, and not a grey. `alone` is a photo of it.
pub proof fn the_reach_covers_what_a_pixel_loses(
  photo: Photo,
  i: Size,
  alone: Photo,
  target: Profile,
) {
  require i < photo.size(), is_outside(target, photo.space, photo.at(i))
  require alone.size() == 1,
    identical(alone.space, photo.space),
    identical(alone.at(0), photo.at(i))

  spec before = convert(photo.space, Space.lab(:oklab), photo.at(i))

  claim if 0.0 < before[0] < 1.0
      and (before[1] != 0.0 or before[2] != 0.0)
      and photo.measure(target) returns measurement
      and alone.prepare_profile(target) returns prepared {
    measurement.reach > 0.0 and not (chroma_lost(before, target, prepared[0]) > measurement.reach)
  }

  if Easing.for_photo(target).excess(photo.space, photo.at(i)) returns some(excess)
      and alone.measure(target) returns own {
    prove every room in own.marks { room <= excess.room }
    prove own.room_at(hue_at(photo, i)) <= excess.room
  }
}

// A pixel's answer doesn't depend on where it is, or on which tile it's in.
pub proof fn equal_pixels_get_equal_answers(
  a: Photo,
  i: Size,
  b: Photo,
  j: Size,
  target: Profile,
  measurement: Measurement,
) {
  require i < a.size(), j < b.size(), identical(a.space, b.space), identical(a.at(i), b.at(j))

  claim if a.prepare_profile(target, measurement) returns from_a
      and b.prepare_profile(target, measurement) returns from_b {
    identical(from_a[i], from_b[j])
  }
}

pub proof fn two_tiles_measure_as_the_whole(
  first: List<[F64; 3]>,
  second: List<[F64; 3]>,
  whole: List<[F64; 3]>,
  source: Space,
  target: Profile,
) {
  require identical(whole, first + second)

  claim if Photo.from_space(source, first).measure(target) returns a
      and Photo.from_space(source, second).measure(target) returns b
      and Photo.from_space(source, whole).measure(target) returns all {
    a.combined(b) returns both and both == all and b.combined(a) returns swapped and swapped == all
  }

  (one, two) = (Photo.from_space(source, first), Photo.from_space(source, second))
  joined = Photo.from_space(source, whole)
  prove every i in 0..first.size { identical(one.at(i), joined.at(i)) }
  prove every i in first.size..whole.size { identical(two.at(i - first.size), joined.at(i)) }
  if one.measure(target) returns a
      and two.measure(target) returns b
      and joined.measure(target) returns all {
    prove all.reach == max(a.reach, b.reach)
    prove every mark in 0..mark_count { a.marks[mark] <= all.marks[mark] }
    prove every mark in 0..mark_count { b.marks[mark] <= all.marks[mark] }
    prove every mark in 0..mark_count { all.marks[mark] == max(a.marks[mark], b.marks[mark]) }
    prove a.target == target.basis and b.target == target.basis and all.target == target.basis
    the_greatest_of_two_is_their_combination(a, b, all)
  }
}

// ---- Gradients ----

pub proof fn gradients_begin_and_end_on_their_colours<C: Colour>(
  colours: [C],
  through: Space,
  hue: HuePath,
  count: Size,
) {
  require count >= 2

  claim if Gradient.new(colours, through, hue) returns gradient {
    identical(gradient.at(0.0), colours[0])
      and identical(gradient.at(1.0), colours[colours.size - 1])
      and (if gradient.samples(count) returns samples {
        identical(samples[0], colours[0])
          and identical(samples[count - 1], colours[colours.size - 1])
      })
      and if gradient.even_samples(count) returns even {
        identical(even[0], colours[0]) and identical(even[count - 1], colours[colours.size - 1])
      }
  }
}

// ---- Light ----

// However bright a highlight is, more light or more exposure never dims it.
pub proof fn more_light_never_dims<S: RgbSpace>(light: LinearRgb<S>, extra: F64, factor: F64) {
  require light.red >= 0.0, light.green >= 0.0, light.blue >= 0.0
  require 0.0 <= extra <= 1e30, 1.0 <= factor <= 1e30

  claim is_as_bright(light.plus(LinearRgb<S>(extra, extra, extra)), light)
  claim is_as_bright(light.scaled(factor), light)
}

// ---- Pixels ----

pub proof fn an_8_bit_pixel_is_inside_and_comes_back<S: RgbSpace>(pixel: [u8; 3]) {
  claim Rgb<S>.from_8_bit(pixel).is_within(0.0, 1.0)
  claim Rgb<S>.from_8_bit(pixel).to_8_bit() == pixel

  if Rgb<S>.from_8_bit(pixel).to_8_bit() returns back {
    nearest_level_is_the_same(pixel[0], back[0], 255.0)
    nearest_level_is_the_same(pixel[1], back[1], 255.0)
    nearest_level_is_the_same(pixel[2], back[2], 255.0)
  }
}

pub proof fn a_16_bit_pixel_is_inside_and_comes_back<S: RgbSpace>(pixel: [u16; 3]) {
  claim Rgb<S>.from_16_bit(pixel).is_within(0.0, 1.0)
  claim Rgb<S>.from_16_bit(pixel).to_16_bit() == pixel

  if Rgb<S>.from_16_bit(pixel).to_16_bit() returns back {
    nearest_level_is_the_same(pixel[0], back[0], 65535.0)
    nearest_level_is_the_same(pixel[1], back[1], 65535.0)
    nearest_level_is_the_same(pixel[2], back[2], 65535.0)
  }
}

pub proof fn the_lowest_and_highest_levels_are_exactly_black_and_white<S: RgbSpace>() {
  claim Rgb<S>.from_8_bit([0; 3]) == Rgb(0, 0, 0) and Rgb<S>.from_16_bit([0; 3]) == Rgb(0, 0, 0)
  claim Rgb<S>.from_8_bit([255; 3]) == Rgb(1, 1, 1)
  claim Rgb<S>.from_16_bit([65535; 3]) == Rgb(1, 1, 1)
}

// ---- Terms that the laws use ----

pub spec fn hue_at(photo: Photo, position: Size) -> F64 {
  require position < photo.size()

  hue_of(convert(photo.space, Space.lab(:oklab), photo.at(position)))
}

// The pixel is inside, or its hue is 45 degrees or more from this one.
pub spec fn is_inside_or_far(photo: Photo, position: Size, target: Profile, hue: F64) -> Bool {
  require position < photo.size()

  not is_outside(target, photo.space, photo.at(position))
    or are_far_apart(hue_at(photo, position), hue)
}

// Each pixel of `a` that's outside, and within 45 degrees of the hue, is somewhere in `b` too.
pub spec fn shares_near_pixels(a: Photo, b: Photo, target: Profile, hue: F64) -> Bool {
  every i in 0..a.size() {
    is_inside_or_far(a, i, target, hue) or any j in 0..b.size() { identical(a.at(i), b.at(j)) }
  }
}

fn is_as_bright<S: RgbSpace>(light: LinearRgb<S>, other: LinearRgb<S>) -> Bool {
  light.red >= other.red and light.green >= other.green and light.blue >= other.blue
}

// ---- Lemmas, which are only steps in the laws' proofs ----

proof fn near_pixels_set_the_marks(a: Photo, b: Photo, target: Profile, hue: F64) {
  require identical(a.space, b.space), shares_near_pixels(a, b, target, hue)

  claim if a.measure(target) returns of_a and b.measure(target) returns of_b {
    of_a.marks[marks_beside(hue).0] <= of_b.marks[marks_beside(hue).0]
      and of_a.marks[marks_beside(hue).1] <= of_b.marks[marks_beside(hue).1]
  }

  far_pixels_ask_for_nothing(a, target, hue)
}

proof fn far_pixels_leave_the_marks_empty(photo: Photo, target: Profile, hue: F64) {
  require every i in 0..photo.size() { is_inside_or_far(photo, i, target, hue) }

  claim if photo.measure(target) returns own {
    own.marks[marks_beside(hue).0] == 0.0 and own.marks[marks_beside(hue).1] == 0.0
  }

  far_pixels_ask_for_nothing(photo, target, hue)
}

proof fn far_pixels_ask_for_nothing(photo: Photo, target: Profile, hue: F64) {
  claim every i in 0..photo.size() {
    if is_inside_or_far(photo, i, target, hue)
        and Easing.for_photo(target).excess(photo.space, photo.at(i)) returns some(excess) {
      excess.asked_at(marks_beside(hue).0) == 0.0 and excess.asked_at(marks_beside(hue).1) == 0.0
    }
  } by {
    if is_inside_or_far(photo, i, target, hue)
        and Easing.for_photo(target).excess(photo.space, photo.at(i)) returns some(excess) {
      a_far_pixel_asks_for_nothing(excess, hue)
    }
  }
}

proof fn only_the_marks_beside_a_hue_matter(
  photo: Photo,
  i: Size,
  target: Profile,
  a: Measurement,
  b: Measurement,
) {
  require i < photo.size()
  require a.marks[marks_beside(hue_at(photo, i)).0] == b.marks[marks_beside(hue_at(photo, i)).0]
  require a.marks[marks_beside(hue_at(photo, i)).1] == b.marks[marks_beside(hue_at(photo, i)).1]

  claim if Easing.for_photo(target).apply(a, photo.space, photo.at(i)) returns with_a
      and Easing.for_photo(target).apply(b, photo.space, photo.at(i)) returns with_b {
    with_a == with_b
  }

  prove identical(a.room_at(hue_at(photo, i)), b.room_at(hue_at(photo, i)))
}

proof fn the_greatest_of_two_is_their_combination(
  a: Measurement,
  b: Measurement,
  all: Measurement,
) {
  require a.target == all.target, b.target == all.target, all.reach == max(a.reach, b.reach)
  require every mark in 0..mark_count { all.marks[mark] == max(a.marks[mark], b.marks[mark]) }

  claim a.combined(b) returns both and both == all
  claim b.combined(a) returns swapped and swapped == all
}

proof fn nearest_level_is_the_same(level: u16, nearest: u16, top: F64) {
  require 1.0 <= top <= 65535.0
  require (F64(nearest) - F64(level) / top * top).abs() <= 0.500001

  claim nearest == level
}
