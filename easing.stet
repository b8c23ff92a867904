// Brings one colour inside a gamut with no edge between it and its neighbours, as a photo's pixels
// and a scale's samples both need. Where `fit` goes by the gamut's surface, this goes by its rim.
//
// - `apply` gives a colour's answer. The strongest colours give way, to make the room that a
//   measurement asks for at their hue. With no room, only a colour that's outside moves.
// - `excess` gives what one pixel adds to its photo's measurement. A scale is never measured.

import ./gamut {
  NotFinite, is_bad, is_in_cube, is_outside, is_showable, is_trimmed, meets_white_and_black,
  needs_mapping, trimmed,
}
import ./matrix { Triple }
import ./measurement { Excess, Measurement }
import ./profile { Profile }
import ./rim { Rim }
import ./space { Space, convert }
import ./tint { Tint, chroma_of, hue_of }

const oklab = Space.lab(:oklab)

// A pixel asks for at most this many times the rim's chroma as room, so colours keep their detail
// out to four times the rim. The rim closes at black and white, so one there asks for next to none.
const max_room_per_rim = 3.0

// Trimming can leave a pixel far less chroma than the rim's, so its room is limited by what it
// keeps too. Others give way by up to a third of the room, which has to be under twice what it
// keeps.
const max_room_per_kept = 5.0

// A pixel that's outside counts as losing at least this, so that a reach of 0 means all are inside.
const least_loss = F64.epsilon()

internal type Easing { internal readonly target: Profile, rim: Rim }

internal fn Easing.for_photo(target: Profile) -> Easing {
  Easing { target, rim: Rim.for_photo(target) }
}

internal fn Easing.for_scale(target: Profile) -> Easing {
  Easing { target, rim: Rim.for_scale(target) }
}

// The target's encoded channels, for a colour that has to make the room in this measurement.
internal fn Easing.apply(self, measurement: Measurement, from: Space, coordinates: Triple) -> Triple
    fails NotFinite {
  spec plain = convert(from, Space.rgb(@target), coordinates)
  spec held = convert(from, oklab, coordinates)
  spec hue_room = measurement.room_at(hue_of(held))
  spec is_muted =
    is_showable(convert(oklab, Space.linear_rgb(@target), [held[0], 2.0 * held[1], 2.0 * held[2]]))

  claim fails == is_bad(@target, from, coordinates)
  claim if succeeds { is_in_cube(result) }
  claim if not is_outside(@target, from, coordinates)
      and (measurement.reach == 0.0 or hue_room == 0.0 or is_muted) {
    succeeds and is_trimmed(result, plain)
  }

  claim if succeeds and is_outside(@target, from, coordinates) {
    meets_white_and_black(result, held[0], :oklab)
  }

  claim if succeeds { @is_answer(result, hue_room, from, coordinates) }

  // A reach of 0 leaves no room at any hue, so this needn't find the colour's.
  if measurement.reach == 0.0 and not needs_mapping(@target, from, coordinates) {
    return @convert_and_trim(from, coordinates)
  }

  // Mapping the colour by itself deals with grey, white, black and what isn't finite.
  lab = convert(from, oklab, coordinates)
  tint = Tint.of(lab) else return gamut.fit(@target, from, coordinates, :oklab)

  if @is_muted(lab) { return @convert_and_trim(from, coordinates) }

  // Rounding can put a colour on the surface beyond the rim, so this isn't left to `give_way`.
  room = measurement.room_at(hue_of(lab))
  if room == 0.0 and not needs_mapping(@target, from, coordinates) {
    return @convert_and_trim(from, coordinates)
  }

  @give_way(tint, @rim_at(tint), room, from, coordinates)
}

// What a colour that's outside loses and asks for. One that becomes white or black doesn't count.
internal fn Easing.excess(self, from: Space, coordinates: Triple) -> Excess? fails NotFinite {
  spec held = convert(from, oklab, coordinates)

  claim fails == is_bad(@target, from, coordinates)
  claim if succeeds {
    if result is some(excess) { identical(excess.hue, hue_of(held)) }
  }

  claim if succeeds and not (is_outside(@target, from, coordinates) and 0.0 < held[0] < 1.0) {
    result is none
  }

  // Alone, a colour has no more room than it asks for.
  claim if succeeds and is_outside(@target, from, coordinates) and Tint.of(held) is not none {
    result is some(excess) and every room: F64, channels: Triple {
      if 0.0 <= room <= excess.room and @is_answer(channels, room, from, coordinates) {
        not (chroma_lost(held, @target, channels) > excess.loss)
      }
    }
  }

  if not needs_mapping(@target, from, coordinates) { return none }

  lab = convert(from, oklab, coordinates)
  if not lab.all(value => value.is_finite()) { fail NotFinite {} }
  tint = try Tint.of(lab)
  rim = @rim_at(tint)

  // A colour's own room doesn't change its answer, so that can be found first, with no room.
  // Calling `apply` for it would search for the rim a second time.
  alone = if @is_muted(lab) {
    @convert_and_trim(from, coordinates)
  } else {
    @give_way(tint, rim, 0.0, from, coordinates)
  }

  kept = chroma_of(convert(Space.rgb(@target), oklab, alone))
  most_room = min(max_room_per_rim * rim, max_room_per_kept * kept)
  room = min(tint.chroma - rim, most_room).max_ignoring_nan(0.0)
  prove room == 0.0 or room <= tint.chroma - rim
  prove every given_room: F64, channels: Triple {
    if 0.0 <= given_room <= room and @is_answer(channels, given_room, from, coordinates) {
      identical(channels, alone)
    }
  }

  Excess { loss: (chroma_of(lab) - kept).max_ignoring_nan(least_loss), room, hue: hue_of(lab) }
}

// The answer for a colour that isn't muted, given the rim's chroma and the room at its hue. As a
// call of its own, this would add about 1% to the work on a vivid photo.
inline fn Easing.give_way(
  self,
  tint: Tint,
  rim: F64,
  room: F64,
  from: Space,
  coordinates: Triple,
) -> Triple {
  claim is_in_cube(result)

  // With no more room than it needs itself, a colour is only trimmed, or else lands on the rim.
  claim if rim >= 0.0 and (room == 0.0 or 0.0 < room <= tint.chroma - rim) {
    if tint.chroma <= rim {
      identical(result, @convert_and_trim(from, coordinates))
    } else {
      identical(result, @convert_and_trim(oklab, tint.with_chroma(rim)))
    }
  }

  chroma = eased(tint.chroma, rim, room) else return @convert_and_trim(from, coordinates)
  @convert_and_trim(oklab, tint.with_chroma(chroma))
}

// Squeezes the chromas from a knee out to `rim + room` into the gap between that knee and the rim.
// Returns none for a chroma below the knee, which stays as it is.
fn eased(chroma: F64, rim: F64, room: F64) -> F64? {
  claim if rim >= 0.0 and (room == 0.0 or 0.0 < room <= chroma - rim) {
    if chroma <= rim { result is none } else { identical(result, some(rim)) }
  }

  // The knee is as far inside as the photo goes outside, but it stops short of the muted colours.
  depth = min(room, rim / 2.0)
  knee = rim - depth
  if chroma <= knee { return none }
  if not (chroma - rim < room) { return rim }

  // This curve leaves the knee with a slope of 1, so there's no crease, and it never levels off.
  knee + 1.0 / (1.0 / (chroma - knee) + (1.0 / depth - 1.0 / (depth + room)))
}

fn Easing.rim_at(self, tint: Tint) -> F64 { @rim.chroma_at(tint.lightness, tint.a, tint.b) }

// Most of a photo is muted, which this shows without finding the rim.
fn Easing.is_muted(self, lab: Triple) -> Bool {
  gamut.is_inside(@target, oklab, [lab[0], 2.0 * lab[1], 2.0 * lab[2]])
}

// For a colour within the rim. Where the rim is outside the gamut, the trim is what bends the hue.
fn Easing.convert_and_trim(self, from: Space, coordinates: Triple) -> Triple {
  trimmed(convert(from, Space.rgb(@target), coordinates))
}

// A colour's answer depends on nothing in the measurement but the room at its own hue.
spec fn Easing.is_answer(
  self,
  channels: Triple,
  room: F64,
  from: Space,
  coordinates: Triple,
) -> Bool {
  lab = convert(from, oklab, coordinates)
  tint = Tint.of(lab)
    else return gamut.fit(@target, from, coordinates, :oklab) returns alone and channels == alone
  if gamut.is_inside(@target, oklab, [lab[0], 2.0 * lab[1], 2.0 * lab[2]])
      or (room == 0.0 and not is_outside(@target, from, coordinates)) {
    identical(channels, @convert_and_trim(from, coordinates))
  } else {
    identical(channels, @give_way(tint, @rim_at(tint), room, from, coordinates))
  }
}

// How much less chroma the target's encoded channels have than an Oklab colour.
internal spec fn chroma_lost(before: [F64; 3], target: Profile, channels: [F64; 3]) -> F64 {
  after = convert(Space.rgb(target), Space.lab(:oklab), channels)
  before[1].hypot(before[2]) - after[1].hypot(after[2])
}
