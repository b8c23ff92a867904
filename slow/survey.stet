// Prepares every 8-bit pixel of each wide space for sRGB, and of ProPhoto for Rec. 2020, and prints
// README.md's worst figures. It fails if Display P3 or Adobe RGB breaks a rule. Run it by `stet
// build slow/survey.stet -o tmp/survey && tmp/survey`, which takes about twenty minutes on four
// cores.

import colourspace {
  AdobeRgb, Colour, DisplayP3, Measurement, Oklab, Oklch, Photo, ProPhoto, Rec2020, Rgb, RgbSpace,
  Srgb,
}
import parallel

data Worst {
  lightness: F64 = 0.0,
  hue: F64 = 0.0,
  chroma_gain: F64 = 0.0,
  muted_move: F64 = 0.0,
  step: F64 = 0.0,
}

fn main() -> u8 {
  keeps_rules = [survey<DisplayP3>("Display P3"), survey<AdobeRgb>("Adobe RGB")]
  _ = survey<Rec2020>("Rec. 2020")
  _ = survey<ProPhoto>("ProPhoto")
  wide =
    parallel.map(whole_and_empty<ProPhoto, Rec2020>(), given => worst_of<ProPhoto, Rec2020>(given))
  Console.print("ProPhoto to Rec. 2020: {worst_among(wide)}")
  if keeps_rules.has(false) { 1 } else { 0 }
}

fn survey<S: RgbSpace>(name: Str) -> Bool {
  [whole, unmeasured] = whole_and_empty<S, Srgb>()
  flat = flat_steps<S>(whole)
  Console.print("{name}: reach {whole.reach.to_fixed(3)}, {flat} steps of chroma lose their order")

  var keeps_rules = flat == 0
  uneven = List.filled_by(12, turn => five_far_hues(6.0 * F64(turn)))
  worsts = parallel.map([whole, unmeasured] + uneven, measurement => worst_of<S, Srgb>(measurement))
  for (label, worst) in [
    ("its own", worsts[0]),
    ("an empty photo's", worsts[1]),
    ("an uneven", worst_among(worsts[2..])),
  ] {
    Console.print("  with {label} measurement: {worst}")
    keeps_rules = keeps_rules
      and worst.lightness <= 0.005
      and worst.hue <= 4.0
      and worst.chroma_gain <= 1e-12
      and worst.muted_move <= 1e-12
      and worst.step <= 0.02
  }

  keeps_rules
}

// The measurements of a photo with every pixel, and of one with none.
fn whole_and_empty<S: RgbSpace, Target: RgbSpace>() -> [Measurement; 2] {
  empty = Photo(List<Oklab>()).measure(Target.profile)
  var whole = empty
  for red in 0..256 {
    whole = whole.combined(Photo(plane<S>(red)).measure(Target.profile))
  }

  [whole, empty]
}

// A measurement that changes sharply with hue, since its pixels ask for all the room that they may.
fn five_far_hues(first: F64) -> Measurement {
  colours = List.filled_by(5, i => Oklch(0.6, 1e9, first + 72.0 * F64(i)))
  Photo(colours).measure(Srgb.profile)
}

fn worst_among(worsts: [Worst]) -> Worst {
  var worst = Worst {}
  for other in worsts {
    worst = Worst {
      lightness: max(worst.lightness, other.lightness),
      hue: max(worst.hue, other.hue),
      chroma_gain: max(worst.chroma_gain, other.chroma_gain),
      muted_move: max(worst.muted_move, other.muted_move),
      step: max(worst.step, other.step),
    }
  }

  worst
}

// The pixels that have one level of red.
fn plane<S: RgbSpace>(red: Int) -> List<Rgb<S>> {
  List.filled_by(65536, n => Rgb<S>.from_8_bit([u8(red), u8(n / 256), u8(n % 256)]))
}

fn worst_of<S: RgbSpace, Target: RgbSpace>(measurement: Measurement) -> Worst {
  var worst = Worst {}, last_plane = List<(Oklab, Oklab)>()
  for red in 0..256 {
    colours = plane<S>(red)
    prepared = Photo(colours).prepare<Target>(measurement)
    pairs = List.filled_by(65536, n => (colours[n].to<Oklab>(), prepared[n].to<Oklab>()))
    for n, pair in pairs {
      worst.note_pixel<Target>(pair.0.to<Oklch>(), pair.1.to<Oklch>())
      if n % 256 > 0 { worst.note_step(pair, pairs[n - 1]) }
      if n >= 256 { worst.note_step(pair, pairs[n - 256]) }
      if red > 0 { worst.note_step(pair, last_plane[n]) }
    }

    last_plane = pairs
  }

  worst
}

fn Worst.note_pixel<Target: RgbSpace>(edit self, before: Oklch, after: Oklch) {
  if not (0.0 < before.lightness < 1.0) { return }
  @lightness = max(@lightness, (after.lightness - before.lightness).abs())
  @chroma_gain = max(@chroma_gain, after.chroma - before.chroma)
  if after.chroma > 0.02 {
    @hue = max(@hue, ((after.hue - before.hue + 180.0).floor_mod(360.0) - 180.0).abs())
  }

  moved = after.distance(before)
  if moved > 1e-12 and before.chroma <= most_chroma<Target>(before) / 2.0 {
    @muted_move = max(@muted_move, moved)
  }
}

// The most that the target can show at this colour's lightness and hue.
fn most_chroma<Target: RgbSpace>(colour: Oklch) -> F64 {
  Oklch { ..colour, chroma: 1.0 }.fit<Target>().to<Oklch>().chroma
}

fn Worst.note_step(edit self, pair: (Oklab, Oklab), neighbour: (Oklab, Oklab)) {
  @step = max(@step, pair.1.distance(neighbour.1) - pair.0.distance(neighbour.0))
}

// Walks out from grey to a grid of pixels on the surface of S, in 50 steps of chroma, and counts
// the steps that don't come out with more. It stops at four times the chroma that sRGB can show.
fn flat_steps<S: RgbSpace>(measurement: Measurement) -> Int {
  var flat = 0
  for red in 0..256 by 3 {
    for n, colour in plane<S>(red) {
      is_on_surface = colour.coordinates().any(channel => channel == 0.0 or channel == 1.0)
      end = colour.to<Oklch>()
      if not (is_on_surface and n % 3 == 0 and 0.0 < end.lightness < 1.0 and end.chroma > 0.0) {
        continue
      }

      far = min(end.chroma, 4.0 * most_chroma<Srgb>(end))
      ray = List.filled_by(51, i => Oklch { ..end, chroma: far * F64(i) / 50.0 })
      for given in [none, some(measurement)] {
        chromas = Photo(ray).prepare<Srgb>(given).map(prepared => prepared.to<Oklch>().chroma)
        for i in 1..51 {
          if chromas[i] <= chromas[i - 1] { flat += 1 }
        }
      }
    }
  }

  flat
}
