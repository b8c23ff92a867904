// A chart's scale: a gradient's samples, each brought in by `fit_smoothly`.

import colourspace { Colour, Gradient, HuePath, NotFinite, Oklab, Oklch, Profile, Rgb, Space, Srgb }
import random
import ./helpers {
  any_channel, any_target, between, built_in, hex, hue_gap, longest_step_up_close, srgb,
}

fn shown<C: Colour>(samples: [C]) -> List<Rgb<Srgb>> {
  samples.map(sample => sample.fit_smoothly<Srgb>())
}

fn shown_in<C: Colour>(target: Profile, samples: [C]) -> List<[F64; 3]> {
  samples.map(sample => sample.fit_profile_smoothly(target))
}

test "a scale to or from pure blue has no edge" {
  (from, to, longest) = each(
    ("#0000ff", "#ffffff", 0.0125),
    ("#4169e1", "#0000ff", 0.0125),
    ("#000080", "#ffffff", 0.013),
  )

  scale = shown(Gradient.new([srgb(from), srgb(to)], Oklab.space).even_samples(256))
  expect scale.first() == srgb(from) and scale.last() == srgb(to)
  expect scale.all(colour => colour.is_inside<Srgb>())
  for i in 1..256 { expect scale[i].distance(scale[i - 1]) <= longest }
}

test "nine even samples from blue to white, fitted smoothly, make a ramp of known blues" {
  samples = Gradient.new([srgb("#0000ff"), srgb("#ffffff")], Oklab.space).even_samples(9)
  expect hex(shown(samples)).join(" ")
    == "#0000ff #0f4cff #346fff #578bff #79a4ff #9abbff #bcd2ff #dde9ff #ffffff"
}

test "a sample that's too light is white, one that's too dark is black, and NaN is refused" {
  expect Oklch(1, 0.2, 40).fit_smoothly<Srgb>() == Rgb(1, 1, 1)
  expect Oklch(-0.1, 0.2, 40).fit_smoothly<Srgb>() == Rgb(0, 0, 0)
  expect Oklch(0.5, F64.nan(), 0).fit_smoothly<Srgb>() fails NotFinite {}
}

test "`fit` holds hue exactly, which puts an edge in a scale from blue to white" {
  samples = Gradient.new([srgb("#0000ff"), srgb("#ffffff")], Oklab.space).even_samples(256)
  expect Srgb.to_hex(samples[1].fit<Srgb>()) == "#0031e7"
}

// Half of these are strong blues, since that's where gamuts are dented in Oklab.
fn any_end(edit rng: random.Rng) -> [F64; 3] {
  [red, green, blue] = [any_channel(edit rng), any_channel(edit rng), any_channel(edit rng)]
  if rng.below(2) == 0 {
    [red, green, blue]
  } else {
    [red / 5.0, green / 5.0, between(edit rng, 0.5, 1.0)]
  }
}

fn check_steps(from: Rgb<Srgb>, to: Rgb<Srgb>) {
  samples = Gradient.new([from, to], Oklab.space).even_samples(256)
  scale = shown(samples)
  for i in 1..256 {
    expect scale[i].distance(scale[i - 1]) <= samples[i].distance(samples[i - 1]) + 0.01
  }
}

test "between two sRGB colours through Oklab, no step gets longer by more than 0.01" (seed: Int) {
  var rng = random.new(seed)
  check_steps(Rgb.from_coordinates(any_end(edit rng)), Rgb.from_coordinates(any_end(edit rng)))
}

// A search for the worst pair of colours ends among these, which cross the dent at full speed.
test "from any deep blue to green through Oklab, no step gets longer by more than 0.01" {
  blue = Rgb<Srgb>.from_8_bit([u8(each(28..35)), 0, u8(170 + 5 * each(0..7))])
  check_steps(blue, srgb("#00ff00"))
}

test "a sample that's inside is only converted, and the others bend no more than a photo's" (
  seed: Int,
  path: HuePath,
) {
  var rng = random.new(seed)
  source = Space.rgb(built_in[rng.below(built_in.size)])
  ends = List.filled_by(2, _ => Oklch.from_space(source, any_end(edit rng)))
  samples = Gradient.new(ends, each(Oklab.space, Oklch.space), path).samples(64)
  for i, colour in shown(samples) {
    (before, after) = (samples[i], colour.to<Oklch>())
    expect colour.coordinates().all(channel => 0.0 <= channel <= 1.0)
    if before.is_inside<Srgb>() { expect colour == before.fit<Srgb>() }
    expect after.lightness.is_near(before.lightness.clamp(0.0, 1.0), 0.005)
    expect after.chroma <= before.chroma + 1e-12
    expect after.chroma <= 0.02 or hue_gap(after.hue, before.hue) <= 4.0
  }
}

test "a scale has no edge in any target" (seed: Int) {
  var rng = random.new(seed)
  target = any_target(edit rng)
  var ends = List.filled_by(2, _ => Oklab.from_space(Space.rgb(target), any_end(edit rng)))

  // As README.md says, there can be one beside an imaginary colour that's beyond black or white.
  if not built_in.has(target) {
    for edit end in ends { end.lightness = end.lightness.clamp(0.05, 0.95) }
  }

  expect longest_step_up_close(ends[0], ends[1], target, line => shown_in(target, line)) < 1e-6
}
