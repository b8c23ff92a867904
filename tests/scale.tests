// README.md's recipe for a chart's scale.

import colourspace { Colour, Gradient, Oklab, Rgb, Srgb }
import ./helpers { srgb }

// The recipe's second half, which brings a gradient's samples into the target.
fn shown<C: Colour>(samples: [C]) -> List<Rgb<Srgb>> { samples.map(sample => sample.fit<Srgb>()) }

test "a scale to or from pure blue has no edge" {
  (from, to, longest) = each(
    ("#0000ff", "#ffffff", 0.0125),
    ("#4169e1", "#0000ff", 0.0125),
    ("#000080", "#ffffff", 0.013),
  )

  scale = shown(Gradient.new([srgb(from), srgb(to)], Oklab.space).even_samples(256))
  expect scale.first() == srgb(from) and scale.last() == srgb(to)
  expect scale.all(colour => colour.is_inside<Srgb>())
  for i in 1..256 { expect scale[i].distance(scale[i - 1]) <= longest }
}

test "mapping one sample as a colour still holds its hue exactly" {
  samples = Gradient.new([srgb("#0000ff"), srgb("#ffffff")], Oklab.space).even_samples(256)
  expect Srgb.to_hex(samples[1].fit<Srgb>()) == "#0031e7"
}
