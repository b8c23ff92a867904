// Spaces that are only known at run time, such as one that an image file describes. They can't have
// a type, so their colours are plain coordinates, which these calls take to and from a typed
// colour.

part of colourspace

// The colour that has these coordinates in a space, as in
// `Oklab.from_space(Space.rgb(profile), c)`.
pub fn Colour.from_space(from: Space, coordinates: [F64; 3]) -> Self {
  Self.from_coordinates(convert(from, Self.space, coordinates))
}

// This colour's coordinates in a space. Nothing is clipped.
pub fn Colour.to_space(self, to: Space) -> [F64; 3] { convert(Self.space, to, @coordinates()) }

// Like `fit`, for a profile. It returns the encoded channels, each from 0 to 1.
pub fn Colour.fit_profile(self, target: Profile, holding: Perceptual = :oklab) -> [F64; 3]
    fails NotFinite {
  spec converted = @to_space(Space.rgb(target))
  spec held = @to_space(Space.lab(holding))
  spec is_outside =
    not is_in_cube(converted) and not is_showable(@to_space(Space.linear_rgb(target)))

  claim if succeeds { is_in_cube(result) }
  claim if is_in_cube(converted) { succeeds and identical(result, converted) }
  claim if not is_outside { succeeds and is_trimmed(result, converted) }
  claim fails == (is_outside and not is_finite(held))
  claim if is_outside and succeeds { meets_white_and_black(result, held[0], holding) }

  gamut.fit(target, Self.space, @coordinates(), holding)
}

// White balance: a colour that was lit by `from`, as it would be if it were lit by `to`. Unlike a
// conversion between white points, which keeps a colour's look, this changes it and keeps its type.
pub fn Colour.adapted(self, from: White, to: White) -> Self {
  // The hub's XYZ is what was measured, so it's read as if it were relative to `from`.
  relit = convert(Space.xyz(from), Space.xyz(to), @to<Xyz<D65>>().coordinates())
  Xyz<D65>.from_coordinates(relit).to<Self>()
}
