// An Oklab colour's chroma and hue, in the forms that easing needs.

import ./form { Form }
import ./matrix { Triple }

// An Oklab colour's hue, as Oklch gives it.
internal fn hue_of(lab: Triple) -> F64 { Form.polar.from_rectangular(lab)[2] }

internal fn chroma_of(lab: Triple) -> F64 { lab[1].hypot(lab[2]) }

// A colour between black and white that has a hue. `a` and `b` are that hue's at a chroma of 1.
internal data Tint { lightness: F64, chroma: F64, a: F64, b: F64 }

internal fn Tint.of(lab: Triple) -> Tint? {
  [lightness, a, b] = lab
  if not (0.0 < lightness < 1.0 and a.is_finite() and b.is_finite()) { return none }
  if a == 0.0 and b == 0.0 { return none }

  // The direction is found apart from the chroma, which may overflow.
  scale = max(a.abs(), b.abs())
  length = (a / scale).hypot(b / scale)
  Tint { lightness, chroma: scale * length, a: a / scale / length, b: b / scale / length }
}

internal fn Tint.with_chroma(self, chroma: F64) -> Triple { [@lightness, chroma * @a, chroma * @b] }
