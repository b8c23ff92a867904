// What each kind of coordinates means, written out plainly from the standards and CSS Color 4. It
// imports nothing of the package's, so that a slip there can't also be here.

pub type Triple = [F64; 3]
pub type Point = (F64, F64)

pub data Curve { gamma: F64, offset: F64 = 0.0, threshold: F64 = 0.0, slope: F64 = 1.0 }

pub data Display { primaries: [Point; 3], white: Point, curve: Curve }

pub type Meaning =
  | rgb(Display)
  | linear_rgb(Display)
  | hsl(Display)
  | hsv(Display)
  | xyz(Point)
  | lab(Point)
  | lch(Point)
  | oklab
  | oklch

pub const d65: Point = (0.3127, 0.3290)
pub const d50: Point = (0.3457, 0.3585)
pub const tungsten: Point = (0.44757, 0.40745)

const srgb_curve = Curve { gamma: 2.4, offset: 0.055, threshold: 0.0404482362771082, slope: 12.92 }

pub const srgb = Display {
  primaries: [(0.64, 0.33), (0.30, 0.60), (0.15, 0.06)],
  white: d65,
  curve: srgb_curve,
}

pub const display_p3 = Display {
  primaries: [(0.68, 0.32), (0.265, 0.69), (0.15, 0.06)],
  white: d65,
  curve: srgb_curve,
}

pub const adobe_rgb = Display {
  primaries: [(0.64, 0.33), (0.21, 0.71), (0.15, 0.06)],
  white: d65,
  curve: Curve { gamma: 2.19921875 },
}

pub const rec2020 = Display {
  primaries: [(0.708, 0.292), (0.170, 0.797), (0.131, 0.046)],
  white: d65,
  curve: Curve {
    gamma: 1.0 / 0.45,
    offset: 0.09929682680944,
    threshold: 0.0812428582986,
    slope: 4.5,
  },
}

pub const pro_photo = Display {
  primaries: [(0.734699, 0.265301), (0.159597, 0.840403), (0.036598, 0.000105)],
  white: d50,
  curve: Curve { gamma: 1.8, threshold: 16.0 / 512.0, slope: 16.0 },
}

pub const aces = Display {
  primaries: [(0.7347, 0.2653), (0.0, 1.0), (0.0001, -0.077)],
  white: (0.32168, 0.33767),
  curve: Curve { gamma: 1.0 },
}

// The XYZ under D65 that these coordinates stand for.
pub fn Meaning.light(self, c: Triple) -> Triple {
  match self {
    :rgb(display) => Meaning.linear_rgb(display).light(of_each(i => decode(display.curve, c[i])))
    :linear_rgb(display) => Meaning.xyz(display.white).light(add_primaries(display, c))
    :hsl(display) => Meaning.rgb(display).light(hsl_to_rgb(c))
    :hsv(display) => Meaning.rgb(display).light(hsv_to_rgb(c))
    :xyz(white) => adapt(c, white, d65)
    :lab(white) => Meaning.xyz(white).light(lab_to_xyz(c, white))
    :lch(white) => Meaning.lab(white).light(unroll(c))
    :oklab => oklab_to_xyz(c)
    :oklch => oklab_to_xyz(unroll(c))
  }
}

const bradford = [[0.8951, 0.2664, -0.1614], [-0.7502, 1.7135, 0.0367], [0.0389, -0.0685, 1.0296]]

// The Bradford method.
pub fn adapt(xyz: Triple, from: Point, to: Point) -> Triple {
  seen = times(bradford, xyz)
  solve(bradford, of_each(i => seen[i] * cone_responses(to)[i] / cone_responses(from)[i]))
}

pub fn cone_responses(white: Point) -> Triple { times(bradford, white_xyz(white)) }

fn white_xyz(white: Point) -> Triple {
  [white.0 / white.1, 1.0, (1.0 - white.0 - white.1) / white.1]
}

fn decode(curve: Curve, value: F64) -> F64 {
  if value < 0.0 { return -decode(curve, -value) }
  if value <= curve.threshold { return value / curve.slope }
  ((value + curve.offset) / (1.0 + curve.offset)).pow(curve.gamma)
}

fn add_primaries(display: Display, amounts: Triple) -> Triple {
  add_points(display.primaries, of_each(i => amounts[i] * strengths(display)[i]))
}

// How much of each primary there is in the white.
pub fn strengths(display: Display) -> Triple {
  solve(shares(display.primaries), white_xyz(display.white))
}

// The XYZ of three lights together, given each one's chromaticity and its X + Y + Z.
pub fn add_points(points: [Point; 3], amounts: Triple) -> Triple { times(shares(points), amounts) }

fn shares(p: [Point; 3]) -> [Triple; 3] {
  [of_each(i => p[i].0), of_each(i => p[i].1), of_each(i => 1.0 - p[i].0 - p[i].1)]
}

fn hsl_to_rgb(hsl: Triple) -> Triple {
  [hue, saturation, lightness] = hsl
  of_each(i => {
    k = ([0.0, 8.0, 4.0][i] + hue / 30.0).floor_mod(12.0)
    lightness
      - saturation * min(lightness, 1.0 - lightness) * min(k - 3.0, 9.0 - k).clamp(-1.0, 1.0)
  })
}

fn hsv_to_rgb(hsv: Triple) -> Triple {
  [hue, saturation, value] = hsv
  of_each(i => {
    k = ([5.0, 3.0, 1.0][i] + hue / 60.0).floor_mod(6.0)
    value - value * saturation * min(k, 4.0 - k).clamp(0.0, 1.0)
  })
}

fn unroll(lch: Triple) -> Triple {
  [lch[0], lch[1] * lch[2].to_radians().cos(), lch[1] * lch[2].to_radians().sin()]
}

fn lab_to_xyz(lab: Triple, white: Point) -> Triple {
  fy = (lab[0] + 16.0) / 116.0
  f = [fy + lab[1] / 500.0, fy, fy - lab[2] / 200.0]
  of_each(i => {
    share = if f[i] > 6.0 / 29.0 { f[i].powi(3) } else { (116.0 * f[i] - 16.0) * 27.0 / 24389.0 }
    share * white_xyz(white)[i]
  })
}

// The cube roots of the light on each of the three cones.
pub fn oklab_roots(lab: Triple) -> Triple {
  to_roots = [
    [1.0, 0.3963377773761749, 0.2158037573099136],
    [1.0, -0.1055613458156586, -0.0638541728258133],
    [1.0, -0.0894841775298119, -1.2914855480194092],
  ]

  times(to_roots, lab)
}

fn oklab_to_xyz(lab: Triple) -> Triple {
  to_xyz = [
    [1.2268798758459243, -0.5578149944602171, 0.2813910456659647],
    [-0.0405757452148008, 1.1122868032803170, -0.0717110580655164],
    [-0.0763729366746601, -0.4214933324022432, 1.5869240198367816],
  ]

  times(to_xyz, of_each(i => oklab_roots(lab)[i].powi(3)))
}

// How many times a linear map and its inverse can magnify an error in one coordinate, at worst.
pub fn magnification(map: fn(Triple) -> Triple) -> F64 {
  units = [[1.0, 0.0, 0.0], [0.0, 1.0, 0.0], [0.0, 0.0, 1.0]]
  columns = [map(units[0]), map(units[1]), map(units[2])]
  rows = [of_each(i => columns[i][0]), of_each(i => columns[i][1]), of_each(i => columns[i][2])]
  stretch(columns) * stretch([solve(rows, units[0]), solve(rows, units[1]), solve(rows, units[2])])
}

fn stretch(columns: [Triple; 3]) -> F64 {
  sums = of_each(i => columns[0][i].abs() + columns[1][i].abs() + columns[2][i].abs())
  max(sums[0], max(sums[1], sums[2]))
}

fn of_each(f: fn(Int) -> F64) -> Triple { [f(0), f(1), f(2)] }

fn times(rows: [Triple; 3], v: Triple) -> Triple {
  of_each(i => rows[i][0] * v[0] + rows[i][1] * v[1] + rows[i][2] * v[2])
}

// The v for which times(rows, v) is `product`, by Cramer's rule.
fn solve(rows: [Triple; 3], product: Triple) -> Triple {
  of_each(column => {
    var replaced = rows
    for i in 0..3 { replaced[i][column] = product[i] }
    determinant(replaced) / determinant(rows)
  })
}

fn determinant(m: [Triple; 3]) -> F64 {
  m[0][0] * (m[1][1] * m[2][2] - m[1][2] * m[2][1])
    - m[0][1] * (m[1][0] * m[2][2] - m[1][2] * m[2][0])
    + m[0][2] * (m[1][0] * m[2][1] - m[1][1] * m[2][0])
}
