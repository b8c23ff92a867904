// The little linear algebra that colour needs.

internal type Triple = [F64; 3]

internal data Matrix { rows: [Triple; 3] }

// Like a list's map, but it gives an array, and so doesn't allocate.
internal inline fn map_three<From: Plain, To: Plain>(
  items: [From; 3],
  f: fn(From) -> To,
) -> [To; 3] {
  [f(items[0]), f(items[1]), f(items[2])]
}

fn dot(a: Triple, b: Triple) -> F64 { a[0] * b[0] + a[1] * b[1] + a[2] * b[2] }

// The size of the largest coordinate.
internal fn magnitude(v: Triple) -> F64 { max(v[0].abs(), max(v[1].abs(), v[2].abs())) }

fn cross(a: Triple, b: Triple) -> Triple {
  [a[1] * b[2] - a[2] * b[1], a[2] * b[0] - a[0] * b[2], a[0] * b[1] - a[1] * b[0]]
}

internal fn Matrix.diagonal(d: Triple) -> Matrix {
  Matrix { rows: [[d[0], 0.0, 0.0], [0.0, d[1], 0.0], [0.0, 0.0, d[2]]] }
}

internal fn Matrix.of_columns(a: Triple, b: Triple, c: Triple) -> Matrix {
  Matrix { rows: [[a[0], b[0], c[0]], [a[1], b[1], c[1]], [a[2], b[2], c[2]]] }
}

internal fn Matrix.apply(self, v: Triple) -> Triple {
  [dot(@rows[0], v), dot(@rows[1], v), dot(@rows[2], v)]
}

// The product, which applies `first` and then this matrix.
internal fn Matrix.after(self, first: Matrix) -> Matrix {
  transposed = Matrix.of_columns(first.rows[0], first.rows[1], first.rows[2])
  Matrix { rows: map_three(@rows, row => transposed.apply(row)) }
}

// A singular matrix gives infinities or NaNs.
internal fn Matrix.inverse(self) -> Matrix {
  [a, b, c] = @rows
  determinant = dot(a, cross(b, c))
  adjugate = Matrix.of_columns(cross(b, c), cross(c, a), cross(a, b))
  Matrix { rows: map_three(adjugate.rows, row => map_three(row, x => x / determinant)) }
}

// The most that the matrix can stretch a triple, going by its largest coordinate.
internal fn Matrix.norm(self) -> F64 {
  claim result.is_nan() or self == self

  magnitude([total_size(@rows[0]), total_size(@rows[1]), total_size(@rows[2])])
}

fn total_size(v: Triple) -> F64 {
  claim result.is_nan() or v == v

  v[0].abs() + v[1].abs() + v[2].abs()
}
