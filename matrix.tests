const skewed = Matrix { rows: [[2.0, 0.0, 1.0], [1.0, 1.0, 0.0], [0.0, -4.0, 4.0]] }

expect skewed.apply([1.0, 2.0, 3.0]) == [5.0, 3.0, 4.0]
expect skewed.norm() == 8.0
expect skewed.after(skewed.inverse()) == Matrix.diagonal([1.0, 1.0, 1.0])

test "a product applies its argument first" {
  product = skewed.after(Matrix.diagonal([1.0, 2.0, 3.0]))
  expect product.apply([1.0, 1.0, 1.0]) == skewed.apply([1.0, 2.0, 3.0])
}
