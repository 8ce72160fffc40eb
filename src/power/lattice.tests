import random

const plain: List<List<F64>> = [[1.0, 0.0], [0.0, 1.0]]

test "the sum that's the same all along a sliver comes first" {
  narrowest = narrowest_sums(plain, [[200.0, 300.0]])[0]
  expect narrowest == [3.0, -2.0] or narrowest == [-3.0, 2.0]
}

// Whole weights with a determinant of 1 or -1 have a whole inverse.
test "the sums are all whole just when the variables are" (seed: u64) {
  var rng = random.new(seed)
  edges = List.filled_by(rng.below(4), _ => List.filled_by(2, _ => rng.float() * 400.0 - 200.0))
  [a, b] = narrowest_sums(plain, edges) else panic("there are as many sums as were given")
  expect (a + b).all(weight => weight == weight.round())
  expect (a[0] * b[1] - a[1] * b[0]).abs() == 1.0
}
