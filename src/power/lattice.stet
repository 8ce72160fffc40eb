// Choosing what a search for whole numbers should branch on. The cheap answers tend to lie in a
// long sliver along a full line. Stepping along that can take 100,000 tries, but some sum such as
// 3a - 2b is nearly the same all the way, and a few tries of that sum settle it.
import ./simplex { dot }

// Given the weights of some sums, returns others that are all whole just when those are, and that
// change as little as they can along the `edges`. The one that changes least is first.
pub fn narrowest_sums(sums: [List<F64>], edges: [List<F64>]) -> List<List<F64>> {
  var basis = sums.map(weights => Sum { weights, changes: edges.map(edge => dot(weights, edge)) })
  while narrow_once(edit basis) {}

  basis.sorted_by(it => it.overlap(it)).map(it => it.weights)
}

// `changes` has how much the sum changes along each edge.
data Sum { weights: List<F64>, changes: List<F64> }

// Large weights count against a sum too, since they would magnify the solver's rounding errors.
const weight_penalty = 1e-5

// A sum's overlap with itself is the square of its width.
fn Sum.overlap(self, other: Sum) -> F64 {
  dot(@changes, other.changes) + weight_penalty * dot(@weights, other.weights)
}

// This is Gauss's reduction, on each pair in turn. Returns whether any sum was narrowed.
fn narrow_once(edit basis: [Sum]) -> Bool {
  var is_narrower = false
  for i in 0..basis.size {
    for j in 0..basis.size {
      if i == j { continue }
      times = basis[i].overlap(basis[j]) / basis[j].overlap(basis[j])
      if times.abs() > 0.51 {  // At a half it would be no narrower, and might swap back for ever.
        basis[i] = Sum {
          weights: subtract(basis[i].weights, times.round(), basis[j].weights),
          changes: subtract(basis[i].changes, times.round(), basis[j].changes),
        }

        is_narrower = true
      }
    }
  }

  is_narrower
}

fn subtract(from: [F64], times: F64, other: [F64]) -> List<F64> {
  List.filled_by(from.size, i => from[i] - times * other[i])
}
