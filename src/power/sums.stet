// Lemmas about sums and counts, for proofs that follow megawatts from one list to another.

// Two lists whose items agree in turn have the same total.
pub proof fn sums_agree<A: Exact, B: Exact>(a: [A], b: [B], f: fn(A) -> Int, g: fn(B) -> Int) {
  require a.size == b.size, every i in 0..a.size { f(a[i]) == g(b[i]) }
  claim a.sum(f) == b.sum(g)
}

pub proof fn sum_of_parts<A: Exact, B: Exact>(wholes: [A], parts: fn(A) -> [B], f: fn(B) -> Int) {
  claim wholes.flat_map(parts).sum(f) == wholes.sum(whole => parts(whole).sum(f))
}

pub proof fn count_of_parts<A: Exact, B: Exact>(
  wholes: [A],
  parts: fn(A) -> [B],
  passes: fn(B) -> Bool,
) {
  claim wholes.flat_map(parts).count(passes) == wholes.sum(whole => parts(whole).count(passes))
}

// If only one item passes a test, a sum over those that pass is just that item's.
pub proof fn only_one<T: Exact>(items: [T], item: T, passes: fn(T) -> Bool, f: fn(T) -> Int) {
  require items.count(passes) == 1, passes(item), any other in items { identical(other, item) }
  claim every other in items { not passes(other) or identical(other, item) }
  claim items.sum(it => if passes(it) { f(it) } else { 0 }) == f(item)
}

// If each item is in just one group, the groups' totals add up to the items'.
pub proof fn sum_by_group<T: Exact, G: Exact>(
  items: [T],
  groups: [G],
  is_in: fn(T, G) -> Bool,
  f: fn(T) -> Int,
) {
  require every item in items { groups.count(group => is_in(item, group)) == 1 }
  claim groups.sum(group => items.sum(item => if is_in(item, group) { f(item) } else { 0 }))
    == items.sum(f)

  sum_by_rows_or_columns(
    items,
    groups,
    (item, group) => if is_in(item, group) { f(item) } else { 0 },
    f,
    group => items.sum(item => if is_in(item, group) { f(item) } else { 0 }),
  )
}

// The same, where an item's group is a position in `totals`.
pub proof fn sum_by_position<T: Exact, G: Exact>(
  items: [T],
  totals: [G],
  position: fn(T) -> Int,
  f: fn(T) -> Int,
  g: fn(G) -> Int,
) {
  require every item in items { 0 <= position(item) < totals.size }
  require every at, total in totals {
    g(total) == items.sum(item => if position(item) == at { f(item) } else { 0 })
  }

  claim totals.sum(g) == items.sum(f)

  all = range_list(0, totals.size)
  prove every item in items { all.count(at => position(item) == at) == 1 } by {
    prove all[position(item)] == position(item)
  }

  sum_by_group(items, all, (item, at) => position(item) == at, f)
}

pub proof fn listed_once<T: Exact + Equal>(items: [T], item: T) {
  require items.has(item),
    every i in 0..items.size, j in 0..i { item != items[i] or item != items[j] }
  claim items.count(other => item == other) == 1
}

// If every other item counts for nothing, the sum is this one's.
pub proof fn only_at<T: Exact>(items: [T], at: Int, f: fn(T) -> Int) {
  require 0 <= at < items.size, every i, item in items { i == at or f(item) == 0 }
  claim items.sum(f) == f(items[at])
}

// The converse, where no item is negative.
pub proof fn all_at<T: Exact>(items: [T], at: Int, f: fn(T) -> Int) {
  require 0 <= at < items.size, items.sum(f) <= f(items[at]), every item in items { f(item) >= 0 }
  claim every i, item in items { i == at or f(item) == 0 }
}
