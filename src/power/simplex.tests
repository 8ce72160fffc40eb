import random { Rng }

fn between(low: Int, high: Int) -> Bounds { Bounds { low: F64(low), high: F64(high) } }

const cheap_and_dear = [
  Variable { cost: 1.0, bounds: between(0, 10) },
  Variable { cost: 5.0, bounds: between(0, 10) },
]

test "the cheap variable goes as far as a constraint lets it" {
  constraints = [
    Constraint { weights: [1.0, 1.0], bounds: between(10, 10) },
    Constraint { weights: [2.0, 0.0], bounds: between(0, 5) },
  ]

  expect minimize(cheap_and_dear, constraints) == some([2.5, 7.5])
}

test "there's no answer if a constraint can't be met" {
  expect minimize(cheap_and_dear, [Constraint { weights: [1.0, 1.0], bounds: between(21, 30) }])
    is none
}

test "an edge ends when it has cost the budget, or reached the opposite bound" {
  constraints = [
    Constraint { weights: [1.0, 1.0], bounds: between(10, 10) },
    Constraint { weights: [2.0, 0.0], bounds: between(0, 5) },
  ]

  expect edges(cheap_and_dear, constraints, budget: 4.0) is some(all) and all.has([-1.0, 1.0])
  expect edges(cheap_and_dear, constraints, budget: 99.0) is some(all) and all.has([-2.5, 2.5])
}

fn weighted_sum(weights: [F64], values: [F64]) -> F64 {
  weights[0] * values[0] + weights[1] * values[1] + weights[2] * values[2]
}

fn is_within(value: F64, bounds: Bounds) -> Bool {
  bounds.low - 1e-6 <= value <= bounds.high + 1e-6
}

fn meets_all(constraints: [Constraint], values: [F64]) -> Bool {
  constraints.all(it => is_within(weighted_sum(it.weights, values), it.bounds))
}

fn random_constraint(edit rng: Rng) -> Constraint {
  low = rng.between(-8, 8)
  Constraint {
    weights: List.filled_by(3, _ => F64(rng.between(-3, 3))),
    bounds: between(low, low + rng.below(12)),
  }
}

test "the answer meets every constraint, and no whole numbers do better" (seed: u64) {
  var rng = random.new(seed)
  costs = List.filled_by(3, _ => F64(rng.below(4)))
  constraints = List.filled_by(rng.below(4), _ => random_constraint(edit rng))
  answer = minimize(costs.map(cost => Variable { cost, bounds: between(0, 6) }), constraints)
  if answer is some(values) {
    expect meets_all(constraints, values) and values.all(value => is_within(value, between(0, 6)))
  }

  for n in 0..7 * 7 * 7 {
    rival = [F64(n % 7), F64(n / 7 % 7), F64(n / 49)]
    if not meets_all(constraints, rival) { continue }
    expect answer is some(values)
      and weighted_sum(costs, values) <= weighted_sum(costs, rival) + 1e-6
  }
}
