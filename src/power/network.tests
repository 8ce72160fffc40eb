import random
import ./samples { random_grid, triangle }

fn flows(network: Network, exports: [Int]) -> List<Int> {
  network.branches.map(branch => branch.scaled_flow(exports) / branch.scale)
}

test "two thirds of the power takes the direct line" {
  expect flows(Network(triangle(100), []), [90, 0, -90]) == [30, 60, 30]
  expect flows(Network(triangle(100), []), [-90, 0, 90]) == [-30, -60, -30]
}

test "power goes round a line that's out" {
  network = Network(triangle(100), [1])
  expect network.branches.map(branch => branch.line) == [0, 2]
  expect flows(network, [90, 0, -90]) == [90, 90]
  expect network.islands == [[0, 1, 2]]
}

test "a town that loses all its lines is an island" {
  network = Network(triangle(100), [0, 2])
  expect network.islands == [[0, 2], [1]]
  expect flows(network, [90, 0, -90]) == [90]
}

// With a-c twice as ready, it carries 4/5 of what a sends to c, and 2/5 of what b does.
test "whole megawatts can't always fill a line" {
  (limit, fifths_left) = each((100, 0), (101, 1))
  var uneven = triangle(limit)
  uneven.lines[1].susceptance = 2
  direct = Network(uneven, []).branches[1]
  expect direct.unusable_room() * 5 == fifths_left * direct.scale
}

test "a line may be full, but a fraction more overloads it in either direction" {
  direct = Network(triangle(100), []).branches[1]
  sign = each(1, -1)
  expect not direct.is_overloaded([150 * sign, 0, -150 * sign])
  expect direct.is_overloaded([150 * sign, sign, -151 * sign])
}

// These two laws leave only one possible flow on each line.
test "the flows obey both of Kirchhoff's laws" (seed: u64) {
  var rng = random.new(seed)
  grid = random_grid(edit rng)
  network = Network(grid, [])
  var exports = List.filled(grid.towns.size, 0)
  for island in network.islands {
    for town in island[1..] {
      exports[town] = rng.between(-500, 500)
      exports[island[0]] -= exports[town]
    }
  }

  // What a town exports leaves by its lines.
  var leaving = List.filled(grid.towns.size, 0)
  for branch in network.branches {
    leaving[grid.town_index(grid.lines[branch.line].from)] += branch.scaled_flow(exports)
    leaving[grid.town_index(grid.lines[branch.line].to)] -= branch.scaled_flow(exports)
  }

  for branch in network.branches { expect leaving == exports.map(mw => mw * branch.scale) }

  // The angle falls by the same amount along every path between two towns.
  var angles = Map.of(network.islands, island => (grid.towns[island[0]].name, 0))
  for _ in grid.towns {
    for branch in network.branches {
      line = grid.lines[branch.line]
      drop = branch.scaled_flow(exports) / line.susceptance
      match (angles.get(line.from), angles.get(line.to)) {
        (some(from), some(to)) => expect from - to == drop
        (some(from), none) => angles[line.to] = from - drop
        (none, some(to)) => angles[line.from] = to + drop
        (none, none) => {}
      }
    }
  }

  expect angles.size == grid.towns.size
}
