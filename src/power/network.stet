// How power divides among the lines. This is the usual DC power flow, in exact fractions, so that
// whether a line is overloaded never depends on rounding.
import ./grid { Grid, LineLimit }

pub data Network {
  town_count: Size,
  // The groups of towns that the lines in service join. Power can't pass between two of them.
  islands: List<List<Size>>,
  branches: List<Branch>,
}

// A line that's in service. Of each megawatt that a town exports, it carries shares[town] / scale.
pub data Branch { line: Size, limit: LineLimit, shares: List<Int>, scale: Scale }

pub type Scale = Int where it > 0

// The flow from the line's first town to its second, times `scale`. `exports` has each town's
// generation less its consumption, and adds up to 0 in each island.
pub fn Branch.scaled_flow(self, exports: [Int]) -> Int {
  claim result == @exact_flow(exports)

  var flow = 0
  for town, share in @shares { flow += share * exports[town] }

  flow
}

pub spec fn Branch.exact_flow(self, exports: [Int]) -> Int {
  range_list(0, @shares.size).sum(at => @shares[at] * (exports.get(at) else 0))
}

// Whether every line is within its limit, in either direction.
pub spec fn Network.can_carry(self, exports: [Int]) -> Bool {
  every branch in @branches {
    -branch.limit * branch.scale <= branch.exact_flow(exports) <= branch.limit * branch.scale
  }
}

pub fn Branch.is_overloaded(self, exports: [Int]) -> Bool {
  @scaled_flow(exports).abs() > @limit * @scale
}

// Whether it has room for less than a megawatt more.
pub fn Branch.is_full(self, exports: [Int]) -> Bool {
  @scaled_flow(exports).abs() > (@limit - 1) * @scale
}

// Whole megawatts only change its flow in steps. This is the part of its limit, times `scale`,
// that's left over after the last step.
pub fn Branch.unusable_room(self) -> Int {
  var step = 0
  for share in @shares { step = step.gcd(share) }
  @limit * @scale % step
}

// Whether it has each of the grid's towns once, and each line in service once, with its own limit.
pub spec fn Network.is_of(self, grid: Grid, lines_out: [Size]) -> Bool {
  @town_count == grid.towns.size
    and share_out(@islands, grid.towns.size)
    and @branches.all_distinct(it => it.line)
    and every branch in @branches {
      grid.lines.get(branch.line)?.limit == branch.limit and not lines_out.has(branch.line)
    }
    and every line in 0..grid.lines.size {
      lines_out.has(line) or any branch in @branches { branch.line == line }
    }
}

// Whether the islands have each town once, and no others.
pub spec fn share_out(islands: [List<Size>], town_count: Int) -> Bool {
  every island in islands, town in island { town < town_count }
    and every town in 0..town_count { times_listed(town, islands) == 1 }
}

pub spec fn times_listed(town: Int, islands: [List<Size>]) -> Int {
  islands.sum(island => island.count(it => it == town))
}

// `lines_out` are the positions of the lines that aren't in service.
pub fn Network.new(grid: Grid, lines_out: [Size]) -> Network {
  claim result.is_of(grid, lines_out)

  var links = List<Link>()
  for index, line in grid.lines {
    invariant every link in links {
      link.line < index
        and not lines_out.has(link.line)
        and link.from < grid.towns.size
        and link.to < grid.towns.size
    }

    invariant links.all_distinct(it => it.line)
    invariant every line in 0..index {
      lines_out.has(line) or any link in links { link.line == line }
    }

    if lines_out.has(index) { continue }
    links.push(Link { line: index, from: grid.town_index(line.from), to: grid.town_index(line.to) })
  }

  // The matrix that turns the towns' voltage angles into their exports.
  var matrix = List.filled(grid.towns.size, List.filled(grid.towns.size, 0))
  for Link { line, from, to } in links {
    susceptance = grid.lines[line].susceptance
    matrix[from][from] += susceptance
    matrix[to][to] += susceptance
    matrix[from][to] -= susceptance
    matrix[to][from] -= susceptance
  }

  // Only differences of angle matter, so the matrix has no inverse until one town of each island is
  // tied to earth. Nothing flows in that tie while the island balances.
  islands = find_islands(grid.towns.size, links)
  for island in islands { matrix[island[0]][island[0]] += 1 }

  (angles, scale) = invert(matrix)
  branches = links.map(link => {
    line = grid.lines[link.line]
    shares = List.filled_by(
      grid.towns.size,
      town => line.susceptance * (angles[link.from][town] - angles[link.to][town]),
    )

    Branch { line: link.line, limit: line.limit, shares, scale }
  })

  Network { town_count: grid.towns.size, islands, branches }
}

data Link { line: Size, from: Size, to: Size }

fn find_islands(town_count: Size, links: [Link]) -> List<List<Size>> {
  proved require every link in links { link.from < town_count and link.to < town_count }
  claim share_out(result, town_count)
  claim every island in result, link in links { island.has(link.from) == island.has(link.to) }

  var islands = List<List<Size>>()
  for town in 0..town_count {
    invariant every island in islands, member in island { member < town_count }
    invariant every island in islands, link in links {
      island.has(link.from) == island.has(link.to)
    }

    invariant every other in 0..town_count {
      times_listed(other, islands) == if islands.any(island => island.has(other)) { 1 } else { 0 }
    }

    invariant every other in 0..town { islands.any(island => island.has(other)) }

    if islands.any(island => island.has(town)) { continue }

    var reached: List<Size> = [town]
    while links.first_where(it => reached.has(it.from) != reached.has(it.to)) is some(link) {
      invariant reached.has(town)
      invariant every member in reached {
        member < town_count and not islands.any(island => island.has(member))
      }

      invariant every other in 0..town_count {
        reached.count(it => it == other) == if reached.has(other) { 1 } else { 0 }
      }

      reached.push(if reached.has(link.from) { link.to } else { link.from })
    }

    islands.push(reached.sorted())
  }

  islands
}

// Returns the inverse times the determinant, and the determinant. This is Bareiss's elimination, in
// which every division is exact. The matrix is positive definite, so every pivot is positive.
fn invert(matrix: [List<Int>]) -> (List<List<Int>>, Scale) {
  size = matrix.size
  var rows =
    List.filled_by(size, i => matrix[i] + List.filled_by(size, j => if i == j { 1 } else { 0 }))
  var divisor: Scale = 1
  for step in 0..size {
    pivot_row = copy rows[step]
    for i in 0..size {
      if i == step { continue }
      factor = rows[i][step]
      for j, entry in pivot_row {
        rows[i][j] = (rows[i][j] * pivot_row[step] - factor * entry) / divisor
      }
    }

    divisor = pivot_row[step]
  }

  (rows.map(row => copy row[size..]), divisor)
}
