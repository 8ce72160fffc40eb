// Which lines to name when a generator is held back, or demand is cut.
part of dispatch

// The lines that would be overloaded if one megawatt were moved from one source to another.
pub fn Island.lines_in_the_way(self, amounts: [Int], from: Size, to: Size) -> List<Size> {
  exports = @exports(with_one_moved(amounts, from, to))
  @network.branches.filter(branch => branch.is_overloaded(exports)).map(branch => branch.line)
}

// The full lines that force demand to be cut. Others are only full because power is cheap behind
// them, and as much would be cut if they had no limits.
pub fn Island.lines_behind_cut(self, amounts: [Int]) -> List<Size> {
  exports = @exports(amounts)
  full = @network.branches.filter(branch => branch.is_full(exports)).map(branch => branch.line)
  least = @least_cut()
  var rest = copy self, causes = List<Size>()
  for line in full {
    var lifted = copy rest
    lifted.network.branches.retain(branch => branch.line != line)
    if lifted.least_cut() < least - tolerance { causes.push(line) } else { rest = lifted }
  }

  // With no cause in fractions, it's that no whole megawatt fits through the full lines.
  if causes.is_empty() { full } else { causes }
}

// The least demand that could be cut, in fractions and at any price.
fn Island.least_cut(self) -> F64 {
  cut = @total_of(it => it.is_cut())
  variables = List.filled_by(@sources.size, i => Variable {
    cost: cut.weights[i],
    bounds: bounds_of(@sources[i]),
  })

  fractions = simplex.minimize(variables, @demand_and_lines(@no_margins()))
    else panic("an island that was dispatched has a solution")
  dot(cut.weights, fractions)
}
