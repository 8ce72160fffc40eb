// A solver for small linear programs, by the dual simplex method. It starts from the cheapest
// values, and mends one broken bound at a time in the cheapest way that there is.

// Two numbers that are closer than this only differ by rounding.
pub const tolerance = 1e-7

pub data Bounds { low: F64, high: F64 }
pub data Variable { cost: F64, bounds: Bounds }

// The sum of the variables, each times its weight, has to be within `bounds`.
pub data Constraint { weights: List<F64>, bounds: Bounds }

// A sum that has no bounds yet.
pub fn Constraint.new(take weights: List<F64>) -> Constraint {
  Constraint { weights, bounds: Bounds { low: -F64.infinity(), high: F64.infinity() } }
}

// The sum of the values, each times its weight.
pub fn dot(weights: [F64], values: [F64]) -> F64 {
  var total = 0.0
  for i, weight in weights { total += weight * values[i] }
  total
}

// Returns the values that cost least in total, or none if no values meet every constraint.
pub fn minimize(variables: [Variable], constraints: [Constraint]) -> List<F64>? {
  tableau = try solve(variables, constraints)
  var values = List.filled(variables.size + constraints.size, 0.0)
  for column in tableau.columns { values[column.id] = column.value() }
  for at, row in tableau.rows { values[row.id] = tableau.value(at) }
  values.truncate(variables.size)
  values
}

// The ways to leave the cheapest values, one for each bound that holds them. Each is the change in
// every variable, on letting go of that bound until it costs `budget` or reaches its opposite.
pub fn edges(variables: [Variable], constraints: [Constraint], budget: F64) -> List<List<F64>>? {
  tableau = try solve(variables, constraints)
  List.filled_by(tableau.columns.size, at => {
    Column { id, bounds, is_high } = tableau.columns[at]
    (span, cost) = (bounds.high - bounds.low, tableau.costs[at].abs())
    length = if span * cost > budget { budget / cost } else { span }
    step = if is_high { -length } else { length }

    var changes = List.filled(variables.size + constraints.size, 0.0)
    changes[id] = step
    for row in tableau.rows { changes[row.id] = row.weights[at] * step }
    changes.truncate(variables.size)
    changes
  })
}

fn solve(variables: [Variable], constraints: [Constraint]) -> Tableau? {
  require variables.all(variable => variable.cost >= 0.0)

  var tableau = Tableau {
    columns: List.filled_by(variables.size, id => Column { id, bounds: variables[id].bounds }),
    rows: List.filled_by(constraints.size, i => Row {
      id: variables.size + i,
      bounds: constraints[i].bounds,
      weights: constraints[i].weights,
    }),
    costs: variables.map(variable => variable.cost),
  }

  while tableau.broken_row() is some(row) {
    is_too_high = tableau.value(row) > tableau.rows[row].bounds.high
    tableau.pivot(row, try tableau.cheapest_remedy(row, is_too_high), is_too_high)
  }

  tableau
}

// Each variable, and each constraint's sum, is either a column, which is held at one of its bounds,
// or a row, which is a weighted sum of the columns. `costs` weighs the columns to give the total.
data Tableau { columns: List<Column>, rows: List<Row>, costs: List<F64> }
data Column { id: Size, bounds: Bounds, is_high: Bool = false }
data Row { id: Size, bounds: Bounds, weights: List<F64> }

fn Column.value(self) -> F64 {
  if @is_high { @bounds.high } else { @bounds.low }
}

fn Tableau.value(self, row: Size) -> F64 {
  var total = 0.0
  for at, weight in @rows[row].weights { total += weight * @columns[at].value() }
  total
}

// Preferring the lowest id, here and in `cheapest_remedy`, keeps the search from going in circles.
fn Tableau.broken_row(self) -> Size? {
  positions(@rows.size)
    .filter(at => {
      Bounds { low, high } = @rows[at].bounds
      not (low - tolerance <= @value(at) <= high + tolerance)
    })
    .min_by(at => @rows[at].id)
}

// The column that moves the row toward its bounds at the least cost, or none if no column can.
fn Tableau.cheapest_remedy(self, row: Size, is_too_high: Bool) -> Size? {
  weights = @rows[row].weights
  positions(@columns.size)
    .filter(at => {
      column = @columns[at]
      effect = if column.is_high == is_too_high { weights[at] } else { -weights[at] }
      column.bounds.low < column.bounds.high and effect > tolerance
    })
    .min_by(at => ((@costs[at] / weights[at]).abs(), @columns[at].id))
}

// Swaps a row with a column. The row is then held at the bound that it broke.
fn Tableau.pivot(edit self, row: Size, column: Size, is_too_high: Bool) {
  broken = copy @rows[row]
  var solved = broken.weights.map(weight => -weight / broken.weights[column])
  solved[column] = 1.0 / broken.weights[column]

  for edit other in @rows { substitute(edit other.weights, column, solved) }
  substitute(edit @costs, column, solved)
  @rows[row] = Row { id: @columns[column].id, bounds: @columns[column].bounds, weights: solved }
  @columns[column] = Column { id: broken.id, bounds: broken.bounds, is_high: is_too_high }
}

// Replaces one column of a weighted sum by the sum `solved`.
fn substitute(edit weights: [F64], column: Size, solved: [F64]) {
  factor = replace(edit weights[column], 0.0)
  for at, weight in solved { weights[at] += factor * weight }
}

fn positions(count: Size) -> List<Size> { List.filled_by(count, at => at) }
