// Solves a packing problem by the simplex method with upper bounds: how much of each item to take
// for the most gain, without using more of any resource than there is.

pub data Item {
  // What one unit gains, and how much of each resource it uses.
  gain: F64,
  usage: List<F64>,
  // The most units that can be taken.
  limit: F64,
}

// Anything nearer to zero than this is rounding error.
const tolerance = 1e-7

// The columns are the items, and then what's left of each resource. Each row solves for one column,
// its `basis`. Every other column is at zero or at its limit.
type Tableau {
  rows: List<List<F64>>,
  basis: List<Size>,
  gains: List<F64>,
  amounts: List<F64>,
  limits: List<F64>,
}

// Returns how much of each item to take.
pub fn best_amounts(items: [Item], resources: [F64]) -> List<F64> {
  require resources.all(amount => amount >= 0.0)

  var tableau = Tableau.new(items, resources)

  // The method can cycle on rare inputs. Every step's amounts fit, so it's safe to stop at any.
  for _ in 0..20 * tableau.gains.size {
    column = tableau.most_promising() else break
    tableau.improve(column)
  }

  copy tableau.amounts[..items.size]
}

fn Tableau.new(items: [Item], resources: [F64]) -> Tableau {
  count = resources.size
  Tableau {
    rows: List.filled_by(count, row => {
      items.map(item => item.usage[row])
        + List.filled_by(count, at => if at == row { 1.0 } else { 0.0 })
    }),
    basis: List.filled_by(count, row => Size(items.size + row)),
    gains: items.map(item => item.gain) + List.filled(count, 0.0),
    amounts: List.filled(items.size, 0.0) + resources,
    limits: items.map(item => item.limit) + List.filled(count, F64.infinity()),
  }
}

// The column that gains fastest by moving off its bound, or none if the amounts are the best.
fn Tableau.most_promising(self) -> Size? {
  var best: Size? = none, fastest = tolerance
  for column, gain in @gains {
    can_move = if gain > 0.0 { @amounts[column] < @limits[column] } else { @amounts[column] > 0.0 }
    if can_move and gain.abs() > fastest { (best, fastest) = (column, gain.abs()) }
  }

  best
}

// Moves a column until it reaches its other bound, or a column in the basis reaches one.
fn Tableau.improve(edit self, column: Size) {
  direction = if @gains[column] > 0.0 { 1.0 } else { -1.0 }
  var step = @limits[column], blocker: (Size, F64)? = none
  for row, solved in @basis {
    rate = -direction * @rows[row][column]
    if rate.abs() <= tolerance { continue }
    bound = if rate > 0.0 { @limits[solved] } else { 0.0 }
    room = max((bound - @amounts[solved]) / rate, 0.0)
    if room < step { (step, blocker) = (room, (row, bound)) }
  }

  @amounts[column] += direction * step
  for row, solved in @basis { @amounts[solved] -= direction * step * @rows[row][column] }
  if blocker is some((row, bound)) {
    @amounts[@basis[row]] = bound
    @pivot(row, column)
  }
}

// Makes a row solve for this column, and takes the column out of the other rows.
fn Tableau.pivot(edit self, row: Size, column: Size) {
  scale = @rows[row][column]
  solved = @rows[row].map(value => value / scale)
  for edit other in @rows { subtract(edit other, solved, column) }
  subtract(edit @gains, solved, column)
  @rows[row] = solved
  @basis[row] = column
}

// Subtracts the multiple of `solved` that leaves zero in this column.
fn subtract(edit values: [F64], solved: [F64], column: Size) {
  times = values[column]
  if times == 0.0 { return }
  for at, value in solved { values[at] -= times * value }
}
