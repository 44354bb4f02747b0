// Turns the laws of conservation into linear equations.
import ./audit { Ties }
import ./blends { Blend }
import ./elimination { System, Trace }
import ./equations { Equation }
import ./fractions { Fraction }
import ./laws { Derivation, Weight }

// Returns a system with a column for each substance, whose solutions are the coefficients that
// conserve atoms and charge. A negative one stands for a substance on the other side.
//
// An addition's column is never free, so its amount follows from the typed ones'.
pub fn system_for(equation: Equation) -> System {
  matrix = equation.quantities().map(quantity => equation.substances.map(substance => {
    amount = substance.amount(quantity)
    if substance.side is :left { amount } else { -amount }
  }))

  System.reduce(matrix, equation.substances.size, preferred: equation.addition_positions())
}

// Says which quantities a row of the equation's system was made from.
pub fn derivation(equation: Equation, trace: Trace) -> Derivation {
  multiples = fractions.without_denominators(trace)
  var weights = List<Weight>()
  for at, quantity in equation.quantities() {
    weights.push(Weight { quantity, times: multiples[at] })
  }

  weights
}

pub fn ties(equation: Equation, system: System) -> Ties {
  Ties {
    is_free: system.free_columns(),
    derivations: system.traces().map(trace => derivation(equation, trace)),
  }
}

// Returns a balance for each free substance, which uses no other free one.
pub fn basis(system: System) -> List<Blend> {
  var balances = List<Blend>()
  for column, is_free in system.free_columns() {
    if not is_free { continue }
    values = system.basic_solution(column)
    balances.push(blend(values.map(((at, _)) => at), values.map(((_, value)) => value)))
  }

  balances
}

// Returns the balance that `seek_positive` found. `positions` has each column's place in the
// equation.
pub fn found_balance(system: System, positions: [Size]) -> Blend {
  blend(positions, system.solution(List.filled(system.freedom(), 1)))
}

fn blend(positions: [Size], values: [Fraction]) -> Blend {
  var amounts: Blend = Map()
  for at, amount in fractions.without_denominators(values) { amounts[positions[at]] = amount }

  amounts
}
