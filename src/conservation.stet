// Turns the laws of conservation into linear equations.
import ./elimination { System }
import ./equations { Equation }

// Returns a system with a column for each substance, whose solutions are the coefficients that
// conserve atoms and charge. A negative one stands for a substance on the wrong side.
pub fn system_for(equation: Equation) -> System {
  matrix = equation.quantities().map(quantity => equation.substances.map(substance => {
    amount = substance.amount(quantity)
    if substance.side is :left { amount } else { -amount }
  }))

  System.reduce(matrix, equation.substances.size)
}
