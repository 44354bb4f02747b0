// Turns an amount of each substance into the equation that a student would write, with each
// optional substance on one side or left out.
import ./equations { Equation, Side, Substance }
import ./recount { Balance, Rejection }

// The completed equation is recounted like any other, so its tally is in its own order.
pub fn checked(equation: Equation, amounts: [Int]) -> Balance {
  if amounts.size != equation.substances.size { fail Rejection.wrong }
  for at, substance in equation.substances {
    if amounts[at] <= 0 and not substance.is_optional { fail Rejection.wrong }
  }

  var completed = Terms {}
  completed.add_side(equation.substances, amounts, :left)
  completed.add_side(equation.substances, amounts, :right)
  Balance.checked(Equation { substances: completed.substances }, completed.coefficients)
}

type Terms { substances: List<Substance> = [], coefficients: List<Int> = [] }

fn Terms.add_side(edit self, substances: [Substance], amounts: [Int], side: Side) {
  for at, substance in substances {
    amount = amounts[at]
    if amount == 0 or (amount > 0) != (substance.side == side) { continue }
    if amount == Int.min_value() { fail Rejection.too_large }
    @substances.push(Substance { side, formula: substance.formula })
    @coefficients.push(amount.abs())
  }
}
