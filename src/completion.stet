// Turns an amount of each substance into the equation that a student would write, with each
// addition on one side or left out.
part completion_proofs

import ./blends { true_surplus }
import ./equations { Equation, Quantity, Side, Substance }
import ./laws { surplus_of }
import ./meaning {
  adds_only_allowed, amount_on, coefficients_on, divides_all, is_answer, is_balanced,
  is_in_lowest_terms, is_written_as, substances_on, times_listed, times_typed, true_total,
}
import ./recount { Balance, Rejection }

// The amounts are an answer, and the balance is that answer written out.
pub spec fn is_completion(balance: Balance, equation: Equation, amounts: [Int]) -> Bool {
  is_answer(equation, amounts)
    and is_written_as(equation, amounts, balance.equation.substances, balance.coefficients)
    and adds_only_allowed(equation, balance.equation.substances)
}

// The completed equation is recounted like any other, so its tally is in its own order.
pub fn checked(equation: Equation, amounts: [Int]) -> Balance {
  claim if succeeds {
    is_completion(result, equation, amounts) and is_in_lowest_terms(amounts)
  }

  if amounts.size != equation.substances.size { fail Rejection.wrong }
  for at, substance in equation.substances {
    if amounts[at] <= 0 and not substance.is_addition { fail Rejection.wrong }
  }

  var completed = Terms {}
  completed.add_side(equation.substances, amounts, :left)
  completed.add_side(equation.substances, amounts, :right)
  balance = Balance.checked(Equation { substances: completed.substances }, completed.coefficients)
  proof written_balances_alike(equation, amounts, balance.equation, balance.coefficients)
  proof written_adds_only_allowed(
    equation, amounts, balance.equation.substances, balance.coefficients,
  )
  prove every factor: Int {
    if divides_all(factor, amounts) { divides_all(factor, balance.coefficients) }
  } by {
    factor_carries_over(equation.substances, amounts, :left, factor)

    // The right side's coefficients come from the same amounts.
    factor_carries_over(equation.substances, amounts, :right, factor)
  }

  balance
}

type Terms { substances: List<Substance> = [], coefficients: List<Int> = [] }

fn Terms.add_side(edit self, substances: [Substance], amounts: [Int], side: Side) {
  require amounts.size == substances.size
  claim if succeeds {
    identical(@substances, old @substances + substances_on(substances, amounts, side))
      and @coefficients == old @coefficients + coefficients_on(substances, amounts, side)
  }

  for at, substance in substances {
    amount = amounts[at]
    if amount == 0 or (amount > 0) != (substance.side == side) { continue }
    if amount == Int.min_value() { fail Rejection.too_large }
    @substances.push(Substance { side, formula: substance.formula })
    @coefficients.push(amount.abs())
  }
}
