// Shows that a mixture can stand for the completed equation that it's written as.
part of completion

// This goes both ways, so what's proved of every mixture is true of every completion.
pub proof fn written_balances_alike(
  equation: Equation,
  amounts: [Int],
  completed: Equation,
  coefficients: [Int],
) {
  require amounts.size == equation.substances.size
  require is_written_as(equation, amounts, completed.substances, coefficients)
  claim is_balanced(completed, coefficients) == is_balanced(equation, amounts)

  prove every quantity: Quantity {
    true_total(completed.substances, coefficients, :left, quantity)
        - true_total(completed.substances, coefficients, :right, quantity)
      == true_total(equation.substances, amounts, :left, quantity)
        - true_total(equation.substances, amounts, :right, quantity)
  } by {
    spec all = equation.substances
    surpluses_join(
      substances_on(all, amounts, :left),
      coefficients_on(all, amounts, :left),
      substances_on(all, amounts, :right),
      coefficients_on(all, amounts, :right),
      quantity,
    )
    sides_keep_surplus(all, amounts, quantity)
  }
}

spec fn surplus_on(substances: [Substance], amounts: [Int], side: Side, quantity: Quantity) -> Int {
  true_surplus(
    substances_on(substances, amounts, side),
    coefficients_on(substances, amounts, side),
    quantity,
  )
}

proof fn sides_keep_surplus(substances: [Substance], amounts: [Int], quantity: Quantity) {
  claim surplus_on(substances, amounts, :left, quantity)
      + surplus_on(substances, amounts, :right, quantity)
    == true_surplus(substances, amounts, quantity)

  if not substances.is_empty() {
    sides_keep_surplus(substances[..substances.size - 1], amounts, quantity)
    last_adds_to_side(substances, amounts, :left, quantity)
    last_adds_to_side(substances, amounts, :right, quantity)
  }
}

proof fn last_adds_to_side(
  substances: [Substance],
  amounts: [Int],
  side: Side,
  quantity: Quantity,
) {
  require not substances.is_empty()

  spec at = substances.size - 1
  spec moved = Substance { side, formula: substances[at].formula }
  spec coefficient = amount_on(side, substances[at], amounts.get(at) else 0)
  claim surplus_on(substances, amounts, side, quantity)
    == surplus_on(substances[..at], amounts, side, quantity)
      + if coefficient > 0 { coefficient * surplus_of(moved, quantity) } else { 0 }

  surpluses_join(
    substances_on(substances[..at], amounts, side),
    coefficients_on(substances[..at], amounts, side),
    [moved],
    [coefficient],
    quantity,
  )
}

proof fn surpluses_join(
  first: [Substance],
  xs: [Int],
  second: [Substance],
  ys: [Int],
  quantity: Quantity,
) {
  require first.size <= xs.size, second.is_empty() or first.size == xs.size
  decreases first.size + second.size
  claim true_surplus(first + second, xs + ys, quantity)
    == true_surplus(first, xs, quantity) + true_surplus(second, ys, quantity)

  if not second.is_empty() {
    surpluses_join(first, xs, second[..second.size - 1], ys, quantity)
  } else if not first.is_empty() {
    surpluses_join(first[..first.size - 1], xs, second, ys, quantity)
  }
}

proof fn factor_carries_over(substances: [Substance], amounts: [Int], side: Side, factor: Int) {
  require divides_all(factor, amounts)
  claim divides_all(factor, coefficients_on(substances, amounts, side))

  if not substances.is_empty() {
    factor_carries_over(substances[..substances.size - 1], amounts, side, factor)
  }
}

proof fn written_adds_only_allowed(
  equation: Equation,
  amounts: [Int],
  completed: [Substance],
  coefficients: [Int],
) {
  require is_answer(equation, amounts), is_written_as(equation, amounts, completed, coefficients)
  claim adds_only_allowed(equation, completed)

  prove every formula: Text {
    times_listed(completed, formula) <= times_listed(equation.substances, formula)
      and every side: Side {
        times_typed(completed, formula, side) >= times_typed(equation.substances, formula, side)
      }
  } by {
    sides_keep_formula(equation.substances, amounts, formula)
  }
}

proof fn sides_keep_formula(substances: [Substance], amounts: [Int], formula: Text) {
  require substances.size <= amounts.size
  require every at, substance in substances { substance.is_addition or amounts[at] > 0 }
  claim times_listed(substances_on(substances, amounts, :left), formula)
      + times_listed(substances_on(substances, amounts, :right), formula)
    <= times_listed(substances, formula)
  claim every side: Side {
    times_typed(substances_on(substances, amounts, side), formula, side)
      >= times_typed(substances, formula, side)
  }

  if not substances.is_empty() {
    sides_keep_formula(substances[..substances.size - 1], amounts, formula)
  }
}
