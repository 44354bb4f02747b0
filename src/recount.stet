// Counts every atom and charge under proposed coefficients. It works from the formulas, and shares
// no arithmetic with the code that finds the coefficients. A Balance can only be made here.
import ./equations { Equation, Quantity, Side, Substance }
import ./meaning { divides_all, is_balanced, is_proper, true_total }

// One line of a tally.
pub data Total { quantity: Quantity, left: Int, right: Int }

pub type Balance {
  pub readonly equation: Equation,
  pub readonly coefficients: List<Int>,
  pub readonly tally: List<Total>,
}
  claim is_proper(@equation, @coefficients)
  claim is_balanced(@equation, @coefficients)
  claim is_true_tally(@tally, @equation, @coefficients)
  claim is_complete_tally(@tally, @equation)

pub type Rejection = too_large | wrong

spec fn is_true_tally(tally: [Total], equation: Equation, coefficients: [Int]) -> Bool {
  every total in tally {
    total.left == true_total(equation.substances, coefficients, :left, total.quantity)
      and total.right == true_total(equation.substances, coefficients, :right, total.quantity)
  }
}

// There's one line for the charge, one for each element in the equation, and no other.
spec fn is_complete_tally(tally: [Total], equation: Equation) -> Bool {
  every quantity: Quantity {
    tally.count(total => total.quantity == quantity)
      == if equation.involves(quantity) { 1 } else { 0 }
  }
}

pub fn Balance.checked(equation: Equation, coefficients: [Int]) -> Balance {
  claim if succeeds {
    identical(result.equation, equation) and result.coefficients == coefficients
  }

  // A right answer is never called wrong.
  claim if is_proper(equation, coefficients) and is_balanced(equation, coefficients) {
    succeeds or fails Rejection.too_large
  }

  if coefficients.size != equation.substances.size { fail Rejection.wrong }
  if coefficients.any(coefficient => coefficient <= 0) { fail Rejection.wrong }
  prove if coefficients.is_empty() { divides_all(2, coefficients) }
  if common_factor(coefficients) != 1 { fail Rejection.wrong }

  var tally = List<Total>()
  quantities = equation.quantities()
  for at, quantity in quantities {
    invariant every quantity_asked: Quantity {
      tally.count(total => total.quantity == quantity_asked)
        == quantities[..at].count_of(quantity_asked)
    }

    invariant every done in quantities[..at] {
      true_total(equation.substances, coefficients, :left, done)
        == true_total(equation.substances, coefficients, :right, done)
    }

    left = add_up(equation.substances, coefficients, :left, quantity) else fail Rejection.too_large
    right =
      add_up(equation.substances, coefficients, :right, quantity) else fail Rejection.too_large
    if left != right { fail Rejection.wrong }
    tally.push(Total { quantity, left, right })
  }

  Balance { equation, coefficients, tally }
}

// Returns none if a product or the running total doesn't fit in an Int.
fn add_up(substances: [Substance], coefficients: [Int], side: Side, quantity: Quantity) -> Int? {
  require coefficients.size == substances.size
  claim if result is some(total) {
    total == true_total(substances, coefficients, side, quantity)
  }

  var total = 0
  for at, substance in substances {
    if substance.side != side { continue }
    total = try total.checked_add(try coefficients[at].checked_mul(substance.amount(quantity)))
  }

  total
}

// Returns the greatest common factor, or 0 if there are no numbers.
fn common_factor(numbers: [Int]) -> Int {
  require numbers.all(number => number > 0)
  claim if numbers.is_empty() { result == 0 } else { divides_all(result, numbers) }
  claim every factor: Int {
    if divides_all(factor, numbers) { result % factor == 0 }
  }

  var common = 0
  for number in numbers { common = common.gcd(number) }

  common
}
