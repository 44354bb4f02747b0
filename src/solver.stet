// Decides what the key should say about an equation.
import ./audit
import ./conservation
import ./elimination { System }
import ./equations { Equation }
import ./examples
import ./fractions
import ./meaning
import ./recount { Balance, Rejection }
import ./repairs { Repair }

pub const example_count = 3

pub type Verdict =
  | single(Balance)
  // There are fewer than `example_count` examples only if the others were too large to check.
  | several(independent: Int, examples: List<Balance>)
  | impossible(List<Repair>)

// Fails with a recount.Rejection if the answer can't be checked, or turns out to be wrong.
pub fn solve(equation: Equation) -> Verdict {
  claim if succeeds and result is :single(balance) {
    identical(balance.equation, equation) and meaning.is_only_answer(equation, balance.coefficients)
  }

  claim if succeeds and result is :several(_, balances) {
    every balance in balances { identical(balance.equation, equation) }
  }

  claim if succeeds and result is :impossible(_) { meaning.has_no_answer(equation) }

  var system = conservation.system_for(equation)
  if system.seek_positive(List.filled(equation.substances.size, true)) is :blocked(_, trace) {
    if not audit.shows_no_answer(equation, conservation.derivation(equation, trace)) {
      fail Rejection.wrong
    }

    return :impossible(repairs.for_equation(equation))
  }

  // One positive solution is enough for the rest to matter, since any other solution can be added
  // to a large multiple of it.
  if system.freedom() > 1 {
    return :several(system.freedom(), checked_examples(equation, system))
  }

  coefficients =
    fractions.smallest_whole_numbers(system.solution([1])) else fail Rejection.too_large
  balance = Balance.checked(equation, coefficients)
  if not audit.shows_only_answer(balance, conservation.ties(equation, system)) {
    fail Rejection.wrong
  }

  :single(balance)
}

fn checked_examples(equation: Equation, system: System) -> List<Balance> {
  claim if succeeds {
    every balance in result { identical(balance.equation, equation) }
  }

  var balances = List<Balance>()
  for coefficients in examples.small_solutions(system) {
    balance = Balance.checked(equation, coefficients) catch :too_large { continue }
    balances.push(balance)
    if balances.size == example_count { break }
  }

  balances
}
