// Checks the solver's evidence for what it says about all of an equation's balances. Like the
// recount, this works from the formulas and trusts nothing that Go returned. A check that returns
// false only means that the evidence is no good.
part audit_proofs

import big { Integer }
import ./blends { Blend, mixture_of }
import ./equations { Equation, Quantity, Side, Substance }
import ./laws { Derivation }
import ./meaning {
  Factor, Mixture, divides_all, fixes_the_rest, is_answer, is_balanced, is_in_lowest_terms,
  is_multiple, is_typed, is_zero_at, true_total, uses_alone, varies_alone,
}

// Positive coefficients can't obey a law whose factors are positive or 0, unless they're all 0. An
// addition could make up the difference, so it mustn't come into the law.
pub fn shows_no_answer(equation: Equation, derivation: Derivation) -> Bool {
  claim if result { meaning.has_no_answer(equation) }

  factors = laws.derive(equation, derivation)
  for at, factor in factors {
    if factor.is_zero() { continue }
    if factor.sign() < 0 or equation.substances[at].is_addition { return false }
  }

  prove every mixture: Mixture {
    if is_answer(equation, mixture.amounts) {
      every factor in factors { factor.value() == 0 }
    }
  } by {
    laws.no_term_exceeds(factors, mixture.amounts)
  }

  factors.any(factor => not factor.is_zero())
}

// The typed substances whose coefficients can be chosen, and a law that ties each of the others to
// them.
pub data Ties { is_free: List<Bool>, derivations: List<Derivation> }

pub fn shows_only_answer(equation: Equation, amounts: [Int], ties: Ties) -> Bool {
  claim if result and is_answer(equation, amounts) and is_in_lowest_terms(amounts) {
    meaning.is_only_answer(equation, amounts)
  }

  free = ties.is_free.find(true) else return false
  if ties.is_free.find_last_where(is_free => is_free) != free { return false }
  if not ties_the_rest(equation, ties) { return false }
  prove every mixture: Mixture {
    if is_answer(equation, amounts)
        and is_in_lowest_terms(amounts)
        and is_answer(equation, mixture.amounts) {
      is_multiple(mixture.amounts, amounts)
    }
  } by {
    one_free_is_proportional(equation, ties.is_free, free, mixture.amounts, amounts)
    proportional_is_multiple(mixture.amounts, amounts, free)
  }

  true
}

// `basis` has a balance for each free substance, in order, and `answer` is any one answer.
pub fn shows_several(
  equation: Equation,
  count: Int,
  ties: Ties,
  basis: [Blend],
  answer: Blend,
) -> Bool {
  claim if result {
    count >= 2 and meaning.has_independent_balances(equation, count)
  }

  claim if result { meaning.has_different_answers(equation) }

  if count < 2 or ties.is_free.count(is_free => is_free) != count { return false }
  if not ties_the_rest(equation, ties) or not each_varies_alone(equation, ties.is_free, basis) {
    return false
  }

  if not shows_answer(equation, answer) { return false }
  proof two_free_differ(equation, ties.is_free, mixture_of(answer, equation))

  true
}

fn each_varies_alone(equation: Equation, is_free: [Bool], basis: [Blend]) -> Bool {
  require is_free.size == equation.substances.size
  claim if result {
    every at in 0..is_free.size {
      if is_free[at] { varies_alone(equation, is_free, at) }
    }
  }

  if not blends.all_balance(equation, basis) { return false }
  var next = 0
  for alone in 0..is_free.size {
    invariant every at in 0..alone {
      if is_free[at] { varies_alone(equation, is_free, at) }
    }

    if not is_free[alone] { continue }
    blend = basis.get(next) else return false
    if blends.sign_in(blend, alone) == 0 { return false }
    if blend.any((at, _) => at != alone and is_free.get(at) == true) { return false }
    next += 1
  }

  true
}

// If any of the balances uses this substance, then some answer does, so long as there's an answer.
pub fn shows_can_take_part(equation: Equation, at: Size, balances: [Blend], answer: Blend) -> Bool {
  require at < equation.substances.size
  claim if result { meaning.can_take_part(equation, at) }

  shift = balances.first_where(blend => blends.sign_in(blend, at) != 0) else return false
  if not blends.all_balance(equation, [shift]) or not shows_answer(equation, answer) {
    return false
  }

  proof shifted_answer_uses(
    equation,
    mixture_of(answer, equation),
    mixture_of(shift, equation).amounts,
    at,
  )
  true
}

// If a law has a factor for just one substance, then no balance uses that.
pub fn shows_takes_no_part(equation: Equation, at: Size, ties: Ties) -> Bool {
  claim if result { not meaning.can_take_part(equation, at) }

  none_tied = List.filled(equation.substances.size, false)
  for derivation in ties.derivations {
    factors = laws.derive(equation, derivation)
    if lone_unknown(factors, none_tied) != at { continue }
    prove every mixture: Mixture {
      if is_balanced(equation, mixture.amounts) { mixture.amounts[at] == 0 }
    } by {
      laws.lone_term(factors, mixture.amounts, at)
    }

    return true
  }

  false
}

// The blend balances, and is positive for each typed substance. An addition may have any amount.
pub fn shows_answer(equation: Equation, blend: Blend) -> Bool {
  claim if result { is_answer(equation, mixture_of(blend, equation).amounts) }

  for at, substance in equation.substances {
    if blends.sign_in(blend, at) <= 0 and not substance.is_addition { return false }
  }

  blends.all_balance(equation, [blend])
}

fn ties_the_rest(equation: Equation, ties: Ties) -> Bool {
  claim if result {
    ties.is_free.size == equation.substances.size and fixes_the_rest(equation, ties.is_free)
  }

  claim if result {
    every at, is_free in ties.is_free { not is_free or is_typed(equation, at) }
  }

  if ties.is_free.size != equation.substances.size { return false }
  for at, substance in equation.substances {
    if ties.is_free[at] and substance.is_addition { return false }
  }

  var is_tied = copy ties.is_free
  for derivation in ties.derivations {
    invariant every mixture: Mixture {
      if is_balanced(equation, mixture.amounts) and is_zero_at(mixture.amounts, ties.is_free) {
        is_zero_at(mixture.amounts, is_tied)
      }
    }

    factors = laws.derive(equation, derivation)
    at = lone_unknown(factors, is_tied) else return false
    prove every mixture: Mixture {
      if is_balanced(equation, mixture.amounts) and is_zero_at(mixture.amounts, is_tied) {
        mixture.amounts[at] == 0
      }
    } by {
      laws.lone_term(factors, mixture.amounts, at)
    }

    is_tied[at] = true
  }

  not is_tied.has(false)
}

// Finds the one substance that has a factor and isn't tied yet, unless there are several or none.
fn lone_unknown(factors: [Integer], is_tied: [Bool]) -> Size? {
  require factors.size == is_tied.size
  claim if result is some(lone) {
    lone < factors.size
      and factors[lone].value() != 0
      and every at, factor in factors { at == lone or factor.value() == 0 or is_tied[at] }
  }

  var lone: Size? = none
  for at, factor in factors {
    invariant every done in 0..at {
      lone == some(done) or factors[done].value() == 0 or is_tied[done]
    }

    if factor.is_zero() or is_tied[at] { continue }
    if lone is not none { return none }
    lone = at
  }

  lone
}

pub fn shows_hopeless(equation: Equation, ties: Ties) -> Bool {
  claim if result { meaning.is_hopeless(equation) }

  not ties.is_free.has(true) and ties_the_rest(equation, ties)
}
