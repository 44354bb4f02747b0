// Checks the solver's evidence for what it says about all of an equation's balances. Like the
// recount, this works from the formulas and trusts nothing that Go returned. A check that returns
// false only means that the evidence is no good.
import ./equations { Equation }
import ./laws { Derivation }
import ./meaning { Mixture, has_no_answer, is_answer }

// Positive coefficients can't obey a law whose factors are positive or 0, unless they're all 0.
pub fn shows_no_answer(equation: Equation, derivation: Derivation) -> Bool {
  claim if result { has_no_answer(equation) }

  factors = laws.derive(equation, derivation)
  if factors.any(factor => factor.sign() < 0) { return false }
  prove every mixture: Mixture {
    if is_answer(equation, mixture.amounts) {
      every factor in factors { factor.value() == 0 }
    }
  } by {
    laws.no_term_exceeds(factors, mixture.amounts)
  }

  factors.any(factor => not factor.is_zero())
}
