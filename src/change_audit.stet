// Checks the evidence that a change mends an equation, and that each substance it names has to be
// named. As in audit.stet, a check that returns false only means that the evidence is no good.
import big { Integer }
import ./blends { Blend, mixture_of }
import ./equations { Equation }
import ./laws { Derivation }
import ./meaning { Mixture, is_balanced, is_zero_at, switches_only }

// The evidence for a change that drops some substances and switches others.
pub data Grounds {
  balance: Blend,                        // One that follows the change.
  for_dropping: List<Derivation>,        // Each rules out some substances, given the earlier ones.
  for_switching: List<Derivation> = [],  // One for each substance that's switched.
}

pub fn shows_change_works(
  equation: Equation,
  dropped: [Size],
  switched: [Size],
  balance: Blend,
) -> Bool {
  claim if result { meaning.change_works(equation, dropped, switched) }

  if (dropped + switched).any(at => equation.substances.get(at)?.is_addition != false) {
    return false
  }

  if dropped.any(at => switched.has(at)) { return false }

  var is_anything_left = false
  for at, substance in equation.substances {
    if substance.is_addition { continue }
    sign = blends.sign_in(balance, at)
    follows = if dropped.has(at) {
      sign == 0
    } else if switched.has(at) {
      sign < 0
    } else {
      sign > 0
    }

    if not follows { return false }
    if sign != 0 { is_anything_left = true }
  }

  prove if is_anything_left {
    meaning.follows_change(equation, mixture_of(balance, equation).amounts, dropped, switched)
  }

  is_anything_left and blends.all_balance(equation, [balance])
}

pub fn shows_change_needed(
  equation: Equation,
  dropped: [Size],
  switched: [Size],
  grounds: Grounds,
) -> Bool {
  claim if result { meaning.change_is_needed(equation, dropped, switched) }

  is_unusable = ruled_out(equation, grounds.for_dropping, switched)
  if dropped.any(at => is_unusable.get(at) != true) { return false }
  for done, at in switched {
    invariant every earlier in switched[..done] { cannot_stay(equation, earlier, switched) }

    derivation = grounds.for_switching.get(done) else return false
    if not shows_cannot_stay(equation, at, switched, derivation) { return false }
  }

  true
}

spec fn cannot_stay(equation: Equation, at: Size, switched: [Size]) -> Bool {
  every mixture: Mixture {
    if is_balanced(equation, mixture.amounts)
        and switches_only(equation, mixture.amounts, switched) {
      (mixture.amounts.get(at) else 0) <= 0
    }
  }
}

fn shows_cannot_stay(
  equation: Equation,
  at: Size,
  switched: [Size],
  derivation: Derivation,
) -> Bool {
  claim if result { cannot_stay(equation, at, switched) }

  others = switched.filter(other => other != at)
  ruled_out(equation, [derivation], others).get(at) == true
}

// Marks substances that no balance can use, if the only typed ones that may switch sides are in
// `switched`.
fn ruled_out(equation: Equation, derivations: [Derivation], switched: [Size]) -> List<Bool> {
  claim result.size == equation.substances.size
  claim are_unusable(equation, result, switched)

  var is_unusable = List.filled(equation.substances.size, false)
  for derivation in derivations {
    invariant are_unusable(equation, is_unusable, switched)

    factors = laws.derive(equation, derivation)
    if not is_one_signed(equation, factors, is_unusable, switched) { continue }
    marked = List.filled_by(factors.size, at => is_unusable[at] or not factors[at].is_zero())
    prove every mixture: Mixture {
      if is_balanced(equation, mixture.amounts)
          and switches_only(equation, mixture.amounts, switched) {
        is_zero_at(mixture.amounts, marked)
      }
    } by {
      laws.no_term_exceeds(factors, mixture.amounts)
    }

    is_unusable = marked
  }

  is_unusable
}

spec fn are_unusable(equation: Equation, is_marked: [Bool], switched: [Size]) -> Bool {
  every mixture: Mixture {
    if is_balanced(equation, mixture.amounts)
        and switches_only(equation, mixture.amounts, switched) {
      is_zero_at(mixture.amounts, is_marked)
    }
  }
}

// Whether no term of the law's sum can be negative. They add up to 0, so they must then all be 0.
fn is_one_signed(
  equation: Equation,
  factors: [Integer],
  is_unusable: [Bool],
  switched: [Size],
) -> Bool {
  require factors.size == is_unusable.size, factors.size == equation.substances.size
  claim if result {
    every at, factor in factors {
      is_unusable[at]
        or factor.value() == 0
        or (factor.value() > 0 and not switched.has(at) and meaning.is_typed(equation, at))
    }
  }

  for at, factor in factors {
    if is_unusable[at] or factor.is_zero() { continue }
    if factor.sign() < 0 or switched.has(at) or equation.substances[at].is_addition { return false }
  }

  true
}
