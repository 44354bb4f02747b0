// Says what the key's statements mean, for claims to use. None of this runs, and its numbers have
// no limit.
import ./equations { Equation, Quantity, Side, Substance }

// An amount of each substance. A negative one stands for a substance on the other side.
pub spec data Mixture { amounts: List<Int> }

// How much of the quantity is on one side.
pub spec fn true_total(
  substances: [Substance],
  coefficients: [Int],
  side: Side,
  quantity: Quantity,
) -> Int {
  claim if quantity is :atoms(symbol)
      and every each in substances { not each.formula.atoms.has(symbol) } {
    result == 0
  }

  substance = substances.last() else return 0
  at = substances.size - 1
  amount = match quantity {
    :atoms(symbol) => substance.formula.atoms.get(symbol) else 0
    :charge => substance.formula.charge
  }

  true_total(substances[..at], coefficients, side, quantity)
    + if substance.side == side { (coefficients.get(at) else 0) * amount } else { 0 }
}

// This speaks of every possible element, so a check can't prove it if it overlooks one.
pub spec fn is_balanced(equation: Equation, coefficients: [Int]) -> Bool {
  coefficients.size == equation.substances.size and every quantity: Quantity {
    true_total(equation.substances, coefficients, :left, quantity)
      == true_total(equation.substances, coefficients, :right, quantity)
  }
}

// Each substance has a positive coefficient, and they have no common factor.
pub spec fn is_proper(equation: Equation, coefficients: [Int]) -> Bool {
  coefficients.size == equation.substances.size
    and every coefficient in coefficients { coefficient > 0 }
    and is_in_lowest_terms(coefficients)
}

pub spec fn is_in_lowest_terms(numbers: [Int]) -> Bool {
  every factor: Int {
    if factor > 1 { not divides_all(factor, numbers) }
  }
}

pub spec fn divides_all(factor: Int, numbers: [Int]) -> Bool {
  factor > 0 and every number in numbers { number % factor == 0 }
}

pub spec fn is_typed(equation: Equation, at: Int) -> Bool {
  equation.substances.get(at) is some(substance) and not substance.is_addition
}

// Whether a student who wrote these coefficients would be right, if not in lowest terms. An
// addition may be on either side, or left out.
pub spec fn is_answer(equation: Equation, coefficients: [Int]) -> Bool {
  is_balanced(equation, coefficients)
    and every at, coefficient in coefficients { coefficient > 0 or not is_typed(equation, at) }
}

// These substances and coefficients are how a student would write the mixture: its left side, and
// then its right.
pub spec fn is_written_as(
  equation: Equation,
  amounts: [Int],
  substances: [Substance],
  coefficients: [Int],
) -> Bool {
  identical(
    substances,
    substances_on(equation.substances, amounts, :left)
      + substances_on(equation.substances, amounts, :right),
  )
    and coefficients
      == coefficients_on(equation.substances, amounts, :left)
        + coefficients_on(equation.substances, amounts, :right)
}

pub spec fn substances_on(substances: [Substance], amounts: [Int], side: Side) -> List<Substance> {
  substance = substances.last() else return []
  at = substances.size - 1
  earlier = substances_on(substances[..at], amounts, side)
  if amount_on(side, substance, amounts.get(at) else 0) <= 0 { return earlier }
  earlier + [Substance { side, formula: substance.formula }]
}

pub spec fn coefficients_on(substances: [Substance], amounts: [Int], side: Side) -> List<Int> {
  claim result.size == substances_on(substances, amounts, side).size

  substance = substances.last() else return []
  at = substances.size - 1
  earlier = coefficients_on(substances[..at], amounts, side)
  coefficient = amount_on(side, substance, amounts.get(at) else 0)
  if coefficient <= 0 { earlier } else { earlier + [coefficient] }
}

pub spec fn amount_on(side: Side, substance: Substance, amount: Int) -> Int {
  if substance.side == side { amount } else { -amount }
}

// Every typed substance is where it was typed, and no formula comes more often than it was typed or
// allowed. So anything else is an addition, and is on one side at most.
pub spec fn adds_only_allowed(equation: Equation, completed: [Substance]) -> Bool {
  every formula: Text {
    times_listed(completed, formula) <= times_listed(equation.substances, formula)
      and every side: Side {
        times_typed(completed, formula, side) >= times_typed(equation.substances, formula, side)
      }
  }
}

pub spec fn times_listed(substances: [Substance], formula: Text) -> Int {
  substances.count(each => each.formula.text == formula)
}

pub spec fn times_typed(substances: [Substance], formula: Text, side: Side) -> Int {
  substances.count(
    each => each.formula.text == formula and each.side == side and not each.is_addition
  )
}

pub spec fn has_no_answer(equation: Equation) -> Bool {
  every mixture: Mixture { not is_answer(equation, mixture.amounts) }
}

// Some answer has this substance, on one side or the other.
pub spec fn can_take_part(equation: Equation, at: Int) -> Bool {
  any mixture: Mixture {
    is_answer(equation, mixture.amounts) and (mixture.amounts.get(at) else 0) != 0
  }
}

pub spec fn is_electron(substance: Substance) -> Bool {
  substance.formula.atoms.is_empty() and substance.formula.charge == -1
}

// Electrons may be added, and some answer has them.
pub spec fn can_add_electrons(equation: Equation) -> Bool {
  any at, substance in equation.substances {
    substance.is_addition and is_electron(substance) and can_take_part(equation, at)
  }
}

pub spec fn has_electrons(equation: Equation) -> Bool {
  any substance in equation.substances { is_electron(substance) }
}

pub spec data Factor { value: Int }

pub spec fn is_multiple(amounts: [Int], coefficients: [Int]) -> Bool {
  any factor: Factor {
    amounts == coefficients.map(coefficient => factor.value * coefficient)
  }
}

// Every answer is a whole multiple of this one, which is therefore also the smallest.
pub spec fn is_only_answer(equation: Equation, coefficients: [Int]) -> Bool {
  is_answer(equation, coefficients) and every mixture: Mixture {
    if is_answer(equation, mixture.amounts) { is_multiple(mixture.amounts, coefficients) }
  }
}

// A balance that uses none of the free substances uses nothing at all. So two balances that agree
// on the free ones are the same.
pub spec fn fixes_the_rest(equation: Equation, is_free: [Bool]) -> Bool {
  every mixture: Mixture {
    if is_balanced(equation, mixture.amounts) and is_zero_at(mixture.amounts, is_free) {
      every amount in mixture.amounts { amount == 0 }
    }
  }
}

pub spec fn is_zero_at(amounts: [Int], is_marked: [Bool]) -> Bool {
  amounts.size == is_marked.size
    and every at, amount in amounts { amount == 0 or not is_marked[at] }
}

// That many substances are free: each can be changed without the others, and together they fix the
// rest.
pub spec fn has_independent_balances(equation: Equation, count: Int) -> Bool {
  any is_free: List<Bool> {
    is_free.size == equation.substances.size
      and is_free.count_of(true) == count
      and fixes_the_rest(equation, is_free)
      and every at in 0..is_free.size {
        if is_free[at] { varies_alone(equation, is_free, at) }
      }
  }
}

// Some balance uses this substance, and no other free one.
pub spec fn varies_alone(equation: Equation, is_free: [Bool], alone: Int) -> Bool {
  any mixture: Mixture {
    is_balanced(equation, mixture.amounts) and uses_alone(mixture.amounts, is_free, alone)
  }
}

pub spec fn uses_alone(amounts: [Int], is_free: [Bool], alone: Int) -> Bool {
  amounts.size == is_free.size and every at, amount in amounts {
    if is_free[at] { (amount != 0) == (at == alone) }
  }
}

// Two students could both be right, with answers that aren't in the same proportions.
pub spec fn has_different_answers(equation: Equation) -> Bool {
  any first: Mixture {
    any second: Mixture {
      is_answer(equation, first.amounts)
        and is_answer(equation, second.amounts)
        and differ_in_proportion(first.amounts, second.amounts)
    }
  }
}

pub spec fn differ_in_proportion(xs: [Int], ys: [Int]) -> Bool {
  xs.size == ys.size and any i in 0..xs.size {
    any j in 0..xs.size { xs[i] * ys[j] != xs[j] * ys[i] }
  }
}

// Not even dropping substances and switching their sides would give a balance.
pub spec fn is_hopeless(equation: Equation) -> Bool {
  every mixture: Mixture {
    if is_balanced(equation, mixture.amounts) {
      every amount in mixture.amounts { amount == 0 }
    }
  }
}

// With these typed substances dropped and switched, a typed one is left, and it has an answer.
pub spec fn change_works(equation: Equation, dropped: [Size], switched: [Size]) -> Bool {
  every at in dropped { is_typed(equation, at) and not switched.has(at) }
    and every at in switched { is_typed(equation, at) }
    and any mixture: Mixture {
      is_balanced(equation, mixture.amounts)
        and follows_change(equation, mixture.amounts, dropped, switched)
    }
}

pub spec fn follows_change(
  equation: Equation,
  amounts: [Int],
  dropped: [Size],
  switched: [Size],
) -> Bool {
  any at, amount in amounts { amount != 0 and is_typed(equation, at) }
    and every at, amount in amounts {
      if is_typed(equation, at) {
        if dropped.has(at) {
          amount == 0
        } else if switched.has(at) {
          amount < 0
        } else {
          amount > 0
        }
      }
    }
}

// No balance can use any of these substances on the side where it was written, short of switching
// a typed one that the change doesn't.
pub spec fn change_is_needed(equation: Equation, dropped: [Size], switched: [Size]) -> Bool {
  every mixture: Mixture {
    if is_balanced(equation, mixture.amounts)
        and switches_only(equation, mixture.amounts, switched) {
      every at, amount in mixture.amounts {
        if dropped.has(at) or switched.has(at) { amount <= 0 }
      }
    }
  }
}

pub spec fn switches_only(equation: Equation, amounts: [Int], switched: [Size]) -> Bool {
  every at, amount in amounts {
    amount >= 0 or switched.has(at) or not is_typed(equation, at)
  }
}
