// Derives laws that every balance obeys, by adding up multiples of the conservation of each element
// and of charge. The solver only proposes the multiples, and any at all give a true law.
import big { Integer }
import ./equations { Equation, Quantity, Side, Substance }
import ./meaning { Mixture, is_balanced, true_total }

// How many times to count one quantity.
pub data Weight { quantity: Quantity, times: Integer }

pub type Derivation = List<Weight>

// A factor for each substance. In any balance, the coefficients times their factors add up to 0.
pub spec fn is_law(equation: Equation, factors: [Integer]) -> Bool {
  factors.size == equation.substances.size and every mixture: Mixture {
    if is_balanced(equation, mixture.amounts) { weighted(factors, mixture.amounts) == 0 }
  }
}

pub spec fn weighted(factors: [Integer], amounts: [Int]) -> Int {
  factor = factors.last() else return 0
  at = factors.size - 1
  weighted(factors[..at], amounts) + factor.value() * (amounts.get(at) else 0)
}

pub fn derive(equation: Equation, derivation: [Weight]) -> List<Integer> {
  claim is_law(equation, result)

  var factors = List.filled(equation.substances.size, Integer.from_int(0))

  for weight in derivation {
    invariant is_law(equation, factors)

    if weight.times.is_zero() { continue }
    spec before = factors
    add_weight(edit factors, equation.substances, weight)
    prove every mixture: Mixture {
      if is_balanced(equation, mixture.amounts) { weighted(factors, mixture.amounts) == 0 }
    } by {
      adds_surplus(before, factors, equation.substances, weight, mixture.amounts)
    }
  }

  factors
}

fn add_weight(edit factors: List<Integer>, substances: [Substance], weight: Weight) {
  require factors.size == substances.size
  claim is_increased(old factors, factors, substances, weight)

  for at, substance in substances {
    invariant every i in 0..at {
      factors[i].value()
        == (old factors)[i].value()
          + weight.times.value() * surplus_of(substances[i], weight.quantity)
    }

    factors[at] = plus_surplus(factors[at], substance, weight.quantity, weight.times)
  }
}

// What one molecule adds to the left side's total, less the right side's.
pub spec fn surplus_of(substance: Substance, quantity: Quantity) -> Int {
  if substance.side is :left { substance.amount(quantity) } else { -substance.amount(quantity) }
}

pub fn plus_surplus(
  sum: Integer,
  substance: Substance,
  quantity: Quantity,
  times: Integer,
) -> Integer {
  claim result.value() == sum.value() + times.value() * surplus_of(substance, quantity)

  amount = times.mul_int(substance.amount(quantity))
  if substance.side is :left { sum.add(amount) } else { sum.sub(amount) }
}

spec fn is_increased(
  before: [Integer],
  after: [Integer],
  substances: [Substance],
  weight: Weight,
) -> Bool {
  before.size == substances.size
    and after.size == substances.size
    and every at, substance in substances {
      after[at].value()
        == before[at].value() + weight.times.value() * surplus_of(substance, weight.quantity)
    }
}

proof fn adds_surplus(
  before: [Integer],
  after: [Integer],
  substances: [Substance],
  weight: Weight,
  amounts: [Int],
) {
  require is_increased(before, after, substances, weight)
  claim weighted(after, amounts)
    == weighted(before, amounts) + weight.times.value() * (
      true_total(substances, amounts, :left, weight.quantity)
        - true_total(substances, amounts, :right, weight.quantity)
    )

  last = substances.size - 1
  if last >= 0 {
    adds_surplus(before[..last], after[..last], substances[..last], weight, amounts)
  }
}

// If no term of a law's sum is negative, then each is at most the sum.
pub proof fn no_term_exceeds(factors: [Integer], amounts: [Int]) {
  require factors.size <= amounts.size
  require every at, factor in factors { factor.value() * amounts[at] >= 0 }
  claim weighted(factors, amounts) >= 0
  claim every at, factor in factors { factor.value() * amounts[at] <= weighted(factors, amounts) }

  if not factors.is_empty() { no_term_exceeds(factors[..factors.size - 1], amounts) }
}

// If only one term of a law's sum can be other than 0, then it's the sum.
pub proof fn lone_term(factors: [Integer], amounts: [Int], lone: Int) {
  require factors.size <= amounts.size
  require every at, factor in factors { at == lone or factor.value() == 0 or amounts[at] == 0 }
  claim weighted(factors, amounts)
    == if 0 <= lone < factors.size { factors[lone].value() * amounts[lone] } else { 0 }

  if not factors.is_empty() { lone_term(factors[..factors.size - 1], amounts, lone) }
}
