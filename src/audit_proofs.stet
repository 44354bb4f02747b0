// The linear algebra behind the audit's claims.
part of audit

// Returns `a * xs + b * ys`.
spec fn combined(a: Int, xs: [Int], b: Int, ys: [Int]) -> List<Int> {
  claim result.size == xs.size
  claim every at, x in xs { result[at] == a * x + b * (ys.get(at) else 0) }

  range_list(0, xs.size).map(at => a * (xs.get(at) else 0) + b * (ys.get(at) else 0))
}

proof fn totals_combine(
  substances: [Substance],
  a: Int,
  xs: [Int],
  b: Int,
  ys: [Int],
  side: Side,
  quantity: Quantity,
) {
  require substances.size <= xs.size, xs.size == ys.size
  claim true_total(substances, combined(a, xs, b, ys), side, quantity)
    == a * true_total(substances, xs, side, quantity)
      + b * true_total(substances, ys, side, quantity)

  if not substances.is_empty() {
    totals_combine(substances[..substances.size - 1], a, xs, b, ys, side, quantity)
  }
}

proof fn balances_combine(equation: Equation, a: Int, xs: [Int], b: Int, ys: [Int]) {
  require is_balanced(equation, xs), is_balanced(equation, ys)
  claim is_balanced(equation, combined(a, xs, b, ys))

  spec sum = combined(a, xs, b, ys)
  prove every quantity: Quantity {
    true_total(equation.substances, sum, :left, quantity)
      == true_total(equation.substances, sum, :right, quantity)
  } by {
    totals_combine(equation.substances, a, xs, b, ys, :left, quantity)
    totals_combine(equation.substances, a, xs, b, ys, :right, quantity)
  }
}

// The two lists are in the same proportions, as measured against their items at `base`.
spec fn is_proportional(xs: [Int], ys: [Int], base: Int) -> Bool {
  xs.size == ys.size
    and 0 <= base < xs.size
    and every at, x in xs { x * ys[base] == xs[base] * ys[at] }
}

// Scaled to agree on the one free substance, two balances differ by one that doesn't use it.
proof fn one_free_is_proportional(
  equation: Equation,
  is_free: [Bool],
  free: Int,
  xs: [Int],
  ys: [Int],
) {
  require is_balanced(equation, xs), is_balanced(equation, ys), fixes_the_rest(equation, is_free)
  require is_free.size == xs.size,
    0 <= free < xs.size,
    every at, each in is_free { at == free or not each }
  claim is_proportional(xs, ys, free)

  balances_combine(equation, ys[free], xs, -xs[free], ys)
}

spec fn is_lowest(coefficients: [Int]) -> Bool {
  every coefficient in coefficients { coefficient <= Int.max_value() }
    and is_in_lowest_terms(coefficients)
}

proof fn proportional_is_multiple(xs: [Int], lowest: [Int], base: Int) {
  require is_proportional(xs, lowest, base), is_lowest(lowest), xs[base] > 0, lowest[base] > 0
  claim is_multiple(xs, lowest)

  spec factor = Factor { value: xs[base] / lowest[base] }
  spec remainder = combined(1, xs, -factor.value, lowest)
  nothing_smaller(remainder, lowest, base)
}

// This is Euclid's algorithm. A smaller list in the same proportions would either divide `lowest`,
// giving it a common factor, or leave a remainder that's smaller still.
proof fn nothing_smaller(xs: [Int], lowest: [Int], base: Int) {
  require is_proportional(xs, lowest, base), is_lowest(lowest), 0 <= xs[base] < lowest[base]
  decreases xs[base]
  claim xs[base] == 0

  if xs[base] > 0 {
    spec times = lowest[base] / xs[base]
    spec remainder = combined(1, lowest, -times, xs)
    nothing_smaller(remainder, lowest, base)

    // Nothing remains, so `times` is a common factor of `lowest`.
    prove times > 1
    prove divides_all(times, lowest)
  }
}

// Adding any balance to a large enough multiple of an answer gives another answer. One that uses
// only one of two free substances changes the proportion between them.
proof fn two_free_differ(equation: Equation, is_free: [Bool], answer: Mixture) {
  require is_answer(equation, answer.amounts), is_free.size == equation.substances.size
  require is_free.count_of(true) >= 2
  require every at in 0..is_free.size {
    if is_free[at] {
      is_typed(equation, at) and varies_alone(equation, is_free, at)
    }
  }

  claim meaning.has_different_answers(equation)

  spec first = is_free.find_where(each => each) else 0
  spec second = is_free.find_last_where(each => each) else 0
  prove every shift: Mixture {
    if is_balanced(equation, shift.amounts) and uses_alone(shift.amounts, is_free, first) {
      meaning.has_different_answers(equation)
    }
  } by {
    shifted_answer_differs(equation, answer, shift.amounts, first, second)
  }
}

proof fn shifted_answer_differs(
  equation: Equation,
  answer: Mixture,
  shift: [Int],
  used: Int,
  unused: Int,
) {
  require is_answer(equation, answer.amounts), is_balanced(equation, shift)
  require 0 <= used < shift.size, 0 <= unused < shift.size, shift[used] != 0, shift[unused] == 0
  require is_typed(equation, unused)
  claim meaning.has_different_answers(equation)

  spec times = outweighing(shift)
  spec other = Mixture { amounts: combined(times, answer.amounts, 1, shift) }
  balances_combine(equation, times, answer.amounts, 1, shift)

  prove answer.amounts[used] * other.amounts[unused] != answer.amounts[unused] * other.amounts[used]
}

// If the answer doesn't use the substance, then a multiple of it plus the shift does.
proof fn shifted_answer_uses(equation: Equation, answer: Mixture, shift: [Int], used: Int) {
  require is_answer(equation, answer.amounts), is_balanced(equation, shift)
  require 0 <= used < shift.size, shift[used] != 0
  claim meaning.can_take_part(equation, used)

  spec times = outweighing(shift)
  balances_combine(equation, times, answer.amounts, 1, shift)
}

spec fn outweighing(amounts: [Int]) -> Int {
  claim result > 0 and every amount in amounts { result + amount > 0 }

  last = amounts.last() else return 1
  max(outweighing(amounts[..amounts.size - 1]), 1 - last)
}
