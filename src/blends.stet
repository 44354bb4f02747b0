// Recounts a mixture in numbers of any size. The audit needs this for balances that are never
// shown, which may be too large for the key, or have amounts that are 0 or negative.
import big { Integer }
import ./equations { Equation, Quantity, Side, Substance }
import ./laws { plus_surplus, surplus_of }
import ./meaning { Mixture, is_balanced, true_total }

// The amounts of some substances, by their positions in the equation. The others have 0.
pub type Blend = Map<Int, Integer>

pub spec fn amount_in(blend: Blend, at: Int) -> Int {
  if blend.get(at) is some(amount) { amount.value() } else { 0 }
}

pub spec fn mixture_of(blend: Blend, equation: Equation) -> Mixture {
  claim result.amounts.size == equation.substances.size
  claim every at, amount in result.amounts { amount == amount_in(blend, at) }

  Mixture { amounts: range_list(0, equation.substances.size).map(at => amount_in(blend, at)) }
}

pub fn sign_in(blend: Blend, at: Int) -> Int {
  claim (result > 0) == (amount_in(blend, at) > 0) and (result < 0) == (amount_in(blend, at) < 0)

  blend.get(at)?.sign() else 0
}

pub fn all_balance(equation: Equation, blends: [Blend]) -> Bool {
  claim if result {
    every blend in blends { is_balanced(equation, mixture_of(blend, equation).amounts) }
  }

  quantities = equation.quantities()
  for at, blend in blends {
    invariant every done in blends[..at] {
      is_balanced(equation, mixture_of(done, equation).amounts)
    }

    if not conserves_all(equation, blend, quantities) { return false }
  }

  true
}

spec fn is_conserved(equation: Equation, amounts: [Int], quantity: Quantity) -> Bool {
  true_total(equation.substances, amounts, :left, quantity)
    == true_total(equation.substances, amounts, :right, quantity)
}

fn conserves_all(equation: Equation, blend: Blend, quantities: [Quantity]) -> Bool {
  claim if result {
    every quantity in quantities {
      is_conserved(equation, mixture_of(blend, equation).amounts, quantity)
    }
  }

  quantities.all(quantity => conserves(equation, blend, quantity))
}

fn conserves(equation: Equation, blend: Blend, quantity: Quantity) -> Bool {
  claim if result {
    is_conserved(equation, mixture_of(blend, equation).amounts, quantity)
  }

  substances = equation.substances
  var surplus = Integer.from_int(0)
  spec var counted = range_list(0, substances.size).map(_ => 0)
  proof none_counted(substances, counted, quantity)
  for at, amount in blend {
    invariant counted.size == substances.size
    invariant every i in 0..counted.size {
      counted[i] == if _rest.has(i) { 0 } else { amount_in(blend, i) }
    }

    invariant surplus.value() == true_surplus(substances, counted, quantity)

    substance = substances.get(at) else return false
    surplus = plus_surplus(surplus, substance, quantity, amount)
    proof one_more_counted(substances, counted, at, amount.value(), quantity)
    spec counted = counted.with_item_at(at, amount.value())
  }

  prove counted == mixture_of(blend, equation).amounts
  surplus.is_zero()
}

pub spec fn true_surplus(substances: [Substance], amounts: [Int], quantity: Quantity) -> Int {
  true_total(substances, amounts, :left, quantity)
    - true_total(substances, amounts, :right, quantity)
}

proof fn none_counted(substances: [Substance], amounts: [Int], quantity: Quantity) {
  require every amount in amounts { amount == 0 }
  claim true_surplus(substances, amounts, quantity) == 0

  if not substances.is_empty() {
    none_counted(substances[..substances.size - 1], amounts, quantity)
  }
}

proof fn one_more_counted(
  substances: [Substance],
  amounts: [Int],
  at: Int,
  amount: Int,
  quantity: Quantity,
) {
  require 0 <= at < amounts.size, amounts[at] == 0
  claim true_surplus(substances, amounts.with_item_at(at, amount), quantity)
    == true_surplus(substances, amounts, quantity)
      + if at < substances.size { amount * surplus_of(substances[at], quantity) } else { 0 }

  if not substances.is_empty() {
    one_more_counted(substances[..substances.size - 1], amounts, at, amount, quantity)
  }
}
