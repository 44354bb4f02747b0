// Chooses which repairs to offer. A repair knows substances by position, but the key names them by
// formula, so two repairs can be the same advice if a formula is written twice.
import ./equations { Equation, Side }
import ./repairs { Repair }

// They name the same formulas, as many times each and with the same changes.
spec fn is_same_advice(equation: Equation, a: Repair, b: Repair) -> Bool {
  every step: Step {
    times_named(equation, a, step) == times_named(equation, b, step)
  }
}

spec fn times_named(equation: Equation, repair: Repair, step: Step) -> Int {
  match step {
    :drop_out(formula) => repair.dropped.count(
      at => equation.substances.get(at) is some(named) and named.formula.text == formula
    )
    :switch_from(side, formula) => repair.switched.count(
      at => equation.substances.get(at) is some(named)
        and named.formula.text == formula
        and named.side == side
    )
  }
}

// Keeps the repairs in order, and leaves out each that's the same advice as an earlier one.
pub fn without_repeats(equation: Equation, options: [Repair]) -> List<Repair> {
  claim every at, repair in result {
    options.has(repair)
      and every earlier in result[..at] { not is_same_advice(equation, earlier, repair) }
  }

  claim every repair in options {
    any offered in result { is_same_advice(equation, offered, repair) }
  }

  var kept = List<Repair>()
  for repair in options {
    if not kept.any(earlier => steps(equation, earlier) == steps(equation, repair)) {
      kept.push(repair)
    }
  }

  kept
}

type Step = drop_out(formula: Text) | switch_from(Side, formula: Text)

// Counts how many times the repair takes each step.
fn steps(equation: Equation, repair: Repair) -> Map<Step, Int> {
  claim every step: Step {
    (result.get(step) else 0) == times_named(equation, repair, step) and result.get(step) != 0
  }

  var counts = Map<Step, Int>()
  for at in repair.dropped {
    counts.increment(:drop_out(equation.substances[at].formula.text))
  }

  for at in repair.switched {
    substance = equation.substances[at]
    counts.increment(:switch_from(substance.side, substance.formula.text))
  }

  counts
}
