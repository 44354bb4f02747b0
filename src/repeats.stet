// Leaves out repeated changes. A change knows substances by position, but the key names them by
// formula, so two changes can be the same advice if a formula is written twice.
import ./changes { Change }
import ./equations { Equation, Side }

// They name the same formulas, as many times each, and do the same things to them.
spec fn is_same_advice(equation: Equation, a: Change, b: Change) -> Bool {
  every step: Step {
    times_named(equation, a, step) == times_named(equation, b, step)
  }
}

spec fn times_named(equation: Equation, change: Change, step: Step) -> Int {
  match step {
    :drop_out(formula) => change.dropped.count(
      at => equation.substances.get(at) is some(named) and named.formula.text == formula
    )
    :switch_from(side, formula) => change.switched.count(
      at => equation.substances.get(at) is some(named)
        and named.formula.text == formula
        and named.side == side
    )
  }
}

// Keeps the changes in order, and leaves out each that's the same advice as an earlier one.
pub fn without_repeats(equation: Equation, changes: [Change]) -> List<Change> {
  claim every at, change in result {
    changes.has(change)
      and every earlier in result[..at] { not is_same_advice(equation, earlier, change) }
  }

  claim every change in changes {
    any offered in result { is_same_advice(equation, offered, change) }
  }

  var kept = List<Change>()
  for change in changes {
    if not kept.any(earlier => steps(equation, earlier) == steps(equation, change)) {
      kept.push(change)
    }
  }

  kept
}

type Step = drop_out(formula: Text) | switch_from(Side, formula: Text)

// Counts how many times the change takes each step.
fn steps(equation: Equation, change: Change) -> Map<Step, Int> {
  claim every step: Step {
    (result.get(step) else 0) == times_named(equation, change, step) and result.get(step) != 0
  }

  var counts = Map<Step, Int>()
  for at in change.dropped {
    counts.increment(:drop_out(equation.substances[at].formula.text))
  }

  for at in change.switched {
    substance = equation.substances[at]
    counts.increment(:switch_from(substance.side, substance.formula.text))
  }

  counts
}
