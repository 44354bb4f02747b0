// Chooses which repairs to offer. A repair knows substances by position, but the key names them by
// formula, so two repairs can be the same advice if a formula is written twice.
import ./equations { Equation, Side }
import ./repairs { Repair }

// Keeps the repairs in order, and leaves out each that's the same advice as an earlier one.
pub fn without_repeats(equation: Equation, options: [Repair]) -> List<Repair> {
  var kept = List<Repair>()
  for repair in options {
    if not kept.any(earlier => steps(equation, earlier) == steps(equation, repair)) {
      kept.push(repair)
    }
  }

  kept
}

type Step = drop_out(formula: Text) | switch_from(Side, formula: Text)

// Counts how many times the repair takes each step.
fn steps(equation: Equation, repair: Repair) -> Map<Step, Int> {
  var counts = Map<Step, Int>()
  for at in repair.dropped {
    counts.increment(:drop_out(equation.substances[at].formula.text))
  }

  for at in repair.switched {
    substance = equation.substances[at]
    counts.increment(:switch_from(substance.side, substance.formula.text))
  }

  counts
}
