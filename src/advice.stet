// Words the entry for an equation that can't be balanced, from what the solver found.
import ./changes { Change }
import ./equations { Equation, Quantity, Side, Substance }
import ./labels { Label }
import ./repeats

pub fn for_impossible(equation: Equation, changes: [Change], half_label: Label?) -> Text {
  claim result.starts_with("Can't be balanced as written.\n")

  var text = "Can't be balanced as written.\n"
  offered = repeats.without_repeats(equation, changes)
  for at, change in offered {
    if at > 0 { text.add("Or else ") }
    text.add("{sentence(equation, change)}.\n")
  }

  // The search finds every way to switch one substance, but not every way to switch several.
  if offered.any(change => change.switched.size >= 2) { text.add("Other changes may work too.\n") }

  if changes.is_empty() {
    text.add("Every substance would have to drop out, and switching sides wouldn't help.\n")
  }

  for quantity in equation.quantities() {
    if one_sided_note(equation, quantity) is some(note) { text.add("{note}\n") }
  }

  if half_label is some(label) {
    text.add("As a half-reaction it can be balanced: label it {label.text}.\n")
  }

  text
}

// An element that's on only one side usually means a typo or a forgotten substance, unless it's in
// an addition.
fn one_sided_note(equation: Equation, quantity: Quantity) -> Text? {
  :atoms(symbol) = quantity else return none
  holders = equation.substances.filter(substance => substance.amount(quantity) > 0)
  side = (try holders.first()).side
  if holders.any(holder => holder.side != side or holder.is_addition) { return none }
  formulas = Set.of(holders.map(holder => holder.formula.text)).keys()
  "{symbol} appears only on the {side} side, in {listed(formulas)}."
}

fn sentence(equation: Equation, change: Change) -> Text {
  dropped = change.dropped.map(at => equation.substances[at])
  var clauses = List<Text>()
  if not dropped.is_empty() { clauses.push("{names(dropped)} would have to drop out") }
  for side in Side.all {
    moved =
      change.switched.map(at => equation.substances[at]).filter(substance => substance.side == side)
    if moved.is_empty() { continue }
    clauses.push("{names(moved)} would have to switch to the {side.opposite()} side")
  }

  clauses.join(", and ")
}

fn names(substances: [Substance]) -> Text {
  listed(substances.map(substance => substance.formula.text))
}

// Lists the formulas as in "A", "A and B" or "A, B and C".
fn listed(take formulas: List<Text>) -> Text {
  last = formulas.pop() else panic("there's a substance to name")
  if formulas.is_empty() { last } else { "{formulas.join(", ")} and {last}" }
}
