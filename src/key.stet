// Lays out the answer key, with a numbered entry for each equation on the worksheet.
part key_claims

import printf
import ./alternatives
import ./equations { Equation, Quantity, Side, Substance }
import ./examples { example_count }
import ./labels { Label }
import ./layout { with_tally }
import ./recount { Balance, Rejection }
import ./repairs { Repair }
import ./solver { Verdict }

pub type Key {
  pub readonly text: Text = "",
  pub readonly equation_count: Int = 0,
  pub readonly unanswered_count: Int = 0,  // Equations that didn't get a single answer.
}

pub fn Key.new() -> Key { Key {} }

// Adds an entry for a line from worksheet.lines_in, unless it's blank or a comment.
pub fn Key.add(edit self, line: Str, line_number: Int) {
  claim succeeds
  claim if line.is_blank() or line.trim().starts_with("#") {
    self == old self
  } else {
    any entry_for(asked, _) returned entry {
      asked == line and is_extended(old self, self, question(line), entry)
    }
  }

  if line.is_blank() or line.trim().starts_with("#") { return }

  entry = entry_for(line, line_number)
  if @equation_count > 0 { @text.add("\n") }
  @equation_count += 1
  if not entry.is_answered { @unanswered_count += 1 }

  label = "{@equation_count}. "
  @text.add("{label}{question(line)}\n{indented(entry.text, label.size)}")
}

fn question(line: Str) -> Text { printf.replace_control_chars(line.trim()) }

type Entry { text: Text, is_answered: Bool = false }

fn entry_for(line: Str, line_number: Int) -> Entry {
  claim if equations.parse(line) returns equation { is_truthful(result, equation) }
  claim if equations.parse(line) fails {
    not result.is_answered and result.text.starts_with("Not understood: ")
  }

  equation = equations.parse(line) catch e {
    return Entry { text: "Not understood: line {line_number}, column {e.column}: {e.message}." }
  }

  {
    verdict = solver.solve(equation)
    Entry { text: explanation(equation, verdict), is_answered: verdict is :single(_) }
  } catch rejection {
    Entry { text: refusal(rejection) }
  }
}

table refusal(rejection: Rejection) -> Str {
  :too_large => "Refused: the coefficients are too large to check."
  :wrong     => "Refused: the answer failed its recount. This is a fault in the program."
}

fn explanation(equation: Equation, verdict: Verdict) -> Text {
  claim if succeeds { reports(result, verdict) }

  match verdict {
    :single(balance) => "Balanced: {with_tally(balance)}"
    :several(independent, examples, with_electrons) =>
      several_answers(independent, examples, with_electrons)
    :impossible(options, half_label) => no_answer(equation, options, half_label)
  }
}

fn several_answers(independent: Int, examples: [Balance], with_electrons: Bool) -> Text {
  claim reports_several(result, independent, examples, with_electrons)

  var text = "No single answer: there are {independent} independent balances.\n"
  if with_electrons {
    text.add("Any positive coefficients that balance it, with electrons, are correct.\n")
  } else {
    text.add("Any positive coefficients that balance it are correct.\n")
  }

  spec opening = text
  shown = examples.map(example => with_tally(example))
  for at, example in shown {
    invariant text == opening + numbered_examples(shown[..at])

    text.add("Example {at + 1}: {example}")
  }

  if examples.size < example_count {
    text.add("Examples that were too large to check are left out.\n")
  }

  text
}

fn no_answer(equation: Equation, options: [Repair], half_label: Label?) -> Text {
  claim if succeeds { result.starts_with("Can't be balanced as written.\n") }

  var text = "Can't be balanced as written.\n"
  offered = alternatives.without_repeats(equation, options)
  for at, repair in offered {
    if at > 0 { text.add("Or else ") }
    text.add("{advice(equation, repair)}.\n")
  }

  // The search finds every way to switch one substance, but not every way to switch several.
  if offered.any(repair => repair.switched.size >= 2) { text.add("Other changes may work too.\n") }

  if options.is_empty() {
    text.add("Every substance would have to drop out, and switching sides wouldn't help.\n")
  }

  for quantity in equation.quantities() {
    if one_sided_note(equation, quantity) is some(note) { text.add("{note}\n") }
  }

  if half_label is some(label) {
    text.add("As a half-reaction it can be balanced: label it {label.text}.\n")
  }

  text
}

// An element that's on only one side usually means a typo or a forgotten substance, unless it's in
// one that may be added.
fn one_sided_note(equation: Equation, quantity: Quantity) -> Text? {
  :atoms(symbol) = quantity else return none
  holders = equation.substances.filter(substance => substance.amount(quantity) > 0)
  side = (try holders.first()).side
  if holders.any(holder => holder.side != side or holder.is_optional) { return none }
  formulas = Set.of(holders.map(holder => holder.formula.text)).keys()
  "{symbol} appears only on the {side} side, in {listed(formulas)}."
}

fn advice(equation: Equation, repair: Repair) -> Text {
  dropped = repair.dropped.map(at => equation.substances[at])
  var changes = List<Text>()
  if not dropped.is_empty() { changes.push("{names(dropped)} would have to drop out") }
  for side in Side.all {
    moved =
      repair.switched.map(at => equation.substances[at]).filter(substance => substance.side == side)
    if moved.is_empty() { continue }
    changes.push("{names(moved)} would have to switch to the {side.opposite()} side")
  }

  changes.join(", and ")
}

fn names(substances: [Substance]) -> Text {
  listed(substances.map(substance => substance.formula.text))
}

// Lists the formulas as in "A", "A and B" or "A, B and C".
fn listed(take formulas: List<Text>) -> Text {
  last = formulas.pop() else panic("there's a substance to name")
  if formulas.is_empty() { last } else { "{formulas.join(", ")} and {last}" }
}

fn indented(text: Str, width: Size) -> Text {
  claim result == with_margin(text, width)

  text.lines().map(line => "{" ".repeat(width)}{line}\n").join("")
}
