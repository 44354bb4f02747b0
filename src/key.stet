// Lays out the answer key, with a numbered entry for each equation on the worksheet.
part key_claims

import printf
import ./advice
import ./equations { Equation }
import ./examples { example_count }
import ./layout { with_tally }
import ./recount { Balance, Rejection }
import ./solver { Verdict }

pub type Key {
  pub readonly text: Text = "",
  pub readonly equation_count: Int = 0,
  pub readonly unanswered_count: Int = 0,  // Equations that didn't get a single answer.
}

pub fn Key.new() -> Key { Key {} }

// Adds an entry for a line from worksheet.lines_in, unless it's blank or a comment.
pub fn Key.add(edit self, line: Str, line_number: Int) {
  claim succeeds
  claim if line.is_blank() or line.trim().starts_with("#") {
    self == old self
  } else {
    any entry_for(asked, _) returned entry {
      asked == line and is_extended(old self, self, question(line), entry)
    }
  }

  if line.is_blank() or line.trim().starts_with("#") { return }

  entry = entry_for(line, line_number)
  if @equation_count > 0 { @text.add("\n") }
  @equation_count += 1
  if not entry.is_answered { @unanswered_count += 1 }

  number = "{@equation_count}. "
  @text.add("{number}{question(line)}\n{indented(entry.text, number.size)}")
}

fn question(line: Str) -> Text { printf.replace_control_chars(line.trim()) }

type Entry { text: Text, is_answered: Bool = false }

fn entry_for(line: Str, line_number: Int) -> Entry {
  claim if equations.parse(line) returns equation { is_truthful(result, equation) }
  claim if equations.parse(line) fails {
    not result.is_answered and result.text.starts_with("Not understood: ")
  }

  equation = equations.parse(line) catch e {
    return Entry { text: "Not understood: line {line_number}, column {e.column}: {e.message}." }
  }

  verdict = solver.solve(equation) catch rejection { return Entry { text: refusal(rejection) } }
  Entry { text: explanation(equation, verdict), is_answered: verdict is :single(_) }
}

table refusal(rejection: Rejection) -> Str {
  :too_large => "Refused: the coefficients are too large to check."
  :wrong     => "Refused: the answer failed its recount. This is a fault in the program."
}

fn explanation(equation: Equation, verdict: Verdict) -> Text {
  claim reports(result, verdict)

  match verdict {
    :single(balance) => "Balanced: {with_tally(balance)}"
    :several(independent, examples, with_electrons) =>
      several_answers(independent, examples, with_electrons)
    :impossible(changes, half_label) => advice.for_impossible(equation, changes, half_label)
  }
}

fn several_answers(independent: Int, examples: [Balance], with_electrons: Bool) -> Text {
  claim reports_several(result, independent, examples, with_electrons)

  var text = "No single answer: there are {independent} independent balances.\n"
  if with_electrons {
    text.add("Any positive coefficients that balance it, with electrons, are correct.\n")
  } else {
    text.add("Any positive coefficients that balance it are correct.\n")
  }

  spec opening = text
  shown = examples.map(example => with_tally(example))
  for at, example in shown {
    invariant text == opening + numbered_examples(shown[..at])

    text.add("Example {at + 1}: {example}")
  }

  if examples.size < example_count {
    text.add("Examples that were too large to check are left out.\n")
  }

  text
}

fn indented(text: Str, width: Size) -> Text {
  claim result == with_margin(text, width)

  text.lines().map(line => "{" ".repeat(width)}{line}\n").join("")
}
