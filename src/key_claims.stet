// Says what the key's text has to be, for the claims in key.stet.
part of key

// The earlier entries are as they were, and this one follows them with the next number.
spec fn is_extended(before: Key, after: Key, asked: [u8], entry: Entry) -> Bool {
  number = signed_decimal(before.equation_count + 1) + ". "
  gap: [u8] = if before.equation_count > 0 { "\n" } else { "" }
  after.text == before.text + gap + number + asked + "\n" + with_margin(entry.text, number.size)
    and after.equation_count == before.equation_count + 1
    and after.unanswered_count == before.unanswered_count + if entry.is_answered { 0 } else { 1 }
}

spec fn with_margin(text: Str, width: Int) -> [u8] {
  text.lines().map(line => " ".bytes.repeat(width) + line + "\n").join("")
}

// The entry is a refusal, or else it reports something that's true of the equation.
spec fn is_truthful(entry: Entry, equation: Equation) -> Bool {
  (entry.text.starts_with("Refused: ") and not entry.is_answered) or any verdict: Verdict {
    solver.is_true(verdict, equation)
      and reports(entry.text, verdict)
      and entry.is_answered == (verdict is :single(_))
  }
}

spec fn reports(text: [u8], verdict: Verdict) -> Bool {
  match verdict {
    :single(balance) => any shown: Text {
      text == "Balanced: " + shown and layout.shows(shown, balance)
    }
    :several(independent, examples, with_electrons) =>
      reports_several(text, independent, examples, with_electrons)
    :impossible(_, _) => text.starts_with("Can't be balanced as written.\n")
  }
}

spec fn reports_several(
  text: [u8],
  independent: Int,
  examples: [Balance],
  with_electrons: Bool,
) -> Bool {
  any shown: List<Text> {
    shown.size == examples.size
      and every at, example in examples { layout.shows(shown[at], example) }
      and text
        == "No single answer: there are "
          + signed_decimal(independent)
          + " independent balances.\n"
          + what_is_correct(with_electrons)
          + numbered_examples(shown)
          + if examples.size < 3 {
            "Examples that were too large to check are left out.\n"
          } else {
            ""
          }
  }
}

spec fn what_is_correct(with_electrons: Bool) -> [u8] {
  if with_electrons {
    "Any positive coefficients that balance it, with electrons, are correct.\n"
  } else {
    "Any positive coefficients that balance it are correct.\n"
  }
}

spec fn numbered_examples(shown: [Text]) -> [u8] {
  last = shown.last() else return []
  numbered_examples(shown[..shown.size - 1]) + "Example " + signed_decimal(shown.size) + ": " + last
}
