import ./fractions { Fraction, Fractions }

// Returns the text of an entry that mustn't count as answered.
pub fn warning(line: Str) -> Text {
  entry = entry_for(line, 1)
  expect not entry.is_answered
  entry.text.trim_end()
}

test "several balances are shown as examples, each with its tally" {
  expect warning("C + O2 -> CO + CO2") == """
    No single answer: there are 2 independent balances.
    Any positive coefficients that balance it are correct.
    Example 1: 3 C + 2 O2 -> 2 CO + CO2
              left  right
      C          3      3
      O          4      4
      charge     0      0
    Example 2: 4 C + 3 O2 -> 2 CO + 2 CO2
              left  right
      C          4      4
      O          6      6
      charge     0      0
    Example 3: 5 C + 3 O2 -> 4 CO + CO2
              left  right
      C          5      5
      O          6      6
      charge     0      0
    """
}

test "the warning is given even if the examples are too large" {
  expect warning("H4294967297 + C -> H4294967296 + C") == """
    No single answer: there are 2 independent balances.
    Any positive coefficients that balance it are correct.
    Examples that were too large to check are left out.
    """
}

test "an answer that fails its recount isn't shown" {
  Fractions.weighted_sum.answer_next(Fraction { text: "0" })
  Fractions.weighted_sum.answer_next(Fraction { text: "3" })
  expect warning("H2 -> H")
    == "Refused: the answer failed its recount. This is a fault in the program."
}

test "an oxidation state or a capital (S) doesn't get a wrong answer" {
  line = each(
    "Cu(II)SO4 + KI -> Cu(I)I + I2 + K2SO4",
    "Fe(III)Cl3 + KI -> Fe(II)Cl2 + I2 + KCl",
    "S(S) + O2(g) -> SO2(g)",
    "Br2(I) + KI -> KBr + I2",
  )
  expect warning(line).starts_with("Not understood: ")
}

test "a charge that's typed before its caret doesn't get a wrong answer" {
  expect warning("Cu + Ag^+ -> Cu2^+ + Ag")
    == "Not understood: line 1, column 16: "
      + "type Cu^2+ for a charge of 2, or Cu2^1+ for a charge of 1."
  expect warning("MnO4^- + SO32^- + H^+ -> Mn^2+ + SO42^- + H2O")
    == "Not understood: line 1, column 13: "
      + "type SO3^2- for a charge of 2, or SO32^1- for a charge of 1."
}

table Damage | text: Str {
  nothing    | ""
  digit      | "7"
  huge       | "9223372036854775807"
  letter     | "N"
  opener     | "("
  closer     | "]"
  caret      | "^"
  plus       | "+"
  minus      | "-"
  arrow      | "→"
  escape     | "\x1b"
}

test "a damaged equation still gets one entry" (position: u8, damage: Damage, cuts: Bool) {
  line = "[Fe(CN)6]^4-(aq) + CuSO4*5H2O -> Cu2[Fe(CN)6](s) + SO4^2- + H2O"
  at = Int(position) % line.size
  var key = Key {}
  key.add("{line[..at]}{damage.text}{line[if cuts { at + 1 } else { at }..]}", 1)
  expect key.equation_count == 1 and not key.text.contains("\x1b")
  expect not key.text.contains("fault in the program")
}
