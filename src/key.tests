import ./fractions { Fraction, Fractions }

// Returns the text of an entry that mustn't count as answered.
fn warning(line: Str) -> Text {
  entry = entry_for(line, 1)
  expect not entry.is_answered
  entry.text.trim_end()
}

test "several balances are shown as examples, each with its tally" {
  expect warning("C + O2 -> CO + CO2") == """
    No single answer: there are 2 independent balances.
    Any positive coefficients that balance it are correct.
    Example 1: 3 C + 2 O2 -> 2 CO + CO2
              left  right
      C          3      3
      O          4      4
      charge     0      0
    Example 2: 4 C + 3 O2 -> 2 CO + 2 CO2
              left  right
      C          4      4
      O          6      6
      charge     0      0
    Example 3: 5 C + 3 O2 -> 4 CO + CO2
              left  right
      C          5      5
      O          6      6
      charge     0      0
    """
}

test "the warning is given even if the examples are too large" {
  expect warning("H4294967297 + C -> H4294967296 + C") == """
    No single answer: there are 2 independent balances.
    Any positive coefficients that balance it are correct.
    Examples that were too large to check are left out.
    """
}

test "an answer that fails its recount isn't shown" {
  Fractions.weighted_sum.answer_next(Fraction { text: "0" })
  Fractions.weighted_sum.answer_next(Fraction { text: "3" })
  expect warning("H2 -> H")
    == "Refused: the answer failed its recount. This is a fault in the program."
}

test "substances that would have to drop out are named" {
  expect warning("SO2 + H2O + O2 -> H2SO3")
    == "Can't be balanced as written.\nO2 would have to drop out."
  expect warning("H2 + O2 + N2 -> H2O") == """
    Can't be balanced as written.
    N2 would have to drop out.
    N appears only on the left side, in N2.
    """
  expect warning("C + O2 + Ar + N2 -> CO + CO2 + NH3") == """
    Can't be balanced as written.
    Ar, N2 and NH3 would have to drop out.
    Ar appears only on the left side, in Ar.
    H appears only on the right side, in NH3.
    """
}

test "substances that would have to switch sides are named" {
  expect warning("NaOH + HCl + H2O -> NaCl") == """
    Can't be balanced as written.
    H2O would have to switch to the right side.
    O appears only on the left side, in NaOH and H2O.
    H appears only on the left side, in NaOH, HCl and H2O.
    """
  expect warning("CH4 + Ar -> CO2 + H2O + O2") == """
    Can't be balanced as written.
    Ar would have to drop out, and O2 would have to switch to the left side.
    Ar appears only on the left side, in Ar.
    O appears only on the right side, in CO2, H2O and O2.
    """
  expect warning("C + O2 + H2 + H2O -> CO2") == """
    Can't be balanced as written.
    H2 and H2O would have to drop out.
    Or else H2O would have to switch to the right side.
    Or else H2 would have to switch to the right side.
    H appears only on the left side, in H2 and H2O.
    """
}

test "a substance that's written twice doesn't get the same advice twice" {
  expect warning("NaOH + HCl + H2O + H2O -> NaCl") == """
    Can't be balanced as written.
    H2O would have to switch to the right side.
    O appears only on the left side, in NaOH and H2O.
    H appears only on the left side, in NaOH, HCl and H2O.
    """
  expect warning("H2 + N2 + O2 + N2 -> H2O") == """
    Can't be balanced as written.
    N2 and N2 would have to drop out.
    Or else N2 would have to switch to the right side.
    N appears only on the left side, in N2.
    """
}

test "the same advice isn't given again in another order" {
  expect warning("H2O -> O2 + H2O + Ar + Ar + O2") == """
    Can't be balanced as written.
    O2, Ar, Ar and O2 would have to drop out.
    Or else Ar and O2 would have to switch to the left side.
    Other changes may work too.
    Ar appears only on the right side, in Ar.
    """
}

test "an equation that no change can save says so" {
  expect warning("H2O -> H2O2") == """
    Can't be balanced as written.
    Every substance would have to drop out, and switching sides wouldn't help.
    """
}

test "an oxidation state or a capital (S) doesn't get a wrong answer" {
  line = each(
    "Cu(II)SO4 + KI -> Cu(I)I + I2 + K2SO4",
    "Fe(III)Cl3 + KI -> Fe(II)Cl2 + I2 + KCl",
    "S(S) + O2(g) -> SO2(g)",
    "Br2(I) + KI -> KBr + I2",
  )
  expect warning(line).starts_with("Not understood: ")
}

test "a charge that's typed before its caret doesn't get a wrong answer" {
  expect warning("Cu + Ag^+ -> Cu2^+ + Ag")
    == "Not understood: line 1, column 16: "
      + "type Cu^2+ for a charge of 2, or Cu2^1+ for a charge of 1."
  expect warning("MnO4^- + SO32^- + H^+ -> Mn^2+ + SO42^- + H2O")
    == "Not understood: line 1, column 13: "
      + "type SO3^2- for a charge of 2, or SO32^1- for a charge of 1."
}

table Damage | text: Str {
  nothing    | ""
  digit      | "7"
  huge       | "9223372036854775807"
  letter     | "N"
  opener     | "("
  closer     | "]"
  caret      | "^"
  plus       | "+"
  minus      | "-"
  arrow      | "→"
  escape     | "\x1b"
}

test "a damaged equation still gets one entry" (position: u8, damage: Damage, cuts: Bool) {
  line = "[Fe(CN)6]^4-(aq) + CuSO4*5H2O -> Cu2[Fe(CN)6](s) + SO4^2- + H2O"
  at = Int(position) % line.size
  var key = Key {}
  key.add("{line[..at]}{damage.text}{line[if cuts { at + 1 } else { at }..]}", 1)
  expect key.equation_count == 1 and not key.text.contains("\x1b")
  expect not key.text.contains("fault in the program")
}

test "a half-reaction is suggested last, if it has one answer or several, of any size" {
  expect warning("Fe^2+ -> Fe^3+ (basic)") == """
    Can't be balanced as written.
    Every substance would have to drop out, and switching sides wouldn't help.
    As a half-reaction it can be balanced: label it (basic half).
    """
  expect warning("Fe + Cu -> Fe^2+ + Cu^2+ (acidic)") == """
    Can't be balanced as written.
    Cu would have to switch to the right side, and Cu^2+ would have to switch to the left side.
    Or else Fe would have to switch to the right side, and Fe^2+ would have to switch to the left side.
    Other changes may work too.
    As a half-reaction it can be balanced: label it (acidic half).
    """
  expect warning("Fe4294967297 -> Fe4294967296^1+ (acidic)").ends_with("label it (acidic half).")
}

test "a half-reaction isn't suggested if it wouldn't help, or for another label" {
  entry = warning(
    each(
      "Fe^2+ + Ar -> Fe^3+ (acidic)",
      "Fe^2+ + e^- -> Fe^3+ (basic)",
      "Fe^2+ + e^- -> Fe^3+ (basic half)",
      "MnO4^- -> Mn^2+ (half)",
      "Fe^2+ -> Fe^3+",
    )
  )
  expect entry.starts_with("Can't be balanced as written.") and not entry.contains("half")
}

test "only an element that may be added to this equation loses its one-sided line" {
  expect warning("NaOH + Ar -> Na^+ (acidic)") == """
    Can't be balanced as written.
    Ar would have to drop out.
    Ar appears only on the left side, in Ar.
    """
  expect warning("Na^+ + OH^- + H2O -> Na (basic half)") == """
    Can't be balanced as written.
    OH^- and H2O would have to drop out.
    O appears only on the left side, in OH^- and H2O.
    H appears only on the left side, in OH^- and H2O.
    """
}
