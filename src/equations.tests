fn sides(line: Str) -> Text {
  parse(line).substances.map(substance => "{substance.side} {substance.formula.text}").join(", ")
}

// Returns the column and the reason for a line's slip, or "accepted".
pub fn refusal(line: Str) -> Text {
  _ = parse(line) catch e { return "{e.column}: {e.message}" }
  "accepted"
}

test "any arrow divides the sides, with or without spaces" {
  expect sides(each("H2 + O2 -> H2O", "H2+O2->H2O", " H2  + O2\t= H2O ", "H2 +O2 → H2O"))
    == "left H2, left O2, right H2O"
  expect sides("H2O (l) -> H2O (g) ") == "left H2O (l), right H2O (g)"
  expect sides("Na^++Cl^-->NaCl(s)") == "left Na^+, left Cl^-, right NaCl(s)"
}

test "a charge without a caret is refused" {
  message = "a charge needs a ^, as in Na^+ or SO4^2-"
  expect refusal("Fe3+ + e^- -> Fe^2+") == "4: {message}"
  expect refusal("Fe3+(aq) -> Fe") == "4: {message}"
  expect refusal("Ag+ -> Ag") == "3: {message}"
  expect refusal("Ag -> Ag+") == "9: {message}"
  expect refusal("Cl- -> Cl2") == "3: {message}"
  expect refusal("Ca++ -> Ca") == "3: {message}"
  expect refusal("Ca^++ -> Ca") == "5: a charge has one sign, as in Ca^2+"
}

test "a charge with no sign isn't said to mix styles, even if an arrow touches it" {
  expect refusal(each("O² -> O", "O²->O", "O²(g) -> O", "O^ -> O"))
    == "3: expected + or -, as in Na^+ or SO4^2-"
}

test "a misplaced caret is reported at its digit, unless another slip comes first" {
  message = "type Cu^2+ for a charge of 2, or Cu2^1+ for a charge of 1"
  expect refusal("CuSO4·5H2O → Cu2^+ + SO42^- + h2o") == "16: {message}"
  expect refusal("Cu2^++e^-->Cu") == "3: {message}"
  expect refusal("CL2 + Cu -> Cu2^+") == "2: L isn't an element"
}

test "other slips are refused, with their column" {
  expect refusal("2 H2 + O2 -> H2O") == "1: expected a formula with no number in front of it"
  expect refusal("H ₂ -> H") == "3: expected + or ->"
  expect refusal("H2 + O2") == "8: expected + or ->"
  expect refusal("H2 O2 -> H2O") == "4: expected + or ->"
  expect refusal("CaOH)2 -> Ca") == "5: expected + or ->"
  expect refusal("-> H2O") == "1: expected an element, such as H or Cl"
  expect refusal("H2O →") == "6: expected an element, such as H or Cl"
  expect refusal("C -> CO -> CO2") == "9: expected + or the end of the equation"
  expect refusal("Fe1.5O2 -> Fe")
    == "4: counts must be whole numbers, and a hydrate is typed as CuSO4*5H2O"
}

test "a dot that follows a whole formula gets a decimal's reason, even after a count of 1" {
  expect refusal(each("CuSO4.H2O -> Cu", "Cu^2+.5 -> Cu", "H(aq). -> H", "HC1O . -> H"))
    == "6: counts must be whole numbers, and a hydrate is typed as CuSO4*5H2O"
  expect refusal("Cu(OH.) -> Cu") == "6: expected )"
}

test "the quantities are the elements as they first appear, and then the charge" {
  equation = parse("OH^- + H^+ -> H2O + Ne")
  expect equation.quantities() == [:atoms("O"), :atoms("H"), :atoms("Ne"), :charge]
  expect equation.quantities().map(quantity => equation.substances[0].amount(quantity))
    == [1, 1, 0, -1]
}

test "a label's substances follow the typed ones, and replace another label's" {
  equation = parse("HOH -> O2").labelled(:basic).labelled(:acidic_half)
  expect equation.substances.map(substance => "{substance.formula.text} {substance.is_addition}")
    == ["HOH false", "O2 false", "H^+ true", "e^- true"]
}

test "a label is read at the end, after one or more spaces" {
  label = each(Label.all)
  line = each("Zn -> Zn^2+", "H2O(l) = H2O (g)")
  expect parse("{line}{each(" ", "   ")}{label.text}{each("", " ")}") == parse(line).labelled(label)
  expect parse(line).label is none
}

test "any other spelling or place of a label is refused" {
  ending = each(
    "(neutral)",
    "(Acidic)",
    "(half acidic)",
    "(acidic  half)",
    "( half)",
    "[half]",
    "half",
    "(acidic) (half)",
    "(half).",
    "(half) + e^-",
  )
  expect refusal("Zn -> Zn^2+ {ending}") == "13: expected + or the end of the equation"
  expect refusal("Zn -> Zn^2+(half)") == "12: expected + or the end of the equation"
  expect refusal("Zn (half) -> Zn^2+") == "4: expected + or ->"
  expect refusal(" (half)") == "3: expected an element, such as H or Cl"
}

test "a label doesn't change a slip's reason or column" {
  whole = "[Fe(CN)6]^4-(aq) + CuSO4*5H2O -> Cu2[Fe(CN)6] (s) + Ag+ + Cl-"
  line = whole[..each(1..=whole.size)].trim_end()
  expect refusal("{line}  {each(Label.all).text}") == refusal(line)
}
