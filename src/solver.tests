import ./fractions { Fraction, Fractions }
import ./labels { Label }
import ./layout

fn verdict(line: Str) -> Verdict { solve(equations.parse(line)) }

fn answer(line: Str) -> List<Int>? {
  :single(balance) = verdict(line) else return none
  balance.coefficients
}

test "textbook equations get their textbook answers" {
  expect answer("H2O(l) -> H2O(g)") == [1, 1]
  expect answer("C8H18 + O2 -> CO2 + H2O") == [2, 25, 16, 18]
  expect answer("Ca3(PO4)2 + SiO2 + C -> CaSiO3 + P4 + CO") == [2, 6, 10, 6, 1, 10]
  expect answer("KMnO4 + HCl -> KCl + MnCl2 + H2O + Cl2") == [2, 16, 2, 2, 8, 5]
  expect answer("CuSO4*5H2O -> CuSO4 + H2O") == [1, 1, 5]
  expect answer("Cu + Ag^+ -> Cu^2+ + Ag") == [1, 2, 1, 2]
  expect answer("Cr2O7^2- + H^+ + e^- -> Cr^3+ + H2O") == [1, 14, 6, 2, 7]
  expect answer("K4[Fe(CN)6] + KMnO4 + H2SO4 -> KHSO4 + Fe2(SO4)3 + MnSO4 + HNO3 + CO2 + H2O")
    == [10, 122, 299, 162, 5, 122, 60, 60, 188]
  expect answer(
    "[Cr(N2H4CO)6]4[Cr(CN)6]3 + KMnO4 + H2SO4 -> K2Cr2O7 + MnSO4 + CO2 + KNO3 + K2SO4 + H2O"
  ) == [10, 1176, 1399, 35, 1176, 420, 660, 223, 1879]
}

test "several independent balances are counted, with examples" {
  expect verdict("KClO3 + HCl -> KCl + ClO2 + Cl2 + H2O") is :several(2, shown, _)
    and shown.size == 3
    and shown[0].coefficients == [2, 4, 2, 2, 1, 2]
  expect verdict("C + H2 -> CH4 + C2H6 + C3H8") is :several(3, _, _)

  // A catalyst can have any coefficient.
  expect verdict("H2O2 + MnO2 -> H2O + O2 + MnO2") is :several(2, _, _)
}

test "no answer is given if a coefficient would be zero or negative" {
  expect verdict("H2O -> H2O2") is :impossible(_, _)
  expect verdict("H2 + O2 + N2 -> H2O") is :impossible(_, _)
  expect verdict("C + O2 + H2 + H2O -> CO2") is :impossible(_, _)
}

test "the verdict has the label for a half-reaction, if that would work" {
  expect verdict("Fe^2+ -> Fe^3+ (basic)") is :impossible(_, some(:basic_half))
  expect verdict(each("Fe^2+ -> Fe^3+", "Fe^2+ + Ar -> Fe^3+ (basic)")) is :impossible(_, none)
}

test "coefficients or totals beyond 64 bits are refused" {
  expect answer("H + O -> H9223372036854775807O") == [Int.max_value(), 1, 1]
  expect verdict("H4294967297 -> H4294967296") fails :too_large
  expect verdict("H + O4294967296 -> H4294967296O") fails :too_large
}

test "several balances are still reported if their examples are too large" {
  expect verdict("H4294967297 + C -> H4294967296 + C") is :several(2, shown, _) and shown.is_empty()
}

// Returns the one answer, or else the examples.
fn completions(line: Str, label: Label) -> List<Text> {
  balances: List<Balance> = match solve(equations.parse(line).labelled(label)) {
    :single(balance) => [balance]
    :several(_, shown, _) => shown
    :impossible(_, _) => []
  }

  balances.map(balance => layout.with_tally(balance).cut('\n').0)
}

test "a skeleton is completed with what its label allows" {
  expect completions("MnO4^- + Fe^2+ -> Mn^2+ + Fe^3+", :acidic)
    == ["MnO4^- + 5 Fe^2+ + 8 H^+ -> Mn^2+ + 5 Fe^3+ + 4 H2O"]
  expect completions("Cl2 -> Cl^- + ClO3^-", :basic)
    == ["3 Cl2 + 6 OH^- -> 5 Cl^- + ClO3^- + 3 H2O"]
  expect completions("H2 + O2 -> H2O", :acidic) == ["2 H2 + O2 -> 2 H2O"]
}

test "each addition counts once among the independent balances" {
  expect solve(equations.parse("MnO4^- + H2O2 -> Mn^2+ + O2").labelled(:acidic))
    is :several(2, _, _)
  expect solve(equations.parse("Cu + Ag^+ -> Cu^2+ + Ag").labelled(:half)) is :several(2, _, _)
}

test "examples may differ in what's added and where, which counts toward their size" {
  expect completions("Cu + Ag^+ -> Cu^2+ + Ag", :half) == [
    "Cu + Ag^+ -> Cu^2+ + Ag + e^-",
    "Cu + 3 Ag^+ + e^- -> Cu^2+ + 3 Ag",
    "2 Cu + Ag^+ -> 2 Cu^2+ + Ag + 3 e^-",
  ]
}

test "three examples have electrons, even if the first ones that are tried don't" {
  // With this many independent balances, few are tried, and equal amounts need no electrons.
  gases = "He + Ne + Ar + Kr + Xe + Rn + N2 + F2"
  line = each(
    "{gases} + Na + Ag^+ -> {gases} + Na^+ + Ag (half)",
    "Na + Ag^+ + {gases} -> Na^+ + Ag + {gases} (half)",
    "Cu + Ag^+ + {gases} -> Ag + Cu^2+ + {gases} (half)",
  )
  expect verdict(line) is :several(10, shown, true)
    and shown.count(example => layout.with_tally(example).contains("e^-")) == 3
}

test "electrons are asked for only if they may be added, and some answer of any size has them" {
  expect verdict("C + O2 -> CO + CO2 (half)") is :several(2, [_, _, _], false)
  expect verdict("O2 + e^- -> H2O2 (acidic half)") is :several(2, [_, _, _], false)
  expect verdict("O₂ → H₂O₂ (basic half)") is :several(2, [_, _, _], true)
  expect verdict("H4294967297 + C -> H4294967296 + C^+ (half)") is :several(2, [], true)
}

test "what's added is in lowest terms too, and within 64 bits" {
  expect completions("Fe -> FeH", :basic_half) == ["Fe + H2O + e^- -> FeH + OH^-"]
  expect completions("H2O2 -> O2", :acidic) == ["2 H2O2 -> O2 + 2 H2O"]
  expect completions("Fe -> Fe^9223372036854775807+", :half)
    == ["Fe -> Fe^9223372036854775807+ + 9223372036854775807 e^-"]
  expect completions("Fe^- -> Fe^9223372036854775807+", :half) fails :too_large
  expect completions("Fe^9223372036854775807+ -> Fe^-", :half) fails :too_large
}

test "a mistake in the arithmetic is caught by the recount" {
  // Without the right divisor, the coefficients come out as 4, 2 and 4.
  Fractions.greatest_common_divisor.answer_next(Fraction { text: "1/4" })
  expect verdict("H2 + O2 -> H2O") fails :wrong
}

test "a mistake in the arithmetic can't make an equation impossible" {
  Fractions.divide.answer_next(["1", "1", "1", "0"].map(text => Fraction { text }))
  expect verdict("H2 -> H") fails :wrong
}

test "a mistake in the arithmetic can't hide other answers" {
  // Hydrogen's row should vanish under carbon's. Instead it comes to say that CH4 equals C2H8.
  row = ["0", "1", "-1", "-4", "1", "0"].map(text => Fraction { text })
  Fractions.subtract_multiple.answer_next(row)
  expect verdict("C3H12 -> CH4 + C2H8") fails :wrong
}

test "a mistake in the arithmetic can't add an independent balance" {
  // Oxygen's row is made to vanish, as if it followed from hydrogen's.
  Fractions.subtract_multiple.answer_next(List.filled(6, Fraction { text: "0" }))
  expect verdict("H2O2 -> H2O + O2") fails :wrong
}

// Passes each call on to Go, and adds 1 to just one of all the fractions that come back.
type SlipperyGo { until_slip: Int }

fn SlipperyGo.passed_on(edit self, value: Fraction) -> Fraction {
  @until_slip -= 1
  if @until_slip != -1 { return value }
  Fractions.weighted_sum([value, Fraction.whole(1)], [1, 1])
}

SlipperyGo is Fractions {
  fn divide(edit self, row: [Fraction], divisor: Fraction) -> List<Fraction> {
    Fractions.divide(row, divisor).map(value => @passed_on(value))
  }

  fn subtract_multiple(
    edit self,
    row: [Fraction],
    factor: Fraction,
    other: [Fraction],
  ) -> List<Fraction> {
    Fractions.subtract_multiple(row, factor, other).map(value => @passed_on(value))
  }

  fn weighted_sum(edit self, row: [Fraction], weights: [Int]) -> Fraction {
    @passed_on(Fractions.weighted_sum(row, weights))
  }

  forward greatest_common_divisor
}

// A slip may change which examples or changes are found, so this leaves the examples out, and the
// equations below have only one change that works and is needed.
fn gist(line: Str) -> Text {
  match (verdict(line) catch _ { return "refused" }) {
    :single(balance) => "{balance.coefficients}"
    :several(independent, _, with_electrons) => "{independent} independent, {with_electrons}"
    :impossible(changes, half_label) => "{changes} {half_label?.text else ""}"
  }
}

test "no single slip in the arithmetic gives a wrong verdict" {
  line = each(
    "Fe + O2 -> Fe2O3",
    // With ten independent balances, the search for examples is short enough to slip at every step.
    "C + H2 -> CH4 + C2H2 + C2H4 + C2H6 + C3H4 + C3H6 + C3H8 + C4H8 + C4H10 + C6H6",
    "SO2 + H2O + O2 -> H2SO3",
    "H2O -> H2O2",
    "H2 + H -> Ar",
    "Cr2O7^2- -> Cr^3+ (acidic half)",
    "MnO4^- -> Mn^2+ (basic)",
    "C -> C2 + C3 + C4 + C5 + C6 + C7 + C8 + C9 + C10 + C11 (half)",
    "C -> C2 + C3 + C4 + C5 + C6 + C7 + C8 + C9 + C10 + C^+ (half)",
  )
  right = gist(line)
  expect right != "refused"

  var refusals = 0, position = 0
  loop {
    var go = SlipperyGo { until_slip: position }
    var given = ""
    with Fractions = edit go { given = gist(line) }
    if go.until_slip >= 0 { break }
    if given == "refused" { refusals += 1 } else { expect given == right }
    position += 1
  }

  expect refusals > 0
}

test "no single slip in the arithmetic changes whether a half-reaction can be balanced" {
  (line, right) =
    each(("MnO4^- -> Mn^2+ (acidic half)", true), ("MnO4^- + Ar -> Mn^2+ (acidic half)", false))
  var refusals = 0, position = 0
  loop {
    var go = SlipperyGo { until_slip: position }
    var given: Bool? = none
    with Fractions = edit go {
      given = some(can_be_balanced(equations.parse(line))) catch _ { none }
    }

    if go.until_slip >= 0 { break }
    if given is none { refusals += 1 } else { expect given == right }
    position += 1
  }

  expect refusals > 0
}
