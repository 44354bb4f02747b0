fn law(line: Str, weights: [(Quantity, Int)]) -> Text {
  derivation =
    weights.map(((quantity, times)) => Weight { quantity, times: Integer.from_int(times) })
  derive(equations.parse(line), derivation).map(factor => "{factor}").join(" ")
}

test "a law weighs each substance, and counts the right side as negative" {
  expect law("H2 + O2 -> H2O", [(:atoms("H"), 1), (:atoms("O"), -2)]) == "2 -4 0"
  expect law("Fe^3+ + e^- -> Fe^2+", [(:charge, 1), (:atoms("Ne"), 5)]) == "3 -1 -2"
  expect law("H2 -> H", []) == "0 0"
}

test "a law's factors can outgrow 64 bits" {
  expect law("H4294967296 -> H", [(:atoms("H"), 4294967296)]) == "18446744073709551616 -4294967296"
}
