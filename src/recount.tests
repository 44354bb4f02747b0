fn check(line: Str, coefficients: [Int]) -> Balance {
  Balance.checked(equations.parse(line), coefficients)
}

test "a right answer comes with its tally" {
  expect check("Fe^3+ + Sn^2+ -> Fe^2+ + Sn^4+", [2, 1, 2, 1]).tally == [
    Total { quantity: :atoms("Fe"), left: 2, right: 2 },
    Total { quantity: :atoms("Sn"), left: 1, right: 1 },
    Total { quantity: :charge, left: 8, right: 8 },
  ]
}

test "a wrong answer is rejected" {
  expect check("H2 + O2 -> H2O", [1, 1, 1]) fails :wrong
  expect check("H2 + O2 -> H2O", [4, 2, 4]) fails :wrong
  expect check("H2 + O2 -> H2O", [-2, -1, -2]) fails :wrong
  expect check("H2 + O2 -> H2O", [2, 1]) fails :wrong
  expect check("H2 + O2 + N2 -> H2O", [2, 1, 0, 2]) fails :wrong
  expect check("H2 + O2 -> H2O + Ne", [2, 1, 2, 1]) fails :wrong
  expect check("Fe^3+ + Sn^2+ -> Fe^2+ + Sn^4+", [1, 1, 1, 1]) fails :wrong
}

test "totals are checked up to 64 bits, and refused beyond" {
  expect check("H -> H9223372036854775807", [Int.max_value(), 1]).tally[0].left == Int.max_value()
  expect check("H2 -> H9223372036854775807", [Int.max_value(), 2]) fails :too_large

  // With wrapping, 2^32 * 2^32 + 1 would equal 1.
  expect check("H4294967296 + H -> H", [4294967296, 1, 1]) fails :too_large
}
