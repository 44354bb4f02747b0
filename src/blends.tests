// Reads amounts such as "2 _ -1", where _ leaves a substance out.
pub fn blend(text: Str) -> Blend {
  var amounts: Blend = Map()
  for at, word in text.words().list() {
    if Integer.parse_decimal(word) is some(amount) { amounts[at] = amount }
  }

  amounts
}

fn balances(line: Str, amounts: [Str]) -> Bool {
  all_balance(equations.parse(line), amounts.map(text => blend(text)))
}

test "a blend may leave substances out, or put them on the other side" {
  expect balances("C + O2 -> CO + CO2", ["2 1 2", "1 1 _ 1", "-1 0 -2 1", ""])
}

test "every blend has to conserve every element and the charge" {
  expect not balances("C + O2 -> CO + CO2", ["2 1 2", "1 1 1"])
  expect not balances("Fe^3+ -> Fe^2+", ["1 1"])
  expect not balances("H2 -> H", ["1 2 1"])
}

test "amounts beyond 64 bits are counted exactly" {
  expect balances("H2 -> H", ["18446744073709551616 36893488147419103232"])
  expect not balances("H2 -> H", ["18446744073709551616 18446744073709551616"])
}
