// Reads weights such as "H:1 O:-2".
pub fn weights(text: Str) -> Derivation {
  text.words().map(word => {
    (symbol, times) = word.cut(':')
    Weight {
      quantity: if symbol == "charge" { :charge } else { :atoms(symbol) },
      times: Integer.parse_decimal(times else "") else panic("it's a number"),
    }
  })
}

fn law(line: Str, derivation: Str) -> Text {
  derive(equations.parse(line), weights(derivation)).map(factor => "{factor}").join(" ")
}

test "a law weighs each substance, and counts the right side as negative" {
  expect law("H2 + O2 -> H2O", "H:1 O:-2") == "2 -4 0"
  expect law("Fe^3+ + e^- -> Fe^2+", "charge:1 Ne:5") == "3 -1 -2"
  expect law("H2 -> H", "") == "0 0"
}

test "a law's factors can outgrow 64 bits" {
  expect law("H4294967296 -> H", "H:4294967296") == "18446744073709551616 -4294967296"
}
