import big { Integer }
import ./laws { Weight }

// Reads weights such as "H:1 O:-2".
fn weights(text: Str) -> Derivation {
  text.words().map(word => {
    (symbol, times) = word.cut(':')
    Weight {
      quantity: if symbol == "charge" { :charge } else { :atoms(symbol) },
      times: Integer.parse_decimal(times else "") else panic("it's a number"),
    }
  })
}

test "a law rules out an answer only if it has a positive factor and no negative one" {
  sulfur = equations.parse("SO2 + H2O + O2 -> H2SO3")
  expect shows_no_answer(sulfur, weights("O:2 S:-4 H:-1"))
  expect not shows_no_answer(sulfur, weights(each("O:1", "O:0", "Ne:1", "")))
}
