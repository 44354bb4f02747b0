import big { Integer }
import ./laws { Weight }

// Reads weights such as "H:1 O:-2".
fn weights(text: Str) -> Derivation {
  text.words().map(word => {
    (symbol, times) = word.cut(':')
    Weight {
      quantity: if symbol == "charge" { :charge } else { :atoms(symbol) },
      times: Integer.parse_decimal(times else "") else panic("it's a number"),
    }
  })
}

test "a law rules out an answer only if it has a positive factor and no negative one" {
  sulfur = equations.parse("SO2 + H2O + O2 -> H2SO3")
  expect shows_no_answer(sulfur, weights("O:2 S:-4 H:-1"))
  expect not shows_no_answer(sulfur, weights(each("O:1", "O:0", "Ne:1", "")))
}

fn ties(is_free: [Bool], derivations: [Str]) -> Ties {
  Ties { is_free, derivations: derivations.map(text => weights(text)) }
}

test "an answer is the only one if every other substance is tied to one" {
  water = Balance.checked(equations.parse("H2 + O2 -> H2O"), [2, 1, 2])
  expect shows_only_answer(water, ties([false, false, true], ["H:1", "O:1"]))
  expect not shows_only_answer(water, ties([false, false, true], ["H:1"]))
  expect not shows_only_answer(water, ties([false, false, true], ["H:1", "H:2"]))
  expect not shows_only_answer(water, ties([false, true], ["H:1", "O:1"]))

  carbon = Balance.checked(equations.parse("C + O2 -> CO + CO2"), [3, 2, 2, 1])
  expect not shows_only_answer(carbon, ties([false, false, true, true], ["C:1", "O:1"]))
  expect not shows_only_answer(
    carbon,
    ties([false, false, false, true], ["C:1", "O:1", "C:1 O:-1"]),
  )
}
