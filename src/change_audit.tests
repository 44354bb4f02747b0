import ./blends { blend }
import ./laws { weights }

test "a change works only if a balance follows it, and uses something" {
  salt = equations.parse("NaOH + HCl + H2O + Ar -> NaCl")
  expect shows_change_works(salt, [3], [2], blend("1 1 -1 _ 1"))
  expect not shows_change_works(salt, [], [2], blend("1 1 -1 _ 1"))
  expect not shows_change_works(salt, [3], [], blend("1 1 -1 _ 1"))
  expect not shows_change_works(salt, [3], [2, each(0, 3, 5)], blend("1 1 -1 _ 1"))
  expect not shows_change_works(salt, [3], [2], blend("1 1 -2 _ 1"))
  expect not shows_change_works(salt, [0, 1, 2, 3, 4], [], blend(""))
}

fn is_needed(line: Str, dropped: [Size], switched: [Size], derivations: [Str]) -> Bool {
  all = derivations.map(text => weights(text))
  shows_change_needed(equations.parse(line), dropped, switched, Grounds {
    balance: Map(),
    for_dropping: all,
    for_switching: all,
  })
}

test "a substance is dropped only if laws rule it out, one after another" {
  line = "C + O2 + N2 + Ar -> CO2 + NH3"
  expect is_needed(line, [2, 3, 5], [], ["Ar:1", "H:-1", "N:1"])
  expect not is_needed(line, [2, 3, 5], [], ["Ar:1", "N:1", "H:-1"])
  expect not is_needed(line, [0, 3], [], ["Ar:1", "C:1"])

  // Once H2O may switch sides, H2 can stay.
  expect is_needed("C + O2 + H2 + H2O -> CO2", [2, 3], [], ["H:1"])
  expect not is_needed("C + O2 + H2 + H2O -> CO2", [2], [3], ["H:1"])
}

test "a substance is switched only if it can't stay, wherever the other switched ones go" {
  line = "C + O2 + H2 + H2O -> CO2"
  expect is_needed(line, [], [3], ["H:1"])
  expect not is_needed(line, [], [3], [])
  expect not is_needed(line, [], [0], ["H:1"])
  expect not is_needed(line, [], [2, 3], ["H:1", "H:1"])
}

test "a change may use an addition on either side, but never names one" {
  zinc = equations.parse("Zn + Ar -> Zn^2+").labelled(:acidic_half)
  expect shows_change_works(zinc, [1], [], blend("1 _ 1 _ _ -2"))
  expect shows_change_works(zinc, [1], [0, 2], blend("-1 _ -1 _ _ 2"))
  expect not shows_change_works(zinc, [1], [5], blend("1 _ 1 _ _ -2"))
  expect not shows_change_works(zinc, [1, 4], [], blend("1 _ 1 _ _ -2"))
}

test "a substance isn't ruled out if an addition could make up for it" {
  peroxide = equations.parse("H2O2 + O3 -> O2")
  grounds = Grounds { balance: Map(), for_dropping: [weights("H:1")] }
  expect shows_change_needed(peroxide, [0], [], grounds)
  expect not shows_change_needed(peroxide.labelled(:acidic), [0], [], grounds)
}
