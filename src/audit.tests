import ./blends { blend }
import ./laws { weights }

test "a law rules out an answer only if it has a positive factor and no negative one" {
  sulfur = equations.parse("SO2 + H2O + O2 -> H2SO3")
  expect shows_no_answer(sulfur, weights("O:2 S:-4 H:-1"))
  expect not shows_no_answer(sulfur, weights(each("O:1", "O:0", "Ne:1", "")))
}

fn ties(is_free: [Bool], derivations: [Str]) -> Ties {
  Ties { is_free, derivations: derivations.map(text => weights(text)) }
}

test "an answer is the only one if every other substance is tied to one" {
  water = equations.parse("H2 + O2 -> H2O")
  expect shows_only_answer(water, [2, 1, 2], ties([false, false, true], ["H:1", "O:1"]))
  expect not shows_only_answer(water, [2, 1, 2], ties([false, false, true], ["H:1"]))
  expect not shows_only_answer(water, [2, 1, 2], ties([false, false, true], ["H:1", "H:2"]))
  expect not shows_only_answer(water, [2, 1, 2], ties([false, true], ["H:1", "O:1"]))

  carbon = equations.parse("C + O2 -> CO + CO2")
  expect not shows_only_answer(
    carbon,
    [3, 2, 2, 1],
    ties([false, false, true, true], ["C:1", "O:1"]),
  )
  expect not shows_only_answer(
    carbon,
    [3, 2, 2, 1],
    ties([false, false, false, true], ["C:1", "O:1", "C:1 O:-1"]),
  )
}

fn counts_carbon(count: Int, evidence: Ties, basis: [Str], answer: Str) -> Bool {
  carbon = equations.parse("C + O2 -> CO + CO2")
  shows_several(carbon, count, evidence, basis.map(text => blend(text)), blend(answer))
}

test "a count needs that many independent balances, no room for more, and an answer" {
  two = ties([false, false, true, true], ["C:1", "O:1"])
  expect counts_carbon(2, two, ["2 1 2", "1 1 _ 1"], "3 2 2 1")
  expect not counts_carbon(each(1, 3), two, ["2 1 2", "1 1 _ 1"], "3 2 2 1")
  expect not counts_carbon(2, two, ["2 1 2"], "3 2 2 1")
  expect not counts_carbon(2, two, ["2 1 2", "1 1 _ 1"], each("2 1 2", "1 1 1 1"))
  expect not counts_carbon(2, ties(two.is_free, ["C:1"]), ["2 1 2", "1 1 _ 1"], "3 2 2 1")
}

test "a balance can't be counted twice, and a mixture that doesn't balance can't be counted" {
  two = ties([false, false, true, true], ["C:1", "O:1"])
  expect not counts_carbon(2, two, ["3 2 2 1", "3 2 2 1"], "3 2 2 1")
  expect not counts_carbon(2, two, ["2 1 2", each("2 1 2", "0 0 _ 0")], "3 2 2 1")

  three = ties([false, true, true, true], ["C:1"])
  expect not counts_carbon(3, three, ["0 1", "1 _ 1", "1 _ _ 1"], "3 2 2 1")
}

test "an equation is hopeless only if no substance is free" {
  expect shows_hopeless(equations.parse("H2O -> H2O2"), ties([false, false], ["H:1 O:-1", "H:1"]))
  expect not shows_hopeless(equations.parse("H2 -> H"), ties([false, each(true, false)], ["H:1"]))
}

test "a law doesn't rule out an answer if an addition comes into it" {
  iron = equations.parse("Fe^3+ -> Fe^2+")
  expect shows_no_answer(iron, weights("charge:1 Fe:-2"))
  expect shows_no_answer(iron.labelled(:basic), weights("charge:1 Fe:-2 O:2 H:-1"))
  expect not shows_no_answer(iron.labelled(each(:acidic, :half)), weights("charge:1 Fe:-2"))
}

test "an addition has to be tied too" {
  iron = equations.parse("Fe^2+ -> Fe^3+").labelled(:half)
  expect shows_only_answer(iron, [1, 1, -1], ties([false, true, false], ["Fe:1", "charge:1"]))
  expect not shows_only_answer(iron, [1, 1, -1], ties([false, true, false], ["Fe:1"]))
}

test "a substance can take part only if a true balance uses it, and there's an answer" {
  silver = equations.parse("Cu + Ag^+ -> Cu^2+ + Ag (half)")
  (oxidation, answer) = (blend("1 _ 1 _ -2"), blend("1 2 1 2"))
  expect shows_can_take_part(silver, 4, [answer, oxidation], answer)
  expect not shows_can_take_part(silver, 4, [blend(each("1 2 1 2 0", "1 _ 1 _ -1"))], answer)
  expect not shows_can_take_part(silver, 4, [oxidation], oxidation)
}

test "a substance takes no part only if a law has it alone" {
  evidence = ties([false, true, false], ["O:1", "charge:1"])
  expect shows_takes_no_part(equations.parse("O2 -> O3 (half)"), 2, evidence)
  expect not shows_takes_no_part(equations.parse("O2 -> O3 (half)"), 1, evidence)
  expect not shows_takes_no_part(equations.parse("O2 -> O^2- (half)"), 2, evidence)
}
