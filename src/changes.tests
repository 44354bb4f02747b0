fn dropped(line: Str) -> List<Size>? { by_dropping(equations.parse(line))?.change.dropped }

test "only the substances that can't take part are dropped" {
  expect dropped("H2 + O2 + N2 -> H2O") == [2]
  expect dropped("C + O2 + H2 + H2O -> CO2") == [2, 3]

  // Every element is on both sides here, but the acid has no room for more oxygen.
  expect dropped("SO2 + H2O + O2 -> H2SO3") == [2]
}

test "dropping everything isn't offered as a change" {
  expect dropped("H2O -> H2O2") is none
  expect dropped("NaOH + HCl + H2O -> NaCl") is none
}

fn switched(line: Str) -> List<List<Size>> {
  by_switching(equations.parse(line)).map(proposal => proposal.change.switched)
}

test "the misplaced substance is switched, and not all of the others" {
  expect switched("H2O + NaOH + HCl -> NaCl") == [[0]]
  expect switched("KMnO4 + HCl + H2O -> KCl + MnCl2 + Cl2") == [[2]]
  expect switched("Fe^3+ -> Fe^2+ + e^-") == [[2]]
}

test "a tie gives both choices" {
  expect switched("Zn + ZnCl2 -> HCl + H2") == [[1, 2], [0, 3]]
}

test "two separate mistakes are both found" {
  expect switched("NH3 + N2 + H2 + Na -> NaCl + Cl2").has([0, 5])
}

test "nothing is switched if that can't help" {
  expect switched("H2 + O2 + N2 -> H2O").is_empty()
  expect switched("H2O -> H2O2").is_empty()
}

fn in_acid(line: Str) -> List<Change> {
  for_equation(equations.parse(line).labelled(:acidic)).map(proposal => proposal.change)
}

test "only typed substances are changed, allowing for what may be added" {
  expect in_acid("Zn + NO3^- + Na^+ -> Zn^2+ + NH4^+") == [Change { dropped: [2] }]
  expect in_acid("Cu + Ag^+ + Ar -> Cu^2+ + Ag") == [Change { dropped: [2] }]
  expect in_acid("MnO4^- + Fe^2+ + H2O -> Mn^2+ + Fe^3+") == [Change { dropped: [], switched: [2] }]
  expect in_acid("MnO4^- -> Mn^2+").is_empty()
}

test "a change may leave a side with only what's added" {
  expect in_acid("H2 -> O2").map(change => change.switched) == [[1], [0]]
}
