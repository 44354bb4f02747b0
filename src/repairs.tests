fn dropped(line: Str) -> List<Size>? { by_dropping(equations.parse(line))?.dropped }

test "only the substances that can't take part are dropped" {
  expect dropped("H2 + O2 + N2 -> H2O") == [2]
  expect dropped("C + O2 + H2 + H2O -> CO2") == [2, 3]

  // Every element is on both sides here, but the acid has no room for more oxygen.
  expect dropped("SO2 + H2O + O2 -> H2SO3") == [2]
}

test "dropping everything is no repair" {
  expect dropped("H2O -> H2O2") is none
  expect dropped("NaOH + HCl + H2O -> NaCl") is none
}
