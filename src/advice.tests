import ./key { warning }

test "substances that would have to drop out are named" {
  expect warning("SO2 + H2O + O2 -> H2SO3")
    == "Can't be balanced as written.\nO2 would have to drop out."
  expect warning("H2 + O2 + N2 -> H2O") == """
    Can't be balanced as written.
    N2 would have to drop out.
    N appears only on the left side, in N2.
    """
  expect warning("C + O2 + Ar + N2 -> CO + CO2 + NH3") == """
    Can't be balanced as written.
    Ar, N2 and NH3 would have to drop out.
    Ar appears only on the left side, in Ar.
    H appears only on the right side, in NH3.
    """
}

test "substances that would have to switch sides are named" {
  expect warning("NaOH + HCl + H2O -> NaCl") == """
    Can't be balanced as written.
    H2O would have to switch to the right side.
    O appears only on the left side, in NaOH and H2O.
    H appears only on the left side, in NaOH, HCl and H2O.
    """
  expect warning("CH4 + Ar -> CO2 + H2O + O2") == """
    Can't be balanced as written.
    Ar would have to drop out, and O2 would have to switch to the left side.
    Ar appears only on the left side, in Ar.
    O appears only on the right side, in CO2, H2O and O2.
    """
  expect warning("C + O2 + H2 + H2O -> CO2") == """
    Can't be balanced as written.
    H2 and H2O would have to drop out.
    Or else H2O would have to switch to the right side.
    Or else H2 would have to switch to the right side.
    H appears only on the left side, in H2 and H2O.
    """
}

test "a substance that's written twice doesn't get the same advice twice" {
  expect warning("NaOH + HCl + H2O + H2O -> NaCl") == """
    Can't be balanced as written.
    H2O would have to switch to the right side.
    O appears only on the left side, in NaOH and H2O.
    H appears only on the left side, in NaOH, HCl and H2O.
    """
  expect warning("H2 + N2 + O2 + N2 -> H2O") == """
    Can't be balanced as written.
    N2 and N2 would have to drop out.
    Or else N2 would have to switch to the right side.
    N appears only on the left side, in N2.
    """
}

test "the same advice isn't given again in another order" {
  expect warning("H2O -> O2 + H2O + Ar + Ar + O2") == """
    Can't be balanced as written.
    O2, Ar, Ar and O2 would have to drop out.
    Or else Ar and O2 would have to switch to the left side.
    Other changes may work too.
    Ar appears only on the right side, in Ar.
    """
}

test "an equation that no change can save says so" {
  expect warning("H2O -> H2O2") == """
    Can't be balanced as written.
    Every substance would have to drop out, and switching sides wouldn't help.
    """
}

test "a half-reaction is suggested last, if it has one answer or several, of any size" {
  expect warning("Fe^2+ -> Fe^3+ (basic)") == """
    Can't be balanced as written.
    Every substance would have to drop out, and switching sides wouldn't help.
    As a half-reaction it can be balanced: label it (basic half).
    """
  expect warning("Fe + Cu -> Fe^2+ + Cu^2+ (acidic)") == """
    Can't be balanced as written.
    Cu would have to switch to the right side, and Cu^2+ would have to switch to the left side.
    Or else Fe would have to switch to the right side, and Fe^2+ would have to switch to the left side.
    Other changes may work too.
    As a half-reaction it can be balanced: label it (acidic half).
    """
  expect warning("Fe4294967297 -> Fe4294967296^1+ (acidic)").ends_with("label it (acidic half).")
}

test "a half-reaction isn't suggested if it wouldn't help, or for another label" {
  entry = warning(
    each(
      "Fe^2+ + Ar -> Fe^3+ (acidic)",
      "Fe^2+ + e^- -> Fe^3+ (basic)",
      "Fe^2+ + e^- -> Fe^3+ (basic half)",
      "MnO4^- -> Mn^2+ (half)",
      "Fe^2+ -> Fe^3+",
    )
  )
  expect entry.starts_with("Can't be balanced as written.") and not entry.contains("half")
}

test "only an element that may be added to this equation loses its one-sided line" {
  expect warning("NaOH + Ar -> Na^+ (acidic)") == """
    Can't be balanced as written.
    Ar would have to drop out.
    Ar appears only on the left side, in Ar.
    """
  expect warning("Na^+ + OH^- + H2O -> Na (basic half)") == """
    Can't be balanced as written.
    OH^- and H2O would have to drop out.
    O appears only on the left side, in OH^- and H2O.
    H appears only on the left side, in OH^- and H2O.
    """
}
