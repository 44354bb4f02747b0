// Runs the real main on worksheets that can't be balanced as written, and compares the whole key.
import server/scenarios
import ../test_helpers/tool { check_key }

test "advice to switch two substances says that other changes may work" with scenarios {
  sheet = """
    SO2 + NH3 + H2 + N2 + NO -> S8
    NO + NH3 + H2 + N2 + SO2 -> S8
    """
  key = """
    1. SO2 + NH3 + H2 + N2 + NO -> S8
       Can't be balanced as written.
       H2 and NO would have to switch to the right side.
       Other changes may work too.
       O appears only on the left side, in SO2 and NO.
       N appears only on the left side, in NH3, N2 and NO.
       H appears only on the left side, in NH3 and H2.

    2. NO + NH3 + H2 + N2 + SO2 -> S8
       Can't be balanced as written.
       NO and H2 would have to switch to the right side.
       Or else NO and NH3 would have to switch to the right side.
       Other changes may work too.
       N appears only on the left side, in NO, NH3 and N2.
       O appears only on the left side, in NO and SO2.
       H appears only on the left side, in NH3 and H2.

    """
  check_key(sheet, key, need_a_look: "2 of 2")
}

test "advice names formulas as they were given" with scenarios {
  sheet = """
    NaOH + HCl + H₂O → NaCl
    """
  key = """
    1. NaOH + HCl + H₂O → NaCl
       Can't be balanced as written.
       H₂O would have to switch to the right side.
       O appears only on the left side, in NaOH and H₂O.
       H appears only on the left side, in NaOH, HCl and H₂O.

    """
  check_key(sheet, key, need_a_look: "1 of 1")
}

test "advice names only what was typed, and allows for what may be added" with scenarios {
  sheet = """
    MnO4^- + Fe^2+ + H2O -> Mn^2+ + Fe^3+ (acidic)
    Zn + NO3^- + Na^+ -> Zn^2+ + NH4^+ (acidic)
    """
  key = """
    1. MnO4^- + Fe^2+ + H2O -> Mn^2+ + Fe^3+ (acidic)
       Can't be balanced as written.
       H2O would have to switch to the right side.
       O appears only on the left side, in MnO4^- and H2O.

    2. Zn + NO3^- + Na^+ -> Zn^2+ + NH4^+ (acidic)
       Can't be balanced as written.
       Na^+ would have to drop out.
       Na appears only on the left side, in Na^+.

    """
  check_key(sheet, key, need_a_look: "2 of 2")
}

test "a half-reaction that lacks half in its label is told so" with scenarios {
  sheet = """
    MnO4^- -> Mn^2+ (acidic)
    MnO4^- -> Mn^2+ (half)
    MnO4^- + Fe^2+ -> Mn^2+ + Fe^3+
    """
  key = """
    1. MnO4^- -> Mn^2+ (acidic)
       Can't be balanced as written.
       Every substance would have to drop out, and switching sides wouldn't help.
       As a half-reaction it can be balanced: label it (acidic half).

    2. MnO4^- -> Mn^2+ (half)
       Can't be balanced as written.
       Every substance would have to drop out, and switching sides wouldn't help.
       O appears only on the left side, in MnO4^-.

    3. MnO4^- + Fe^2+ -> Mn^2+ + Fe^3+
       Can't be balanced as written.
       Every substance would have to drop out, and switching sides wouldn't help.
       O appears only on the left side, in MnO4^-.

    """
  check_key(sheet, key, need_a_look: "3 of 3")
}

test "advice names what has to drop out or switch sides" with scenarios {
  sheet = """
    CH4 + Ar -> CO2 + H2O + O2
    SO2 + H2O + O2 -> H2SO3
    H2 -> O2 (acidic)
    """
  key = """
    1. CH4 + Ar -> CO2 + H2O + O2
       Can't be balanced as written.
       Ar would have to drop out, and O2 would have to switch to the left side.
       Ar appears only on the left side, in Ar.
       O appears only on the right side, in CO2, H2O and O2.

    2. SO2 + H2O + O2 -> H2SO3
       Can't be balanced as written.
       O2 would have to drop out.

    3. H2 -> O2 (acidic)
       Can't be balanced as written.
       O2 would have to switch to the left side.
       Or else H2 would have to switch to the right side.
       As a half-reaction it can be balanced: label it (acidic half).

    """
  check_key(sheet, key, need_a_look: "3 of 3")
}
