// Runs the real main on worksheets whose equations have labels, and compares the whole key.
import server/scenarios
import ../test_helpers/tool { check_key }

test "an acidic solution supplies H^+ and water, if they're needed" with scenarios {
  sheet = """
    MnO4^- + Fe^2+ -> Mn^2+ + Fe^3+ (acidic)
    Cu + Ag^+ -> Cu^2+ + Ag (acidic)
    SO2 + Br2 -> SO4^2- + Br^- (acidic)
    """
  key = """
    1. MnO4^- + Fe^2+ -> Mn^2+ + Fe^3+ (acidic)
       Balanced: MnO4^- + 5 Fe^2+ + 8 H^+ -> Mn^2+ + 5 Fe^3+ + 4 H2O
                 left  right
         Mn         1      1
         O          4      4
         Fe         5      5
         H          8      8
         charge   +17    +17

    2. Cu + Ag^+ -> Cu^2+ + Ag (acidic)
       Balanced: Cu + 2 Ag^+ -> Cu^2+ + 2 Ag
                 left  right
         Cu         1      1
         Ag         2      2
         charge    +2     +2

    3. SO2 + Br2 -> SO4^2- + Br^- (acidic)
       Balanced: SO2 + Br2 + 2 H2O -> SO4^2- + 2 Br^- + 4 H^+
                 left  right
         S          1      1
         O          4      4
         Br         2      2
         H          4      4
         charge     0      0

    """
  check_key(sheet, key)
}

test "a basic solution supplies OH^- and water" with scenarios {
  sheet = """
    MnO4^- + I^- -> MnO2 + I2 (basic)
    Al + NO3^- -> Al(OH)4^- + NH3 (basic)
    Cl2 -> Cl^- + ClO3^- (basic)
    """
  key = """
    1. MnO4^- + I^- -> MnO2 + I2 (basic)
       Balanced: 2 MnO4^- + 6 I^- + 4 H2O -> 2 MnO2 + 3 I2 + 8 OH^-
                 left  right
         Mn         2      2
         O         12     12
         I          6      6
         H          8      8
         charge    -8     -8

    2. Al + NO3^- -> Al(OH)4^- + NH3 (basic)
       Balanced: 8 Al + 3 NO3^- + 5 OH^- + 18 H2O -> 8 Al(OH)4^- + 3 NH3
                 left  right
         Al         8      8
         N          3      3
         O         32     32
         H         41     41
         charge    -8     -8

    3. Cl2 -> Cl^- + ClO3^- (basic)
       Balanced: 3 Cl2 + 6 OH^- -> 5 Cl^- + ClO3^- + 3 H2O
                 left  right
         Cl         6      6
         O          6      6
         H          6      6
         charge    -6     -6

    """
  check_key(sheet, key)
}

test "a half-reaction gets its electrons" with scenarios {
  sheet = """
    Fe^2+ -> Fe^3+ (half)
    Cr2O7^2- -> Cr^3+ (acidic half)
    SO3^2- -> SO4^2- (basic half)
    """
  key = """
    1. Fe^2+ -> Fe^3+ (half)
       Balanced: Fe^2+ -> Fe^3+ + e^-
                 left  right
         Fe         1      1
         charge    +2     +2

    2. Cr2O7^2- -> Cr^3+ (acidic half)
       Balanced: Cr2O7^2- + 14 H^+ + 6 e^- -> 2 Cr^3+ + 7 H2O
                 left  right
         Cr         2      2
         O          7      7
         H         14     14
         charge    +6     +6

    3. SO3^2- -> SO4^2- (basic half)
       Balanced: SO3^2- + 2 OH^- -> SO4^2- + H2O + 2 e^-
                 left  right
         S          1      1
         O          5      5
         H          2      2
         charge    -4     -4

    """
  check_key(sheet, key)
}

test "what's added has a state if anything typed has one" with scenarios {
  sheet = """
    Cu(s) + NO3^-(aq) -> Cu^2+(aq) + NO (g) (acidic)
    MnO4^- -> MnO2(s) (basic half)
    """
  key = """
    1. Cu(s) + NO3^-(aq) -> Cu^2+(aq) + NO (g) (acidic)
       Balanced: 3 Cu(s) + 2 NO3^-(aq) + 8 H^+(aq) -> 3 Cu^2+(aq) + 2 NO (g) + 4 H2O(l)
                 left  right
         Cu         3      3
         N          2      2
         O          6      6
         H          8      8
         charge    +6     +6

    2. MnO4^- -> MnO2(s) (basic half)
       Balanced: MnO4^- + 2 H2O(l) + 3 e^- -> MnO2(s) + 4 OH^-(aq)
                 left  right
         Mn         1      1
         O          6      6
         H          4      4
         charge    -4     -4

    """
  check_key(sheet, key)
}

test "what's typed already isn't added" with scenarios {
  sheet = """
    HOH -> O2 (acidic half)
    Cu + NO3^- + H3O^+ -> Cu^2+ + NO2 (acidic)
    NO3^- + e^- -> NO (acidic half)
    """
  key = """
    1. HOH -> O2 (acidic half)
       Balanced: 2 HOH -> O2 + 4 H^+ + 4 e^-
                 left  right
         H          4      4
         O          2      2
         charge     0      0

    2. Cu + NO3^- + H3O^+ -> Cu^2+ + NO2 (acidic)
       Balanced: Cu + 2 NO3^- + 4 H3O^+ -> Cu^2+ + 2 NO2 + 6 H2O
                 left  right
         Cu         1      1
         N          2      2
         O         10     10
         H         12     12
         charge    +2     +2

    3. NO3^- + e^- -> NO (acidic half)
       Balanced: NO3^- + 3 e^- + 4 H^+ -> NO + 2 H2O
                 left  right
         N          1      1
         O          3      3
         H          4      4
         charge     0      0

    """
  check_key(sheet, key)
}

test "a half-reaction's examples have electrons, if any answer does" with scenarios {
  sheet = """
    O2 -> H2O2 (acidic half)
    O2 -> H2O2 (acidic)
    CrO4^2- -> Cr2O7^2- (acidic half)
    """
  key = """
    1. O2 -> H2O2 (acidic half)
       No single answer: there are 2 independent balances.
       Any positive coefficients that balance it, with electrons, are correct.
       Example 1: O2 + 2 H^+ + 2 e^- -> H2O2
                 left  right
         O          2      2
         H          2      2
         charge     0      0
       Example 2: 2 O2 + 2 H^+ + 2 H2O + 2 e^- -> 3 H2O2
                 left  right
         O          6      6
         H          6      6
         charge     0      0
       Example 3: O2 + 4 H2O -> 3 H2O2 + 2 H^+ + 2 e^-
                 left  right
         O          6      6
         H          8      8
         charge     0      0

    2. O2 -> H2O2 (acidic)
       Balanced: O2 + 2 H2O -> 2 H2O2
                 left  right
         O          4      4
         H          4      4
         charge     0      0

    3. CrO4^2- -> Cr2O7^2- (acidic half)
       Balanced: 2 CrO4^2- + 2 H^+ -> Cr2O7^2- + H2O
                 left  right
         Cr         2      2
         O          8      8
         H          2      2
         charge    -2     -2

    """
  check_key(sheet, key, need_a_look: "1 of 3")
}
