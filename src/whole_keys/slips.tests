// Runs the real main on worksheets that have slips, or only seem to, and compares the whole key.
import server/scenarios
import ../test_helpers/tool { check_key }

test "a plus that could be an ion's doesn't join two substances" with scenarios {
  sheet = """
    MnO4^- + Fe^2+ -> Mn2+ Fe^3+ (acidic)
    NH4+ OH^- -> NH3 + H2O
    NH₄+ OH⁻ → NH₃ + H₂O
    H2+ O2 -> H2O
    [Ag(NH3)2]+ Cl^- -> AgCl + NH3
    Ag+ + Cl^- -> AgCl
    """
  key = """
    1. MnO4^- + Fe^2+ -> Mn2+ Fe^3+ (acidic)
       Not understood: line 1, column 22: this + needs a space before it, or if it's a charge, type it as in Na^+ or Cu^2+.

    2. NH4+ OH^- -> NH3 + H2O
       Not understood: line 2, column 4: this + needs a space before it, or if it's a charge, type it as in Na^+ or Cu^2+.

    3. NH₄+ OH⁻ → NH₃ + H₂O
       Not understood: line 3, column 4: this + needs a space before it, or if it's a charge, type it as in Na^+ or Cu^2+.

    4. H2+ O2 -> H2O
       Not understood: line 4, column 3: this + needs a space before it, or if it's a charge, type it as in Na^+ or Cu^2+.

    5. [Ag(NH3)2]+ Cl^- -> AgCl + NH3
       Not understood: line 5, column 11: this + needs a space before it, or if it's a charge, type it as in Na^+ or Cu^2+.

    6. Ag+ + Cl^- -> AgCl
       Not understood: line 6, column 3: a charge needs a ^, as in Na^+ or SO4^2-.

    """
  check_key(sheet, key, need_a_look: "6 of 6")
}

test "any other plus needs no space before it" with scenarios {
  sheet = """
    H2+O2->H2O
    H2(g)+ O2 -> H2O
    N2 +H2 -> NH3
    Al³⁺+ e⁻ → Al
    Na^++Cl^- -> NaCl
    """
  key = """
    1. H2+O2->H2O
       Balanced: 2 H2 + O2 -> 2 H2O
                 left  right
         H          4      4
         O          2      2
         charge     0      0

    2. H2(g)+ O2 -> H2O
       Balanced: 2 H2(g) + O2 -> 2 H2O
                 left  right
         H          4      4
         O          2      2
         charge     0      0

    3. N2 +H2 -> NH3
       Balanced: N2 + 3 H2 -> 2 NH3
                 left  right
         N          2      2
         H          6      6
         charge     0      0

    4. Al³⁺+ e⁻ → Al
       Balanced: Al³⁺ + 3 e⁻ -> Al
                 left  right
         Al         1      1
         charge     0      0

    5. Na^++Cl^- -> NaCl
       Balanced: Na^+ + Cl^- -> NaCl
                 left  right
         Na         1      1
         Cl         1      1
         charge     0      0

    """
  check_key(sheet, key)
}

test "a count of 1 is refused, unless its substance has another slip" with scenarios {
  sheet = """
    Mg + HC1 -> MgC12 + H2
    Cu1·8S + O2 -> CuO + SO2
    C₁H₄ + O₂ → CO₂ + H₂O
    Na + H2O -> Na(OH)1 + H2
    Cu1.8S + O2 -> CuO + SO2
    Na1+ + Cl^- -> NaCl
    C6H12 + H^+ -> C6H13^+
    """
  key = """
    1. Mg + HC1 -> MgC12 + H2
       Not understood: line 1, column 8: leave out a count of 1 (Cl has the letter l, and counts must be whole numbers).

    2. Cu1·8S + O2 -> CuO + SO2
       Not understood: line 2, column 3: leave out a count of 1 (Cl has the letter l, and counts must be whole numbers).

    3. C₁H₄ + O₂ → CO₂ + H₂O
       Not understood: line 3, column 2: leave out a count of 1 (Cl has the letter l, and counts must be whole numbers).

    4. Na + H2O -> Na(OH)1 + H2
       Not understood: line 4, column 19: leave out a count of 1 (Cl has the letter l, and counts must be whole numbers).

    5. Cu1.8S + O2 -> CuO + SO2
       Not understood: line 5, column 4: counts must be whole numbers, and a hydrate is typed as CuSO4*5H2O.

    6. Na1+ + Cl^- -> NaCl
       Not understood: line 6, column 4: a charge needs a ^, as in Na^+ or SO4^2-.

    7. C6H12 + H^+ -> C6H13^+
       Not understood: line 7, column 20: type C6H^3+ for a charge of 3, or C6H13^1+ for a charge of 1.

    """
  check_key(sheet, key, need_a_look: "7 of 7")
}

test "a 1 is read in a hydrate's number, a longer count or a charge" with scenarios {
  sheet = """
    CaSO4*1H2O -> CaSO4 + H2O
    C12H22O11 -> C + H2O
    Cu¹⁺ → Cu²⁺ + Cu
    """
  key = """
    1. CaSO4*1H2O -> CaSO4 + H2O
       Balanced: CaSO4*1H2O -> CaSO4 + H2O
                 left  right
         Ca         1      1
         S          1      1
         O          5      5
         H          2      2
         charge     0      0

    2. C12H22O11 -> C + H2O
       Balanced: C12H22O11 -> 12 C + 11 H2O
                 left  right
         C         12     12
         H         22     22
         O         11     11
         charge     0      0

    3. Cu¹⁺ → Cu²⁺ + Cu
       Balanced: 2 Cu¹⁺ -> Cu²⁺ + Cu
                 left  right
         Cu         2      2
         charge    +2     +2

    """
  check_key(sheet, key)
}

test "a decimal is refused at its point" with scenarios {
  sheet = """
    CaSO4*0.5H2O + H2O -> CaSO4*2H2O
    Na2CO3*1.5H2O2 -> Na2CO3 + H2O2
    Fe0.95O + O2 -> Fe2O3
    CuS04.5H2O -> CuSO4 + H2O
    """
  key = """
    1. CaSO4*0.5H2O + H2O -> CaSO4*2H2O
       Not understood: line 1, column 8: counts must be whole numbers, and a hydrate is typed as CuSO4*5H2O.

    2. Na2CO3*1.5H2O2 -> Na2CO3 + H2O2
       Not understood: line 2, column 9: counts must be whole numbers, and a hydrate is typed as CuSO4*5H2O.

    3. Fe0.95O + O2 -> Fe2O3
       Not understood: line 3, column 4: counts must be whole numbers, and a hydrate is typed as CuSO4*5H2O.

    4. CuS04.5H2O -> CuSO4 + H2O
       Not understood: line 4, column 4: a number can't start with 0 (oxygen is the letter O).

    """
  check_key(sheet, key, need_a_look: "4 of 4")
}

test "a slip in a charge gets a reason that's about the charge" with scenarios {
  sheet = """
    Cu^0 -> Cu^2+ (half)
    Cu⁰ → Cu²⁺ (half)
    Fe³+ -> Fe (half)
    Fe^3⁺ -> Fe (half)
    Fe^³⁺ -> Fe (half)
    Ca^++ -> Ca (half)
    Ca⁺⁺ → Ca (half)
    S -> S^-- (half)
    """
  key = """
    1. Cu^0 -> Cu^2+ (half)
       Not understood: line 1, column 4: a charge can't start with 0 (leave it out if there's none).

    2. Cu⁰ → Cu²⁺ (half)
       Not understood: line 2, column 3: a charge can't start with 0 (leave it out if there's none).

    3. Fe³+ -> Fe (half)
       Not understood: line 3, column 4: a charge can't mix plain characters and superscripts.

    4. Fe^3⁺ -> Fe (half)
       Not understood: line 4, column 5: a charge can't mix plain characters and superscripts.

    5. Fe^³⁺ -> Fe (half)
       Not understood: line 5, column 4: a charge can't mix plain characters and superscripts.

    6. Ca^++ -> Ca (half)
       Not understood: line 6, column 5: a charge has one sign, as in Ca^2+.

    7. Ca⁺⁺ → Ca (half)
       Not understood: line 7, column 4: a charge has one sign, as in Ca^2+.

    8. S -> S^-- (half)
       Not understood: line 8, column 9: a charge has one sign, as in Ca^2+.

    """
  check_key(sheet, key, need_a_look: "8 of 8")
}

test "an ion that could mean two things gets no answer" with scenarios {
  sheet = """
    # Ions
    Al(s) + Cu2^+(aq) -> Al3^+(aq) + Cu(s)

    I2 + I^- -> I3^-
    MnO4^- + SO32^- + H^+ -> Mn^2+ + SO42^- + H2O
    Fe^3+ + CN^- -> [Fe(CN)6]3^-
    H2 + O2 -> H2O
    """
  key = """
    1. Al(s) + Cu2^+(aq) -> Al3^+(aq) + Cu(s)
       Not understood: line 2, column 11: type Cu^2+ for a charge of 2, or Cu2^1+ for a charge of 1.

    2. I2 + I^- -> I3^-
       Not understood: line 4, column 14: type I^3- for a charge of 3, or I3^1- for a charge of 1.

    3. MnO4^- + SO32^- + H^+ -> Mn^2+ + SO42^- + H2O
       Not understood: line 5, column 13: type SO3^2- for a charge of 2, or SO32^1- for a charge of 1.

    4. Fe^3+ + CN^- -> [Fe(CN)6]3^-
       Not understood: line 6, column 26: type [Fe(CN)6]^3- for a charge of 3, or [Fe(CN)6]3^1- for a charge of 1.

    5. H2 + O2 -> H2O
       Balanced: 2 H2 + O2 -> 2 H2O
                 left  right
         H          4      4
         O          2      2
         charge     0      0

    """
  check_key(sheet, key, need_a_look: "4 of 5")
}

test "either meaning is answered once the charge has its number" with scenarios {
  sheet = """
    Cu + Ag^+ -> Cu^2+ + Ag
    Cu + Ag^+ -> Cu2^1+ + Ag
    I2 + I^- -> I3^1-
    """
  key = """
    1. Cu + Ag^+ -> Cu^2+ + Ag
       Balanced: Cu + 2 Ag^+ -> Cu^2+ + 2 Ag
                 left  right
         Cu         1      1
         Ag         2      2
         charge    +2     +2

    2. Cu + Ag^+ -> Cu2^1+ + Ag
       Balanced: 2 Cu + Ag^+ -> Cu2^1+ + Ag
                 left  right
         Cu         2      2
         Ag         1      1
         charge    +1     +1

    3. I2 + I^- -> I3^1-
       Balanced: I2 + I^- -> I3^1-
                 left  right
         I          3      3
         charge    -1     -1

    """
  check_key(sheet, key)
}

test "other ions need no 1 in their charge" with scenarios {
  sheet = """
    Hg2^2+ + Cl^- -> Hg2Cl2
    NH4^+ + NO3^- -> N2O + H2O
    Al(OH)3 + OH^- -> Al(OH)4^-
    C60 + e^- -> C60^-
    """
  key = """
    1. Hg2^2+ + Cl^- -> Hg2Cl2
       Balanced: Hg2^2+ + 2 Cl^- -> Hg2Cl2
                 left  right
         Hg         2      2
         Cl         2      2
         charge     0      0

    2. NH4^+ + NO3^- -> N2O + H2O
       Balanced: NH4^+ + NO3^- -> N2O + 2 H2O
                 left  right
         N          2      2
         H          4      4
         O          3      3
         charge     0      0

    3. Al(OH)3 + OH^- -> Al(OH)4^-
       Balanced: Al(OH)3 + OH^- -> Al(OH)4^-
                 left  right
         Al         1      1
         O          4      4
         H          4      4
         charge    -1     -1

    4. C60 + e^- -> C60^-
       Balanced: C60 + e^- -> C60^-
                 left  right
         C         60     60
         charge    -1     -1

    """
  check_key(sheet, key)
}

test "a slip's column counts the characters that were given" with scenarios {
  sheet = """
    C + O₂ → C₀₂
    Fe²⁺ → Fe⁺³ (half)
    H₂ + O² → H₂O
    N₂ + H₂ → NH₃
    """
  key = """
    1. C + O₂ → C₀₂
       Not understood: line 1, column 11: a number can't start with 0 (oxygen is the letter O).

    2. Fe²⁺ → Fe⁺³ (half)
       Not understood: line 2, column 11: a charge's sign comes last, as in SO4^2-.

    3. H₂ + O² → H₂O
       Not understood: line 3, column 8: expected + or -, as in Na^+ or SO4^2-.

    4. N₂ + H₂ → NH₃
       Balanced: N₂ + 3 H₂ -> 2 NH₃
                 left  right
         N          2      2
         H          6      6
         charge     0      0

    """
  check_key(sheet, key, need_a_look: "3 of 4")
}

test "a slip is reported as it is without the label" with scenarios {
  sheet = """
    Zn -> Zn2^+ (half)
    Zn -> Zn2+ (half)
    Zn -> Zn^2+ (neutral)
    Zn -> Zn^2+ (half)
    """
  key = """
    1. Zn -> Zn2^+ (half)
       Not understood: line 1, column 9: type Zn^2+ for a charge of 2, or Zn2^1+ for a charge of 1.

    2. Zn -> Zn2+ (half)
       Not understood: line 2, column 10: a charge needs a ^, as in Na^+ or SO4^2-.

    3. Zn -> Zn^2+ (neutral)
       Not understood: line 3, column 13: expected + or the end of the equation.

    4. Zn -> Zn^2+ (half)
       Balanced: Zn -> Zn^2+ + 2 e^-
                 left  right
         Zn         1      1
         charge     0      0

    """
  check_key(sheet, key, need_a_look: "3 of 4")
}

test "what doesn't belong in a formula is refused" with scenarios {
  sheet = """
    2 H2 + O2 -> H2O
    Cu(II)SO4 + Zn -> ZnSO4 + Cu
    S(S) + O2(g) -> SO2(g)
    D2 + O2 -> D2O
    Cl2 + e- -> Cl^-
    """
  key = """
    1. 2 H2 + O2 -> H2O
       Not understood: line 1, column 1: expected a formula with no number in front of it.

    2. Cu(II)SO4 + Zn -> ZnSO4 + Cu
       Not understood: line 2, column 4: leave out the oxidation state II, or if it's atoms, their brackets.

    3. S(S) + O2(g) -> SO2(g)
       Not understood: line 3, column 3: a solid is typed as (s), and a last sulfur atom without brackets.

    4. D2 + O2 -> D2O
       Not understood: line 4, column 1: D isn't an element.

    5. Cl2 + e- -> Cl^-
       Not understood: line 5, column 7: an electron is typed as e^-.

    """
  check_key(sheet, key, need_a_look: "5 of 5")
}

test "a line gets the reason for its first slip, if it has one" with scenarios {
  sheet = """
    Na^++ Cl^- -> NaCl
    Ca^++ + Cl^- -> CaCl2
    NH4+ OH- -> NH3 + H2O
    HC1 + CL2 -> H2
    """
  key = """
    1. Na^++ Cl^- -> NaCl
       Balanced: Na^+ + Cl^- -> NaCl
                 left  right
         Na         1      1
         Cl         1      1
         charge     0      0

    2. Ca^++ + Cl^- -> CaCl2
       Not understood: line 2, column 5: a charge has one sign, as in Ca^2+.

    3. NH4+ OH- -> NH3 + H2O
       Not understood: line 3, column 4: this + needs a space before it, or if it's a charge, type it as in Na^+ or Cu^2+.

    4. HC1 + CL2 -> H2
       Not understood: line 4, column 3: leave out a count of 1 (Cl has the letter l, and counts must be whole numbers).

    """
  check_key(sheet, key, need_a_look: "3 of 4")
}
