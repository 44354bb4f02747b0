// Runs the real main on worksheets that have subscripts and superscripts, and compares the whole
// key.
import server/scenarios
import ../test_helpers/tool { check_key }

test "subscripts are counted, and printed as they were given" with scenarios {
  sheet = """
    H₂ + O₂ → H₂O
    C₁₂H₂₂O₁₁ + O₂ → CO₂ + H₂O
    Ca₃(PO₄)₂ + SiO₂ → CaSiO₃ + P₄O₁₀
    CuSO₄·5H₂O → CuSO₄ + H₂O
    """
  key = """
    1. H₂ + O₂ → H₂O
       Balanced: 2 H₂ + O₂ -> 2 H₂O
                 left  right
         H          4      4
         O          2      2
         charge     0      0

    2. C₁₂H₂₂O₁₁ + O₂ → CO₂ + H₂O
       Balanced: C₁₂H₂₂O₁₁ + 12 O₂ -> 12 CO₂ + 11 H₂O
                 left  right
         C         12     12
         H         22     22
         O         35     35
         charge     0      0

    3. Ca₃(PO₄)₂ + SiO₂ → CaSiO₃ + P₄O₁₀
       Balanced: 2 Ca₃(PO₄)₂ + 6 SiO₂ -> 6 CaSiO₃ + P₄O₁₀
                 left  right
         Ca         6      6
         P          4      4
         O         28     28
         Si         6      6
         charge     0      0

    4. CuSO₄·5H₂O → CuSO₄ + H₂O
       Balanced: CuSO₄·5H₂O -> CuSO₄ + 5 H₂O
                 left  right
         Cu         1      1
         S          1      1
         O          9      9
         H         10     10
         charge     0      0

    """
  check_key(sheet, key)
}

test "superscripts are charges" with scenarios {
  sheet = """
    Cu(s) + Ag⁺(aq) → Cu²⁺(aq) + Ag(s)
    I₃⁻ + S₂O₃²⁻ → I⁻ + S₄O₆²⁻
    Al³⁺+e⁻->Al
    WO₄²⁻ + H⁺ → H₂W₁₂O₄₂¹⁰⁻ + H₂O
    """
  key = """
    1. Cu(s) + Ag⁺(aq) → Cu²⁺(aq) + Ag(s)
       Balanced: Cu(s) + 2 Ag⁺(aq) -> Cu²⁺(aq) + 2 Ag(s)
                 left  right
         Cu         1      1
         Ag         2      2
         charge    +2     +2

    2. I₃⁻ + S₂O₃²⁻ → I⁻ + S₄O₆²⁻
       Balanced: I₃⁻ + 2 S₂O₃²⁻ -> 3 I⁻ + S₄O₆²⁻
                 left  right
         I          3      3
         S          4      4
         O          6      6
         charge    -5     -5

    3. Al³⁺+e⁻->Al
       Balanced: Al³⁺ + 3 e⁻ -> Al
                 left  right
         Al         1      1
         charge     0      0

    4. WO₄²⁻ + H⁺ → H₂W₁₂O₄₂¹⁰⁻ + H₂O
       Balanced: 12 WO₄²⁻ + 14 H⁺ -> H₂W₁₂O₄₂¹⁰⁻ + 6 H₂O
                 left  right
         W         12     12
         O         48     48
         H         14     14
         charge   -10    -10

    """
  check_key(sheet, key)
}

test "the styles may be mixed in an equation or a formula" with scenarios {
  sheet = """
    Al^3+ + SO4²⁻ -> Al₂(SO4)₃
    NH4⁺ + SO₄^2- -> (NH₄)2SO4
    """
  key = """
    1. Al^3+ + SO4²⁻ -> Al₂(SO4)₃
       Balanced: 2 Al^3+ + 3 SO4²⁻ -> Al₂(SO4)₃
                 left  right
         Al         2      2
         S          3      3
         O         12     12
         charge     0      0

    2. NH4⁺ + SO₄^2- -> (NH₄)2SO4
       Balanced: 2 NH4⁺ + SO₄^2- -> (NH₄)2SO4
                 left  right
         N          2      2
         H          8      8
         S          1      1
         O          4      4
         charge     0      0

    """
  check_key(sheet, key)
}

test "what's added is formatted if any substance is" with scenarios {
  sheet = """
    MnO₄⁻ + Fe²⁺ → Mn²⁺ + Fe³⁺ (acidic)
    MnO4^- -> MnO₂(s) (basic half)
    Cu + NO₃⁻ + H₃O⁺ → Cu²⁺ + NO₂ (acidic)
    NO3^- + e⁻ -> NO (acidic half)
    Fe^2+ → Fe^3+ (half)
    """
  key = """
    1. MnO₄⁻ + Fe²⁺ → Mn²⁺ + Fe³⁺ (acidic)
       Balanced: MnO₄⁻ + 5 Fe²⁺ + 8 H⁺ -> Mn²⁺ + 5 Fe³⁺ + 4 H₂O
                 left  right
         Mn         1      1
         O          4      4
         Fe         5      5
         H          8      8
         charge   +17    +17

    2. MnO4^- -> MnO₂(s) (basic half)
       Balanced: MnO4^- + 2 H₂O(l) + 3 e⁻ -> MnO₂(s) + 4 OH⁻(aq)
                 left  right
         Mn         1      1
         O          6      6
         H          4      4
         charge    -4     -4

    3. Cu + NO₃⁻ + H₃O⁺ → Cu²⁺ + NO₂ (acidic)
       Balanced: Cu + 2 NO₃⁻ + 4 H₃O⁺ -> Cu²⁺ + 2 NO₂ + 6 H₂O
                 left  right
         Cu         1      1
         N          2      2
         O         10     10
         H         12     12
         charge    +2     +2

    4. NO3^- + e⁻ -> NO (acidic half)
       Balanced: NO3^- + 3 e⁻ + 4 H⁺ -> NO + 2 H₂O
                 left  right
         N          1      1
         O          3      3
         H          4      4
         charge     0      0

    5. Fe^2+ → Fe^3+ (half)
       Balanced: Fe^2+ -> Fe^3+ + e^-
                 left  right
         Fe         1      1
         charge    +2     +2

    """
  check_key(sheet, key)
}
