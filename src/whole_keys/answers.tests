// Runs the real main on worksheets with several answers or huge ones, and compares the whole key.
import server/scenarios
import ../test_helpers/tool { check_key }

test "an equation with several balances gets three examples" with scenarios {
  sheet = """
    H2O2 + MnO2 -> H2O + O2 + MnO2
    C + O2 -> CO + CO2 (half)
    """
  key = """
    1. H2O2 + MnO2 -> H2O + O2 + MnO2
       No single answer: there are 2 independent balances.
       Any positive coefficients that balance it are correct.
       Example 1: 2 H2O2 + MnO2 -> 2 H2O + O2 + MnO2
                 left  right
         H          4      4
         O          6      6
         Mn         1      1
         charge     0      0
       Example 2: 2 H2O2 + 2 MnO2 -> 2 H2O + O2 + 2 MnO2
                 left  right
         H          4      4
         O          8      8
         Mn         2      2
         charge     0      0
       Example 3: 2 H2O2 + 3 MnO2 -> 2 H2O + O2 + 3 MnO2
                 left  right
         H          4      4
         O         10     10
         Mn         3      3
         charge     0      0

    2. C + O2 -> CO + CO2 (half)
       No single answer: there are 2 independent balances.
       Any positive coefficients that balance it are correct.
       Example 1: 3 C + 2 O2 -> 2 CO + CO2
                 left  right
         C          3      3
         O          4      4
         charge     0      0
       Example 2: 4 C + 3 O2 -> 2 CO + 2 CO2
                 left  right
         C          4      4
         O          6      6
         charge     0      0
       Example 3: 5 C + 3 O2 -> 4 CO + CO2
                 left  right
         C          5      5
         O          6      6
         charge     0      0

    """
  check_key(sheet, key, need_a_look: "2 of 2")
}

test "numbers are exact up to 64 bits, and refused beyond" with scenarios {
  sheet = """
    H + O -> H9223372036854775807O
    H + O -> H9223372036854775808O
    H4294967297 -> H4294967296
    H4294967297 + C -> H4294967296 + C
    """
  key = """
    1. H + O -> H9223372036854775807O
       Balanced: 9223372036854775807 H + O -> H9223372036854775807O
                                left                right
         H       9223372036854775807  9223372036854775807
         O                         1                    1
         charge                    0                    0

    2. H + O -> H9223372036854775808O
       Not understood: line 2, column 11: this number is too large to check.

    3. H4294967297 -> H4294967296
       Refused: the coefficients are too large to check.

    4. H4294967297 + C -> H4294967296 + C
       No single answer: there are 2 independent balances.
       Any positive coefficients that balance it are correct.
       Examples that were too large to check are left out.

    """
  check_key(sheet, key, need_a_look: "3 of 4")
}
