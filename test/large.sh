#!/bin/sh
# Runs the built program, $PROGRAM, on input far larger than a real worksheet.
set -eu
. "$(dirname "$0")/helpers.sh"

# Ten thousand equations.
awk 'BEGIN { for (i = 0; i < 10000; i++) print "KMnO4 + HCl -> KCl + MnCl2 + H2O + Cl2" }' > long
expect_exit 0 "$PROGRAM" long
test "$(grep -cF '2 KMnO4 + 16 HCl -> 2 KCl + 2 MnCl2 + 8 H2O + 5 Cl2' out)" = 10000

# Five hundred substances, which have two elements between them.
awk 'BEGIN { printf "C + H2 -> CH4"; for (n = 2; n <= 498; n++) printf " + C%dH%d", n, 2 * n + 2 }' > wide
expect_exit 1 "$PROGRAM" wide
grep -qF 'there are 498 independent balances' out
test "$(grep -c 'Example' out)" = 3

# A hundred formulas, each written twice. Switching any one of them would do.
awk 'BEGIN { for (n = 0; n < 200; n++) printf "S%d + ", n % 100 + 2; print "O2 -> O3" }' > twice
expect_exit 1 "$PROGRAM" twice
test "$(grep -c 'would have to switch' out)" = 100
test "$(sort -u out | grep -c 'would have to switch')" = 100

# Prints an equation with small subscripts in which each element multiplies the coefficients by 100.
chain() {
  echo "$@" | awk '{
    left = $1
    for (i = 1; i < NF; i++) {
      term = $i "100" $(i + 1)
      if (i % 2 == 0) left = left " + " term; else right = right (right ? " + " : "") term
    }
    print left " -> " right " + " $NF
  }'
}

chain H He Li Be B C N O F > fits
expect_exit 0 "$PROGRAM" fits
grep -qF 'Balanced: 10000000000000000 H + ' out

chain H He Li Be B C N O F Ne Na > too_large
expect_exit 1 "$PROGRAM" too_large
grep -qF 'Refused: the coefficients are too large to check.' out

# The evidence for a verdict has no limit. Here its numbers have some forty digits.
huge=$(chain H He Li Be B C N O F Ne Na Mg Al Si P S Cl K Ca Sc Ti)
{
  echo "Ar + $huge"
  echo "Ar + $huge + Ar"
  echo "$huge + He100Li" | sed 's/He100Li + //'
  echo "${huge% + Ti}"
} > sheet
expect_exit 1 "$PROGRAM" sheet
grep -qF '   Ar would have to drop out.' out
grep -qF 'there are 2 independent balances' out
grep -qF '   He100Li would have to switch to the left side.' out
grep -qF "Every substance would have to drop out, and switching sides wouldn't help." out

# Ten thousand skeletons, and then the wide equations above with labels.
awk 'BEGIN { for (i = 0; i < 10000; i++) print "Cr2O7^2- + C2H5OH -> Cr^3+ + CO2 (acidic)" }' > long
expect_exit 0 "$PROGRAM" long
test "$(grep -cF '2 Cr2O7^2- + C2H5OH + 16 H^+ -> 4 Cr^3+ + 2 CO2 + 11 H2O' out)" = 10000

{
  echo "$(cat wide) (acidic half)"
  echo "$(cat twice) (basic)"
  echo "$(chain He Li Be B C N F Ne Na Mg Al Si P S Cl K Ca Sc Ti)^+ (acidic)"
} > sheet
expect_exit 1 "$PROGRAM" sheet
grep -qF 'there are 499 independent balances' out
test "$(grep -c 'Example' out)" = 3
test "$(grep -c '^   .*S[0-9]* would have to switch' out)" = 100
test "$(tail -n 1 out)" = '   As a half-reaction it can be balanced: label it (acidic half).'

# Ten thousand pasted skeletons, and one formula with a million subscripts.
awk 'BEGIN { for (i = 0; i < 10000; i++) print "Cr₂O₇²⁻ + C₂H₅OH → Cr³⁺ + CO₂ (acidic)" }' > long
expect_exit 0 "$PROGRAM" long
test "$(grep -cF '2 Cr₂O₇²⁻ + C₂H₅OH + 16 H⁺ -> 4 Cr³⁺ + 2 CO₂ + 11 H₂O' out)" = 10000

awk 'BEGIN { for (i = 0; i < 1000000; i++) printf "H₂"; print "²⁺ → H₂ (half)" }' > sheet
expect_exit 0 "$PROGRAM" sheet
grep -qF 'H₂²⁺ + 2 e⁻ -> 1000000 H₂' out

# A million counts and then a stray 1, and a wide half-reaction whose every example needs electrons.
{
  awk 'BEGIN { for (i = 0; i < 1000000; i++) printf "H₁₁"; print "C1 → H₂" }'
  echo "$(cat wide) + H^+ + H^- (half)"
} > sheet
expect_exit 1 "$PROGRAM" sheet
grep -qF 'column 3000002: leave out a count of 1' out
grep -qF 'that balance it, with electrons, are correct.' out
test "$(grep 'Example' out | grep -cF 'e^-')" = 3
