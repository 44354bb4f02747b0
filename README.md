# balance

Makes the answer key for a worksheet of unbalanced chemical equations. Each comes back with the
smallest whole-number coefficients, and a tally of atoms and charge on both sides.

Building it takes Stet, Go 1.23 or later and a C compiler. Keep the whole of out/ together.

    stet release -o out/balance

Give it a file with one equation on each line, or pipe them in:

    $ echo 'Cu + Ag^+ -> Cu^2+ + Ag' | out/balance
    1. Cu + Ag^+ -> Cu^2+ + Ag
       Balanced: Cu + 2 Ag^+ -> Cu^2+ + 2 Ag
                 left  right
         Cu         1      1
         Ag         2      2
         charge    +2     +2

## Typing equations

| For | Type |
|-|-|
| The arrow | `->`, `→` or `=` |
| Groups, nested to any depth | `Ca3(PO4)2`, `K4[Fe(CN)6]` |
| Ions, always with a caret | `Na^+`, `Fe^3+`, `SO4^2-` |
| An electron | `e^-` |
| Hydrates | `CuSO4*5H2O` or `CuSO4·5H2O` |
| States, which are copied to the key | `NaCl(s)`, `H2O (l)`, `O2(g)`, `Na^+(aq)` |

Leave the coefficients out. Blank lines, and lines that start with `#`, are skipped.

## Reading the key

| The entry says | Meaning |
|-|-|
| Balanced | This is the only answer, apart from its multiples. |
| No single answer | There are several independent balances, as for `C + O2 -> CO + CO2`. It says how many, and shows three small examples. A student may correctly give another. |
| Can't be balanced as written | It names the substances that would have to drop out or switch sides, as H2O would in `NaOH + HCl + H2O -> NaCl`. |
| Refused | A coefficient or a total is too large to check: beyond 9,223,372,036,854,775,807. |
| Not understood | It gives the line, the column and the reason. |

The exit code is 0 if every equation has a single answer, 1 if any needs a look, 2 if the input
can't be read or has no equations, and 3 if the key couldn't be written.

## How it works

Go's math/big does the arithmetic on fractions (src/fractions.go), in a sandbox. The rest is Stet.
It reads the formulas, chooses each step of the elimination, and looks for a solution in which every
coefficient is positive. Then src/recount.stet counts every atom again, from the formulas.

Ten thousand ordinary equations take about three seconds. The slow job is finding what has to switch
sides in one enormous equation: 30 random substances took a second, 45 took 20 seconds, and 60 took
more than 100.

## What's proved, and what's tested

**Checked on every run, by a recount that's proved.** Whatever Go returns, an answer or an example
only passes the recount if:

- every element, and the charge, has the same total on both sides, for the formulas as they were read
- each substance has a positive coefficient, and the coefficients have no common factor

It's also proved that the numbers in its tally are the true totals, that it's an answer to the
equation that was read, and that the recount never calls a right answer wrong, though it may find
one too large.

**Only tested:**

- Reading the formulas, and laying out the key.
- That an answer is found when there is one, that it's the only one, how many independent balances
  there are, and which substances have to drop out or switch sides. These rely on Go's arithmetic,
  and are compared with a separate model on generated equations (src/model.tests).
- That only numbers beyond 64 bits are refused as too large.
