# Reviews

## 2027-01-06, of commit e198d03

**No bug found.** Four things below are for the owner to decide.

### What was tried
- 30,000 generated equations of 2 to 7 substances, against a separate solver with exact fractions.
  They were plain, pasted and mixed, with each label and none, and with states and repeated formulas.
  Every verdict, count of balances, answer and example was right. So were the additions' style and
  states, and the half-reaction line. Every change worked, and no single switch was missed.
- About 130 lines by hand: textbook reactions, misplaced and bare charges, isotopes, double bonds,
  other arrows and dots, mistyped labels and states, and numbers at the edge of 64 bits.
- Files: through a link or a pipe, cut short, replaced during the run, in UTF-16, with mixed line
  breaks and invisible characters, onto a full disk, and the key piped back in.
- Size: 200,000 nested brackets, 200,000 hydrate parts and 3,000 substances each took under a second.

### For the owner to decide
The first three follow the written rules, but give a wrong key that says "Balanced", with no warning.

1. **Should a pasted ion with its digit at the wrong height be refused?** A subscript is always a
   count and a superscript always a charge, so the slip that's caught in `Cu2^+` and `Cu2⁺` gets
   through in these. The second is nitrate with its 3 raised along with its sign.

   | Pasted | The key says | For the ion that was meant |
   |-|-|-|
   | `Cu + Ag⁺ → Cu₂⁺ + Ag` | `2 Cu + Ag⁺ -> Cu₂⁺ + Ag` | `Cu + 2 Ag⁺ -> Cu²⁺ + 2 Ag` |
   | `NO³⁻ → NO (acidic half)` | `NO³⁻ -> NO + 3 e⁻` | `NO₃⁻ + 4 H⁺ + 3 e⁻ -> NO + 2 H₂O` |

   `Cu₂⁺` has the same form as `I₃⁻`, and `NO³⁻` as `Fe³⁺` but for its second symbol. The ticket asks
   for both `I₃⁻` and `Fe³⁺`, so a refusal would have a price.
2. **Should an ion be refused if its count ends in 1?** Someone who writes a charge as "1-" and puts
   the caret late isn't caught, since the rule covers only 2 to 9. With a label, what's added absorbs
   the slip. `MnO41^- + Fe^2+ -> Mn^2+ + Fe^3+ (acidic)` gets 79 Fe^2+, 82 H^+ and 41 H2O, where
   `MnO4^1-` needs 5, 8 and 4. `NO31⁻` goes the same way.
3. **Is it still enough that only the tally shows other slips?** That was settled before there were
   labels, which can hide one. `VO2^+ -> V^3+ (acidic half)` gets 4 H^+, 2 e^- and 2 H2O. That's right
   for VO₂⁺, but the vanadyl ion, `VO^2+`, needs 2, 1 and 1. Both ions are in textbooks.
4. **Does it matter that "No single answer" is about a hundred times slower than "Balanced"?**
   README.md says that ten thousand ordinary equations take about three seconds, and names only the
   search for what has to switch as slow. Copies of `C + O2 -> CO + CO2` took 1.5 s for 30, 55 s for
   1,000 and 445 s for 10,000, while 1,000 with a single answer took 0.6 s. It isn't counted as a bug,
   since a worksheet has few such equations, but a large question bank could take minutes.

The search for what has to switch still has no limit, as the owner chose. One equation with 200
hydrocarbons took 48 s, and one with 45 random substances took 30 s.

## 2027-01-06, a second review, of commit 6a3fb20

**No bug found.** This one looked where the first didn't. Six more things are for the owner to decide.

### What was tried
- The program as README.md says to release it: through a link, on the PATH, in another folder, without
  its Go library, with closed streams or odd arguments, and 40 copies at once. It gave the right key
  or said what was wrong. The 21 given cases match exactly.
- Go failing during a run. With its process killed, or paused for 40 s, the key was the same. With the
  process that starts it killed, the program stopped with a message and no key. Its exit code was
  then 101, which README.md doesn't list.
- 150,000 equations with one to three edits to their bytes, and every character up to U+FFFF but the
  line breaks, in three places in a formula. None crashed the program or lost its entry, and no
  unexpected character was accepted. Every answer passed a separate reader's recount.
- 800 equations made by following the advice for ones of 10 to 20 real substances, with labels and
  without. All could be balanced. Shuffling or reversing one never changed its verdict, its single
  answer or its count of balances. Shuffling 600 that can't be balanced changed only what's in 5 below.
- 840 equations of up to 24 substances, built from a known answer. None was refused or called impossible.
- About 140 lines by hand: signs that touch an arrow, look-alike characters, abbreviations, proteins,
  labels that clash with what's typed, and a file in Windows-1252.

### For the owner to decide
5. **Should the key say when its list of changes may be incomplete?** If two substances have to
   switch, which alternatives are listed depends on the order of typing.
   `NO + NH3 + H2 + N2 + SO2 -> S8` is told to switch NO and H2, or else NO and NH3.
   `SO2 + NH3 + H2 + N2 + NO -> S8` is told only that H2 and NO "would have to switch", though the
   other pair works too. Shuffling changed the list for 465 of 2,299 such equations. It isn't counted
   as a bug, since NOTES.md promises every way only for a single switch. But its rule 9, "no different
   change is lost", and README.md's "each alternative is given once" could be read as promising more.
6. **Should a half-reaction have to have electrons?** The textbook's `O2 -> H2O2 (acidic half)` gets
   "No single answer", and is told that any coefficients that balance it are correct. Its first
   example, `O2 + 2 H2O -> 2 H2O2`, is no half-reaction. The expected `O2 + 2 H^+ + 2 e^- -> H2O2` comes
   second. `H2O2 -> O2` and `O3 -> O2` go the same way. That's the ticket's rule, that any addition may
   be left out. Typing the H^+ and e^-, with no label, gets the single answer.
7. **Should a raised decimal point be refused?** `Cu1.8S` is refused, but `Cu1·8S` is read like a
   hydrate, with one Cu and eight S. So `Cu1·8S + O2 -> CuO + SO2` is "Balanced" with 2, 17, 2 and 16,
   where 1.8 atoms of copper would need 10, 19, 18 and 10.
8. **Should a written count of 1 be refused?** It's rarely meant, and it's what a 1 for the letter l
   looks like, as in text from a scanned sheet. `Mg + HC1 -> MgC12 + H2` is "Balanced" with 1, 12, 1
   and 6, and not 1, 2, 1 and 1. Only a line for carbon in the tally shows it. Refusing would catch
   `Cu1·8S` too.
9. **Should a question that's numbered with `#` be skipped in silence?** `#1 H2 + O2 -> H2O` is a
   comment, as README.md says. If the next line is `N2 + H2 -> NH3`, that becomes number 1, and the exit
   code is 0. A sheet with every line numbered that way does get "there are no equations".
10. **Does it matter that a long equation's examples can be far larger than a student's answer?** Each
    of these had an answer with no coefficient above 12. With 8 substances, the first example's largest
    coefficient was typically 74, and at worst 120,413. With 12 it was 13,534, and with 14 about three
    million. The formulas were random, and NOTES.md says that a smaller example may exist.
