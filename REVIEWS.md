# Reviews

## 2027-01-06, of commit e198d03

**No bug found.** Four things below are for the owner to decide.

### What was tried
- 30,000 generated equations of 2 to 7 substances, against a separate solver with exact fractions.
  They were plain, pasted and mixed, with each label and none, and with states and repeated formulas.
  Every verdict, count of balances, answer and example was right. So were the additions' style and
  states, and the half-reaction line. Every change worked, and no single switch was missed.
- About 130 lines by hand: textbook reactions, misplaced and bare charges, isotopes, double bonds,
  other arrows and dots, mistyped labels and states, and numbers at the edge of 64 bits.
- Files: through a link or a pipe, cut short, replaced during the run, in UTF-16, with mixed line
  breaks and invisible characters, onto a full disk, and the key piped back in.
- Size: 200,000 nested brackets, 200,000 hydrate parts and 3,000 substances each took under a second.

### For the owner to decide
The first three follow the written rules, but give a wrong key that says "Balanced", with no warning.

1. **Should a pasted ion with its digit at the wrong height be refused?** A subscript is always a
   count and a superscript always a charge, so the slip that's caught in `Cu2^+` and `Cu2⁺` gets
   through in these. The second is nitrate with its 3 raised along with its sign.

   | Pasted | The key says | For the ion that was meant |
   |-|-|-|
   | `Cu + Ag⁺ → Cu₂⁺ + Ag` | `2 Cu + Ag⁺ -> Cu₂⁺ + Ag` | `Cu + 2 Ag⁺ -> Cu²⁺ + 2 Ag` |
   | `NO³⁻ → NO (acidic half)` | `NO³⁻ -> NO + 3 e⁻` | `NO₃⁻ + 4 H⁺ + 3 e⁻ -> NO + 2 H₂O` |

   `Cu₂⁺` has the same form as `I₃⁻`, and `NO³⁻` as `Fe³⁺` but for its second symbol. The ticket asks
   for both `I₃⁻` and `Fe³⁺`, so a refusal would have a price.
2. **Should an ion be refused if its count ends in 1?** Someone who writes a charge as "1-" and puts
   the caret late isn't caught, since the rule covers only 2 to 9. With a label, what's added absorbs
   the slip. `MnO41^- + Fe^2+ -> Mn^2+ + Fe^3+ (acidic)` gets 79 Fe^2+, 82 H^+ and 41 H2O, where
   `MnO4^1-` needs 5, 8 and 4. `NO31⁻` goes the same way.
3. **Is it still enough that only the tally shows other slips?** That was settled before there were
   labels, which can hide one. `VO2^+ -> V^3+ (acidic half)` gets 4 H^+, 2 e^- and 2 H2O. That's right
   for VO₂⁺, but the vanadyl ion, `VO^2+`, needs 2, 1 and 1. Both ions are in textbooks.
4. **Does it matter that "No single answer" is about a hundred times slower than "Balanced"?**
   README.md says that ten thousand ordinary equations take about three seconds, and names only the
   search for what has to switch as slow. Copies of `C + O2 -> CO + CO2` took 1.5 s for 30, 55 s for
   1,000 and 445 s for 10,000, while 1,000 with a single answer took 0.6 s. It isn't counted as a bug,
   since a worksheet has few such equations, but a large question bank could take minutes.

The search for what has to switch still has no limit, as the owner chose. One equation with 200
hydrocarbons took 48 s, and one with 45 random substances took 30 s.
