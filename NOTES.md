# Notes

## Open questions about the spec
- Should `Ca^++ Cl^-` be refused? It's read as `Ca^+` and `Cl^-`, like `Na^++Cl^-` and `Al³⁺+ e⁻`, since
  rule 14 covers only a formula with no charge. If `Ca^2+` was meant, the key is wrong.
- When an older reason outranks those of rules 14 and 15, is that within the substance or the whole
  line? It's taken to be the substance. So `NH4+ OH-` is refused for its +, and `HC1 + CL2` for its 1.

## Rules that must always hold
1. An equation that's shown as balanced has the same atoms and charge on both sides, and its tally
   gives the true counts.
2. Every coefficient that's shown is a positive whole number, and they have no common factor.
3. I'm never given one answer when a student could correctly give another. I'm told that there's no
   single answer, and see different examples, unless they're too large to check.
4. I'm never told that an equation can't be balanced when it can. If a substance would have to drop
   out or switch sides, it's named.
5. A formula is counted as I wrote it, or else refused. It's never guessed at.
6. A number that's too large to check, which means beyond a signed 64-bit number, is refused, and
   never wrapped or rounded.
7. A bad equation doesn't cost me the rest of the key, or shift its numbering.
8. An ion such as `Cu2^+` or `SO42^-` never gets an answer until I've said which ion I mean. Nor
   do `Cu2⁺`, `SO42⁻` and `I3⁻`, whose plain digit could be the charge too.
9. I'm never offered the same change twice, and leaving out repeats loses no different change.
   The list may be incomplete. If any alternative switches two or more substances, the last one is
   followed by "Other changes may work too."
10. A completed equation really balances. It has all my substances where I typed them, and besides
    them only what its label allows, each on one side at most. Rules 1 to 9 hold with a label too.
11. An equation with no label has nothing added, and its entry never mentions a label.
12. A pasted equation gets the same verdict, coefficients and tally as the same substances typed in
    plain characters.
13. A line with no subscript or superscript gets none in its entry, and is read by the rules for
    plain characters alone.
14. A + that touches a formula with no charge or state, and has a space after it, as in `NH4+ OH^-`,
    never gets an answer until I've said what I mean.
15. A count of exactly 1, plain or subscript, as in `HC1` or `Cu1·8S`, never gets an answer.
16. When a half-reaction can have electrons, every example has them.

## Other rules
- A coefficient that's typed in a worksheet's equation is refused.
- Symbols must be among the 118 elements. Isotopes such as D, and placeholders such as R, are refused.
- A number can't start with 0, so the slip `C02` is refused. So are a dot in a formula, and a
  charge in plain characters with no caret.
- One count is all plain or all subscript, so `H₂0`, `SO₄2⁻` and `C1₂` are refused. One charge is all
  plain after a caret, or all superscript with none, so `Fe³+`, `Fe^3⁺` and `Fe^³⁺` are refused.
- A decimal count or hydrate's number is refused at its point, even if it starts with 0 or is inside
  brackets. A 0 that isn't followed by a point and a digit, as in `CuS04.5H2O`, is reported as a slip for O.
- A charge that starts with 0, mixes the styles or has a second sign is told just that. A + after a
  charge joins two substances if a formula follows it, as in `Na^++Cl^-`.
- The number after a hydrate's dot is in plain digits, so `CuSO₄·₅H₂O` is refused.
- A slip's reason shows charges with a caret, even if I pasted them in superscript.
- Oxidation states are refused. That goes for any Roman numeral from I to VIII that's alone in
  brackets, and for `(S)` where a state could stand, since each could be a label or atoms. So
  2-iodopropane is `CH3CHICH3`, not `CH3CH(I)CH3`.
- Rules 8, 14 and 15 give the only warnings of a slip that spells another formula. For rule 8, whose
  details are in README.md, a hydrate's parts count together.
- A line reports only its first slip. An ion that can't be read to the end of its charge, such as
  `Hg2^+2` or `[Cu2^+]`, gets the reason for that, and not the one for a misplaced caret.
- But a count of 1 is reported only if its substance, up to the next + or arrow, has no other slip. So
  `Cu1.8S` is refused for its point.
- The ion that's suggested for a misplaced caret doesn't gain a count of 1: `C6H13^+` gets `C6H^3+`.
- A substance that's written twice, such as a catalyst on both sides, counts as two. That gives
  several independent balances.
- Any of Unicode's line breaks ends a line, including a lone CR. Any other blank character, such as
  a tab, a no-break space or a byte-order mark, is read and printed as a space.
- Equations are numbered from 1, including those that aren't understood. A coefficient of 1 isn't
  printed, and the tally always has a line for charge.
- Examples are in lowest terms, smallest first. They come from a limited search, so a smaller one
  may exist. Any that's too large to check is left out, even if none is left, and the entry says so.
- Where there's a choice of what to switch, the key lists alternatives, with dropping out first.
- Every way to mend an equation by switching just one substance is listed. If it takes more, the sets
  that are listed work and have no needless member, but other sets may work too, even smaller ones.
- An alternative is left out if it names the same formulas as an earlier one, as many times each and
  with the same changes, in whatever order. If both copies of a substance must change, both are named.
- Two formulas are the same only if they're typed the same. So `H2O`, `H₂O`, `HOH`, `H2O(l)` and
  `H2O (l)` each get their own advice.
- The search for what has to switch has no limit, and no part of the key is printed until it ends.
- A side's charge is added up from left to right, and the equation is refused if that goes beyond 64
  bits on the way. The numbers behind "No single answer" and "Can't be balanced" may be of any size.
- An equation that can't be balanced also gets a line for each element that's on only one side. It
  names each formula once, where it first comes.

## Other rules for labelled equations
- A label may have spaces after it. A slip gets the reason and column that it would get if the line
  ended before the label's spaces. A line with nothing but a label is not understood.
- What may be added is settled by the equation as I typed it. So if I typed H2O on the wrong side,
  the advice is to switch it, and not to drop it so that it can be added.
- Anything with the atoms and charge of `H3O^+`, such as `OH3^+`, counts as H^+. It doesn't count as H2O.
- Lowest terms, the limit of 64 bits and the order of the examples all count what's added.
- If I typed e^- myself, the label can't add it, so the line above the examples doesn't say "with
  electrons". Otherwise it does if any answer has them, even one that's too large to check.
- Advice names only substances that I typed. An element gets no "appears only on" line if it's in a
  substance that may be added to this equation.
- Advice is given even if it leaves nothing of mine on one side. For `H2 -> O2 (acidic)`, O2 would
  have to switch to the left side, since H2O may be added on the right.
- The advice to label it as a half-reaction is given even if that answer would be too large to check.
