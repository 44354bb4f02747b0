# Notes

"I" is the teacher who uses the program.

## Rules that must always hold
1. An equation that's shown as balanced has the same atoms and charge on both sides, and its tally
   gives the true counts. Its coefficients are positive whole numbers with no common factor.
2. It has all my substances where I typed them. Besides them it has only the additions that its label
   allows, if it has a label, and each is on one side at most.
3. I'm never given one answer when a student could correctly give another. I'm told that there's no
   single answer, and see different examples, unless they're too large to check. When a half-reaction
   can have electrons, every example has them.
4. I'm never told that an equation can't be balanced when it can. If a substance would have to drop
   out or switch sides, it's named.
5. I'm never offered the same change twice, and leaving out repeats loses no different change. The
   list may be incomplete, so if any change switches two or more substances, the last one is followed
   by "Other changes may work too."
6. A formula is counted as I wrote it, or else refused. It's never guessed at. So these never get an
   answer until I've said what I mean:
   - an ion whose last plain digit could be its charge, such as `Cu2^+`, `SO42^-` or `I3⁻`;
   - a + that touches a formula with no charge or state, and has a space after it, as in `NH4+ OH^-`;
   - a count of exactly 1, plain or subscript, as in `HC1` or `Cu1·8S`.
7. A pasted equation gets the same verdict, coefficients and tally as the same substances typed in
   plain characters.
8. A number that's too large to check, which means beyond a signed 64-bit number, is refused, and
   never wrapped or rounded.
9. A bad equation doesn't cost me the rest of the key, or shift its numbering.

## Other rules

### Reading a worksheet
- Any of Unicode's line breaks ends a line, including a lone CR. Any other blank character, such as
  a tab, a no-break space or a byte-order mark, is read and printed as a space.
- Symbols must be among the 118 elements. Isotopes such as D, and placeholders such as R, are refused.
- A number can't start with 0, so the slip `C02` is refused. So is a dot in a formula.
- The number after a hydrate's dot is in plain digits, so `CuSO₄·₅H₂O` is refused.
- Any Roman numeral from I to VIII that's alone in brackets is refused as an oxidation state, so
  2-iodopropane is `CH3CHICH3`, not `CH3CH(I)CH3`. `(S)` is refused where a state could stand.
- In README.md's rule for an ion such as `Cu2^+`, a hydrate's parts count together.
- A label may have spaces after it. A line with nothing but a label is not understood.

### The reason for a slip
- A line reports only its first slip. So `NH4+ OH-` is refused for its +, and `HC1 + CL2` for its 1.
- Within one substance, up to the next + or arrow, any other slip is reported before a count of 1, and
  that before a + that needs a space. So `Cu1.8S` is refused for its point.
- An ion that can't be read to the end of its charge, such as `Hg2^+2` or `[Cu2^+]`, gets the reason
  for that, and not the one for a misplaced caret.
- A decimal count or hydrate's number is refused at its point, even if it starts with 0 or is inside
  brackets. A 0 that isn't followed by a point and a digit, as in `CuS04.5H2O`, is reported as a slip for O.
- A charge that starts with 0, mixes the styles or has a second sign is told just that.
- A reason shows charges with a caret, even if I pasted them in superscript.
- The ion that's suggested for a misplaced caret doesn't gain a count of 1: `C6H13^+` gets `C6H^3+`.
- With a label, a slip gets the reason and column that it would get if the line ended before the
  label's spaces.

### Answers and examples
- Equations are numbered from 1, including those that aren't understood. A coefficient of 1 isn't
  printed.
- A substance that's written twice, such as a catalyst on both sides, counts as two. That gives
  several independent balances.
- Examples are shown smallest first. Any that's too large to check is left out, even if none is left,
  and the entry says so.
- Lowest terms, the limit of 64 bits and the order of the examples all count the additions.
- A side's charge is added up from left to right, and the equation is refused if that goes beyond 64
  bits on the way.
- Numbers that aren't shown may be of any size. So an answer that's too large to check still counts
  for "No single answer", for "with electrons", and for any advice under "Can't be balanced".
- If I typed e^- myself, the label can't add it, so the entry doesn't say "with electrons".

### Advice
- A change that only drops substances is listed first.
- Every way to mend an equation by switching just one substance is listed. If it takes more, a set
  that isn't listed may be smaller than those that are.
- If both copies of a substance must change, both are named.
- Two formulas are the same only if they're typed the same. So `H2O`, `H₂O`, `HOH`, `H2O(l)` and
  `H2O (l)` each get their own advice.
- What may be added is settled by the equation as I typed it. So if I typed H2O on the wrong side,
  the advice is to switch it, and not to drop it so that it can be added.
- Advice is given even if it leaves nothing of mine on one side. For `H2 -> O2 (acidic)`, O2 would
  have to switch to the left side, since H2O may be added on the right.
- Each element that's on only one side gets a line, unless it's in a substance that may be added to
  this equation. The line names each formula once, where it first comes.
