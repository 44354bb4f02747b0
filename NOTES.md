# Notes

## Open questions about the spec
- **Is a worksheet's equation allowed to have coefficients already?** The spec speaks only of
  unbalanced equations. A typed coefficient is refused, since ignoring it might let a teacher think
  that it had settled a question with several answers.
- **Which substance "would have to" switch sides, when there's a choice?** Moving one set of
  substances can work as well as moving another. The key names the smallest sets that it finds, as
  alternatives. If dropping substances would work too, it names those first.
- **How large is "too large to check"?** We take it to be what a signed 64-bit number can't hold.

## Rules that must always hold
1. An equation that's shown as balanced has the same atoms and charge on both sides, and its tally
   gives the true counts.
2. Every coefficient that's shown is a positive whole number, and they have no common factor.
3. I'm never given one answer when a student could correctly give another. I'm told that there's no
   single answer, and see at least two different ones.
4. I'm never told that an equation can't be balanced when it can. If a substance would have to drop
   out or switch sides, it's named.
5. A formula is counted as I wrote it, or else refused. It's never guessed at.
6. A number that's too large to check is refused, and never wrapped or rounded.
7. A bad equation doesn't cost me the rest of the key, or shift its numbering.
