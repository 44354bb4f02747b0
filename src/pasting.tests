// Rewrites a formula that's in plain characters as a word processor might have it.
import random { Rng }

// Formats about half of the counts and charges, and always means the same substance.
pub fn partly_formatted(formula: Str, edit rng: Rng) -> Text {
  (body, after_caret) = formula.cut('^')
  var pasted = "", is_lowered = false
  for c in body.chars {
    if not c.is_digit() { is_lowered = c is not '*' | '·' and rng.below(2) == 0 }
    pasted.push_char(if is_lowered { restyled(c, "₀₁₂₃₄₅₆₇₈₉") } else { c })
  }

  charge = after_caret else return pasted
  if rng.below(2) == 0 { return "{pasted}^{charge}" }
  for c in charge.chars { pasted.push_char(restyled(c, "⁰¹²³⁴⁵⁶⁷⁸⁹⁺⁻")) }
  pasted
}

fn restyled(c: Char, alphabet: Str) -> Char {
  at = "0123456789+-".char_list().find(c) else return c
  alphabet.char_list()[at]
}
