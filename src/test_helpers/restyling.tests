// Rewrites a formula that's in plain characters as a word processor might have it.
import random { Rng }

const plain = "0123456789+-".char_list()
const subscripts = "₀₁₂₃₄₅₆₇₈₉".char_list()
const superscripts = "⁰¹²³⁴⁵⁶⁷⁸⁹⁺⁻".char_list()

// Formats about half of the counts and charges, and always means the same substance.
pub fn partly_formatted(formula: Str, edit rng: Rng) -> Text {
  (body, after_caret) = formula.cut('^')
  var pasted = "", is_lowered = false
  for c in body.chars {
    if not c.is_digit() { is_lowered = c is not '*' | '·' and rng.below(2) == 0 }
    pasted.push_char(if is_lowered { restyled(c, subscripts) } else { c })
  }

  charge = after_caret else return pasted
  if rng.below(2) == 0 { return "{pasted}^{charge}" }
  for c in charge.chars { pasted.push_char(restyled(c, superscripts)) }
  pasted
}

fn restyled(c: Char, alphabet: [Char]) -> Char {
  at = plain.find(c) else return c
  alphabet[at]
}

// Retypes any text in plain characters, with a caret before each run of superscripts.
pub fn retyped(text: Str) -> Text {
  var typed = "", was_raised = false
  for c in text.chars {
    raised = superscripts.find(c)
    if raised is not none and not was_raised { typed.push('^') }
    was_raised = raised is not none
    typed.push_char((raised else subscripts.find(c)).map(at => plain[at]) else c)
  }

  typed
}
