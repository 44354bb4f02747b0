// The labels that an equation may end with, such as (acidic), and what each lets the program add.
import scan
import ./formulas { Formula }

// `also_typed_as` has any other formulas that count as this one.
table Addition | text: Str | formatted: Str | state: Str | also_typed_as: [Str] {
  hydrogen_ion | "H^+"     | "H⁺"           | "(aq)"     | ["H3O^+"]
  hydroxide    | "OH^-"    | "OH⁻"          | "(aq)"     | []
  water        | "H2O"     | "H₂O"          | "(l)"      | []
  electron     | "e^-"     | "e⁻"           | ""         | []
}

// No mixture of one label's additions balances by itself, which the solver relies on.
pub table Label | text: Str       | additions: [Addition] {
  acidic        | "(acidic)"      | [:hydrogen_ion, :water]
  basic         | "(basic)"       | [:hydroxide, :water]
  half          | "(half)"        | [:electron]
  acidic_half   | "(acidic half)" | [:hydrogen_ion, :water, :electron]
  basic_half    | "(basic half)"  | [:hydroxide, :water, :electron]
}

// The label that allows electrons as well, if this one doesn't.
pub table with_half(label: Label) -> Label? {
  :acidic                              => :acidic_half
  :basic                               => :basic_half
  :half or :acidic_half or :basic_half => none
}

// Takes a label off the end of the line, with the spaces around it.
pub fn split(line: Str) -> (Str, Label?) {
  for label in Label.all {
    before = line.trim_end().strip_suffix(label.text) else continue
    if before.ends_with(" ") and not before.is_blank() { return (before.trim_end(), label) }
  }

  (line, none)
}

// Returns the additions for an equation that has these formulas, in the order that they're printed.
pub fn Label.additions_for(self, typed: [Formula]) -> List<Formula> {
  has_states = typed.any(formula => formula.has_state())
  is_formatted = typed.any(formula => formula.is_formatted())
  @additions.filter(addition => not addition.is_among(typed)).map(addition => {
    text = if is_formatted { addition.formatted } else { addition.text }
    read(if has_states { text + addition.state } else { text })
  })
}

fn Addition.is_among(self, typed: [Formula]) -> Bool {
  is_typed(@text, typed) or @also_typed_as.any(text => is_typed(text, typed))
}

// This goes by atoms and charge, so HOH and H2O(g) are both H2O.
fn is_typed(text: Str, typed: [Formula]) -> Bool {
  wanted = read(text)
  typed.any(formula => formula.atoms == wanted.atoms and formula.charge == wanted.charge)
}

fn read(text: Str) -> Formula {
  var input = scan.new(text)
  formulas.read_formula(edit input).formula catch _ {
    panic("an addition's formula is well formed")
  }
}
