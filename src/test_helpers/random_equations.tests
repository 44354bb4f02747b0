// Draws equations of four kinds.
import random { Rng }
import ../elements
import ./plain_reader
import ./terms { Term, counts }

// Returns up to 14 different substances that can be balanced. All but two are random, as are their
// coefficients, and those two make up what each side lacks.
pub fn planted_equation(edit rng: Rng) -> List<Term> {
  var symbols = elements.symbols.keys().filter(symbol => symbol != "Ar" and symbol != "Xe")
  rng.shuffle(edit symbols)
  symbols.truncate(1 + rng.below(12))

  var terms = List<Term>(), surplus = Map<Text, Int>()
  for _ in 0..=rng.below(12) {
    term = Term { formula: random_formula(edit rng, symbols), is_left: rng.below(2) == 0 }
    if terms.any(other => other.formula == term.formula) { continue }
    coefficient = (1 + rng.below(30)) * if term.is_left { 1 } else { -1 }
    for name, count in counts(term.formula) {
      surplus.get_or_insert(name, 0) += coefficient * count
    }

    terms.push(term)
  }

  charge = surplus.swap_remove("charge") else 0
  left =
    surplus.filter_map((symbol, n) => if n < 0 { with_count(symbol, -n) } else { none }).join("")
  right =
    surplus.filter_map((symbol, n) => if n > 0 { with_count(symbol, n) } else { none }).join("")
  terms.push(Term { formula: "Xe{left}(g)", is_left: true })
  terms.push(Term { formula: with_charge("Xe{right}", charge), is_left: false })
  terms
}

fn random_formula(edit rng: Rng, symbols: [Text]) -> Text {
  var body = ""
  for _ in 0..=rng.below(4) {
    symbol = symbols[rng.below(symbols.size)]
    body.add(with_count(symbol, 1 + rng.below(20)))

    // Brackets around a lone I or V would make an oxidation state.
    if rng.below(5) == 0 and not plain_reader.is_ambiguous("({body})2") {
      body = "({body}){2 + rng.below(3)}"
    }
  }

  if rng.below(6) == 0 { body.add("*{2 + rng.below(11)}H2O") }
  with_charge(body, [0, 0, 1, -2, 12][rng.below(5)]) + ["", "", "(aq)", " (s)"][rng.below(4)]
}

fn with_count(symbol: Str, count: Int) -> Text {
  if count == 1 { symbol } else { "{symbol}{count}" }
}

fn with_charge(body: Str, charge: Int) -> Text {
  if charge == 0 { body } else { "{body}^{charge.abs()}{if charge > 0 { "+" } else { "-" }}" }
}

// Returns an equation over so few formulas that most are written several times, on either side.
pub fn repetitive_equation(edit rng: Rng) -> List<Term> {
  var formulas = "H2 O2 H2O H2O(l) HOH N2 NH3 Ar C CO2".words().list()
  rng.shuffle(edit formulas)
  formulas.truncate(3 + rng.below(4))
  [true, false].flat_map(is_left => List.filled_by(1 + rng.below(5), _ => {
    Term { formula: formulas[rng.below(formulas.size)], is_left }
  }))
}

// Returns an equation of different substances, with all but one on the same side.
pub fn lopsided_equation(edit rng: Rng) -> List<Term> {
  var formulas = "SO2 NH3 H2 N2 NO S8 H2O H2S".words().list()
  rng.shuffle(edit formulas)
  is_left = rng.below(2) == 0
  List.filled_by(4 + rng.below(3), at => Term {
    formula: formulas[at],
    is_left: is_left == (at > 0),
  })
}

const redox_formulas =
  "MnO4^- Mn^2+ MnO2(s) Cl2 Cl^- ClO3^- HCl O2 H2O2 H2 HOH H2O(g) H3O^+ H^+ HO^- e^-"

// Returns a redox equation for a label to complete.
pub fn random_skeleton(edit rng: Rng) -> List<Term> {
  var formulas = redox_formulas.words().list()
  rng.shuffle(edit formulas)
  (left, right) = (1 + rng.below(3), 1 + rng.below(3))
  List.filled_by(left + right, at => Term { formula: formulas[at], is_left: at < left })
}
