import big { Integer }
import random
import ./test_helpers/plain_reader
import ./test_helpers/restyling

fn parse(text: Str) -> Formula {
  var input = scan.new(text)
  formula = read_formula(edit input).formula
  expect input.is_at_end() and formula.text == text
  formula
}

fn atoms_of(text: Str) -> Text {
  parse(text).atoms.map((symbol, n) => "{symbol}{n}").join(" ")
}

fn refusal(text: Str) -> Text {
  _ = parse(text) catch e { return "{e.column}: {e.message}" }
  "accepted"
}

test "atoms are counted through repeats, brackets and hydrates" {
  expect atoms_of("CH3COOH") == "C2 H4 O2"
  expect atoms_of("Co") == "Co1" and atoms_of("CO") == "C1 O1"
  expect atoms_of("Ca3(PO4)2") == "Ca3 P2 O8"
  expect atoms_of("[Cr(N2H4CO)6]4[Cr(CN)6]3") == "Cr7 N66 H96 C42 O24"
  expect atoms_of("((CH3)3C)2O") == "C8 H18 O1"
  expect atoms_of("CuSO4*5H2O") == "Cu1 S1 O9 H10"
  expect atoms_of("K2SO4·Al2(SO4)3·24H2O(s)") == "K2 S4 O40 Al2 H48"
  expect atoms_of("CH3C(S)NH2") == "C2 H5 S1 N1" and atoms_of("Ni(s)") == "Ni1"
  expect atoms_of("Fe(S)2") == "Fe1 S2" and atoms_of("Ca(IO3)2") == "Ca1 I2 O6"
  expect atoms_of("K[I3]") == "K1 I3" and atoms_of("(VO)SO4") == "V1 O5 S1"
  expect atoms_of("(".repeat(100_000) + "H" + ")".repeat(100_000)) == "H1"
}

test "a count may be in subscript" {
  expect atoms_of("C₁₂H₂₂O₁₁") == "C12 H22 O11"
  expect atoms_of(each("Ca₃(PO₄)₂", "Ca3[PO₄]2", "Ca₃(PO4)₂")) == "Ca3 P2 O8"
  expect atoms_of("CuSO₄·5H₂O") == "Cu1 S1 O9 H10"
  expect atoms_of("H₁₂₃₄₅₆₇₈₉₀") == "H1234567890"
  expect atoms_of("H₉₂₂₃₃₇₂₀₃₆₈₅₄₇₇₅₈₀₇") == "H9223372036854775807"
  expect refusal("H₉₂₂₃₃₇₂₀₃₆₈₅₄₇₇₅₈₀₈") == "2: this number is too large to check"
  expect refusal(each("C₀₂", "C0₂")) == refusal("C02")
}

test "a subscript is only ever a whole count" {
  expect atoms_of("I₃^-") == "I3" and parse("I₃^-").charge == -1
  expect refusal(each("H₂0", "C1₂", "O₄2^-")) == "3: a count can't mix plain digits and subscripts"
  expect refusal("CuSO₄·₅H₂O") == "7: expected an element, such as H or Cl"
  expect refusal("Fe^₃+") == "4: expected + or -, as in Na^+ or SO4^2-"
}

test "a charge follows a caret" {
  expect parse("H2O(l)").charge == 0
  expect parse("NH4^+").charge == 1 and atoms_of("NH4^+") == "N1 H4"
  expect parse("[Fe(CN)6]^4-(aq)").charge == -4
  expect parse("e^-").charge == -1 and atoms_of("e^-") == ""
}

test "a charge may be in superscript, with no caret" {
  expect parse("Fe³⁺").charge == 3 and atoms_of("Fe³⁺") == "Fe1"
  expect parse(each("Ag⁺(aq)", "Ag¹⁺ (aq)", "NH4⁺")).charge == 1
  expect parse("I₃⁻").charge == -1 and atoms_of("I₃⁻") == "I3"
  expect parse("e⁻").charge == -1 and atoms_of("e⁻") == ""
  expect parse("H¹²³⁴⁵⁶⁷⁸⁹⁰⁻").charge == -1234567890
  sulfate = each("SO₄²⁻", "SO4²⁻", "SO₄^2-")
  expect parse(sulfate).charge == -2 and atoms_of(sulfate) == "S1 O4"
}

test "a slip in a superscript gets the reason that it gets after a caret" {
  expect refusal(each("Fe⁺³", "Fe⁺3", "NH⁺₄", "H^+²"))
    == "4: a charge's sign comes last, as in SO4^2-"
  expect refusal("O²") == "3: expected + or -, as in Na^+ or SO4^2-"
  expect refusal(each("O²-", "O^²⁻", "H^⁺", "O²2⁻"))
    == "3: a charge can't mix plain characters and superscripts"
  expect refusal("Fe^3⁺") == "5: a charge can't mix plain characters and superscripts"
  expect refusal(each("Fe⁰", "Fe⁰²⁺"))
    == "3: a charge can't start with 0 (leave it out if there's none)"
  expect refusal("H⁹²²³³⁷²⁰³⁶⁸⁵⁴⁷⁷⁵⁸⁰⁸⁺") == "2: this number is too large to check"
}

test "a plain count before a superscript sign could still be the charge" {
  expect refusal("Cu2⁺") == refusal("Cu2^+") and refusal("SO42⁻(aq)") == refusal("SO42^-")
  expect refusal("[Fe(CN)₆]3⁻")
    == "10: type [Fe(CN)₆]^3- for a charge of 3, or [Fe(CN)₆]3^1- for a charge of 1"
  expect refusal(each("Cu₂⁺", "Cu2¹⁺", "C₆H₁₃⁺", "Al(OH)4⁻", "C60⁻")) == "accepted"
}

test "slips are refused, with their column" {
  expect refusal("NaCL") == "4: L isn't an element"
  expect refusal("Nacl") == "1: Nacl isn't an element"
  expect refusal("h2o") == "1: expected an element, such as H or Cl"
  expect refusal("C02") == "2: a number can't start with 0 (oxygen is the letter O)"
  expect refusal("Ca(OH") == "6: expected )"
  expect refusal("Ca(OH]2") == "6: expected )"
  expect refusal("Ca[OH(aq)") == "6: expected ]"
  expect refusal("Ca()2") == "4: expected an element, such as H or Cl"
  expect refusal("CuSO4*5") == "8: expected an element, such as H or Cl"
  expect refusal("Cu(II)SO4")
    == "4: leave out the oxidation state II, or if it's atoms, their brackets"
  expect refusal("Ni(S)") == "4: a solid is typed as (s), and a last sulfur atom without brackets"
  expect refusal("e-") == "1: an electron is typed as e^-"
  expect refusal("Mg^+2") == "5: a charge's sign comes last, as in SO4^2-"
  expect refusal("Fe^3") == "5: expected + or -, as in Na^+ or SO4^2-"
}

test "a count that could be the charge needs the charge's number" {
  expect refusal("I3^-") == "2: type I^3- for a charge of 3, or I3^1- for a charge of 1"
  expect refusal("Cu2^+ (aq)") == "3: type Cu^2+ for a charge of 2, or Cu2^1+ for a charge of 1"
  expect parse("I3^1-").charge == -1 and atoms_of("I3^1-") == "I3"
  expect refusal(each("Hg2^2+", "NH4^+", "Al(OH)4^-", "C60^-", "FeSCN2^+")) == "accepted"
  expect refusal("Hg2^+2") == "6: a charge's sign comes last, as in SO4^2-"
  expect refusal("[Cu2^+]") == "5: expected ]"
}

test "counts are exact up to 64 bits, and refused beyond" {
  expect atoms_of("H9223372036854775806H") == "H9223372036854775807"
  expect refusal("H9223372036854775807H") == "22: there are too many H atoms to check"
  expect refusal("H9223372036854775808") == "2: this number is too large to check"
  expect refusal("(H4294967296)4294967296") == "24: there are too many H atoms to check"
}

table Symbol | text: Str {
  carbon     | "C"
  oxygen     | "O"
  cobalt     | "Co"
}

type Repeats = Int where 1 <= it <= 3

// Each step wraps the formula so far in brackets, or adds an element on one end.
type Step = prepend(Symbol, Repeats) | append(Symbol, Repeats) | wrap(Repeats, is_square: Bool)
type Steps = List<Step> where it.size <= 8

test "counts match a formula that's written out atom by atom" (first: Symbol, steps: Steps) {
  var text = "{first.text}", written_out: List<Symbol> = [first]
  for step in steps {
    match step {
      :prepend(symbol, n) => {
        text = "{symbol.text}{subscript(n)}{text}"
        written_out.grow_by(n, symbol)
      }
      :append(symbol, n) => {
        text = "{text}{symbol.text}{subscript(n)}"
        written_out.grow_by(n, symbol)
      }
      :wrap(n, is_square) => {
        text = if is_square { "[{text}]{subscript(n)}" } else { "({text}){subscript(n)}" }
        written_out = written_out.flat_map(symbol => List.filled(n, symbol))
      }
    }
  }

  atoms = parse(text).atoms
  for symbol in Symbol.all {
    expect (atoms.get(symbol.text) else 0) == written_out.count(atom => atom == symbol)
  }
}

fn subscript(n: Repeats) -> Text {
  if n == 1 { "" } else { "{n}" }
}

// Checks that the text is counted as the plain reader counts it, and refused only if it's
// malformed, is ambiguous or has a number beyond 64 bits. Returns whether it was accepted.
fn check_against_plain_reader(text: Str) -> Bool {
  expected = plain_reader.counts_in(text)
  is_checkable = expected is some(counts)
    and counts.all((_, n) => n.abs().to_int() is not none)
    and not plain_reader.is_ambiguous(text)

  var input = scan.new(text)
  formula = read_formula(edit input).formula catch _ {
    expect not is_checkable
    return false
  }

  // An equation refuses whatever is left over.
  expect input.is_at_end() == is_checkable
  if not input.is_at_end() { return false }

  var counted =
    Map.of(formula.atoms.entry_list(), entry => (entry.key, Integer.from_int(entry.value)))
  counted["charge"] = Integer.from_int(formula.charge)
  expect expected == counted and formula.text == text
  true
}

table Piece    | text: Str {
  carbon       | "C"
  small_o      | "o"
  oxygen       | "O"
  two          | "2"
  zero         | "0"
  low_two      | "₂"
  low_zero     | "₀"
  open_round   | "("
  close_round  | ")"
  open_square  | "["
  close_square | "]"
  star         | "*"
  caret        | "^"
  plus         | "+"
  minus        | "-"
  high_two     | "²"
  high_minus   | "⁻"
  state        | "(s)"
  space        | " "
  dot          | "."
  electron     | "e"
}

test "every short text is counted as the plain reader counts it, or both refuse it" {
  var texts: List<Text> = [""]
  for _ in 0..4 {
    texts = texts.flat_map(start => Piece.all.map(piece => "{start}{piece.text}"))
    expect texts.count(text => check_against_plain_reader(text)) > 0
  }
}

type Digits = Int where 1 <= it <= 999
type Number = left_out | small(Digits) | any_size(Count)

// With a few common elements, the same one often turns up in several parts of a formula.
type Element = common(Symbol) | rare(u8)

type Growth = before(Element, Number) | after(Element, Number) | bracket(Number, is_square: Bool)
data Group { first: Element, count: Number, growth: List<Growth> } where growth.size <= 5
data Hydrate { has_dot: Bool, molecules: Number, group: Group }
type Charge = neutral | positive(Number) | negative(Number)

table State | text: Str {
  unstated  | ""
  solid     | "(s)"
  liquid    | "(l)"
  gas       | " (g)"
  aqueous   | "  (aq)"
}

data Draft { group: Group, hydrates: List<Hydrate>, charge: Charge, state: State }
  where hydrates.size <= 2

fn Number.typed(self) -> Text {
  match self {
    :left_out => ""
    :small(n) => "{n}"
    :any_size(n) => "{n}"
  }
}

fn Element.typed(self) -> Text {
  match self {
    :common(symbol) => symbol.text
    :rare(n) => elements.symbols.keys()[Int(n) % elements.symbols.size]
  }
}

fn Group.typed(self) -> Text {
  var text = "{@first.typed()}{@count.typed()}"
  for growth in @growth {
    text = match growth {
      :before(element, n) => "{element.typed()}{n.typed()}{text}"
      :after(element, n) => "{text}{element.typed()}{n.typed()}"
      :bracket(n, true) => "[{text}]{n.typed()}"
      :bracket(n, false) => "({text}){n.typed()}"
    }
  }

  text
}

fn Draft.typed(self) -> Text {
  hydrates = @hydrates.map(hydrate => {
    dot = if hydrate.has_dot { "·" } else { "*" }
    "{dot}{hydrate.molecules.typed()}{hydrate.group.typed()}"
  })

  charge: Text = match @charge {
    :neutral => ""
    :positive(n) => "^{n.typed()}+"
    :negative(n) => "^{n.typed()}-"
  }

  "{@group.typed()}{hydrates.join("")}{charge}{@state.text}"
}

test "a formula with hydrates, a charge, a state and long counts is read in full" (draft: Draft) {
  expect plain_reader.counts_in(draft.typed()) is not none
  _ = check_against_plain_reader(draft.typed())
}

test "a mistyped formula is never guessed at" (
  draft: Draft,
  position: u8,
  slip: Piece?,
  cuts: Bool,
) {
  typed = draft.typed().char_list().map(c => "{c}")
  at = Int(position) % typed.size
  rest = typed[if cuts { at + 1 } else { at }..]
  _ = check_against_plain_reader("{typed[..at].join("")}{slip?.text else ""}{rest.join("")}")
}

test "a formula is never guessed at, whichever characters are raised or lowered" (
  draft: Draft,
  seed: u64,
) {
  var rng = random.new(seed)
  pasted = restyling.partly_formatted(draft.typed(), edit rng)
  expect plain_reader.counts_in(pasted) == plain_reader.counts_in(draft.typed())
  _ = check_against_plain_reader(pasted)

  chars = pasted.char_list().map(c => "{c}")
  at = rng.below(chars.size)
  for slip in "2 ₂ ² 0 ₀ ⁰ + ⁺ - ⁻ ^".words() {
    for rest in [chars[at..], chars[at + 1..]] {
      _ = check_against_plain_reader("{chars[..at].join("")}{slip}{rest.join("")}")
    }
  }
}

// Chemists put annotations in brackets too. A reader may skip one or refuse it, but mustn't count
// it.
fn check_adds_no_atoms(bare: Str, annotated: Str) {
  counted = atoms_if_accepted(annotated)
  expect counted is none or counted == atoms_if_accepted(bare)
}

fn atoms_if_accepted(text: Str) -> Atoms? {
  var input = scan.new(text)
  formula = read_formula(edit input).formula catch _ { return none }
  if input.is_at_end() { formula.atoms } else { none }
}

test "an oxidation state is never counted as atoms, wherever it stands" (
  draft: Draft,
  position: u8,
) {
  typed = draft.typed().char_list().map(c => "{c}")
  places = List
    .filled_by(typed.size + 1, at => at)
    .filter(at => at == typed.size or typed[at].bytes[0] is 'A'..='Z' | '(' | '[' | '*' | '^')
  at = places[Int(position) % places.size]
  for numeral in "0 I II III IV V VI VII VIII IX -I +II II,III".words() {
    for annotation in ["({numeral})", "[{numeral}]", "({numeral.lower_ascii()})"] {
      check_adds_no_atoms(draft.typed(), "{typed[..at].join("")}{annotation}{typed[at..].join("")}")
    }
  }
}

test "a state is never counted as atoms, however it's capitalized" (draft: Draft) {
  bare = Draft { ..draft, state: :unstated }.typed()
  for state in "s S l L I g G aq Aq aQ AQ".words() {
    check_adds_no_atoms(bare, "{bare}({state})")
    check_adds_no_atoms(bare, "{bare} ({state})")
  }
}

type ChargeDigit = Int where 2 <= it <= 9

fn Draft.body(self) -> Text { Draft { ..self, charge: :neutral, state: :unstated }.typed() }

test "an ion whose caret comes one place late is refused, with both ways to type it" (
  draft: Draft,
  last: Element,
  count: Digits,
  charge: ChargeDigit,
) {
  group = draft.group.typed()
  units = [
    (last.typed(), ""),
    ("({group})", ""),
    ("[{group}]", ""),
    ("{draft.body()}{last.typed()}", "{count}"),
  ]
  for (unit, digits) in units {
    body = unit + digits
    suggested = if digits == "1" { unit } else { body }
    for sign in ["+", "-"] {
      mistyped = "{body}{charge}^{sign}{draft.state.text}"
      expect atoms_if_accepted(mistyped) is none

      // A draft may have a slip of its own, such as a count that's too large.
      (meant, spelled) = ("{suggested}^{charge}{sign}", "{body}{charge}^1{sign}")
      expect refusal(mistyped)
        == if check_against_plain_reader(spelled) {
          "{body.char_count() + 1}: type {meant} for a charge of {charge}, "
            + "or {spelled} for a charge of 1"
        } else {
          refusal(spelled)
        }
    }
  }
}

test "an ion is refused for its caret only if the second reader finds it ambiguous" (draft: Draft) {
  group = draft.group.typed()
  for body in [draft.body(), "[{group}]", "({group})({group})", "[{group}]*({group})"] {
    for count in ["", "1", "2", "9", "10", "21", "12", "109"] {
      for charge in ["", "^+", "^-", "^1+", "^2-"] {
        _ = check_against_plain_reader("{body}{count}{charge}{draft.state.text}")
      }
    }
  }
}
