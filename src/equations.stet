// Reads an unbalanced equation, such as "Fe + O2 -> Fe2O3" or "Zn -> Zn^2+ (half)".
import scan { Scanner }
import ./formulas { Formula, Reading }
import ./labels { Label }
import ./slips { Slip }

pub type Side = left | right

pub fn Side.opposite(self) -> Side {
  if self is :left { :right } else { :left }
}

// An optional substance wasn't typed, but may be added. It's listed on the left, and its amount
// says where it goes: a negative one puts it on the right, and 0 leaves it out.
pub data Substance { side: Side, formula: Formula, is_optional: Bool = false }

// The substances are in the order that they were written, and then come the optional ones.
pub data Equation { substances: List<Substance>, label: Label? = none }

// Returns what was typed, with this label in place of any other.
pub fn Equation.labelled(self, label: Label) -> Equation {
  typed = @substances.filter(substance => not substance.is_optional)
  optional = label.addable(typed.map(substance => substance.formula))
    .map(formula => Substance { side: :left, formula, is_optional: true })
  Equation { substances: typed + optional, label }
}

// Something that a reaction conserves: the atoms of one element, or electric charge.
pub type Quantity = atoms(symbol: Text) | charge

const arrows: List<Text> = ["->", "→", "="]

pub fn parse(line: Str) -> Equation {
  // The label comes off first, so that it can't change how a slip is reported.
  (text, ending) = labels.split(line)
  var input = scan.new(text), substances = List<Substance>()
  read_side(edit input, :left, edit substances)
  if not eat_arrow(edit input) { fail unexpected(input, "+ or ->") }

  read_side(edit input, :right, edit substances)
  if not input.is_at_end() { fail unexpected(input, "+ or the end of the equation") }
  typed = Equation { substances }
  if ending is some(label) { typed.labelled(label) } else { typed }
}

fn read_side(edit input: Scanner, side: Side, edit substances: List<Substance>) {
  loop {
    if input.skip_to_token() is some('1'..='9') { fail Slip.coefficient.here(input) }

    substances.push(Substance { side, formula: read_substance(edit input) })
    if not input.eat_token("+") { return }
  }
}

// Reads a formula, and refuses the slips that depend on what follows it.
fn read_substance(edit input: Scanner) -> Formula {
  Reading { formula, count_of_one } = formulas.read_formula(edit input)
  if formula.charge != 0 and not formula.has_state() and has_second_sign(input) {
    fail Slip.second_sign.here(input)
  }

  if has_bare_charge(input) { fail Slip.bare_charge.here(input) }

  // Any other slip in the substance is reported instead, such as the point in Cu1.8S.
  if count_of_one is some(at) and is_substance_end(input) { fail Slip.count_of_one.at(at, input) }

  // The plus in NH4+ OH^- could be a charge, or could join two substances.
  if input.rest.starts_with("+ ") and formula.charge == 0 and not formula.has_state() {
    fail Slip.touching_plus.here(input)
  }

  formula
}

// Whether the formula that was just read is followed by a sign that's meant as a charge. We don't
// accept one, since the 3 in Fe3+ would be a charge while the 4 in NH4+ counts atoms.
fn has_bare_charge(take input: Scanner) -> Bool {
  if input.eat("+") { return is_substance_end(input) or input.eat_token("(aq)") }

  not eat_arrow(edit input) and input.eat("-")
}

// Whether the sign that was just read has another after it. The + that joins Na^++Cl^- isn't one.
fn has_second_sign(take input: Scanner) -> Bool {
  has_bare_charge(input)
    or input.peek() is some('⁺' | '⁻')
    or (input.eat("+") and formulas.eat_state(edit input))
}

fn is_substance_end(take input: Scanner) -> Bool {
  input.skip_to_token() is none or eat_arrow(edit input) or input.eat("+")
}

fn eat_arrow(edit input: Scanner) -> Bool { arrows.any(arrow => input.eat(arrow)) }

fn unexpected(input: Scanner, wanted: Str) -> scan.ParseError {
  if input.rest.starts_with(".") { return Slip.dot.here(input) }
  Slip.missing(wanted).here(input)
}

// How much of the quantity one molecule or ion has.
pub fn Substance.amount(self, quantity: Quantity) -> Int {
  match quantity {
    :atoms(symbol) => @formula.atoms.get(symbol) else 0
    :charge => @formula.charge
  }
}

pub fn Equation.positions(self) -> List<Size> { List.filled_by(@substances.size, at => Size(at)) }

pub fn Equation.optional_positions(self) -> List<Size> {
  @positions().filter(at => @substances[at].is_optional)
}

// Says for each substance whether it needs a positive amount.
pub fn Equation.required(self) -> List<Bool> {
  @substances.map(substance => not substance.is_optional)
}

pub spec fn Equation.involves(self, quantity: Quantity) -> Bool {
  :atoms(symbol) = quantity else return true
  any substance in @substances { substance.formula.atoms.has(symbol) }
}

// Returns each element once, in the order of first appearance, and then the charge.
pub fn Equation.quantities(self) -> List<Quantity> {
  claim result.has(:charge)
  claim every substance in @substances {
    every symbol, _ in substance.formula.atoms { result.has(:atoms(symbol)) }
  }

  claim every quantity: Quantity {
    result.count_of(quantity) == if @involves(quantity) { 1 } else { 0 }
  }

  var quantities = List<Quantity>()
  for substance in @substances {
    invariant every quantity: Quantity { quantities.count_of(quantity) <= 1 }
    invariant every quantity in quantities { quantity is not :charge and @involves(quantity) }

    for symbol, _ in substance.formula.atoms {
      invariant every quantity: Quantity { quantities.count_of(quantity) <= 1 }
      invariant every quantity in quantities { quantity is not :charge and @involves(quantity) }

      quantities.push_unique(:atoms(symbol))
    }
  }

  quantities.push(:charge)
  quantities
}
