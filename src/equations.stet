// Reads an unbalanced equation, such as "Fe + O2 -> Fe2O3" or "Zn -> Zn^2+ (half)".
import scan { Scanner }
import ./formulas { Formula, Reading }
import ./labels { Label }
import ./slips { Slip }

pub type Side = left | right

pub fn Side.opposite(self) -> Side {
  if self is :left { :right } else { :left }
}

// An addition wasn't typed, but the label lets it be added. It's listed on the left, and its amount
// says where it goes: a negative one puts it on the right, and 0 leaves it out.
pub data Substance { side: Side, formula: Formula, is_addition: Bool = false }

// The substances are in the order that they were written, and then come the additions.
pub data Equation { substances: List<Substance>, label: Label? = none }

// Returns what was typed, with this label in place of any other.
pub fn Equation.labelled(self, label: Label) -> Equation {
  typed = @substances.filter(substance => not substance.is_addition)
  additions = label.additions_for(typed.map(substance => substance.formula))
    .map(formula => Substance { side: :left, formula, is_addition: true })
  Equation { substances: typed + additions, label }
}

// Something that a reaction conserves: the atoms of one element, or electric charge.
pub type Quantity = atoms(symbol: Text) | charge

const arrows: List<Text> = ["->", "→", "="]

pub fn parse(line: Str) -> Equation {
  // The label comes off first, so that it can't change how a slip is reported.
  (text, ending) = labels.split(line)
  var input = scan.new(text), substances = List<Substance>()
  read_side(edit input, :left, edit substances)
  if not eat_arrow(edit input) { fail Slip.missing("+ or ->").here(input) }

  read_side(edit input, :right, edit substances)
  if not input.is_at_end() {
    fail Slip.missing("+ or the end of the equation").here(input)
  }

  typed = Equation { substances }
  if ending is some(label) { typed.labelled(label) } else { typed }
}

fn read_side(edit input: Scanner, side: Side, edit substances: List<Substance>) {
  loop {
    substances.push(Substance { side, formula: read_substance(edit input) })
    if not input.eat_token("+") { return }
  }
}

// What a formula ends with.
type Ending = atom_or_count | charge | state

// What comes after a formula.
type Sequel =
  | sign           // One that's meant as a charge, as in Fe3+ -> Fe or Ca^++ -> Ca.
  | touching_plus  // A + with a space after it and none before.
  | boundary       // Any other +, an arrow or the end of the line.
  | dot
  | other

// Reads a formula, and refuses the slips that depend on what follows it. The first arm that fits
// gives the reason.
fn read_substance(edit input: Scanner) -> Formula {
  if input.skip_to_token() is some('1'..='9') { fail Slip.coefficient.here(input) }

  Reading { formula, count_of_one } = formulas.read_formula(edit input)
  ending = ending_of(formula)
  sequel = sequel_at(input, ending)
  _ = input.skip_to_token()
  match (ending, sequel, count_of_one) {
    (:charge, :sign, _) => fail Slip.second_sign.here(input)
    // The 3 in Fe3+ would be a charge, while the 4 in NH4+ counts atoms.
    (_, :sign, _) => fail Slip.bare_charge.here(input)
    (_, :dot, _) => fail Slip.stray_dot.here(input)
    // `parse` refuses what follows, and that wins over a count of 1.
    (_, :other, _) => formula
    // HC1 is a scanner's HCl, and Cu1·8S has a raised decimal point.
    (_, _, some(at)) => fail Slip.count_of_one.at(at, input)
    // The plus in NH4+ OH^- could be a charge, or could join two substances.
    (:atom_or_count, :touching_plus, _) => fail Slip.touching_plus.here(input)
    (_, :touching_plus | :boundary, none) => formula
  }
}

fn ending_of(formula: Formula) -> Ending {
  if formula.has_state() { :state } else if formula.charge != 0 { :charge } else { :atom_or_count }
}

fn sequel_at(take input: Scanner, ending: Ending) -> Sequel {
  if is_at_sign(input, ending) { return :sign }
  if input.rest.starts_with("+ ") { return :touching_plus }
  if is_at_boundary(input) { return :boundary }
  if input.eat_token(".") { :dot } else { :other }
}

// Whether a sign comes next that's no part of an arrow, and doesn't join two substances as the
// second + in Na^++Cl^- does. Straight after a charge, a superscript is taken for one too, and so
// is a + before any state.
fn is_at_sign(take input: Scanner, ending: Ending) -> Bool {
  follows_charge = ending is :charge
  if input.eat("+") {
    return is_at_boundary(input)
      or (follows_charge and formulas.eat_state(edit input))
      or input.eat_token("(aq)")
  }

  if input.peek() is some('⁺' | '⁻') { return follows_charge }
  not eat_arrow(edit input) and input.eat("-")
}

fn is_at_boundary(take input: Scanner) -> Bool {
  input.skip_to_token() is none or eat_arrow(edit input) or input.eat("+")
}

fn eat_arrow(edit input: Scanner) -> Bool { arrows.any(arrow => input.eat(arrow)) }

// How much of the quantity one molecule or ion has.
pub fn Substance.amount(self, quantity: Quantity) -> Int {
  match quantity {
    :atoms(symbol) => @formula.atoms.get(symbol) else 0
    :charge => @formula.charge
  }
}

pub fn Equation.positions(self) -> List<Size> { List.filled_by(@substances.size, at => Size(at)) }

pub fn Equation.addition_positions(self) -> List<Size> {
  @positions().filter(at => @substances[at].is_addition)
}

// Says for each substance whether it needs a positive amount, which only an addition doesn't.
pub fn Equation.must_be_positive(self) -> List<Bool> {
  @substances.map(substance => not substance.is_addition)
}

pub spec fn Equation.involves(self, quantity: Quantity) -> Bool {
  :atoms(symbol) = quantity else return true
  any substance in @substances { substance.formula.atoms.has(symbol) }
}

// Returns each element once, in the order of first appearance, and then the charge.
pub fn Equation.quantities(self) -> List<Quantity> {
  claim result.has(:charge)
  claim every substance in @substances {
    every symbol, _ in substance.formula.atoms { result.has(:atoms(symbol)) }
  }

  claim every quantity: Quantity {
    result.count_of(quantity) == if @involves(quantity) { 1 } else { 0 }
  }

  var quantities = List<Quantity>()
  for substance in @substances {
    invariant every quantity: Quantity { quantities.count_of(quantity) <= 1 }
    invariant every quantity in quantities { quantity is not :charge and @involves(quantity) }

    for symbol, _ in substance.formula.atoms {
      invariant every quantity: Quantity { quantities.count_of(quantity) <= 1 }
      invariant every quantity in quantities { quantity is not :charge and @involves(quantity) }

      quantities.push_unique(:atoms(symbol))
    }
  }

  quantities.push(:charge)
  quantities
}
