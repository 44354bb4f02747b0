// Reads one substance's formula, such as Ca3(PO4)2, SO4^2-(aq), SO₄²⁻ or CuSO4*5H2O. Anything that
// could be read in two ways is refused, since a wrong guess would give a wrong key that looks
// right.
import scan { Scanner }
import ./elements
import ./slips { Slip }

pub type Count = Int where it >= 1

// How many atoms there are of each element, in the order that the elements were first written.
pub type Atoms = Map<Text, Count>

pub data Formula { text: Text, atoms: Atoms, charge: Int }

// The ways to write a number. Each has its digits in order, from 0.
table Style   | digits: [Char] {
  plain       | ['0', '1', '2', '3', '4', '5', '6', '7', '8', '9']
  subscript   | ['₀', '₁', '₂', '₃', '₄', '₅', '₆', '₇', '₈', '₉']
  superscript | ['⁰', '¹', '²', '³', '⁴', '⁵', '⁶', '⁷', '⁸', '⁹']
}

const lowercase = ascii_set_where(c => c is 'a'..='z')
const states: List<Text> = ["(s)", "(l)", "(g)", "(aq)"]

// The oxidation states that are also spelled with symbols, those of iodine and vanadium.
const numerals: List<Text> = ["I", "II", "III", "IV", "V", "VI", "VII", "VIII"]

pub fn Formula.has_state(self) -> Bool { states.any(state => @text.ends_with(state)) }

pub fn Formula.is_electron(self) -> Bool { @atoms.is_empty() and @charge == -1 }

// Whether it has a subscript or a superscript.
pub fn Formula.is_formatted(self) -> Bool {
  @text.chars.any(c => Style.subscript.digits.has(c) or is_superscript(c))
}

// A formula that was just read. `count_of_one` is the offset of its first count of exactly 1.
pub data Reading { formula: Formula, count_of_one: Size? = none }

// Digits as they were typed, from the offset `start`.
type TypedNumber { value: Int, style: Style, start: Size }

// What the reader has seen of a formula's counts so far.
type CountsSeen {
  outer_units: Int = 0,        // The symbols and groups that aren't inside a group.
  last: TypedNumber? = none,   // The count of the latest symbol or group, unless it was left out.
  first_one_at: Size? = none,  // The offset of the first count of exactly 1.
}

// Reads the formula that comes next, and leaves `input` just after it.
pub fn read_formula(edit input: Scanner) -> Reading {
  start = input.offset()
  if input.eat("e^-") or input.eat("e⁻") {
    return Reading { formula: Formula { text: input.text_since(start), atoms: Map(), charge: -1 } }
  }

  if input.rest.starts_with("e-") { fail Slip.bare_electron.here(input) }

  var seen = CountsSeen {}
  var atoms = read_atoms(edit input, edit seen)
  while input.eat("*") or input.eat("·") {
    molecules = copies_for(read_number(edit input, :plain), input)
    water = read_atoms(edit input, edit seen)
    add_atoms(edit atoms, water, molecules, input)
  }

  charge = read_charge(edit input)
  if charge.is_sign_alone and seen.possible_charge() is some(count) {
    fail late_caret(input, start, count, charge.value)
  }

  _ = eat_state(edit input)
  formula = Formula { text: input.text_since(start), atoms, charge: charge.value }
  Reading { formula, count_of_one: seen.first_one_at }
}

// A bracket that hasn't been closed yet, with the atoms that came before it.
type OpenGroup { closer: Text, atoms_before: Atoms }

// Reads elements and bracketed groups. Open groups wait in a list, so they can nest to any depth.
fn read_atoms(edit input: Scanner, edit seen: CountsSeen) -> Atoms {
  start = input.offset()
  var atoms: Atoms = Map(), open_groups = List<OpenGroup>()
  while state_ahead(input) is none {
    if read_opener(edit input) is some(closer) {
      refuse_numeral(input, closer)
      open_groups.push(OpenGroup { closer, atoms_before: replace(edit atoms, Map()) })
    } else if input.peek() is some('A'..='Z') {
      symbol = read_symbol(edit input)
      count = read_count(edit input, edit seen, is_outer: open_groups.is_empty())
      add_atoms(edit atoms, Map.of_pairs([(symbol, Count(1))]), count, input)
    } else if not atoms.is_empty() and open_groups.pop() is some(group) {
      if not input.eat(group.closer) { fail Slip.missing(group.closer).here(input) }
      inside = replace(edit atoms, group.atoms_before)
      count = read_count(edit input, edit seen, is_outer: open_groups.is_empty())
      add_atoms(edit atoms, inside, count, input)
    } else {
      break
    }
  }

  if atoms.is_empty() { fail Slip.missing("an element, such as H or Cl").here(input) }
  if open_groups.last() is some(group) { fail Slip.missing(group.closer).here(input) }

  // Only the end is a place for a state, so the (S) in CH3C(S)NH2 can only be sulfur.
  if input.text_since(start).ends_with("(S)") {
    fail Slip.capital_state.at(input.offset() - "S)".size, input)
  }

  atoms
}

// Fails if the bracket that was just opened holds only a Roman numeral, as in Cu(II)SO4.
fn refuse_numeral(input: Scanner, closer: Str) {
  numeral = numerals.first_where(each => input.rest.strip_prefix(each)?.starts_with(closer) == true)
    else return
  fail Slip.oxidation_state(numeral).here(input)
}

// Reads an opening bracket, and returns the one that has to close it.
fn read_opener(edit input: Scanner) -> Text? {
  if input.eat("(") { ")" } else if input.eat("[") { "]" } else { none }
}

fn state_ahead(input: Scanner) -> Text? {
  states.first_where(state => input.rest.starts_with(state))
}

// A state may have spaces before it, as in "H2O (l)".
pub fn eat_state(edit input: Scanner) -> Bool {
  var ahead = copy input
  ahead.skip_while(" ")
  if not states.any(state => ahead.eat(state)) { return false }
  input = ahead
  true
}

fn read_symbol(edit input: Scanner) -> Text {
  start = input.offset()
  _ = input.next()
  input.skip_while(lowercase)
  symbol = input.text_since(start)
  if not elements.symbols.has(symbol) { fail Slip.unknown_symbol(symbol).at(start, input) }
  symbol
}

// The style of the digit that comes next, if one does.
fn digit_style(input: Scanner) -> Style? {
  next = try input.peek()
  Style.all.first_where(style => style.digits.has(next))
}

// Reads the count after a symbol or a closing bracket.
fn read_count(edit input: Scanner, edit seen: CountsSeen, is_outer: Bool) -> Count {
  style: Style = if digit_style(input) == :subscript { :subscript } else { :plain }
  number = read_number(edit input, style)
  count = copies_for(number, input)

  // Otherwise H₂0 would be twenty hydrogen atoms, and SO₄2^- would have 42 of oxygen.
  if digit_style(input) is some(:plain | :subscript) { fail Slip.mixed_count.here(input) }

  seen.add(number, is_outer)
  count
}

fn CountsSeen.add(edit self, count: TypedNumber?, is_outer: Bool) {
  if is_outer { @outer_units += 1 }
  @last = count
  if @first_one_at is none and count is some(typed) and typed.value == 1 {
    @first_one_at = typed.start
  }
}

// Returns the last count, if its last digit could be meant as a charge, as in Cu2^+ and SO42^-. A
// subscript is always a count, and so is one digit after several symbols or groups, as in NH4^+.
fn CountsSeen.possible_charge(self) -> TypedNumber? {
  count = try @last
  is_possible =
    count.style is :plain and count.value % 10 >= 2 and (count.value >= 10 or @outer_units == 1)
  if is_possible { count } else { none }
}

// Says how many there are of an atom, a group or a hydrate's molecule, given the number that ends
// at `input`'s position.
fn copies_for(number: TypedNumber?, input: Scanner) -> Count {
  // We don't take a point for a hydrate's dot, since Fe1.5O2 would then have ten oxygen atoms.
  if is_at_decimal_point(input) { fail Slip.decimal_point.here(input) }

  // Otherwise C02, a common slip for CO2, would be two carbon atoms.
  typed = number else return 1
  Count.of(typed.value) else fail Slip.leading_zero.at(typed.start, input)
}

fn is_at_decimal_point(take input: Scanner) -> Bool {
  input.eat(".") and digit_style(input) is some(:plain | :subscript)
}

// Reads a number, if one comes next. No number has a leading 0, so a 0 is read by itself.
fn read_number(edit input: Scanner, style: Style) -> TypedNumber? {
  start = input.offset()
  var value: Int = try read_digit(edit input, style)
  while value != 0 and read_digit(edit input, style) is some(digit) {
    value =
      value.checked_mul(10)?.checked_add(digit) else fail Slip.number_too_large.at(start, input)
  }

  TypedNumber { value, style, start }
}

fn read_digit(edit input: Scanner, style: Style) -> Size? {
  digit = try style.digits.find(try input.peek())
  _ = input.next()
  digit
}

// `is_sign_alone` means that it has a sign with no number, as in Na^+.
type TypedCharge { value: Int, is_sign_alone: Bool = false }

// Reads a charge, which is 0 if it's left out.
fn read_charge(edit input: Scanner) -> TypedCharge {
  if input.eat("^") {
    read_signed(edit input, :plain, "+", "-")
  } else if input.peek() is some(next) and is_superscript(next) {
    read_signed(edit input, :superscript, "⁺", "⁻")
  } else {
    TypedCharge { value: 0 }
  }
}

fn is_superscript(c: Char) -> Bool { c is '⁺' | '⁻' or Style.superscript.digits.has(c) }

// Reads a number and then its sign.
fn read_signed(edit input: Scanner, style: Style, plus: Str, minus: Str) -> TypedCharge {
  number = read_number(edit input, style)
  if number is some(typed) and typed.value == 0 { fail Slip.zero_charge.at(typed.start, input) }

  is_positive = input.eat(plus)
  if not is_positive and not input.eat(minus) {
    if changes_style(input, style) { fail Slip.mixed_charge.here(input) }
    fail Slip.missing("+ or -, as in Na^+ or SO4^2-").here(input)
  }

  if digit_style(input) is not none { fail Slip.early_sign.here(input) }

  size = number?.value else 1
  TypedCharge { value: if is_positive { size } else { -size }, is_sign_alone: number is none }
}

// Whether a charge that began in this style goes on in the other. The - of an arrow is no sign.
fn changes_style(input: Scanner, style: Style) -> Bool {
  next = input.peek() else return false
  if style is :plain { return is_superscript(next) }
  digit_style(input) == :plain or (next is '+' | '-' | '^' and not input.rest.starts_with("->"))
}

// Gives both ways to type the ion that was just read, from `start`, whose last count may end in its
// charge.
fn late_caret(input: Scanner, start: Size, count: TypedNumber, charge: Int) -> scan.ParseError {
  stem = input.text_since(start)[..count.start - start]
  (rest, digit) = (count.value / 10, count.value % 10)
  sign = if charge > 0 { "+" } else { "-" }

  // C6H13^+ gets C6H^3+, since a count of 1 would be refused in its turn.
  (ion, body) = (if rest > 1 { "{stem}{rest}" } else { "{stem}" }, "{stem}{count.value}")
  slip = Slip.late_caret(digit, "{ion}^{digit}{sign}", "{body}^1{sign}")
  slip.at(start + body.size - 1, input)
}

// Adds `copies` of a group that ends at `input`'s position.
fn add_atoms(edit atoms: Atoms, group: Atoms, copies: Count, input: Scanner) {
  claim if succeeds {
    every symbol: Text {
      (atoms.get(symbol) else 0)
        == ((old atoms).get(symbol) else 0) + copies * (group.get(symbol) else 0)
    }
  }

  claim fails == any symbol, count in group {
    ((old atoms).get(symbol) else 0) + copies * count > Int.max_value()
  }

  for symbol, count in group {
    invariant every other: Text {
      (atoms.get(other) else 0)
        == ((old atoms).get(other) else 0)
          + if _rest.has(other) { 0 } else { copies * (group.get(other) else 0) }
    }

    total = count.checked_mul(copies)?.checked_add(atoms.get(symbol) else 0)
    atoms[symbol] = total else fail Slip.too_many_atoms(symbol).here(input)
  }
}
