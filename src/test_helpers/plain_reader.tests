// A second reader of formulas, for tests to compare with. It's written from README.md, cuts the
// text apart from the right, and counts in numbers of any size.
import big { Integer }
import ../elements

const digits = ascii_set("0123456789")

// Holds a count for each element's symbol, and one for "charge".
pub type Counts = Map<Text, Integer>

// Returns none if the text isn't exactly one formula.
pub fn counts_in(formula: Str) -> Counts? {
  if formula is "e^-" | "e⁻" { return Map.of_pairs([("charge", Integer.from_int(-1))]) }

  (body, charge) = cut_charge(without_state(formula))
  var counts: Counts = Map()
  counts["charge"] = if charge is some(written) {
    try charge_of(written)
  } else {
    Integer.from_int(0)
  }

  for at, part in body.replace("·", "*").split('*').list() {
    group = if at == 0 { part } else { part[part.bytes.skip(0, digits)..] }
    if not add_group(edit counts, group, try number(part[..part.size - group.size])) { return none }
  }

  counts
}

// Whether a formula that's well formed has to be refused, since it could mean two things.
pub fn is_ambiguous(formula: Str) -> Bool {
  (body, charge) = cut_charge(without_state(formula))
  could_hold_annotation(body) or (charge is some("+" | "-") and could_end_in_charge(body))
}

fn could_end_in_charge(body: Str) -> Bool {
  before = body[..start_of_run(body, c => c.is_digit())]
  count = body[before.size..]
  count.bytes.last() is some('2'..='9') and (count.size >= 2 or start_of_last_unit(before) == 0)
}

fn could_hold_annotation(body: Str) -> Bool {
  rounded = body.replace("[", "(").replace("]", ")")
  "I II III IV V VI VII VIII".words().any(numeral => rounded.contains("({numeral})"))
    or body.replace("·", "*").split('*').any(part => part.ends_with("(S)"))
}

fn without_state(formula: Str) -> Str {
  for state in ["(s)", "(l)", "(g)", "(aq)"] {
    if formula.strip_suffix(state) is some(rest) {
      return rest[..start_of_run(rest, c => c == ' ')]
    }
  }

  formula
}

// Returns what comes before the charge, and any charge in plain characters, with no caret.
fn cut_charge(ion: Str) -> (Str, Text?) {
  if ion.cut('^') is (before, some(typed)) { return (before, typed) }
  (body, raised) = cut_ending(ion, "⁰¹²³⁴⁵⁶⁷⁸⁹⁺⁻")
  if raised.is_empty() { (body, none) } else { (body, raised) }
}

fn charge_of(written: Str) -> Integer? {
  if written.strip_suffix("+") is some(size) { return number(size) }
  (try number(try written.strip_suffix("-"))).neg()
}

fn number(written: Str) -> Integer? {
  if written.is_empty() { return Integer.from_int(1) }
  if written.starts_with("0") or not written.bytes.all(c => c.is_digit()) { return none }
  Integer.parse_decimal(written)
}

// Adds the group's last element or bracket, and then the rest. Returns false if it's malformed.
fn add_group(edit counts: Counts, group: Str, copies: Integer) -> Bool {
  (unit, count) = cut_count(group)
  times = (number(count) else return false).mul(copies)
  start = start_of_last_unit(unit) else return false
  last = unit[start..]
  if elements.symbols.has(last) {
    counts[last] = times.add(counts.get(last) else Integer.from_int(0))
  } else {
    inside =
      last.strip_prefix("(")?.strip_suffix(")") else last.strip_prefix("[")?.strip_suffix("]")
    if not add_group(edit counts, inside else return false, times) { return false }
  }

  start == 0 or add_group(edit counts, unit[..start], copies)
}

// Returns what comes before the last count, and that count in plain digits.
fn cut_count(group: Str) -> (Str, Text) {
  (unit, count) = cut_ending(group, "₀₁₂₃₄₅₆₇₈₉")
  if count.is_empty() { cut_ending(group, "0123456789") } else { (unit, count) }
}

// Cuts off the alphabet's characters from the end of the text, and gives them as plain ones.
fn cut_ending(text: Str, alphabet: Str) -> (Str, Text) {
  var end = text.size, plain = ""
  for c in reverse text.char_list() {
    at = alphabet.char_list().find(c) else break
    plain.insert(0, "0123456789+-"[at..at + 1])
    end -= c.utf8_size()
  }

  (text[..end], plain)
}

fn start_of_last_unit(text: Str) -> Int? {
  var depth = 0
  for at, c in reverse text.bytes {
    if c is ')' | ']' { depth += 1 } else if c is '(' | '[' { depth -= 1 }
    if depth == 0 and c is 'A'..='Z' | '(' | '[' { return at }
  }

  none
}

// Where the bytes that pass the test begin, at the end of the text.
fn start_of_run(text: Str, belongs: fn(u8) -> Bool) -> Int {
  text.bytes.find_last_where(c => not belongs(c)).map(at => at + 1) else 0
}
