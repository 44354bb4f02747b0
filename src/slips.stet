// The slips that a line can be refused for, and the reason that the key gives for each.
//
// A line is read from left to right, and only its first slip is reported. So a new slip that shows
// in a formula's own text belongs where formulas.stet reads that part, which fails on the spot. One
// that depends on what follows the formula is a new arm in `equations.read_substance`, where the
// first arm that fits wins.
import scan { ParseError, Scanner }

pub type Slip =
  | missing(what: Text)             // Ca(OH, or H2 O2
  | coefficient                     // 2 H2O
  | unknown_symbol(Text)            // NaCL
  | oxidation_state(numeral: Text)  // Cu(II)SO4
  | capital_state                   // Ni(S)
  | decimal_point                   // Fe1.5O2
  | stray_dot                       // CuSO4.H2O
  | leading_zero                    // C02
  | mixed_count                     // H₂0
  | count_of_one                    // HC1
  | number_too_large                // H9223372036854775808
  | too_many_atoms(symbol: Text)    // H9223372036854775807H
  | bare_electron                   // e-
  | bare_charge                     // Fe3+
  | touching_plus                   // NH4+ OH^-
  | zero_charge                     // Fe^0
  | mixed_charge                    // Fe³+
  | early_sign                      // Mg^+2
  | second_sign                     // Ca^++
  // Cu2^+, with the two ions that it could mean.
  | late_caret(digit: Int, as_charge: Text, as_count: Text)

fn Slip.reason(self) -> Text {
  match self {
    :missing(what) => "expected {what}"
    :coefficient => "expected a formula with no number in front of it"
    :unknown_symbol(symbol) => "{symbol} isn't an element"
    :oxidation_state(numeral) =>
      "leave out the oxidation state {numeral}, or if it's atoms, their brackets"
    :capital_state => "a solid is typed as (s), and a last sulfur atom without brackets"
    :decimal_point | :stray_dot =>
      "counts must be whole numbers, and a hydrate is typed as CuSO4*5H2O"
    :leading_zero => "a number can't start with 0 (oxygen is the letter O)"
    :mixed_count => "a count can't mix plain digits and subscripts"
    :count_of_one =>
      "leave out a count of 1 (Cl has the letter l, and counts must be whole numbers)"
    :number_too_large => "this number is too large to check"
    :too_many_atoms(symbol) => "there are too many {symbol} atoms to check"
    :bare_electron => "an electron is typed as e^-"
    :bare_charge => "a charge needs a ^, as in Na^+ or SO4^2-"
    :touching_plus =>
      "this + needs a space before it, or if it's a charge, type it as in Na^+ or Cu^2+"
    :zero_charge => "a charge can't start with 0 (leave it out if there's none)"
    :mixed_charge => "a charge can't mix plain characters and superscripts"
    :early_sign => "a charge's sign comes last, as in SO4^2-"
    :second_sign => "a charge has one sign, as in Ca^2+"
    :late_caret(digit, as_charge, as_count) =>
      "type {as_charge} for a charge of {digit}, or {as_count} for a charge of 1"
  }
}

// Reports the slip at `input`'s position.
pub fn Slip.here(self, input: Scanner) -> ParseError { input.error(@reason()) }

// Reports the slip at an offset in `input`'s line.
pub fn Slip.at(self, offset: Size, input: Scanner) -> ParseError {
  input.error_at(offset, @reason())
}
