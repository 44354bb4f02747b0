// Exact fractions of any size. fractions.go does the arithmetic with Go's math/big, and knows
// nothing of chemistry or elimination. Each call works on a whole row, to keep the calls few.
import big { Integer }

// In lowest terms, as math/big writes it: "0", "7" or "-3/4".
pub data Fraction { text: Text }

pub port Fractions {
  // Divides each item of the row by `divisor`, which mustn't be zero.
  divide(row: [Fraction], divisor: Fraction) readonly -> List<Fraction>

  // Returns `row - factor * other`, for rows of the same size.
  subtract_multiple(row: [Fraction], factor: Fraction, other: [Fraction]) readonly -> List<Fraction>

  // Returns the sum of each item times its weight.
  weighted_sum(row: [Fraction], weights: [Int]) readonly -> Fraction

  // Returns the largest fraction of which every item is a whole multiple, or 0 if all are 0.
  greatest_common_divisor(row: [Fraction]) readonly -> Fraction
}

pub fn Fraction.whole(number: Int) -> Fraction { Fraction { text: "{number}" } }

pub fn Fraction.is_zero(self) -> Bool { @text == "0" }

pub fn Fraction.is_one(self) -> Bool { @text == "1" }

pub fn Fraction.is_negative(self) -> Bool { @text.starts_with("-") }

pub fn Fraction.is_positive(self) -> Bool { not @is_zero() and not @is_negative() }

// Returns the smallest whole numbers that are in the same proportions as the row, which mustn't be
// all zeros. Returns none if one of them doesn't fit in an Int.
pub fn smallest_whole_numbers(row: [Fraction]) -> List<Int>? {
  var numbers = List<Int>()
  for whole in Fractions.divide(row, Fractions.greatest_common_divisor(row)) {
    numbers.push(try whole.text.to_int())
  }

  numbers
}

// Multiplies the row by its lowest common denominator. This puts the solver's evidence in the whole
// numbers that the audit counts in. It's needed for every row, so it makes no calls to Go.
pub fn without_denominators(row: [Fraction]) -> List<Integer> {
  parts = row.map(item => item.parts())
  var common = Integer.from_int(1)
  for (_, denominator) in parts {
    shared = common.magnitude.gcd(denominator.magnitude).to_integer()
    common = common.mul(quotient(denominator, shared))
  }

  parts.map(((numerator, denominator)) => numerator.mul(quotient(common, denominator)))
}

fn Fraction.parts(self) -> (Integer, Integer) {
  (numerator, denominator) = @text.cut('/')
  (integer(numerator), integer(denominator else "1"))
}

fn integer(digits: Str) -> Integer {
  Integer.parse_decimal(digits, digits.size) else panic("math/big writes fractions in decimal")
}

fn quotient(dividend: Integer, divisor: Integer) -> Integer {
  dividend.div_rem_truncated(divisor)?.quotient else panic("a denominator isn't 0")
}
