// Exact fractions of any size. fractions.go does the arithmetic with Go's math/big, and knows
// nothing of chemistry or elimination. Each call works on a whole row, to keep the calls few.

// In lowest terms, as math/big writes it: "0", "7" or "-3/4".
pub data Fraction { text: Text }

pub port Fractions {
  // Divides each item of the row by `divisor`, which mustn't be zero.
  divide(row: [Fraction], divisor: Fraction) readonly -> List<Fraction>

  // Returns `row - factor * other`, for rows of the same size.
  subtract_multiple(row: [Fraction], factor: Fraction, other: [Fraction]) readonly -> List<Fraction>

  // Returns the sum of each item times its weight.
  weighted_sum(row: [Fraction], weights: [Int]) readonly -> Fraction

  // Returns the largest fraction of which every item is a whole multiple, or 0 if all are 0.
  greatest_common_divisor(row: [Fraction]) readonly -> Fraction
}

pub fn Fraction.whole(number: Int) -> Fraction { Fraction { text: "{number}" } }

pub fn Fraction.is_zero(self) -> Bool { @text == "0" }

pub fn Fraction.is_negative(self) -> Bool { @text.starts_with("-") }

pub fn Fraction.is_positive(self) -> Bool { not @is_zero() and not @is_negative() }

// Returns the smallest whole numbers that are in the same proportions as the row, which mustn't be
// all zeros. Returns none if one of them doesn't fit in an Int.
pub fn smallest_whole_numbers(row: [Fraction]) -> List<Int>? {
  var numbers = List<Int>()
  for whole in Fractions.divide(row, Fractions.greatest_common_divisor(row)) {
    numbers.push(try whole.text.to_int())
  }

  numbers
}
