// These tests call the real Go code.

fn fraction(text: Str) -> Fraction { Fraction { text } }
fn row(text: Str) -> List<Fraction> { text.words().map(word => fraction(word)) }

test "results are exact and in lowest terms" {
  expect Fractions.divide(row("0 2 -3/4"), fraction("-6")) == row("0 -1/3 1/8")
  expect Fractions.subtract_multiple(row("1/2 1 5"), fraction("1/3"), row("3/2 6 0"))
    == row("0 -1 5")
  expect Fractions.weighted_sum(row("1/2 -1/3 7 0"), [1, 2, 0, 9]) == fraction("-1/6")
  expect Fractions.greatest_common_divisor(row("4/3 0 -10/9")) == fraction("2/9")
}

test "a fraction can outgrow 64 bits" {
  expect Fractions.weighted_sum(row("18446744073709551616 1/3"), [4294967296, 1])
    == fraction("237684487542793012780631851009/3")
}

test "whole numbers are exact on both sides of 64 bits" {
  edges = row("9223372036854775807 -9223372036854775808 9223372036854775808 0")
  expect Fractions.subtract_multiple(edges, fraction("1"), row("-1 1 1 -9223372036854775808"))
    == row("9223372036854775808 -9223372036854775809 9223372036854775807 9223372036854775808")
}

test "a fraction's sign is read from its text" {
  signs = row("-1/2 0 10").map(item => (item.is_negative(), item.is_zero(), item.is_positive()))
  expect signs == [(true, false, false), (false, true, false), (false, false, true)]
}

test "a row is scaled to the smallest whole numbers, if they fit" {
  expect smallest_whole_numbers(row("1 1/2 2/3")) == [6, 3, 4]
  expect smallest_whole_numbers(row("36893488147419103232 55340232221128654848")) == [2, 3]
  expect smallest_whole_numbers(row("1 1/9223372036854775807")) == [Int.max_value(), 1]
  expect smallest_whole_numbers(row("1 1/9223372036854775808")) is none
}

test "denominators are cleared, whatever their size" {
  expect "{without_denominators(row("1/4 0 -5/6 2"))}" == "[3, 0, -10, 24]"
  expect "{without_denominators(row("1 -1/36893488147419103232"))}" == "[36893488147419103232, -1]"
}
