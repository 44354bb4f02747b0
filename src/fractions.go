// The Go side of fractions.stet, which describes each function. The build adds the Fraction and Int
// types and a main function to this package.
package main

import (
	"math/big"
	"strconv"
	"strings"
)

func Divide(row []Fraction, divisor Fraction) []Fraction {
	by := parse(divisor)
	result := make([]Fraction, len(row))
	for i, item := range row {
		if item.Text == "0" {
			result[i] = item
			continue
		}
		result[i] = format(new(big.Rat).Quo(parse(item), by))
	}
	return result
}

func SubtractMultiple(row []Fraction, factor Fraction, other []Fraction) []Fraction {
	times := parse(factor)
	result := make([]Fraction, len(row))
	for i, item := range row {
		// Most items are zero, since a substance has few of an equation's elements.
		if other[i].Text == "0" {
			result[i] = item
			continue
		}
		product := new(big.Rat).Mul(times, parse(other[i]))
		if item.Text == "0" {
			result[i] = format(product.Neg(product))
			continue
		}
		result[i] = format(product.Sub(parse(item), product))
	}
	return result
}

func WeightedSum(row []Fraction, weights []Int) Fraction {
	sum := new(big.Rat)
	for i, item := range row {
		if item.Text == "0" || weights[i] == 0 {
			continue
		}
		term := new(big.Rat).SetInt64(int64(weights[i]))
		sum.Add(sum, term.Mul(term, parse(item)))
	}
	return format(sum)
}

// For fractions in lowest terms, this is the numerators' greatest common divisor over the
// denominators' least common multiple.
func GreatestCommonDivisor(row []Fraction) Fraction {
	numerator, denominator := big.NewInt(0), big.NewInt(1)
	for _, item := range row {
		value := parse(item)
		numerator.GCD(nil, nil, numerator, value.Num())
		shared := new(big.Int).GCD(nil, nil, denominator, value.Denom())
		denominator.Quo(denominator, shared).Mul(denominator, value.Denom())
	}
	return format(new(big.Rat).SetFrac(numerator, denominator))
}

func parse(fraction Fraction) *big.Rat {
	// Most are small whole numbers, which SetString is slow to read.
	if !strings.Contains(fraction.Text, "/") {
		if whole, err := strconv.ParseInt(fraction.Text, 10, 64); err == nil {
			return new(big.Rat).SetInt64(whole)
		}
	}
	value, ok := new(big.Rat).SetString(fraction.Text)
	if !ok {
		panic("not a fraction: " + fraction.Text)
	}
	return value
}

func format(value *big.Rat) Fraction {
	if value.IsInt() && value.Num().IsInt64() {
		return Fraction{Text: strconv.FormatInt(value.Num().Int64(), 10)}
	}
	return Fraction{Text: value.RatString()}
}
