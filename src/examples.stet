// Picks solutions to show when an equation has several. Small ones are preferred, since those are
// what students will write.
import ./elimination { System }
import ./fractions { Fraction }

// How many examples the key shows.
pub const example_count = 3

// How many combinations of small values to try. More would only give prettier examples.
const search_budget = 1000

// The columns in which an example has to be positive, and any in which it mustn't be 0.
pub data Signs { must_be_positive: List<Bool>, nonzero_column: Size? = none }

// Returns different solutions with these signs, each in its smallest whole numbers, with the least
// total size first. There are at least `example_count`, unless some are left out because they don't
// fit in an Int.
//
// `seek_positive` must have succeeded for the positive columns, and the nonzero one must be a pivot
// that isn't always 0.
pub fn small_solutions(system: System, signs: Signs) -> List<List<Int>> {
  require system.freedom() >= 2

  combinations = small_combinations(system.freedom()).map(values => system.solution(values))
  var found = suitable(combinations, signs)
  for round in nudge_rounds(system, signs) {
    found.append(suitable(round.filter_map(nudge => nudged_solution(system, signs, nudge)), signs))
    found.sort_by(numbers => (numbers.sum(number => i128(number).abs()), numbers[..]))
    found.dedup()
    if found.size >= example_count { break }
  }

  found
}

// Returns the solutions that have these signs and fit in Ints, in their smallest whole numbers.
fn suitable(solutions: [List<Fraction>], signs: Signs) -> List<List<Int>> {
  solutions.filter_map(solution => {
    if not is_positive(solution, signs.must_be_positive) { return none }
    if signs.nonzero_column is some(column) and solution[column].is_zero() { return none }
    fractions.smallest_whole_numbers(solution)
  })
}

fn is_positive(solution: [Fraction], must_be_positive: [Bool]) -> Bool {
  for column, value in solution {
    if must_be_positive[column] and not value.is_positive() { return false }
  }

  true
}

// Returns every list of `size` numbers from 1 up to the most that the budget allows.
fn small_combinations(size: Int) -> List<List<Int>> {
  require size >= 1

  var most = 1
  while (most + 1).checked_pow(size) is some(count) and count <= search_budget { most += 1 }
  List.filled_by(most.pow(size), code => List.filled_by(size, at => code / most.pow(at) % most + 1))
}

// The small combinations may all miss a narrow range of positive solutions. But equal free values
// give one, and so does raising one of them by a small enough fraction. A nudge raises the free
// value at `free_index` by `step` over a power of 2.
type Nudge { free_index: Size, step: Int }

// Returns the nudges to try, a round at a time, until there are enough examples.
fn nudge_rounds(system: System, signs: Signs) -> List<List<Nudge>> {
  // With the solution for equal values, these two make three.
  var rounds: List<List<Nudge>> = [
    [Nudge { free_index: 0, step: 1 }, Nudge { free_index: 1, step: 1 }],
  ]

  // Those could all be 0 in the nonzero column. But as we raise a free value that it changes with,
  // only one solution can be. Two steps may give the same solution, as 1/2 and 2/4 do, but two odd
  // ones can't. So we take `example_count` odd steps, and the solution for equal values is a spare.
  if signs.nonzero_column is some(column) and system.free_index_for(column) is some(free_index) {
    rounds.push(List.filled_by(2 * example_count - 1, at => Nudge { free_index, step: at + 1 }))
  }

  rounds
}

// Halves the nudge until its solution is positive.
fn nudged_solution(system: System, signs: Signs, nudge: Nudge) -> List<Fraction>? {
  for doublings in 0..63 {
    var values = List.filled(system.freedom(), 1 << doublings)
    values[nudge.free_index] += nudge.step
    solution = system.solution(values)
    if is_positive(solution, signs.must_be_positive) { return solution }
  }

  none
}
