// Picks solutions to show when an equation has several. Small ones are preferred, since those are
// what students will write.
import ./elimination { System }
import ./fractions { Fraction }

// How many combinations of small values to try. More would only give prettier examples.
const search_budget = 1000

// Returns different solutions that are positive in the `wanted` columns and aren't 0 in any `used`
// one, each in its smallest whole numbers, with the least total size first. There are at least
// three, unless some are left out because they don't fit in an Int.
//
// `seek_positive` must have succeeded for the wanted columns, and the used one must be a pivot that
// isn't always 0.
pub fn small_solutions(system: System, wanted: [Bool], used: Size? = none) -> List<List<Int>> {
  require system.freedom() >= 2

  solutions = small_combinations(system.freedom()).map(values => system.solution(values))
    + [0, 1].filter_map(free_column => nudged_solution(system, wanted, free_column, 1))
  found = smallest_first(solutions, wanted, used)
  column = used else return found
  if found.size >= 3 { return found }

  // As this free value rises, the used column is 0 at one point at most. Each odd step gives
  // another point, and with the one for equal values, that makes four.
  free_column = system.first_dependence_of(column) else return found
  more = [1, 2, 3, 4, 5].filter_map(step => nudged_solution(system, wanted, free_column, step))
  smallest_first(solutions + more, wanted, used)
}

fn smallest_first(solutions: [List<Fraction>], wanted: [Bool], used: Size?) -> List<List<Int>> {
  var found = List<List<Int>>()
  for solution in solutions {
    if not is_positive(solution, wanted) { continue }
    if used is some(column) and solution[column].is_zero() { continue }
    if fractions.smallest_whole_numbers(solution) is some(numbers) { found.push(numbers) }
  }

  found.sort_by(numbers => (numbers.sum(number => i128(number).abs()), numbers[..]))
  found.dedup()
  found
}

fn is_positive(solution: [Fraction], wanted: [Bool]) -> Bool {
  for column, value in solution {
    if wanted[column] and not value.is_positive() { return false }
  }

  true
}

// Returns every list of `size` numbers from 1 up to the most that the budget allows.
fn small_combinations(size: Int) -> List<List<Int>> {
  require size >= 1

  var most = 1
  while (most + 1).checked_pow(size) is some(count) and count <= search_budget { most += 1 }
  List.filled_by(most.pow(size), code => List.filled_by(size, at => code / most.pow(at) % most + 1))
}

// The small combinations may all miss a narrow range of positive solutions. But equal free values
// give one, and so does raising one of them by a small enough fraction.
fn nudged_solution(system: System, wanted: [Bool], free_column: Int, step: Int) -> List<Fraction>? {
  for doublings in 0..63 {
    var values = List.filled(system.freedom(), 1 << doublings)
    values[free_column] += step
    solution = system.solution(values)
    if is_positive(solution, wanted) { return solution }
  }

  none
}
