fn shown(solution: [Fraction]) -> Text { solution.map(value => value.text).join(" ") }

test "the free columns decide the others" {
  water = System.reduce([[2, 0, -2], [0, 2, -1]], 3)
  expect water.freedom() == 1 and shown(water.solution([1])) == "1 1/2 1"

  peroxide = System.reduce([[0, 2, -1, -2], [2, 0, -2, -2]], 4)
  expect peroxide.freedom() == 2 and shown(peroxide.solution([1, 3])) == "4 7/2 1 3"
}

test "a row that follows from the others takes no freedom away" {
  expect System.reduce([[1, 2, 3], [0, 0, 0], [4, 5, 6], [7, 8, 9]], 3).freedom() == 1
  expect System.reduce([[1, 2, 3], [0, 0, 0], [4, 5, 6], [7, 8, 10]], 3).freedom() == 0
}

test "rows that floating point would take for equal are told apart" {
  large = Int.max_value()
  expect System.reduce([[large, large - 1], [large - 1, large - 2]], 2).freedom() == 0
}

type Entry = Int where -4 <= it <= 4
type Matrix = List<[Entry; 5]> where it.size <= 4

fn reduce(matrix: Matrix) -> System {
  System.reduce(matrix.map(row => row.map(entry => Int(entry))), 5)
}

fn solves(numbers: [Int], matrix: Matrix) -> Bool {
  matrix.all(row => List.filled_by(5, column => row[column] * numbers[column]).sum() == 0)
}

test "a solution satisfies each of the original rows" (matrix: Matrix) {
  system = reduce(matrix)
  solution = system.solution(List.filled_by(system.freedom(), at => at + 1))
  expect fractions.smallest_whole_numbers(solution) is some(numbers) and solves(numbers, matrix)
}

test "a positive solution is found even if the first free columns don't give one" {
  var system = System.reduce([[1, 3, -1]], 3)
  expect shown(system.solution([1, 1])) == "-2 1 1"
  expect system.seek_positive([true, true, true]) == :found
  expect shown(system.solution([1, 1])) == "1 1 4"
}

test "columns that can't all be positive are named" {
  var system = System.reduce([[1, -1, 0, 0], [1, -1, 1, 2]], 4)
  expect system.seek_positive([true, true, true, true]) is :blocked(columns, trace)
    and columns == [2, 3]
    and shown(trace) == "-1 1"
  expect system.seek_positive([true, true, true, false]) == :found
}

test "the search ends with a solution, or with a reason that there's none" (
  matrix: Matrix,
  wanted: [Bool; 5],
) {
  var system = reduce(matrix)
  freedom = system.freedom()
  search = system.seek_positive(wanted)
  expect system.freedom() == freedom

  match search {
    :found => {
      solution = system.solution(List.filled(freedom, 1))
      expect fractions.smallest_whole_numbers(solution) is some(numbers) and solves(numbers, matrix)
      for column, value in solution { expect value.is_positive() or not wanted[column] }
    }
    :blocked(columns, _) => {
      expect columns.all(column => wanted[column])

      // Try every solution in which the columns are from -2 to 2.
      for code in 0..3125 {
        numbers = List.filled_by(5, column => code / Int(5).pow(column) % 5 - 2)
        if columns.all(column => numbers[column] > 0) { expect not solves(numbers, matrix) }
      }
    }
  }
}

test "a preferred column isn't left free" {
  matrix: List<List<Int>> = [[1, -1, 0, 0], [0, 1, 1, 2], [1, 0, 0, 1]]
  expect System.reduce(matrix, 4).free_columns() == [false, false, false, true]
  expect System.reduce(matrix, 4, preferred: [2, 3]).free_columns() == [false, true, false, false]
}
