fn shown(solution: [Fraction]) -> Text { solution.map(value => value.text).join(" ") }

test "the free columns decide the others" {
  water = System.reduce([[2, 0, -2], [0, 2, -1]], 3)
  expect water.freedom() == 1 and shown(water.solution([1])) == "1 1/2 1"

  peroxide = System.reduce([[0, 2, -1, -2], [2, 0, -2, -2]], 4)
  expect peroxide.freedom() == 2 and shown(peroxide.solution([1, 3])) == "4 7/2 1 3"
}

test "a row that follows from the others takes no freedom away" {
  expect System.reduce([[1, 2, 3], [0, 0, 0], [4, 5, 6], [7, 8, 9]], 3).freedom() == 1
  expect System.reduce([[1, 2, 3], [0, 0, 0], [4, 5, 6], [7, 8, 10]], 3).freedom() == 0
}

test "rows that floating point would take for equal are told apart" {
  large = Int.max_value()
  expect System.reduce([[large, large - 1], [large - 1, large - 2]], 2).freedom() == 0
}

type Entry = Int where -4 <= it <= 4
type Matrix = List<[Entry; 5]> where it.size <= 4

fn reduce(matrix: Matrix) -> System {
  System.reduce(matrix.map(row => row.map(entry => Int(entry))), 5)
}

fn solves(numbers: [Int], matrix: Matrix) -> Bool {
  matrix.all(row => List.filled_by(5, column => row[column] * numbers[column]).sum() == 0)
}

test "a solution satisfies each of the original rows" (matrix: Matrix) {
  system = reduce(matrix)
  solution = system.solution(List.filled_by(system.freedom(), at => at + 1))
  expect fractions.smallest_whole_numbers(solution) is some(numbers) and solves(numbers, matrix)
}
