fn solutions_of(matrix: List<List<Int>>, nonzero_column: Size? = none) -> List<List<Int>> {
  column_count = matrix[0].size
  var system = System.reduce(matrix, column_count)
  must_be_positive = List.filled_by(column_count, column => column != nonzero_column)
  expect system.seek_positive(must_be_positive) == :found
  small_solutions(system, Signs { must_be_positive, nonzero_column })
}

test "the smallest come first, and none is a multiple of another" {
  // C + O2 -> CO + CO2
  expect solutions_of([[1, 0, -1, -1], [0, 2, -1, -2]]).first_items(3)
    == [[3, 2, 2, 1], [4, 3, 2, 2], [5, 3, 4, 1]]
}

test "a narrow range of solutions still gives three" {
  // With unknowns a to d, b lies between a and 1.000001a.
  expect solutions_of([[1, -1, 1, 0], [-1_000_001, 1_000_000, 0, 1]]).size >= 3
}

test "so many free columns that only ones are tried still give three" {
  var row = List.filled(70, 1)
  row[69] = -1
  expect solutions_of([row]).size == 3
}

test "a column that's 0 in the whole first round is still nonzero in three" {
  // The first unknown is the last less the one before it.
  var row = List.filled(12, 0)
  row[0] = 1
  row[10] = 1
  row[11] = -1
  firsts = solutions_of([row], nonzero_column: 0).map(solution => solution[0])
  expect firsts == [-1, -2, -3, -4, -5]
}

expect small_combinations(2).size == 31 * 31
expect small_combinations(10) == [List.filled(10, 1)]
