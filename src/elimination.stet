// Gauss-Jordan elimination. This module chooses each pivot and row operation, and Go carries it
// out.
import ./fractions { Fraction, Fractions }
import ./recount { Rejection }

// Says that the entries, each times its column's unknown, add up to 0. The entry in the `pivot`
// column is 1, and every other row has 0 there.
type Row {
  pivot: Size,
  entries: List<Fraction>,  // One for each column, and then the row's trace.

  // Whether the pivot's unknown is below 1 when the free ones are all 1. Finding out takes a call
  // to Go, and most rows are replaced before anyone asks.
  falls_short: Bool? = none,
}

// The multiples of the original matrix's rows that add up to a row. With these, a row can be
// checked without repeating the elimination.
pub type Trace = List<Fraction>

// Linear equations in reduced form. A column that's no row's pivot is *free*: its unknown can have
// any value, and the rows then give the others.
pub type System { column_count: Size, rows: List<Row> }

// Each row of the matrix has an entry for each column. None of the `preferred` columns is left
// free, unless it's a mixture of the other preferred ones.
pub fn System.reduce(matrix: [List<Int>], column_count: Size, preferred: [Size] = []) -> System {
  var system = System { column_count, rows: [] }
  for at, numbers in matrix {
    trace = List.filled_by(matrix.size, other => if other == at { 1 } else { 0 })
    var entries = (numbers + trace).map(number => Fraction.whole(number))
    for row in system.rows { entries = row.eliminate_from(entries) }

    // If nothing is left, this row follows from the earlier ones.
    first = entries[..column_count].find_where(entry => not entry.is_zero()) else continue
    pivot = preferred.first_where(column => not entries[column].is_zero()) else first
    system.add_row(pivot, entries)
  }

  system
}

// Returns `entries` less the multiple of this row that leaves 0 in its pivot column.
fn Row.eliminate_from(self, take entries: List<Fraction>) -> List<Fraction> {
  if entries[@pivot].is_zero() { return entries }
  Fractions.subtract_multiple(entries, entries[@pivot], @entries)
}

// `entries` must already have 0 in the other rows' pivot columns.
fn System.add_row(edit self, pivot: Size, entries: [Fraction]) {
  // Only wrong arithmetic can lead here, and that should cost one equation and not the whole key.
  if @rows.any(row => row.pivot == pivot) { fail Rejection.wrong }

  divisor = entries[pivot]
  added = Row {
    pivot,
    entries: if divisor.is_one() { copy entries } else { Fractions.divide(entries, divisor) },
  }

  for edit row in @rows {
    if row.entries[pivot].is_zero() { continue }
    row = Row { pivot: row.pivot, entries: added.eliminate_from(row.entries) }
  }

  @rows.push(added)
}

// Returns the same system with empty traces, which halves the work of a long search.
pub fn System.without_traces(self) -> System {
  rows = @rows.map(row => Row { ..row, entries: row.entries[..@column_count] })
  System { column_count: @column_count, rows }
}

// How many independent solutions there are, which is the number of free columns.
pub fn System.freedom(self) -> Int { @column_count - @rows.size }

// Says for each column whether it's free.
pub fn System.free_columns(self) -> List<Bool> {
  var is_free = List.filled(@column_count, true)
  for row in @rows { is_free[row.pivot] = false }

  is_free
}

pub fn System.traces(self) -> List<Trace> { @rows.map(row => copy row.entries[@column_count..]) }

pub fn System.is_always_zero(self, column: Size) -> Bool {
  @rows.any(
    row => row.pivot == column
      and row.entries[..@column_count].count(entry => not entry.is_zero()) == 1
  )
}

// Finds the first free column that this pivot's unknown changes with, and returns its index among
// the free values that `solution` takes.
pub fn System.free_index_for(self, pivot: Size) -> Size? {
  row = try @rows.first_where(each => each.pivot == pivot)
  is_free = @free_columns()
  List
    .filled_by(@column_count, column => Size(column))
    .filter(column => is_free[column])
    .find_where(column => not row.entries[column].is_zero())
}

// Returns the solution in which the free columns, in order, have these values.
pub fn System.solution(self, free_values: [Int]) -> List<Fraction> {
  require free_values.size == @freedom()

  var values = List.filled(@column_count, 0), next = 0
  for column in 0..@column_count {
    if @rows.any(row => row.pivot == column) { continue }
    values[column] = free_values[next]
    next += 1
  }

  // A pivot's unknown cancels the rest of its row.
  negated = values.map(value => -value)
  var solution = values.map(value => Fraction.whole(value))
  for row in @rows {
    solution[row.pivot] = Fractions.weighted_sum(row.entries[..@column_count], negated)
  }

  solution
}

// Returns the solution in which this free column is -1 and the other free ones are 0, without those
// others. It takes no arithmetic, so it's quick even if there are thousands.
pub fn System.basic_solution(self, free_column: Size) -> List<(Size, Fraction)> {
  var values = @rows.map(row => (row.pivot, row.entries[free_column]))
  values.push((free_column, Fraction.whole(-1)))
  values
}

// Looks for a solution that's positive in all the `wanted` columns, by changing which columns are
// free. The solutions themselves stay the same.
//
// With `:found`, setting every free column to 1 gives such a solution. With `:blocked`, there isn't
// one: a sum of positive multiples of those columns, which are all wanted, is 0 in every solution.
// The trace is that sum's.
//
// This is the simplex method. Always taking the first column that will do is Bland's rule, without
// which it could cycle forever.
pub fn System.seek_positive(edit self, wanted: [Bool]) -> Search {
  require wanted.size == @column_count

  loop {
    at = @first_short_row(wanted) else return :found
    entries = @rows[at].entries
    nonzero = List
      .filled_by(@column_count, column => Size(column))
      .filter(column => not entries[column].is_zero())

    // A wanted column may only rise from 1, while the others may go either way.
    entering = nonzero.first_where(column => entries[column].is_negative() or not wanted[column])
      else return :blocked(nonzero, entries[@column_count..])

    leaving = @rows.remove(at)
    @add_row(entering, leaving.entries)
  }
}

pub type Search = found | blocked(columns: List<Size>, trace: Trace)

// Finds the row with the first wanted pivot that falls short.
fn System.first_short_row(edit self, wanted: [Bool]) -> Size? {
  order = List
    .filled_by(@rows.size, at => Size(at))
    .filter(at => wanted[@rows[at].pivot])
    .sorted_by(at => @rows[at].pivot)
  for at in order {
    if @rows[at].is_short(@column_count) { return at }
  }

  none
}

fn Row.is_short(edit self, column_count: Size) -> Bool {
  if @falls_short is some(known) { return known }

  is_short =
    Fractions.weighted_sum(@entries[..column_count], List.filled(column_count, 1)).is_positive()
  @falls_short = is_short
  is_short
}
