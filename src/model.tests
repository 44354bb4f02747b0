// Compares the solver with a slow model on generated equations. The model uses whole numbers and a
// different method, and calls none of the program's code.
import ./changes { Change }
import ./equations
import ./recount { Balance }
import ./solver

type Subscript = Int where 0 <= it <= 3
type Charge = Int where -1 <= it <= 1
data Species { carbon: Subscript, hydrogen: Subscript, oxygen: Subscript, charge: Charge }
type Terms = List<Species> where 1 <= it.size <= 3

// What one substance adds to the left side's surplus of carbon, hydrogen, oxygen and charge.
type Column = List<Int>

fn Species.is_electron(self) -> Bool { @carbon + @hydrogen + @oxygen == 0 }

fn counted(unit: Str, count: Subscript) -> Text {
  if count <= 1 { unit.repeat(count) } else { "{unit}{count}" }
}

fn Species.typed(self) -> Text {
  if @is_electron() { return "e^-" }

  var text = "C".repeat(@carbon) + counted("H", @hydrogen) + counted("(O)", @oxygen)
  if @charge != 0 {
    text.add(if @charge > 0 { "^1+" } else { "^1-" })
  }

  text
}

fn Species.column(self) -> Column {
  [@carbon, @hydrogen, @oxygen, if @is_electron() { -1 } else { @charge }]
}

fn negated(column: Column) -> Column { column.map(amount => -amount) }

// Returns `x * a + y * b`, divided by any common factor.
fn combined(x: Int, a: [Int], y: Int, b: [Int]) -> List<Int> {
  sum = List.filled_by(a.size, at => x * a[at] + y * b[at])
  var factor = 0
  for number in sum { factor = factor.gcd(number) }
  if factor == 0 { sum } else { sum.map(number => number / factor) }
}

fn surplus(columns: [Column], mixture: [Int], quantity: Int) -> Int {
  List.filled_by(columns.size, at => mixture[at] * columns[at][quantity]).sum()
}

// Returns balances with no negative coefficient, of which every other is a mixture. For each
// quantity in turn, it pairs every mixture that has too much with every one that has too little.
fn basic_balances(columns: [Column]) -> List<List<Int>> {
  size = columns.size
  var mixtures =
    List.filled_by(size, one => List.filled_by(size, at => if at == one { 1 } else { 0 }))
  for quantity in 0..4 {
    var next = Set.of(mixtures.filter(mixture => surplus(columns, mixture, quantity) == 0))
    for high in mixtures {
      for low in mixtures {
        (over, under) = (surplus(columns, high, quantity), -surplus(columns, low, quantity))
        if over > 0 and under > 0 { next.add(combined(under, high, over, low)) }
      }
    }

    mixtures = next.keys()
  }

  mixtures
}

// The positions of the substances that no balance can use.
fn unusable(columns: [Column]) -> List<Int> {
  balances = basic_balances(columns)
  List.filled_by(columns.size, at => at).filter(at => balances.all(balance => balance[at] == 0))
}

fn rank(vectors: [List<Int>]) -> Int {
  [first, ..] = vectors else return 0
  at = first.find_where(number => number != 0) else return rank(vectors[1..])
  1 + rank(vectors[1..].map(other => combined(first[at], other, -other[at], first)))
}

fn change_works(columns: [Column], change: Change) -> Bool {
  var changed = List<Column>()
  for at, column in columns {
    if change.dropped.has(at) { continue }
    changed.push(if change.switched.has(at) { negated(column) } else { column })
  }

  not changed.is_empty() and unusable(changed).is_empty()
}

fn check_changes(columns: [Column], changes: [Change]) {
  // The list is empty only if no mixture balances, even with negative coefficients.
  expect changes.is_empty() == (rank(columns) == columns.size)
  for change in changes {
    expect change_works(columns, change)

    // No substance is switched needlessly.
    for spared in change.switched {
      expect not change_works(columns, Change {
        ..change,
        switched: change.switched.filter(at => at != spared),
      })
    }
  }

  stuck = unusable(columns)
  if stuck.size < columns.size {
    expect changes[0].dropped.map(at => Int(at)) == stuck and changes[0].switched.is_empty()
  }

  for at in 0..columns.size {
    single_switch = Change { dropped: [], switched: [at] }
    expect changes.has(single_switch) == change_works(columns, single_switch)
  }
}

fn skeleton(left: [Species], right: [Species]) -> Text {
  "{left.map(each => each.typed()).join(" + ")} -> {right.map(each => each.typed()).join(" + ")}"
}

// Returns which kind of verdict it checked.
fn check_against_model(left: [Species], right: [Species]) -> Text {
  line = skeleton(left, right)
  columns = left.map(each => each.column()) + right.map(each => negated(each.column()))
  is_possible = unusable(columns).is_empty()

  match solver.solve(equations.parse(line)) {
    :single(balance) => {
      expect is_possible and basic_balances(columns) == [balance.coefficients]
      "single"
    }
    :several(independent, examples, with_electrons) => {
      expect is_possible and independent >= 2 and independent == rank(basic_balances(columns))
      expect Set.of(examples.map(example => example.coefficients)).size == 3 and not with_electrons
      for example in examples {
        for quantity in 0..4 { expect surplus(columns, example.coefficients, quantity) == 0 }
      }

      "several"
    }
    :impossible(changes, _) => {
      expect not is_possible
      check_changes(columns, changes)
      kind_of(changes)
    }
  }
}

fn kind_of(changes: [Change]) -> Text {
  if changes.any(change => not change.switched.is_empty()) {
    "switch"
  } else if changes.is_empty() {
    "hopeless"
  } else {
    "drop"
  }
}

test "generated equations get the model's verdict" (left: Terms, right: Terms) {
  _ = check_against_model(left, right)
}

// Few generated equations balance, so this also tries every one over a few real substances.
test "every equation over six substances gets the model's verdict" {
  set_time_limit(120s)
  substances = [(1, 0, 0), (0, 0, 2), (1, 0, 1), (1, 0, 2), (0, 2, 0), (0, 2, 1)].map(
    ((carbon, hydrogen, oxygen)) => Species { carbon, hydrogen, oxygen, charge: 0 }
  )

  var kinds = Set<Text>()
  for code in 0..Int(3).pow(6) {
    var left = List<Species>(), right = List<Species>()
    for at, species in substances {
      place = code / Int(3).pow(at) % 3
      if place == 1 { left.push(species) } else if place == 2 { right.push(species) }
    }

    if not left.is_empty() and not right.is_empty() { kinds.add(check_against_model(left, right)) }
  }

  expect kinds.keys().sorted() == ["drop", "hopeless", "several", "single", "switch"]
}

table Ending  | text: Str {
  acidic      | "(acidic)"
  basic       | "(basic)"
  half        | "(half)"
  acidic_half | "(acidic half)"
  basic_half  | "(basic half)"
}

fn ion(hydrogen: Subscript, oxygen: Subscript, charge: Charge) -> Species {
  Species { carbon: 0, hydrogen, oxygen, charge }
}

fn additions_for(ending: Ending, typed: [Species]) -> List<Column> {
  var allowed = List<Species>()
  if ending.text.contains("acidic") and not typed.has(ion(3, 1, 1)) { allowed.push(ion(1, 0, 1)) }
  if ending.text.contains("basic") { allowed.push(ion(1, 1, -1)) }
  if ending != :half { allowed.push(ion(2, 1, 0)) }
  if ending.text.contains("half") { allowed.push(ion(0, 0, -1)) }
  allowed
    .map(each => each.column())
    .filter(column => not typed.any(each => each.column() == column))
}

// Returns what's left of each column once the additions have made up all that they can. The typed
// substances can be completed just when these leftovers balance.
fn leftovers(columns: [Column], additions: [Column]) -> List<Column> {
  [first, ..] = additions else return columns
  at = first.find_where(amount => amount != 0) else panic("no addition follows from the others")
  rest = (columns + additions[1..]).map(
    column => List.filled_by(
      4,
      quantity => first[at] * column[quantity] - column[at] * first[quantity],
    )
  )

  leftovers(rest[..columns.size], rest[columns.size..])
}

// Whether the other additions aren't enough to complete this mixture of the typed substances.
fn needs_electrons(columns: [Column], additions: [Column], mixture: [Int]) -> Bool {
  rest = leftovers(columns, additions.filter(column => column != ion(0, 0, -1).column()))
  [0, 1, 2, 3].any(quantity => surplus(rest, mixture, quantity) != 0)
}

// The typed substances come first on their sides.
fn typed_coefficients(balance: Balance, left_count: Int, right_count: Int) -> List<Int> {
  start = balance.equation.substances.count(substance => substance.side is :left)
  balance.coefficients[..left_count] + balance.coefficients[start..start + right_count]
}

fn check_completed(left: [Species], right: [Species], ending: Ending) -> Text {
  typed_columns = left.map(each => each.column()) + right.map(each => negated(each.column()))
  additions = additions_for(ending, left + right)
  columns = leftovers(typed_columns, additions)

  equation = equations.parse("{skeleton(left, right)} {ending.text}")
  is_possible = unusable(columns).is_empty()
  expect solver.can_be_balanced(equation) == is_possible

  match solver.solve(equation) {
    :single(balance) => {
      typed = typed_coefficients(balance, left.size, right.size)
      expect is_possible and basic_balances(columns) == [combined(1, typed, 0, typed)]
      "single"
    }
    :several(independent, examples, with_electrons) => {
      expect is_possible and independent >= 2 and independent == rank(basic_balances(columns))
      mixtures = examples.map(example => typed_coefficients(example, left.size, right.size))
      expect Set.of(mixtures).size == 3
      can_have_electrons =
        basic_balances(columns).any(mixture => needs_electrons(typed_columns, additions, mixture))
      expect with_electrons == can_have_electrons
      for mixture in mixtures {
        for quantity in 0..4 { expect surplus(columns, mixture, quantity) == 0 }
        expect needs_electrons(typed_columns, additions, mixture) == can_have_electrons
      }

      "several"
    }
    :impossible(changes, _) => {
      expect not is_possible
      expect changes.all(change => (change.dropped + change.switched).all(at => at < columns.size))
      check_changes(columns, changes)
      kind_of(changes)
    }
  }
}

test "generated skeletons get the model's verdict" (left: Terms, right: Terms, ending: Ending) {
  _ = check_completed(left, right, ending)
}

// These are seldom generated, and each changes what may be added.
test "every label gets the model's verdict beside the substances that it could add" {
  set_time_limit(120s)
  ending = each(Ending.all)
  extras = [ion(1, 0, 1), ion(3, 1, 1), ion(1, 1, -1), ion(2, 1, 0), ion(0, 0, -1), ion(2, 0, 0)]
  var kinds = Set<Text>()
  for (oxygen, charge) in [(0, 1), (1, 0), (2, -1)] {
    carbon = Species { carbon: 1, hydrogen: 0, oxygen: 0, charge: 0 }
    product = Species { ..carbon, oxygen, charge }
    kinds.add(check_completed([carbon], [product], ending))
    for extra in extras {
      kinds.add(check_completed([carbon, extra], [product], ending))
      kinds.add(check_completed([carbon], [extra, product], ending))
    }
  }

  expect kinds.has("single") and kinds.size >= 3
}
