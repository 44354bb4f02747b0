// Reads the printed key as a careful teacher would: it counts the formulas again, with the plain
// reader, and follows the advice.
import big { Integer }
import server/scenarios { run_command }
import ./terms { Term, counts, typed }

// Returns each equation's entry, without its first line or its margin.
pub fn entries_for(lines: [Text]) -> List<Text> {
  entries = run_command("", input: lines.join("\n# A comment\n\n")).stdout
    .split_text("\n\n")
    .map(entry => "{entry}")
  expect entries.size == lines.size
  List.filled_by(lines.size, at => {
    number = "{at + 1}. "
    printed = entries[at].lines()
    expect printed[0] == "{number}{lines[at]}"
    printed[1..].map(line => "{line[number.size..]}\n").join("")
  })
}

// Checks the entry of an equation that can be balanced.
pub fn check_answered(terms: [Term], entry: Str) {
  count = independent_balances(terms)
  if count == 1 {
    expect entry.starts_with("Balanced: ")
    _ = recount(terms, entry.trim_prefix("Balanced: "))
    return
  }

  expect entry.starts_with("No single answer: there are {count} independent balances.\n")
  (shown, omission) = entry.cut_text("Examples that were too large")
  examples =
    shown.split_text("Example ").list()[1..].map(example => recount(terms, example["1: ".size..]))
  expect Set.of(examples).size == examples.size and (examples.size == 3) == (omission is none)
}

// Checks an equation and the tally below it, and returns its coefficients.
pub fn recount(terms: [Term], shown: Str) -> List<Int> {
  lines = shown.lines()
  sides = lines[0].split_text(" -> ").list()
  expect sides.size == 2

  var coefficients = List<Int>(), read = List<Term>(), totals = Map<Text, [i128; 2]>()
  for side, text in sides {
    for term in text.split_text(" + ") {
      (first, rest) = term.cut(' ')
      (coefficient, formula) = if first.to_int() is some(n) { (n, rest else "") } else { (1, term) }
      for name, count in counts(formula) {
        totals.get_or_insert(name, [0, 0])[side] += i128(coefficient) * count
      }

      coefficients.push(coefficient)
      read.push(Term { formula, is_left: side == 0 })
    }
  }

  var common = 0
  for coefficient in coefficients { common = common.gcd(coefficient) }

  expect typed(read) == typed(terms)
  expect coefficients.all(coefficient => coefficient > 0) and common == 1
  expect totals.all((_, total) => total[0] == total[1])

  rows = totals.map((name, total) => {
    sign = if name == "charge" and total[0] > 0 { "+" } else { "" }
    "{name} {sign}{total[0]} {sign}{total[1]}"
  })

  cells = lines[1..].map(line => line.words().list().join(" "))
  expect cells[0] == "left right" and cells[1..].sorted() == rows.sorted()
  coefficients
}

// The number of substances, less the rank of their counts. It uses no fractions.
pub fn independent_balances(terms: [Term]) -> Int {
  zero = Integer.from_int(0)
  names = Set.of(terms.flat_map(term => counts(term.formula).keys())).keys()
  var rows =
    terms.map(term => names.map(name => Integer.from_int(counts(term.formula).get(name) else 0)))
  var dependent = 0, previous = Integer.from_int(1)
  while rows.pop() is some(row) {
    at = row.find_where(count => count != zero) else {
      dependent += 1
      continue
    }

    rows = rows.map(other => List.filled_by(row.size, i => {
      crossed = other[i].mul(row[at]).sub(row[i].mul(other[at]))
      crossed.div_rem_floor(previous)?.quotient else panic("a pivot isn't 0")
    }))

    previous = row[at]
  }

  dependent
}

// Returns the lines of an entry that each name a change.
pub fn advice_in(entry: Str) -> List<Str> {
  lines = entry.lines().filter(line => line.contains(" would have to "))
  if lines is [only] and only.starts_with("Every substance ") { [] } else { lines }
}

// Makes the change that a line of advice names.
pub fn following(advice: Str, terms: [Term]) -> List<Term> {
  var changed = copy terms
  for (name, action) in steps_in(advice) {
    at = changed.find_where(term => term.formula == name) else panic("it names a substance")
    if action == "drop out" {
      changed.remove(at)
    } else {
      expect action == switching(changed[at])
      changed[at].is_left = not changed[at].is_left
    }
  }

  changed
}

// Returns each formula that a line of advice names, with what it would have to do.
pub fn steps_in(advice: Str) -> List<(Text, Text)> {
  var steps = List<(Text, Text)>()
  for clause in advice.trim_prefix("Or else ").trim_suffix(".").split_text(", and ") {
    (names, some(action)) = clause.cut_text(" would have to ") else panic("it names a change")
    for name in names_in(names) { steps.push((name, action)) }
  }

  steps
}

pub fn names_in(list: Str) -> List<Text> {
  list.replace(" and ", ", ").split_text(", ").map(name => "{name}")
}

// What the key calls moving this term to the other side.
pub fn switching(term: Term) -> Text {
  "switch to the {if term.is_left { "right" } else { "left" }} side"
}
