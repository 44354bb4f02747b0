// Runs the real main on large generated equations, and then reads the printed key as a careful
// teacher would: it counts the formulas again, with the plain reader, and tries the advice.
import big { Integer }
import random { Rng }
import server/scenarios { run_command }
import ./elements
import ./equations
import ./solver
import ./test_helpers/plain_reader
import ./test_helpers/restyling
import ./test_helpers/tool { with_tool }

data Term { formula: Text, is_left: Bool }

fn typed(terms: [Term]) -> Text {
  [true, false]
    .map(
      is_left => terms.filter(term => term.is_left == is_left).map(term => term.formula).join(" + ")
    )
    .join(" -> ")
}

fn counts(formula: Str) -> Map<Text, Int> {
  found = plain_reader.counts_in(formula) else panic("it's a formula")
  Map.of(found.entry_list(), entry => (entry.key, entry.value.to_int() else panic("it's small")))
}

fn with_count(symbol: Str, count: Int) -> Text {
  if count == 1 { symbol } else { "{symbol}{count}" }
}

fn with_charge(body: Str, charge: Int) -> Text {
  if charge == 0 { body } else { "{body}^{charge.abs()}{if charge > 0 { "+" } else { "-" }}" }
}

fn random_formula(edit rng: Rng, symbols: [Text]) -> Text {
  var body = ""
  for _ in 0..=rng.below(4) {
    symbol = symbols[rng.below(symbols.size)]
    body.add(with_count(symbol, 1 + rng.below(20)))

    // Brackets around a lone I or V would make an oxidation state.
    if rng.below(5) == 0 and not plain_reader.is_ambiguous("({body})2") {
      body = "({body}){2 + rng.below(3)}"
    }
  }

  if rng.below(6) == 0 { body.add("*{2 + rng.below(11)}H2O") }
  with_charge(body, [0, 0, 1, -2, 12][rng.below(5)]) + ["", "", "(aq)", " (s)"][rng.below(4)]
}

// Returns up to 14 different substances that can be balanced. All but two are random, as are their
// coefficients, and those two make up what each side lacks.
fn planted_equation(edit rng: Rng) -> List<Term> {
  var symbols = elements.symbols.keys().filter(symbol => symbol != "Ar" and symbol != "Xe")
  rng.shuffle(edit symbols)
  symbols.truncate(1 + rng.below(12))

  var terms = List<Term>(), surplus = Map<Text, Int>()
  for _ in 0..=rng.below(12) {
    term = Term { formula: random_formula(edit rng, symbols), is_left: rng.below(2) == 0 }
    if terms.any(other => other.formula == term.formula) { continue }
    coefficient = (1 + rng.below(30)) * if term.is_left { 1 } else { -1 }
    for name, count in counts(term.formula) {
      surplus.get_or_insert(name, 0) += coefficient * count
    }

    terms.push(term)
  }

  charge = surplus.swap_remove("charge") else 0
  left =
    surplus.filter_map((symbol, n) => if n < 0 { with_count(symbol, -n) } else { none }).join("")
  right =
    surplus.filter_map((symbol, n) => if n > 0 { with_count(symbol, n) } else { none }).join("")
  terms.push(Term { formula: "Xe{left}(g)", is_left: true })
  terms.push(Term { formula: with_charge("Xe{right}", charge), is_left: false })
  terms
}

// The number of substances, less the rank of their counts. It uses no fractions.
fn independent_balances(terms: [Term]) -> Int {
  zero = Integer.from_int(0)
  names = Set.of(terms.flat_map(term => counts(term.formula).keys())).keys()
  var rows =
    terms.map(term => names.map(name => Integer.from_int(counts(term.formula).get(name) else 0)))
  var dependent = 0, previous = Integer.from_int(1)
  while rows.pop() is some(row) {
    at = row.find_where(count => count != zero) else {
      dependent += 1
      continue
    }

    rows = rows.map(other => List.filled_by(row.size, i => {
      crossed = other[i].mul(row[at]).sub(row[i].mul(other[at]))
      crossed.div_rem_floor(previous)?.quotient else panic("a pivot isn't 0")
    }))

    previous = row[at]
  }

  dependent
}

// Checks an equation and the tally below it, and returns its coefficients.
fn recount(terms: [Term], shown: Str) -> List<Int> {
  lines = shown.lines()
  sides = lines[0].split_text(" -> ").list()
  expect sides.size == 2

  var coefficients = List<Int>(), read = List<Term>(), totals = Map<Text, [i128; 2]>()
  for side, text in sides {
    for term in text.split_text(" + ") {
      (first, rest) = term.cut(' ')
      (coefficient, formula) = if first.to_int() is some(n) { (n, rest else "") } else { (1, term) }
      for name, count in counts(formula) {
        totals.get_or_insert(name, [0, 0])[side] += i128(coefficient) * count
      }

      coefficients.push(coefficient)
      read.push(Term { formula, is_left: side == 0 })
    }
  }

  var common = 0
  for coefficient in coefficients { common = common.gcd(coefficient) }

  expect typed(read) == typed(terms)
  expect coefficients.all(coefficient => coefficient > 0) and common == 1
  expect totals.all((_, total) => total[0] == total[1])

  rows = totals.map((name, total) => {
    sign = if name == "charge" and total[0] > 0 { "+" } else { "" }
    "{name} {sign}{total[0]} {sign}{total[1]}"
  })

  cells = lines[1..].map(line => line.words().list().join(" "))
  expect cells[0] == "left right" and cells[1..].sorted() == rows.sorted()
  coefficients
}

// Checks the entry of an equation that can be balanced.
fn check_answered(terms: [Term], entry: Str) {
  count = independent_balances(terms)
  if count == 1 {
    expect entry.starts_with("Balanced: ")
    _ = recount(terms, entry.trim_prefix("Balanced: "))
    return
  }

  expect entry.starts_with("No single answer: there are {count} independent balances.\n")
  (shown, omission) = entry.cut_text("Examples that were too large")
  examples =
    shown.split_text("Example ").list()[1..].map(example => recount(terms, example["1: ".size..]))
  expect Set.of(examples).size == examples.size and (examples.size == 3) == (omission is none)
}

fn names_in(list: Str) -> List<Text> {
  list.replace(" and ", ", ").split_text(", ").map(name => "{name}")
}

// Returns each formula that a line of advice names, with what it would have to do.
fn steps_in(advice: Str) -> List<(Text, Text)> {
  var steps = List<(Text, Text)>()
  for clause in advice.trim_prefix("Or else ").trim_suffix(".").split_text(", and ") {
    (names, some(change)) = clause.cut_text(" would have to ") else panic("it names a change")
    for name in names_in(names) { steps.push((name, change)) }
  }

  steps
}

fn Term.switching(self) -> Text {
  "switch to the {if @is_left { "right" } else { "left" }} side"
}

// Makes the change that a line of advice names.
fn following(advice: Str, terms: [Term]) -> List<Term> {
  var changed = copy terms
  for (name, change) in steps_in(advice) {
    at = changed.find_where(term => term.formula == name) else panic("it names a substance")
    if change == "drop out" {
      changed.remove(at)
    } else {
      expect change == changed[at].switching()
      changed[at].is_left = not changed[at].is_left
    }
  }

  changed
}

// Returns each equation's entry, without its first line or its margin.
fn entries_for(lines: [Text]) -> List<Text> {
  entries = run_command("", input: lines.join("\n# A comment\n\n")).stdout
    .split_text("\n\n")
    .map(entry => "{entry}")
  expect entries.size == lines.size
  List.filled_by(lines.size, at => {
    label = "{at + 1}. "
    printed = entries[at].lines()
    expect printed[0] == "{label}{lines[at]}"
    printed[1..].map(line => "{line[label.size..]}\n").join("")
  })
}

test "the printed answers are right, whatever bad equations lie between them" (seed: u64)
    with scenarios {
  var rng = random.new(seed)
  planted = List.filled_by(2, _ => planted_equation(edit rng))
  with_tool(() => {
    entries = entries_for(planted.flat_map(terms => [
      "C02 -> C",
      "H4294967297 -> H4294967296",
      typed(terms),
    ]))
    for at, terms in planted {
      expect entries[3 * at].starts_with("Not understood: line {9 * at + 1}, ")
      expect entries[3 * at + 1].starts_with("Refused: the coefficients are too large")
      check_answered(terms, entries[3 * at + 2])
    }
  })
}

test "a planted mistake is named, and all of the printed advice works" (seed: u64, has_stray: Bool)
    with scenarios {
  var rng = random.new(seed)
  intended = planted_equation(edit rng)
  var terms = copy intended
  moved = rng.below(terms.size - 2)
  terms[moved].is_left = not terms[moved].is_left
  if has_stray {
    terms.push(Term { formula: "Ar", is_left: rng.below(2) == 0 })
  }

  with_tool(() => {
    entry = entries_for([typed(terms)])[0]
    if not entry.starts_with("Can't be balanced as written.\n") {
      expect not has_stray
      check_answered(terms, entry)
      return
    }

    mended = entry.lines()
      .filter(line => line.contains(" would have to "))
      .map(line => following(line, terms))
    expect mended.has(intended) or (has_stray and mended == [terms[..terms.size - 1]])
    for at, answer in entries_for(mended.map(each => typed(each))) {
      check_answered(mended[at], answer)
    }
  })
}

// Returns an equation over so few formulas that most are written several times, on either side.
fn repetitive_equation(edit rng: Rng) -> List<Term> {
  var formulas = "H2 O2 H2O H2O(l) HOH N2 NH3 Ar C CO2".words().list()
  rng.shuffle(edit formulas)
  formulas.truncate(3 + rng.below(4))
  [true, false].flat_map(is_left => List.filled_by(1 + rng.below(5), _ => {
    Term { formula: formulas[rng.below(formulas.size)], is_left }
  }))
}

test "each different change is offered once, in the order that it was found" (seed: u64)
    with scenarios {
  var rng = random.new(seed)
  sheet = List.filled_by(4, _ => repetitive_equation(edit rng))
  with_tool(() => {
    for number, entry in entries_for(sheet.map(terms => typed(terms))) {
      terms = sheet[number]
      :impossible(repairs) = solver.solve(equations.parse(typed(terms))) else continue
      found = repairs.map(repair => {
        drops = repair.dropped.map(at => (terms[at].formula, Text("drop out")))
        (drops + repair.switched.map(at => (terms[at].formula, terms[at].switching()))).sorted()
      })

      offered = entry.lines().filter(line => line.contains(" would have to "))
      if found.is_empty() { continue }
      expect offered.map(line => steps_in(line).sorted()) == Set.of(found).keys()
    }
  })
}

const other_changes = "Other changes may work too."

// Returns an equation of different substances, with all but one on the same side.
fn lopsided_equation(edit rng: Rng) -> List<Term> {
  var formulas = "SO2 NH3 H2 N2 NO S8 H2O H2S".words().list()
  rng.shuffle(edit formulas)
  is_left = rng.below(2) == 0
  List.filled_by(4 + rng.below(3), at => Term {
    formula: formulas[at],
    is_left: is_left == (at > 0),
  })
}

// Tries every set of at most that many substances, and returns the switches that work.
fn working_switches(terms: [Term], most: Int) -> List<List<Term>> {
  var working = List<List<Term>>()
  for code in 1..(1 << terms.size) {
    moves = List.filled_by(terms.size, at => ((code >> at) & 1) == 1)
    changed = List.filled_by(terms.size, at => Term {
      ..terms[at],
      is_left: terms[at].is_left != moves[at],
    })

    if moves.count(is_moved => is_moved) > most
        or changed.all(term => term.is_left == changed[0].is_left) {
      continue
    }

    if solver.can_be_balanced(equations.parse(typed(changed))) { working.push(changed) }
  }

  working
}

test "advice that misses as small a switch says that other changes may work" (seed: u64)
    with scenarios {
  var rng = random.new(seed)
  sheet = List
    .filled_by(4, _ => lopsided_equation(edit rng))
    .filter(terms => not solver.can_be_balanced(equations.parse(typed(terms))))
  with_tool(() => {
    for terms in sheet {
      lines = entries_for([typed(terms)])[0].lines().map(line => "{line}")
      offered =
        lines.filter(line => line.contains(" would have to ") and not line.starts_with("Every "))
      most = offered.map(line => steps_in(line).count(((_, change)) => change != "drop out")).max()
        else 0
      mended = offered.map(line => following(line, terms))
      expect lines.has(other_changes)
        or working_switches(terms, max(most, 1)).all(each => mended.has(each))

      expect lines.count(line => line == other_changes) == if most >= 2 { 1 } else { 0 }
      expect most < 2 or lines[1 + offered.size] == other_changes
    }
  })
}

test "a one-sided element's formulas are each named once, where they first come" (seed: u64)
    with scenarios {
  var rng = random.new(seed)
  terms = repetitive_equation(edit rng)
  formulas = Set.of(terms.map(term => term.formula)).keys()
  with_tool(() => {
    for line in entries_for([typed(terms)])[0].lines() {
      (symbol, some(place)) = line.cut_text(" appears only ") else continue
      (_, some(names)) = place.trim_suffix(".").cut_text(", in ") else panic("it names formulas")
      expect names_in(names) == formulas.filter(formula => counts(formula).has(symbol))
    }
  })
}

const redox_formulas =
  "MnO4^- Mn^2+ MnO2(s) Cl2 Cl^- ClO3^- HCl O2 H2O2 H2 HOH H2O(g) H3O^+ H^+ HO^- e^-"

fn random_skeleton(edit rng: Rng) -> List<Term> {
  var formulas = redox_formulas.words().list()
  rng.shuffle(edit formulas)
  (left, right) = (1 + rng.below(3), 1 + rng.below(3))
  List.filled_by(left + right, at => Term { formula: formulas[at], is_left: at < left })
}

// What the label lets a student add, as README.md has it.
fn addable(terms: [Term], label: Str) -> List<Text> {
  var allowed = List<Text>()
  if label.contains("acidic") { allowed.append(["H^+(aq)", "H2O(l)"]) }
  if label.contains("basic") { allowed.append(["OH^-(aq)", "H2O(l)"]) }
  if label.contains("half") { allowed.push("e^-") }

  present = terms.map(term => counts(if term.formula == "H3O^+" { "H^+" } else { term.formula }))
  has_states = terms.any(term => term.formula.ends_with(")"))
  allowed
    .filter(formula => not present.has(counts(formula)))
    .map(formula => if has_states { formula } else { formula.cut('(').0 })
}

// Puts each addition on the left, on the right or nowhere, and runs the result with no label.
// Returns the ones that can be balanced, with their entries.
fn right_completions(terms: [Term], label: Str) -> List<(List<Term>, Text)> {
  var tries: List<List<Term>> = [copy terms]
  for formula in addable(terms, label) {
    tries = tries.flat_map(so_far => [
      so_far,
      so_far + [Term { formula, is_left: true }],
      so_far + [Term { formula, is_left: false }],
    ])
  }

  entries = entries_for(tries.map(each => typed(each)))
  List
    .filled_by(tries.size, at => (tries[at], entries[at]))
    .filter(((_, entry)) => not entry.starts_with("Can't be balanced as written."))
}

// Returns the formulas of a printed equation, without their coefficients.
fn skeleton_of(shown: Str) -> Text {
  shown.lines()[0].words().filter(word => word.to_int() is none).join(" ")
}

fn has_electrons(terms: [Term]) -> Bool { terms.any(term => term.formula == "e^-") }

fn check_completed(terms: [Term], label: Str) {
  entry = entries_for(["{typed(terms)} ({label})"])[0]
  right = right_completions(terms, label)
  if right.is_empty() {
    expect entry.starts_with("Can't be balanced as written.\n")
    if not label.contains("half") and not right_completions(terms, "{label} half").is_empty() {
      expect entry.ends_with("\nAs a half-reaction it can be balanced: label it ({label} half).\n")
    } else {
      expect not entry.contains("half")
    }

    return
  }

  if right is [(_, only)] and only.starts_with("Balanced: ") {
    expect entry == only
    return
  }

  additions = addable(terms, label).map(formula => Term { formula, is_left: true })
  count = independent_balances(terms + additions)
  expect entry.starts_with("No single answer: there are {count} independent balances.\n")
  needs_electrons = has_electrons(additions) and right.any(((each, _)) => has_electrons(each))
  condition = if needs_electrons { ", with electrons," } else { "" }
  expect entry.lines()[1] == "Any positive coefficients that balance it{condition} are correct."

  examples = entry.split_text("Example ").list()[1..].map(example => example["1: ".size..])
  expect Set.of(examples.map(example => "{example}")).size == 3
  for example in examples {
    (completed, _) = right.first_where(((each, _)) => typed(each) == skeleton_of(example))
      else panic("an example is a right completion")
    _ = recount(completed, example)
    expect has_electrons(completed) or not needs_electrons
  }
}

test "a label gives what a student gets by trying each addition in each place" (seed: u64)
    with scenarios {
  var rng = random.new(seed)
  label = ["acidic", "basic", "half", "acidic half", "basic half"][rng.below(5)]
  terms = random_skeleton(edit rng)
  with_tool(() => check_completed(terms, label))
}

test "real skeletons get what a student would, under each label" with scenarios {
  set_time_limit(120s)
  (left, right) = each(
    ("MnO4^- Cl^-", "MnO2(s) Cl2"),
    ("MnO4^- H2O2", "Mn^2+ O2"),
    ("ClO3^-", "Cl2"),
    ("H2O2", "O2"),
    ("Cl2 HOH", "Cl^- ClO3^- H3O^+"),
  )
  terms = left.words().map(formula => Term { formula, is_left: true })
    + right.words().map(formula => Term { formula, is_left: false })
  label = each("acidic", "basic", "half", "acidic half", "basic half")
  with_tool(() => check_completed(terms, label))
}

test "a pasted equation gets the entry that it gets in plain characters" (seed: u64)
    with scenarios {
  var rng = random.new(seed)
  ending = ["", " (acidic)", " (basic)", " (half)", " (acidic half)", " (basic half)"][rng.below(6)]
  var plain = List<Text>(), pasted = List<Text>()
  for terms in [planted_equation(edit rng), random_skeleton(edit rng)] {
    formatted = terms.map(term => Term {
      ..term,
      formula: restyling.partly_formatted(term.formula, edit rng),
    })

    plain.push(typed(terms) + ending)
    pasted.push(typed(formatted) + ending)
  }

  with_tool(() => {
    expect entries_for(pasted).map(entry => restyling.retyped(entry)) == entries_for(plain)
  })
}
