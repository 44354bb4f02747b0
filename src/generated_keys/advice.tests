// Runs the real main on generated equations that can't be balanced, and tries the printed advice.
import random
import server/scenarios
import ../equations
import ../solver
import ../test_helpers/key_reader {
  advice_in, check_answered, entries_for, following, names_in, steps_in, switching,
}
import ../test_helpers/random_equations { lopsided_equation, planted_equation, repetitive_equation }
import ../test_helpers/terms { Term, counts, typed }
import ../test_helpers/tool { with_tool }

test "a planted mistake is named, and all of the printed advice works" (seed: u64, has_stray: Bool)
    with scenarios {
  var rng = random.new(seed)
  intended = planted_equation(edit rng)
  var terms = copy intended
  moved = rng.below(terms.size - 2)
  terms[moved].is_left = not terms[moved].is_left
  if has_stray {
    terms.push(Term { formula: "Ar", is_left: rng.below(2) == 0 })
  }

  with_tool(() => {
    entry = entries_for([typed(terms)])[0]
    if not entry.starts_with("Can't be balanced as written.\n") {
      expect not has_stray
      check_answered(terms, entry)
      return
    }

    mended = advice_in(entry).map(line => following(line, terms))
    expect mended.has(intended) or (has_stray and mended == [terms[..terms.size - 1]])
    for at, answer in entries_for(mended.map(each => typed(each))) {
      check_answered(mended[at], answer)
    }
  })
}

test "each different change is offered once, in the order that it was found" (seed: u64)
    with scenarios {
  var rng = random.new(seed)
  sheet = List.filled_by(4, _ => repetitive_equation(edit rng))
  with_tool(() => {
    for number, entry in entries_for(sheet.map(terms => typed(terms))) {
      terms = sheet[number]
      :impossible(changes, _) = solver.solve(equations.parse(typed(terms))) else continue
      found = changes.map(change => {
        drops = change.dropped.map(at => (terms[at].formula, Text("drop out")))
        (drops + change.switched.map(at => (terms[at].formula, switching(terms[at])))).sorted()
      })

      expect advice_in(entry).map(line => steps_in(line).sorted()) == Set.of(found).keys()
    }
  })
}

const other_changes = "Other changes may work too."

// Tries every set of at most that many substances, and returns the switches that work.
fn working_switches(terms: [Term], most: Int) -> List<List<Term>> {
  var working = List<List<Term>>()
  for code in 1..(1 << terms.size) {
    moves = List.filled_by(terms.size, at => ((code >> at) & 1) == 1)
    changed = List.filled_by(terms.size, at => Term {
      ..terms[at],
      is_left: terms[at].is_left != moves[at],
    })

    if moves.count(is_moved => is_moved) > most
        or changed.all(term => term.is_left == changed[0].is_left) {
      continue
    }

    if solver.can_be_balanced(equations.parse(typed(changed))) { working.push(changed) }
  }

  working
}

test "advice that misses as small a switch says that other changes may work" (seed: u64)
    with scenarios {
  var rng = random.new(seed)
  sheet = List
    .filled_by(4, _ => lopsided_equation(edit rng))
    .filter(terms => not solver.can_be_balanced(equations.parse(typed(terms))))
  with_tool(() => {
    for terms in sheet {
      entry = entries_for([typed(terms)])[0]
      lines = entry.lines().map(line => "{line}")
      offered = advice_in(entry)
      most = offered.map(line => steps_in(line).count(((_, action)) => action != "drop out")).max()
        else 0
      mended = offered.map(line => following(line, terms))
      expect lines.has(other_changes)
        or working_switches(terms, max(most, 1)).all(each => mended.has(each))

      expect lines.count(line => line == other_changes) == if most >= 2 { 1 } else { 0 }
      expect most < 2 or lines[1 + offered.size] == other_changes
    }
  })
}

test "a one-sided element's formulas are each named once, where they first come" (seed: u64)
    with scenarios {
  var rng = random.new(seed)
  terms = repetitive_equation(edit rng)
  formulas = Set.of(terms.map(term => term.formula)).keys()
  with_tool(() => {
    for line in entries_for([typed(terms)])[0].lines() {
      (symbol, some(place)) = line.cut_text(" appears only ") else continue
      (_, some(names)) = place.trim_suffix(".").cut_text(", in ") else panic("it names formulas")
      expect names_in(names) == formulas.filter(formula => counts(formula).has(symbol))
    }
  })
}
