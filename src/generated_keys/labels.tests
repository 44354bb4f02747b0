// Compares a labelled equation's entry with those for each way to place its additions by hand.
import random
import server/scenarios
import ../test_helpers/key_reader { entries_for, independent_balances, recount }
import ../test_helpers/random_equations { random_skeleton }
import ../test_helpers/terms { Term, counts, typed }
import ../test_helpers/tool { with_tool }

// What the label lets a student add, as README.md has it.
fn additions_for(terms: [Term], label: Str) -> List<Text> {
  var allowed = List<Text>()
  if label.contains("acidic") { allowed.append(["H^+(aq)", "H2O(l)"]) }
  if label.contains("basic") { allowed.append(["OH^-(aq)", "H2O(l)"]) }
  if label.contains("half") { allowed.push("e^-") }

  present = terms.map(term => counts(if term.formula == "H3O^+" { "H^+" } else { term.formula }))
  has_states = terms.any(term => term.formula.ends_with(")"))
  allowed
    .filter(formula => not present.has(counts(formula)))
    .map(formula => if has_states { formula } else { formula.cut('(').0 })
}

// Puts each addition on the left, on the right or nowhere, and runs the result with no label.
// Returns the ones that can be balanced, with their entries.
fn right_completions(terms: [Term], label: Str) -> List<(List<Term>, Text)> {
  var tries: List<List<Term>> = [copy terms]
  for formula in additions_for(terms, label) {
    tries = tries.flat_map(so_far => [
      so_far,
      so_far + [Term { formula, is_left: true }],
      so_far + [Term { formula, is_left: false }],
    ])
  }

  entries = entries_for(tries.map(each => typed(each)))
  List
    .filled_by(tries.size, at => (tries[at], entries[at]))
    .filter(((_, entry)) => not entry.starts_with("Can't be balanced as written."))
}

// Returns the formulas of a printed equation, without their coefficients.
fn skeleton_of(shown: Str) -> Text {
  shown.lines()[0].words().filter(word => word.to_int() is none).join(" ")
}

fn has_electrons(terms: [Term]) -> Bool { terms.any(term => term.formula == "e^-") }

fn check_completed(terms: [Term], label: Str) {
  entry = entries_for(["{typed(terms)} ({label})"])[0]
  right = right_completions(terms, label)
  if right.is_empty() {
    expect entry.starts_with("Can't be balanced as written.\n")
    if not label.contains("half") and not right_completions(terms, "{label} half").is_empty() {
      expect entry.ends_with("\nAs a half-reaction it can be balanced: label it ({label} half).\n")
    } else {
      expect not entry.contains("half")
    }

    return
  }

  if right is [(_, only)] and only.starts_with("Balanced: ") {
    expect entry == only
    return
  }

  additions = additions_for(terms, label).map(formula => Term { formula, is_left: true })
  count = independent_balances(terms + additions)
  expect entry.starts_with("No single answer: there are {count} independent balances.\n")
  needs_electrons = has_electrons(additions) and right.any(((each, _)) => has_electrons(each))
  condition = if needs_electrons { ", with electrons," } else { "" }
  expect entry.lines()[1] == "Any positive coefficients that balance it{condition} are correct."

  examples = entry.split_text("Example ").list()[1..].map(example => example["1: ".size..])
  expect Set.of(examples.map(example => "{example}")).size == 3
  for example in examples {
    (completed, _) = right.first_where(((each, _)) => typed(each) == skeleton_of(example))
      else panic("an example is a right completion")
    _ = recount(completed, example)
    expect has_electrons(completed) or not needs_electrons
  }
}

test "a label gives what a student gets by trying each addition in each place" (seed: u64)
    with scenarios {
  var rng = random.new(seed)
  label = ["acidic", "basic", "half", "acidic half", "basic half"][rng.below(5)]
  terms = random_skeleton(edit rng)
  with_tool(() => check_completed(terms, label))
}

test "real skeletons get what a student would, under each label" with scenarios {
  set_time_limit(120s)
  (left, right) = each(
    ("MnO4^- Cl^-", "MnO2(s) Cl2"),
    ("MnO4^- H2O2", "Mn^2+ O2"),
    ("ClO3^-", "Cl2"),
    ("H2O2", "O2"),
    ("Cl2 HOH", "Cl^- ClO3^- H3O^+"),
  )
  terms = left.words().map(formula => Term { formula, is_left: true })
    + right.words().map(formula => Term { formula, is_left: false })
  label = each("acidic", "basic", "half", "acidic half", "basic half")
  with_tool(() => check_completed(terms, label))
}
