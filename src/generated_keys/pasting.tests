// Runs the real main on generated equations, with and without subscripts and superscripts.
import random
import server/scenarios
import ../test_helpers/key_reader { entries_for }
import ../test_helpers/random_equations { planted_equation, random_skeleton }
import ../test_helpers/restyling
import ../test_helpers/terms { Term, typed }
import ../test_helpers/tool { with_tool }

test "a pasted equation gets the entry that it gets in plain characters" (seed: u64)
    with scenarios {
  var rng = random.new(seed)
  ending = ["", " (acidic)", " (basic)", " (half)", " (acidic half)", " (basic half)"][rng.below(6)]
  var plain = List<Text>(), pasted = List<Text>()
  for terms in [planted_equation(edit rng), random_skeleton(edit rng)] {
    formatted = terms.map(term => Term {
      ..term,
      formula: restyling.partly_formatted(term.formula, edit rng),
    })

    plain.push(typed(terms) + ending)
    pasted.push(typed(formatted) + ending)
  }

  with_tool(() => {
    expect entries_for(pasted).map(entry => restyling.retyped(entry)) == entries_for(plain)
  })
}
