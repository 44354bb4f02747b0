// Runs the real main on large generated equations, and recounts the printed answers.
import random
import server/scenarios
import ../test_helpers/key_reader { check_answered, entries_for }
import ../test_helpers/random_equations { planted_equation }
import ../test_helpers/terms { typed }
import ../test_helpers/tool { with_tool }

test "the printed answers are right, whatever bad equations lie between them" (seed: u64)
    with scenarios {
  var rng = random.new(seed)
  planted = List.filled_by(2, _ => planted_equation(edit rng))
  with_tool(() => {
    entries = entries_for(planted.flat_map(terms => [
      "C02 -> C",
      "H4294967297 -> H4294967296",
      typed(terms),
    ]))
    for at, terms in planted {
      expect entries[3 * at].starts_with("Not understood: line {9 * at + 1}, ")
      expect entries[3 * at + 1].starts_with("Refused: the coefficients are too large")
      check_answered(terms, entries[3 * at + 2])
    }
  })
}
