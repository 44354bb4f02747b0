// Decides what the key should say about an equation.
import ./audit { Ties }
import ./blends { Blend }
import ./change_audit
import ./changes { Change, Proposal }
import ./completion { is_completion }
import ./conservation
import ./elimination { System }
import ./equations { Equation }
import ./examples { Signs, example_count }
import ./fractions
import ./labels { Label }
import ./meaning { Mixture }
import ./recount { Balance, Rejection }

pub type Verdict =
  | single(Balance)
  // There are fewer than `example_count` examples only if the others were too large to check.
  // `with_electrons` means that they may be added and some answer has them, so each example does.
  | several(independent: Int, examples: List<Balance>, with_electrons: Bool)
  // `half_label` is a label for a half-reaction that would work in place of the equation's own.
  | impossible(List<Change>, half_label: Label?)

// Fails with a recount.Rejection if the verdict can't be checked, or turns out to be wrong.
pub fn solve(equation: Equation) -> Verdict {
  claim if succeeds { is_true(result, equation) }

  Attempt { system, is_blocked } = seek_answer(equation)
  if is_blocked { return checked_impossible(equation, system) }

  // One positive solution is enough for the rest to matter, since any other solution can be added
  // to a large multiple of it.
  if system.freedom() > 1 {
    checked_several(equation, system)
  } else {
    checked_single(equation, system)
  }
}

// Says whether there's any answer, however large. It fails if the evidence turns out to be wrong.
pub fn can_be_balanced(equation: Equation) -> Bool {
  claim if succeeds { result != meaning.has_no_answer(equation) }

  Attempt { system, is_blocked } = seek_answer(equation)
  if is_blocked { return false }

  answer = conservation.found_balance(system, equation.positions())
  if not audit.shows_answer(equation, answer) { fail Rejection.wrong }
  true
}

// The equation's system, as the search for an answer left it.
type Attempt { system: System, is_blocked: Bool }

// If the search is blocked, this checks that there's no answer. One that it finds isn't checked
// yet.
fn seek_answer(equation: Equation) -> Attempt {
  claim if succeeds and result.is_blocked { meaning.has_no_answer(equation) }

  var system = conservation.system_for(equation)
  :blocked(_, trace) = system.seek_positive(equation.must_be_positive())
    else return Attempt { system, is_blocked: false }
  if not audit.shows_no_answer(equation, conservation.derivation(equation, trace)) {
    fail Rejection.wrong
  }

  Attempt { system, is_blocked: true }
}

pub spec fn is_true(verdict: Verdict, equation: Equation) -> Bool {
  match verdict {
    :single(balance) => any mixture: Mixture {
      is_completion(balance, equation, mixture.amounts)
        and meaning.is_only_answer(equation, mixture.amounts)
    }
    :several(independent, balances, with_electrons) => independent >= 2
      and meaning.has_independent_balances(equation, independent)
      and meaning.has_different_answers(equation)
      and are_different_examples(balances, equation)
      and with_electrons == meaning.can_add_electrons(equation)
      and if with_electrons { all_have_electrons(balances) }
    :impossible(changes, half_label) => meaning.has_no_answer(equation)
      and (not changes.is_empty() or meaning.is_hopeless(equation))
      and every change in changes { is_sound(change, equation) }
      and if half_label is some(label) { not meaning.has_no_answer(equation.labelled(label)) }
  }
}

// Every Balance is in lowest terms, so different ones aren't multiples of each other.
pub spec fn are_different_examples(balances: [Balance], equation: Equation) -> Bool {
  every at, balance in balances {
    any mixture: Mixture { is_completion(balance, equation, mixture.amounts) }
      and every earlier in balances[..at] {
        earlier.coefficients != balance.coefficients
          or earlier.equation.substances != balance.equation.substances
      }
  }
}

pub spec fn all_have_electrons(balances: [Balance]) -> Bool {
  every balance in balances { meaning.has_electrons(balance.equation) }
}

pub spec fn is_sound(change: Change, equation: Equation) -> Bool {
  meaning.change_works(equation, change.dropped, change.switched)
    and meaning.change_is_needed(equation, change.dropped, change.switched)
}

fn checked_single(equation: Equation, system: System) -> Verdict {
  claim if succeeds { is_true(result, equation) }

  amounts = fractions.smallest_whole_numbers(system.solution([1])) else fail Rejection.too_large
  balance = completion.checked(equation, amounts)
  if not audit.shows_only_answer(equation, amounts, conservation.ties(equation, system)) {
    fail Rejection.wrong
  }

  :single(balance)
}

fn checked_several(equation: Equation, system: System) -> Verdict {
  claim if succeeds { is_true(result, equation) }

  independent = system.freedom()
  ties = conservation.ties(equation, system)
  answer = conservation.found_balance(system, equation.positions())
  basis = conservation.basis(system)
  if not audit.shows_several(equation, independent, ties, basis, answer) { fail Rejection.wrong }

  electrons = checked_electrons(equation, ties, basis, answer)
  :several(independent, checked_examples(equation, system, electrons), electrons is not none)
}

// Returns the position of the electrons that may be added, unless no answer has any.
fn checked_electrons(equation: Equation, ties: Ties, basis: [Blend], answer: Blend) -> Size? {
  claim if succeeds { (result is not none) == meaning.can_add_electrons(equation) }

  for at, substance in equation.substances {
    if not substance.is_addition or not substance.formula.is_electron() { continue }
    if audit.shows_can_take_part(equation, at, basis, answer) { return at }
    if not audit.shows_takes_no_part(equation, at, ties) { fail Rejection.wrong }
  }

  none
}

fn checked_examples(equation: Equation, system: System, electrons: Size?) -> List<Balance> {
  claim if succeeds { are_different_examples(result, equation) }
  claim if succeeds and electrons is not none { all_have_electrons(result) }

  signs = Signs { must_be_positive: equation.must_be_positive(), nonzero_column: electrons }
  var balances = List<Balance>()
  for amounts in examples.small_solutions(system, signs) {
    balance = completion.checked(equation, amounts) catch :too_large { continue }
    has_electrons = balance.equation.substances.any(substance => substance.formula.is_electron())
    if electrons is not none and not has_electrons { fail Rejection.wrong }
    if balances.any(
      earlier => earlier.coefficients == balance.coefficients
        and earlier.equation.substances == balance.equation.substances
    ) {
      fail Rejection.wrong
    }

    balances.push(balance)
    if balances.size == example_count { break }
  }

  balances
}

fn checked_impossible(equation: Equation, system: System) -> Verdict {
  proved require meaning.has_no_answer(equation)
  claim if succeeds { is_true(result, equation) }

  var checked = List<Change>()
  for proposal in changes.for_equation(equation) {
    checked.push(checked_change(equation, proposal))
  }

  if checked.is_empty()
      and not audit.shows_hopeless(equation, conservation.ties(equation, system)) {
    fail Rejection.wrong
  }

  :impossible(checked, working_half_label(equation))
}

fn working_half_label(equation: Equation) -> Label? {
  claim if succeeds and result is some(label) {
    not meaning.has_no_answer(equation.labelled(label))
  }

  label = try labels.with_half(try equation.label)
  if can_be_balanced(equation.labelled(label)) { label } else { none }
}

fn checked_change(equation: Equation, proposal: Proposal) -> Change {
  claim if succeeds { is_sound(result, equation) }

  Change { dropped, switched } = proposal.change
  if not change_audit.shows_change_works(equation, dropped, switched, proposal.grounds.balance) {
    fail Rejection.wrong
  }

  if not change_audit.shows_change_needed(equation, dropped, switched, proposal.grounds) {
    fail Rejection.wrong
  }

  proposal.change
}
