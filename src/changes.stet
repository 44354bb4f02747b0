// Works out which typed substances stop an equation from balancing. Throughout, an addition may
// be on either side or left out.
import ./change_audit { Grounds }
import ./conservation
import ./elimination { System }
import ./equations { Equation }
import ./laws { Derivation }

// A change that would let the equation be balanced. Substances are given by their positions in it.
pub data Change { dropped: List<Size>, switched: List<Size> = [] }

pub data Proposal { change: Change, grounds: Grounds }

// Returns the changes that would each work by themselves, for an equation that can't be balanced.
pub fn for_equation(equation: Equation) -> List<Proposal> {
  var proposals = List<Proposal>()
  if by_dropping(equation) is some(proposal) { proposals.push(proposal) }
  proposals + by_switching(equation)
}

// Drops exactly the substances that are 0 in every solution with no negative coefficient. Returns
// none if that's all of them.
fn by_dropping(equation: Equation) -> Proposal? {
  everything = equation.positions()
  var kept = copy everything, for_dropping = List<Derivation>()
  while kept.any(at => not equation.substances[at].is_addition) {
    remainder = Equation { substances: kept.map(at => equation.substances[at]) }
    var system = conservation.system_for(remainder)
    :blocked(columns, trace) = system.seek_positive(remainder.must_be_positive())
      else return Proposal {
        change: Change { dropped: everything.filter(at => not kept.has(at)) },
        grounds: Grounds { balance: conservation.found_balance(system, kept), for_dropping },
      }

    // Positive multiples of these add up to 0, so unless one is negative, they're all 0.
    blocked = columns.map(column => kept[column])
    kept.retain(at => not blocked.has(at))
    for_dropping.push(conservation.derivation(remainder, trace))
  }

  none
}

// Returns ways to keep every substance that can take part on one side or the other.
//
// Finding the very fewest to switch can take exponential time. So this starts from each substance
// in turn, and keeps the best results. That finds every change that switches just one substance,
// since each gets to be considered last.
fn by_switching(equation: Equation) -> List<Proposal> {
  var traced = conservation.system_for(equation)
  var system = traced.without_traces()
  typed = equation.positions().filter(at => not equation.substances[at].is_addition)
  dropped = typed.filter(at => system.is_always_zero(at))
  movable = typed.filter(at => not dropped.has(at))

  var choices = List<List<Size>>()
  for start in 0..movable.size {
    switched =
      forced_switches(edit system, movable[start..] + movable[..start], equation.substances.size)
    if switched.is_empty() { return [] }  // Dropping is enough.
    choices.push_unique(switched)
  }

  fewest = choices.map(switched => switched.size).min() else return []
  choices.filter(switched => switched.size == fewest).map(switched => {
    change = Change { dropped, switched }
    Proposal { change, grounds: grounds_for_switching(equation, edit traced, change) }
  })
}

// Leaves each substance in `order` on its side, unless those that were left before it rule that
// out. It's then negative in every solution that suits them, so it has to switch.
fn forced_switches(edit system: System, order: [Size], substance_count: Size) -> List<Size> {
  var stays = List.filled(substance_count, false)
  for at in order {
    stays[at] = true
    if system.seek_positive(stays) is :blocked(_, _) { stays[at] = false }
  }

  order.filter(at => not stays[at]).sorted()
}

// Repeats the searches that decided a change, this time with traces.
fn grounds_for_switching(equation: Equation, edit system: System, change: Change) -> Grounds {
  var stays = equation.must_be_positive()
  for at in change.dropped + change.switched { stays[at] = false }

  for_dropping = change.dropped.map(at => law_against(equation, edit system, stays, at))
  for_switching = change.switched.map(at => law_against(equation, edit system, stays, at))
  _ = system.seek_positive(stays)
  Grounds {
    balance: conservation.found_balance(system, equation.positions()),
    for_dropping,
    for_switching,
  }
}

// Returns the law that stops one more substance from staying. If the arithmetic went wrong and
// there's none, it returns an empty one, which the audit rejects.
fn law_against(
  equation: Equation,
  edit system: System,
  take stays: List<Bool>,
  at: Size,
) -> Derivation {
  stays[at] = true
  :blocked(_, trace) = system.seek_positive(stays) else return []
  conservation.derivation(equation, trace)
}
