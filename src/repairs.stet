// Works out which substances stop an equation from balancing.
import ./conservation
import ./elimination { System }
import ./equations { Equation }

// A change that would let the equation be balanced. Substances are given by their positions in it.
pub data Repair { dropped: List<Size>, switched: List<Size> = [] }

// Returns the changes that would each work by themselves, for an equation that can't be balanced.
pub fn for_equation(equation: Equation) -> List<Repair> {
  var repairs = List<Repair>()
  if by_dropping(equation) is some(repair) { repairs.push(repair) }
  repairs + by_switching(equation)
}

// Drops exactly the substances that are 0 in every solution with no negative coefficient. Returns
// none if that's all of them.
fn by_dropping(equation: Equation) -> Repair? {
  everything = equation.positions()
  var kept = copy everything
  while not kept.is_empty() {
    var system =
      conservation.system_for(Equation { substances: kept.map(at => equation.substances[at]) })
    :blocked(columns, _) = system.seek_positive(List.filled(kept.size, true))
      else return Repair { dropped: everything.filter(at => not kept.has(at)) }

    // Positive multiples of these add up to 0, so unless one is negative, they're all 0.
    blocked = columns.map(column => kept[column])
    kept.retain(at => not blocked.has(at))
  }

  none
}

// Returns ways to keep every substance that can take part on one side or the other.
//
// Finding the very fewest to switch can take exponential time. So this starts from each substance
// in turn, and keeps the best results. That finds every repair that switches just one substance,
// since each gets to be considered last.
fn by_switching(equation: Equation) -> List<Repair> {
  var system = conservation.system_for(equation).without_traces()
  dropped = equation.positions().filter(at => system.is_always_zero(at))
  movable = equation.positions().filter(at => not dropped.has(at))

  var choices = List<List<Size>>()
  for start in 0..movable.size {
    switched =
      forced_switches(edit system, movable[start..] + movable[..start], equation.substances.size)
    if switched.is_empty() { return [] }  // Dropping is enough.
    choices.push_unique(switched)
  }

  fewest = choices.map(switched => switched.size).min() else return []
  choices.filter(switched => switched.size == fewest).map(switched => Repair { dropped, switched })
}

// Leaves each substance in `order` on its side, unless those that were left before it rule that
// out. It's then negative in every solution that suits them, so it has to switch.
fn forced_switches(edit system: System, order: [Size], substance_count: Size) -> List<Size> {
  var stays = List.filled(substance_count, false)
  for at in order {
    stays[at] = true
    if system.seek_positive(stays) is :blocked(_, _) { stays[at] = false }
  }

  order.filter(at => not stays[at]).sorted()
}
