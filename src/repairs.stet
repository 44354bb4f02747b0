// Works out which substances stop an equation from balancing.
import ./conservation
import ./equations { Equation }

// A change that would let the equation be balanced. Substances are given by their positions in it.
pub data Repair { dropped: List<Size> }

// Returns the changes that would each work by themselves, for an equation that can't be balanced.
pub fn for_equation(equation: Equation) -> List<Repair> {
  var repairs = List<Repair>()
  if by_dropping(equation) is some(repair) { repairs.push(repair) }
  repairs
}

// Drops exactly the substances that are 0 in every solution with no negative coefficient. Returns
// none if that's all of them.
fn by_dropping(equation: Equation) -> Repair? {
  everything = positions(equation)
  var kept = copy everything
  while not kept.is_empty() {
    var system =
      conservation.system_for(Equation { substances: kept.map(at => equation.substances[at]) })
    :blocked(columns) = system.seek_positive(List.filled(kept.size, true))
      else return Repair { dropped: everything.filter(at => not kept.has(at)) }

    // Positive multiples of these add up to 0, so unless one is negative, they're all 0.
    blocked = columns.map(column => kept[column])
    kept.retain(at => not blocked.has(at))
  }

  none
}

fn positions(equation: Equation) -> List<Size> {
  List.filled_by(equation.substances.size, at => Size(at))
}
