// Further inequalities that every solution in whole numbers keeps, but the simplex's corner breaks.
// Branching alone can't show that each of twenty destinations loses part of a carton.
import ./builder { negated }
import ./inequalities { Inequality, System, Terms, Weights, sum_of }
import ./simplex { Corner, Cut }

// Later cuts are made from earlier ones, and soon gain less than their rounding errors lose.
const rounds = 12

// Adds cuts to a system and to its corner.
pub fn tighten(edit system: System, edit corner: Corner, deadline: Int) {
  claim system.has_every_solution_of(old system)

  own = system.inequalities.size
  for _ in 0..rounds {
    if corner.settle(deadline) is not none { return }
    for at in reverse own..system.inequalities.size {
      if corner.drop_if_loose(at) { _ = system.inequalities.swap_remove(at) }
    }

    var found = List<Inequality>()
    for unknown in 0..system.highs.size {
      if corner.effort() >= deadline { return }
      cut = corner.cut_at(unknown) else continue
      if confirm(edit system, cut) is some(inequality) { found.push(inequality) }
    }

    for inequality in found {
      if corner.add_if_broken(inequality) { system.inequalities.push(inequality) }
    }
  }
}

// Returns what both sides of the cut's split are sure to keep.
fn confirm(edit system: System, cut: Cut) -> Inequality? {
  claim identical(system, old system)
  claim every values: List<Int> {
    if result is some(kept) and system.is_solved_by(values) {
      sum_of(kept.terms, values) <= kept.most
    }
  }

  below = Inequality { terms: cut.split, most: cut.below }
  above = Inequality { terms: negated(cut.split), most: -cut.below - 1 }
  if_below = try least_on_side(edit system, below, cut.terms, cut.if_below)
  if_above = try least_on_side(edit system, above, cut.terms, cut.if_above)
  Inequality { terms: negated(cut.terms), most: -min(if_below, if_above) }
}

fn least_on_side(
  edit system: System,
  take side: Inequality,
  terms: Terms,
  weights: Weights,
) -> Int? {
  claim identical(system, old system)
  claim every values: List<Int> {
    is_on_side = system.is_solved_by(values) and sum_of(side.terms, values) <= side.most
    if is_on_side and result is some(least) { least <= sum_of(terms, values) }
  }

  system.inequalities.push(side)
  least = system.least_of(terms, system.bounds(), weights)
  _ = system.inequalities.pop()
  least
}
