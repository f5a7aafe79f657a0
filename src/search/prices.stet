// Cuts that come from solving each destination by itself, in whole numbers.
//
// At the simplex's corner, the inequalities that destinations share put a price on each unknown. No
// solution pays less for a destination than the least that its own inequalities allow.
import ./builder { common_divisor, divided, negated }
import ./inequalities { Inequality, System, Terms, Weights, sum_of, unreachable, value_of }
import ./simplex { Corner }
import ./whole_numbers { Goal, minimize }

const rounds = 8

// Prices are rounded to this fraction of a garment, so that the common ones stay exact.
const parts_per_garment = 5040.0

// Dearer unknowns than this could overflow a sum.
const most_worth = 1e15

// Adds cuts to a system and to its corner. Each of `places` lists one destination's unknowns.
pub fn tighten(edit system: System, edit corner: Corner, places: [List<Int>], effort: Int) {
  claim system.has_every_solution_of(old system)

  deadline = corner.effort() + effort
  for _ in 0..rounds {
    if corner.settle(deadline) is not none { return }
    (weights, had) = (corner.cost_weights(), copy system)
    for unknowns in places {
      if corner.effort() >= deadline { return }
      costs = prices_of(had, weights, unknowns) else continue
      (cut, spent) = cut_for(system, unknowns, costs, effort / (2 * places.size))
      corner.count(spent)
      if corner.add_if_broken(cut) { system.inequalities.push(cut) }
    }

    if system.inequalities.size == had.inequalities.size { return }
  }
}

// Returns that some unknowns cost at least what they do by themselves, and the effort that it took.
fn cut_for(system: System, unknowns: [Int], costs: Terms, effort: Int) -> (Inequality, Int) {
  claim every values: List<Int> {
    if system.is_solved_by(values) { sum_of(result.0.terms, values) <= result.0.most }
  }

  lowest = minimize(Goal { system: part_of(system, unknowns), costs }, unreachable - 1, effort)
  cut = Inequality { terms: negated(among_all(costs, unknowns)), most: -lowest.least }
  (cut, lowest.effort + 10 * system.inequalities.size)
}

spec fn picked(unknowns: [Int], values: [Int]) -> [Int] {
  unknowns.map(unknown => value_of(unknown, values))
}

// This is the reverse of `within`.
fn among_all(terms: Terms, unknowns: [Int]) -> Terms {
  claim every values: List<Int> {
    sum_of(result, values) == sum_of(terms, picked(unknowns, values))
  }

  var renumbered: Terms = []
  for (at, factor) in terms { renumbered.push((unknowns[at], factor)) }
  renumbered
}

// Returns an inequality with each unknown as its position among `unknowns`, if they're all there.
fn within(inequality: Inequality, unknowns: [Int]) -> Inequality? {
  claim every values: List<Int> {
    if result is some(found) {
      found.most == inequality.most
        and sum_of(found.terms, picked(unknowns, values)) == sum_of(inequality.terms, values)
    }
  }

  var terms: Terms = []
  for (unknown, factor) in inequality.terms { terms.push((try unknowns.find(unknown), factor)) }
  Inequality { terms, most: inequality.most }
}

fn part_of(system: System, unknowns: [Int]) -> System {
  claim every values: List<Int> {
    if system.is_solved_by(values) { result.is_solved_by(picked(unknowns, values)) }
  }

  System {
    highs: unknowns.map(unknown => system.highs[unknown]),
    inequalities: system.inequalities.filter_map(inequality => within(inequality, unknowns)),
  }
}

fn prices_of(system: System, weights: Weights, unknowns: [Int]) -> Terms? {
  var prices = List.filled(system.highs.size, 0.0)
  for at, inequality in system.inequalities {
    if weights.of_inequalities[at] == 0 or within(inequality, unknowns) is not none { continue }
    weight = parts_per_garment * F64(weights.of_inequalities[at]) / F64(weights.of_terms)
    for (unknown, factor) in inequality.terms { prices[unknown] += weight * F64(factor) }
  }

  worth = unknowns.sum(unknown => prices[unknown].abs() * F64(system.highs[unknown] + 1))
  terms = List
    .filled_by(unknowns.size, at => (at, prices[unknowns[at]].round().to_int_clamped()))
    .filter(term => term.1 != 0)
  if worth < most_worth and not terms.is_empty() {
    divided(terms, common_divisor(terms))
  } else {
    none
  }
}
