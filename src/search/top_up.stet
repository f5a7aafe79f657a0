// Chooses amounts that keep every limit, and lack as few garments as possible.
import ./board { Range }
import ./lacking { Lacking }
import ./problem { Problem }
import ./simplex
import ./whole_numbers

// No amounts that keep every limit lack fewer garments than `least`.
pub data Fewest { amounts: List<Int>, least: Int }

// The order itself keeps every limit, so there's always an answer, which lacks no more than that.
pub fn search(problem: Problem, effort: Int) -> Fewest {
  as_ordered = problem.variables.map(variable => variable.ordered)
  to_complete = problem.lacking(as_ordered).total()
  ranges = List.filled_by(as_ordered.size, at => useful_range(problem, at, to_complete))
  whole = Lacking(problem, ranges)
  if simplex.is_too_large(whole.goal.system, effort) {
    return Fewest { amounts: as_ordered, least: 0 }
  }

  lowest = whole_numbers.minimize(whole.goal, to_complete - 1, effort)
  Fewest {
    amounts: lowest.values.map(values => whole.amounts(values)) else as_ordered,
    least: lowest.least,
  }
}

// Any more than this would mend no shortage, or would lack more than `most_lacking` by itself.
fn useful_range(problem: Problem, at: Int, most_lacking: Int) -> Range {
  var high = problem.most_useful(at)
  for (index, count) in problem.variables[at].sums {
    sum = problem.sums[index]
    if sum.is_supply { high = min(high, (sum.target + most_lacking) / count) }
  }

  Range { low: 0, high }
}
