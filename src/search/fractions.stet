// What could ship if cartons could be split. If even that breaks a limit, then there's no plan.
//
// Surpluses only count here where none is allowed, as with the supply. An inequality whose factors
// share a divisor is rounded, so a total that may be 79 short can lack only six cartons of 12.
//
// That settles a plain order, as README.md defines it. Its inequalities then have factors of 1, and
// each is about one line, one color, one destination or everything. That's a flow through a
// network, so every corner is in whole cartons.
import ./builder { Builder, Formula, negated }
import ./inequalities { System }
import ./problem { Problem }
import ./simplex

// `near` has amounts in fractions, rounded to whole ones. They may then break some rules.
pub type Verdict = impossible | near(List<Int>) | too_large

pub fn solve(problem: Problem, effort: Int) -> Verdict {
  system = system_of(problem)
  outcome = simplex.solve(system, effort) else return :too_large
  if outcome.weights is some(weights) and system.is_ruled_out_by(weights) { return :impossible }

  :near(List.filled_by(problem.variables.size, at => {
    system.highs[at] - outcome.values[at].round().to_int_clamped(0, system.highs[at])
  }))
}

// The first unknowns say how far each variable is cut below the most that it's worth shipping. The
// rest are shortages.
fn system_of(problem: Problem) -> System {
  highs = List.filled_by(problem.variables.size, at => {
    min(problem.most_useful(at), problem.variables[at].most)
  })

  var gaps = problem.sums.map(sum => Formula { constant: sum.target })
  for at, variable in problem.variables {
    for (sum, count) in variable.sums {
      gaps[sum].terms.push((at, count))
      gaps[sum].constant -= count * highs[at]
    }
  }

  var builder = Builder(highs), loads = Map<Int, List<Formula>>()
  for at, sum in problem.sums {
    if sum.over_rules.any(rule => problem.rules[rule].allowed == 0) {
      builder.add(negated(gaps[at].terms), gaps[at].constant)
    }

    if sum.short_rules.is_empty() { continue }
    shortage = builder.shortage(gaps[at], sum.target)
    for rule in sum.short_rules { loads.get_or_insert(rule, []).push(shortage) }
  }

  for rule, shortages in loads { builder.limit(shortages, problem.rules[rule].allowed) }
  builder.system()
}
