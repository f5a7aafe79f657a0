// What could ship if cartons could be split. If even that breaks a limit, then there's no plan.
//
// Surpluses only count here where none is allowed, as with the supply. An inequality whose factors
// share a divisor is rounded, so a total that may be 79 short can lack only six cartons of 12.
//
// That settles a plain order, as README.md defines it. Its inequalities then have factors of 1, and
// each is about one line, one color, one destination or everything. That's a flow through a
// network, so every corner is in whole cartons.
import ./inequalities { Inequality, System }
import ./problem { Problem }
import ./simplex

// `near` has amounts in fractions, rounded to whole ones. They may then break some rules.
pub type Verdict = impossible | near(List<Int>) | too_large

pub fn solve(problem: Problem, effort: Int) -> Verdict {
  system = system_of(problem)
  outcome = simplex.solve(system, effort) else return :too_large
  if outcome.weights is some(weights) and system.is_ruled_out_by(weights) { return :impossible }

  :near(List.filled_by(problem.variables.size, at => {
    system.highs[at] - outcome.values[at].round().to_int_clamped(0, system.highs[at])
  }))
}

// Some terms, as an Inequality has, and a number that's added to them.
data Formula { terms: List<(Int, Int)> = [], constant: Int }

// The first unknowns say how far each variable is cut below the most that it's worth shipping. The
// rest are shortages.
fn system_of(problem: Problem) -> System {
  highs = List.filled_by(problem.variables.size, at => most_useful(problem, at))
  var gaps = problem.sums.map(sum => Formula { constant: sum.target })
  for at, variable in problem.variables {
    for (sum, count) in variable.sums {
      gaps[sum].terms.push((at, count))
      gaps[sum].constant -= count * highs[at]
    }
  }

  var builder = Builder { highs }, loads = Map<Int, List<Formula>>()
  for at, sum in problem.sums {
    if sum.over_rules.any(rule => problem.rules[rule].allowed == 0) {
      builder.add(negated(gaps[at].terms), gaps[at].constant)
    }

    if sum.short_rules.is_empty() { continue }
    shortage = builder.shortage(gaps[at], sum.target)
    for rule in sum.short_rules { loads.get_or_insert(rule, []).push(shortage) }
  }

  for rule, shortages in loads {
    builder.add(
      shortages.flat_map(shortage => copy shortage.terms),
      problem.rules[rule].allowed - shortages.sum(shortage => shortage.constant),
    )
  }

  System {
    highs: builder.highs,
    inequalities: builder.tightest.map((terms, most) => Inequality { terms, most }),
  }
}

// Any more than this would mend no shortage, or would take more garments than there are.
fn most_useful(problem: Problem, at: Int) -> Int {
  variable = problem.variables[at]
  var enough = 0
  for (index, count) in variable.sums {
    sum = problem.sums[index]
    if not sum.short_rules.is_empty() { enough = max(enough, sum.target.ceil_div(count)) }
  }

  min(enough, variable.most)
}

type Builder {
  highs: List<Int>,
  tightest: Map<List<(Int, Int)>, Int> = Map(),  // The most that each list of terms may add up to.
  shortage_of: Map<Formula, Int> = Map(),
}

fn Builder.add(edit self, terms: [(Int, Int)], most: Int) {
  var factors = Map<Int, Int>()
  for (unknown, factor) in terms { factors.get_or_insert(unknown, 0) += factor }
  merged = factors.map((unknown, factor) => (unknown, factor)).sorted()
  divisor = common_divisor(merged)
  rounded = most.floor_div(divisor)
  edit known = @tightest.get_or_insert(divided(merged, divisor), rounded)
  known = min(known, rounded)
}

// `gap` is how far a sum is below its target. If it can be negative, then the shortage takes an
// unknown of its own, which gaps that are in proportion can share.
fn Builder.shortage(edit self, gap: Formula, target: Int) -> Formula {
  if gap.constant >= 0 { return gap }

  divisor = common_divisor(gap.terms).gcd(target)
  unit = Formula { terms: divided(gap.terms, divisor), constant: gap.constant / divisor }
  if not @shortage_of.has(unit) {
    @shortage_of[unit] = @highs.size
    @add(unit.terms + [(@highs.size, -1)], -unit.constant)
    @highs.push(target / divisor)
  }

  Formula { terms: [(@shortage_of[unit], divisor)], constant: 0 }
}

fn common_divisor(terms: [(Int, Int)]) -> Int {
  var divisor = 0
  for (_, factor) in terms { divisor = divisor.gcd(factor) }
  divisor
}

fn divided(terms: [(Int, Int)], divisor: Int) -> List<(Int, Int)> {
  terms.map(((unknown, factor)) => (unknown, factor / divisor))
}

fn negated(terms: [(Int, Int)]) -> List<(Int, Int)> { divided(terms, -1) }
