// The cheapest solution of some inequalities in whole numbers, by branch and bound. The simplex
// only guides it, and each bound is checked exactly.
import ./cuts
import ./inequalities { Bounds, System, Terms, Weights, add_up, sum_of, unreachable }
import ./simplex { Corner }

// Anything nearer than this to a whole number is taken for one.
const least_fraction = 1e-5

// Deeper branches are left untried, so that the stack can't run out.
const max_depth = 2_000

// The `leading` unknowns are made whole before the others.
pub data Goal { system: System, costs: Terms, leading: List<Int> = [] }

// No solution costs less than `least`.
pub data Lowest { values: List<Int>?, least: Int, effort: Int = 0 }

pub spec fn Goal.is_never_below(self, least: Int) -> Bool {
  every values: List<Int> {
    if @system.is_solved_by(values) { least <= sum_of(@costs, values) }
  }
}

// Goes by the unknowns' ranges alone.
fn Goal.plain_least(self) -> Int {
  claim @is_never_below(result)

  weights = Weights { of_inequalities: List.filled(@system.inequalities.size, 0), of_terms: 1 }
  @system.least_of(@costs, @system.bounds(), weights) else panic("a cost fits in an Int")
}

pub fn Goal.rounded(self, unknowns: [F64]) -> List<Int> {
  List.filled_by(unknowns.size, at => unknowns[at].round().to_int_clamped(0, @system.highs[at]))
}

// Looks for the cheapest solution that costs at most `most`. Cuts only pay if plain branching
// fails.
pub fn minimize(goal: Goal, most: Int, effort: Int) -> Lowest {
  claim goal.is_never_below(result.least)

  if simplex.is_too_large(goal.system, effort) {
    return Lowest { values: none, least: goal.plain_least() }
  }

  minimize_from(goal, Corner(goal.system, goal.costs), most, effort)
}

// Does the same from a corner that may be settled already.
pub fn minimize_from(take goal: Goal, take corner: Corner, most: Int, effort: Int) -> Lowest {
  claim (old goal).is_never_below(result.least)

  (bounds, start) = (goal.system.bounds(), corner.effort())
  var guide = Guide { corner, most, deadline: start + effort / 8 }
  var least = explore(goal, bounds, goal.plain_least(), max_depth, edit guide)
  if least <= guide.most {
    guide.corner.set_bounds(bounds)
    cuts.tighten(edit goal.system, edit guide.corner, start + effort / 2)
    guide.deadline = (guide.corner.effort() + start + effort) / 2
    least = explore(goal, bounds, least, max_depth, edit guide)
  }

  // A search that stops halfway raises no bound, so the last ones rule out a few costs at a time.
  guide.deadline = start + effort
  var step = 0
  while least <= guide.most and step < unreachable / 4 and not guide.is_spent() {
    guide.target = min(least + step, guide.most)
    least = explore(goal, bounds, least, max_depth, edit guide)
    step = 2 * step + 1
  }

  Lowest { values: guide.best, least, effort: guide.corner.effort() - start }
}

// Returns a cost that no solution within the bounds is below. `known` is one such already.
fn explore(goal: Goal, bounds: Bounds, known: Int, depth: Int, edit guide: Guide) -> Int {
  claim every values: List<Int> {
    cost = sum_of(goal.costs, values)
    if goal.system.is_solved_by(values) and bounds.hold(values) and known <= cost { result <= cost }
  }

  if not guide.wants(known) or guide.is_spent() or depth == 0 { return known }

  weights = guide.settle(bounds)
  least = max(goal.system.least_of(goal.costs, bounds, weights) else known, known)
  guide.try_rounding(goal)
  if not guide.wants(least) { return least }

  split = guide.choose_split(goal, bounds) else return least
  (first, second) = split.sides(bounds)
  in_first = explore(goal, first, least, depth - 1, edit guide)
  min(in_first, explore(goal, second, least, depth - 1, edit guide))
}

// An unknown is either at most `below`, or more.
data Split { unknown: Int, below: Int, is_up_first: Bool }

fn Split.sides(self, bounds: Bounds) -> (Bounds, Bounds) {
  claim every values: List<Int> {
    if bounds.hold(values) { result.0.hold(values) or result.1.hold(values) }
  }

  var down = copy bounds, up = copy bounds
  down.highs[@unknown] = @below
  up.lows[@unknown] = @below + 1
  if @is_up_first { (up, down) } else { (down, up) }
}

// What steers the search.
type Guide {
  corner: Corner,
  most: Int,                  // A dearer solution is of no use.
  target: Int = unreachable,  // Nor is one that's dearer than this looked for, for now.
  deadline: Int,
  best: List<Int>? = none,
}

fn Guide.wants(self, cost: Int) -> Bool { cost <= min(@most, @target) }

fn Guide.is_spent(self) -> Bool { @corner.effort() >= @deadline }

fn Guide.settle(edit self, bounds: Bounds) -> Weights {
  @corner.set_bounds(bounds)
  @corner.settle(@deadline) else @corner.cost_weights()
}

fn Guide.try_rounding(edit self, goal: Goal) {
  values = goal.rounded(@corner.unknowns())
  cost = add_up(goal.costs, values)
  if cost <= @most and goal.system.accepts(values) { (@best, @most) = (values, cost - 1) }
}

// Prefers an unknown that's sure to raise the cost on both sides.
fn Guide.choose_split(edit self, goal: Goal, bounds: Bounds) -> Split? {
  values = @corner.unknowns()
  var open = List.filled_by(values.size, at => at).filter(at => {
    (values[at] - values[at].round()).abs() > least_fraction
      and F64(bounds.lows[at]) < values[at] < F64(bounds.highs[at])
  })

  if open.any(at => goal.leading.has(at)) { open.retain(at => goal.leading.has(at)) }
  rises = open.map(at => @corner.rises_to_round(at))
  chosen = try rises.find_max_by(((down, up)) => (down + 1e-3) * (up + 1e-3))
  unknown = open[chosen]
  below = values[unknown].to_int_clamped(bounds.lows[unknown], bounds.highs[unknown])
  Split { unknown, below, is_up_first: rises[chosen].1 < rises[chosen].0 }
}
