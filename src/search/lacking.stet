// How many garments a choice of amounts lacks, as a cost for whole numbers to lower.
//
// The inequalities say what every limit does, on both sides. Unlike a Board's rules, they let more
// of a garment ship than is on hand, and they allow no thin carton.
import ./board { Range }
import ./builder { Builder, Formula, common_divisor, divided, negated }
import ./inequalities { Terms }
import ./problem { Problem, Sum, Variable }
import ./whole_numbers { Goal }

// The goal's first unknowns say how many steps each of the `free` variables is cut below the top of
// its range. `places` has those of each destination, along with its shortages.
pub type Lacking {
  pub readonly goal: Goal,
  pub readonly places: List<List<Int>>,
  tops: List<Int>,
  steps: List<Int>,
  free: List<Int>,
}

// There's a range for each variable, and some choice within them has to keep every limit with no
// thin carton.
pub fn Lacking.new(problem: Problem, ranges: [Range]) -> Lacking {
  free = List.filled_by(ranges.size, at => at).filter(at => ranges[at].low < ranges[at].high)
  steps = problem.variables.map(step_of)
  tops = List.filled_by(ranges.size, at => ranges[at].high - ranges[at].high % steps[at])
  var draft = Draft {
    problem,
    builder: Builder(free.map(at => (tops[at] - ranges[at].low) / steps[at])),
    gaps: gaps_at(problem, tops),
  }

  for unknown, at in free { draft.add_cut(unknown, problem.variables[at]) }
  totals = draft.add_supply_totals()
  for unknown, at in free { draft.forbid_thin(unknown, problem.variables[at], tops[at]) }
  draft.add_limits()
  costs = draft.add_costs()

  goal = Goal { system: draft.builder.system(), costs, leading: totals }
  Lacking { goal, places: draft.places(), tops, steps, free }
}

// If every part-filled carton would be thin, the search does far better by counting whole ones.
fn step_of(variable: Variable) -> Int {
  if variable.min_fill == variable.per_carton { variable.per_carton } else { 1 }
}

// Turns a solution of the goal into an amount for each variable.
pub fn Lacking.amounts(self, values: [Int]) -> List<Int> {
  var amounts = @tops
  for unknown, at in @free { amounts[at] -= @steps[at] * values[unknown] }
  amounts
}

// A goal that's being built.
type Draft {
  problem: read Problem,
  builder: Builder,
  gaps: List<Formula>,                   // How far each sum is below its target.
  alike: Map<Terms, List<Int>> = Map(),  // The cuts, by what one step saves of each supply.
  destinations: Map<Int, Text> = Map(),  // For each unknown that's about just one.
}

// Returns how far each sum is below its target with these amounts.
fn gaps_at(problem: Problem, amounts: [Int]) -> List<Formula> {
  var gaps = problem.sums.map(sum => Formula { constant: sum.target })
  for at, variable in problem.variables {
    for (sum, count) in variable.sums { gaps[sum].constant -= count * amounts[at] }
  }

  gaps
}

// Each step that a variable is cut widens the gaps of its sums. A supply's gap gets its terms
// later, from the totals.
fn Draft.add_cut(edit self, cut: Int, variable: Variable) {
  var supplies: Terms = []
  for (sum, count) in variable.sums {
    per_step = count * step_of(variable)
    if @problem.sums[sum].is_supply {
      supplies.push((sum, per_step))
    } else {
      @gaps[sum].terms.push((cut, per_step))
    }
  }

  @alike.get_or_insert(supplies, []).push(cut)
  @destinations[cut] = variable.line.destination
}

// Lines with the same unit draw on the supply as one, so the search can settle their total first.
// Returns the unknown for each total.
fn Draft.add_supply_totals(edit self) -> List<Int> {
  var totals = List<Int>()
  for supplies, cuts in @alike {
    total = total_of(edit @builder, cuts)
    totals.push(total)
    for (sum, count) in supplies { @gaps[sum].terms.push((total, count)) }
  }

  totals
}

// Returns an unknown that's at most the sum of these. The costs will raise it as far as that helps.
fn total_of(edit builder: Builder, unknowns: [Int]) -> Int {
  if unknowns is [only] { return only }

  terms = unknowns.map(unknown => (unknown, 1))
  total = builder.unknown(builder.highest(Formula { terms, constant: 0 }))
  builder.add(negated(terms) + [(total, 1)], 0)
  total
}

// Says that a line's cartons have no more room to spare than its last one may. That takes an
// unknown for how many fewer there are than at the `top` of its range.
fn Draft.forbid_thin(edit self, cut: Int, variable: Variable, top: Int) {
  if variable.min_fill <= step_of(variable) { return }  // No step can leave a thin carton.

  fewer = @builder.unknown(top.ceil_div(variable.per_carton))
  room_at_top = (-top).floor_mod(variable.per_carton)
  more_room: Terms = [(cut, 1), (fewer, -variable.per_carton)]
  @builder.add(negated(more_room), room_at_top)
  @builder.add(more_room, variable.per_carton - variable.min_fill - room_at_top)
  @destinations[fewer] = variable.line.destination
}

fn Draft.add_limits(edit self) {
  problem = @problem
  var loads = List.filled(problem.rules.size, List<Formula>())
  for at, sum in problem.sums {
    if sum.is_supply { continue }
    shortage = shortage_of(edit @builder, problem, sum, @gaps[at])
    if shortage.terms is [(unknown, _)] {
      @destinations[unknown] = @destinations[@gaps[at].terms[0].0]
    }

    surplus = Formula {
      terms: shortage.terms + negated(@gaps[at].terms),
      constant: shortage.constant - @gaps[at].constant,
    }

    for rule in sum.short_rules { loads[rule].push(shortage) }
    if shortage != @gaps[at] {
      for rule in sum.over_rules { loads[rule].push(surplus) }
    }
  }

  for at, rule in problem.rules {
    if loads[at].sum(load => @builder.highest(load)) > rule.allowed {
      @builder.limit(loads[at], rule.allowed)
    }
  }
}

// A sum that's always on one side of its target needs no unknown for its shortage.
fn shortage_of(edit builder: Builder, problem: Problem, sum: Sum, gap: Formula) -> Formula {
  widest = builder.highest(gap)
  if widest <= 0 { return Formula { constant: 0 } }
  if gap.constant < 0 and sum.over_rules.any(rule => problem.rules[rule].allowed == 0) {
    builder.add(negated(gap.terms), gap.constant)
    return gap
  }

  builder.shortage(gap, widest)
}

// Each garment that's lacking costs 1.
fn Draft.add_costs(edit self) -> Terms {
  var costs: Terms = []
  for at, sum in @problem.sums {
    if sum.is_supply and @gaps[at].constant < 0 { costs.push((lack(edit @builder, @gaps[at]), 1)) }
  }

  costs
}

// Returns an unknown for how far a supply's gap is below 0.
fn lack(edit builder: Builder, gap: Formula) -> Int {
  lacked = builder.unknown(-gap.constant)
  builder.add(negated(gap.terms) + [(lacked, -1)], gap.constant)

  // If the garment ships in fours and 7 are lacking, one step down leaves 3 and the next none. The
  // line through those two steps keeps a plain order's corners in whole cartons.
  step = common_divisor(gap.terms)
  if step > 1 and gap.constant % step != 0 {
    last = -gap.constant % step
    steps = divided(gap.terms, step).map(((unknown, factor)) => (unknown, -factor * last))
    builder.add(steps + [(lacked, -1)], -last * (-gap.constant).ceil_div(step))
  }

  lacked
}

// Returns the unknowns of each destination.
fn Draft.places(self) -> List<List<Int>> {
  @destinations.keys().group_by(unknown => copy @destinations[unknown]).values()
}
