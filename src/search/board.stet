// The state that the searches share: a range of amounts for each variable, and how well any choice
// within those ranges could do. The figures are lower bounds, and are exact once each range is one
// amount.
import ./problem { Problem, Variable, unpacked_kind }

// Holding or relabeling a carton is 1 of work, and filling one by hand adds this much.
const repack_work = 3

pub data Range { low: Int, high: Int } where 0 <= low <= high

pub fn exactly(amount: Int) -> Range { Range { low: amount, high: amount } }

// Fewer thin cartons are better, then less work, and then fewer garments of difference from the
// order's lines. Work is counted from that of holding every carton, so it's usually negative.
pub data Cost { thin: Int = 0, work: Int = 0, difference: Int = 0 }
pub Cost is Ordered

pub type Board {
  pub readonly problem: read Problem,
  pub readonly ranges: List<Range>,
  pub readonly cost: Cost,
  pub readonly broken_rules: Int = 0,
  pub readonly effort: Int = 0,  // A measure of the time spent, which is the same on any machine.
  least: List<Int>,              // By sum.
  most: List<Int>,               // By sum.
  loads: List<Int>,              // By rule.
  wanted_of_kind: List<Int>,
}

// Starts with nothing shipped.
pub fn Board.new(problem: Problem) -> Board {
  var board = Board {
    problem,
    ranges: List.filled(problem.variables.size, exactly(0)),
    cost: Cost {
      difference: problem.variables.sum(variable => variable.ordered * variable.unit_size),
    },
    least: List.filled(problem.sums.size, 0),
    most: List.filled(problem.sums.size, 0),
    loads: List.filled(problem.rules.size, 0),
    wanted_of_kind: List.filled(problem.packed_of_kind.size, 0),
  }

  for sum in problem.sums { board.add_load(sum.short_rules, sum.target) }
  board
}

// Returns by how many garments a rule is broken.
pub fn Board.excess(self, rule: Int) -> Int { max(@loads[rule] - @problem.rules[rule].allowed, 0) }

// Returns whether no rule is broken, other than by shipping more of a garment than is on hand.
pub fn Board.keeps_limits(self) -> Bool {
  @broken_rules == @problem.supplies.count((_, sum) => @least[sum] > @problem.sums[sum].target)
}

// Counts a pass over some rules or variables, which is much quicker than changing as many.
pub fn Board.count_pass(edit self, items: Int) { @effort += items / 4 }

pub fn Board.amounts(self) -> List<Int> { @ranges.map(range => range.low) }

pub fn Board.set_all(edit self, amounts: [Int]) {
  for at, amount in amounts { @set(at, exactly(amount)) }
}

pub fn Board.set(edit self, at: Int, range: Range) {
  problem = @problem
  variable = problem.variables[at]
  before = replace(edit @ranges[at], range)
  for (index, count) in variable.sums {
    sum = problem.sums[index]
    was_short = max(sum.target - @most[index], 0)
    was_over = max(@least[index] - sum.target, 0)
    @most[index] += count * (range.high - before.high)
    @least[index] += count * (range.low - before.low)
    @add_load(sum.short_rules, max(sum.target - @most[index], 0) - was_short)
    @add_load(sum.over_rules, max(@least[index] - sum.target, 0) - was_over)
  }

  @add_cost(variable, before, -1)
  @add_cost(variable, range, 1)
  @effort += 2 + variable.sums.size + variable.parts.size
}

fn Board.add_load(edit self, rules: [Int], change: Int) {
  if change == 0 { return }
  for rule in rules {
    if @excess(rule) > 0 { @broken_rules -= 1 }
    @loads[rule] += change
    if @excess(rule) > 0 { @broken_rules += 1 }
  }
}

// With a `sign` of -1, this takes back what it added.
fn Board.add_cost(edit self, variable: Variable, range: Range, sign: Int) {
  if variable.min_fill > 1 and variable.filled_up(range.low) > range.high { @cost.thin += sign }

  nearest = variable.ordered.clamp(range.low, range.high)
  @cost.difference += sign * (nearest - variable.ordered).abs() * variable.unit_size

  @cost.work -= sign * min(range.high / variable.per_carton, variable.full.in_place)
  @want(variable.full.kind, sign * (range.low / variable.per_carton))

  part = best_part(variable, range)
  if part.may_stay { @cost.work -= sign }
  if part.sure_kind is some(kind) { @want(kind, sign) }
}

// Cartons that are wanted beyond those that are packed have to be filled by hand.
fn Board.want(edit self, kind: Int, change: Int) {
  lacking = @wanted_of_kind[kind] - @problem.packed_of_kind[kind]
  @wanted_of_kind[kind] += change
  @cost.work += repack_work * (max(lacking + change, 0) - max(lacking, 0))
}

// The best case for a line's part-filled carton: whether one that's in place may stay, and the kind
// that it's sure to need, if there is one.
data BestPart { may_stay: Bool, sure_kind: Int? }

fn best_part(variable: Variable, range: Range) -> BestPart {
  var may_stay = false, kind = unpacked_kind
  for part in variable.parts {
    if can_leave(range, variable.per_carton, part.amount) {
      may_stay = may_stay or part.in_place > 0
      kind = part.kind
    }
  }

  has_choice =
    can_leave(range, variable.per_carton, 0) or (kind != unpacked_kind and range.low < range.high)
  BestPart { may_stay, sure_kind: if has_choice { none } else { kind } }
}

// Returns whether some amount in the range leaves `rest` after its full cartons.
fn can_leave(range: Range, per_carton: Int, rest: Int) -> Bool {
  range.low + (rest - range.low).floor_mod(per_carton) <= range.high
}
