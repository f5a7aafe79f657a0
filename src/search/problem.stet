// The choice of what to ship, as a problem about numbers.
//
// Any acceptable shipment has some full cartons on each line of the order, and perhaps one
// part-filled carton. So it's described by one amount for each line, and since any carton can be
// opened, it can be made whenever the garments on hand are enough.
import /src/garments { Garment, Pile, PileKey }
import /src/job { Job }
import /src/limits { LimitIndex, Side }
import /src/order { Line, Order }
import /src/totals { Cell, Level, Lot, Scope }

// One line's amount. It counts garments if the line may have a part-filled carton, and otherwise
// cartons. Either way, `unit` is what 1 stands for.
pub data Variable {
  line: Line,
  unit: Pile,
  unit_size: Int,
  per_carton: Int,
  min_fill: Int,  // A carton with less of the amount than this is thin. A full one never is.
  ordered: Int,
  most: Int,
  full: Supply,
  parts: List<Supply>,  // The part-filled cartons that are already packed, from the emptiest up.
  sums: List<(Int, Int)> = [],  // Each sum that this adds to, and how much one unit adds.
  rules: List<Int> = [],
}

// Returns the most that the line can ship with no carton changed.
pub fn Variable.in_place(self) -> Int {
  @full.in_place * @per_carton + (@parts.last_where(part => part.in_place > 0)?.amount else 0)
}

// Returns the least amount, from this one up, that leaves no thin carton.
pub fn Variable.filled_up(self, amount: Int) -> Int {
  rest = amount % @per_carton
  if 0 < rest < @min_fill { amount - rest + @min_fill } else { amount }
}

// Returns the greatest amount, from this one down, that leaves no thin carton.
pub fn Variable.without_thin(self, amount: Int) -> Int {
  rest = amount % @per_carton
  if rest < @min_fill { amount - rest } else { amount }
}

// Packed cartons that each hold `amount` of a line. `in_place` of them are already marked for it.
// Cartons with the same contents are of one `kind`, and can be relabeled for each other's lines.
pub data Supply { amount: Int, kind: Int, in_place: Int }

// The kind of any contents that no carton has.
pub const unpacked_kind = 0

// A number of shipped garments. How far it's below or above its target counts against these rules.
// A supply's target is how many of one garment are on hand.
pub data Sum {
  target: Int,
  is_supply: Bool = false,
  short_rules: List<Int> = [],
  over_rules: List<Int> = [],
}

// One total of one of the buyer's limits, or that no more of a garment ships than is on hand.
pub data Rule { side: Side, allowed: Int, variables: List<Int> = [] }

pub type Problem {
  pub readonly variables: List<Variable>,
  pub readonly packed_of_kind: List<Int>,
  on_hand: Pile,
  pub readonly supplies: Map<Garment, Int> = Map(),  // The sum that counts each garment.
  pub readonly sums: List<Sum> = [],
  pub readonly rules: List<Rule> = [],
}

pub fn Problem.new(job: Job) -> Problem {
  (order, inventory) = (job.order, Inventory(job))
  var problem = Problem {
    variables: order.cartons.keys().map(line => inventory.variable(order, line, job.min_fill)),
    packed_of_kind: inventory.packed_of_kind,
    on_hand: inventory.garments,
  }

  problem.add_supply_rules()
  var sum_of_cell = Map<Cell, Int>()
  (index, lots) = (LimitIndex(order.limits), order.lots())
  for level in index.levels { problem.add_limits(index, level, lots, edit sum_of_cell) }
  problem
}

// Adds a rule that none of these colors and sizes is left over.
pub fn Problem.ship_all_of(edit self, garments: Pile) {
  @rules.push(Rule { side: :short, allowed: 0 })
  for at in 0..@variables.size {
    for (garment, count) in @variables[at].unit.key() {
      if garments.count(garment) > 0 { @connect(at, count, @supplies[garment], @rules.size - 1) }
    }
  }
}

pub fn Problem.as_ordered(self) -> List<Int> { @variables.map(variable => variable.ordered) }

// Returns the variables of each destination.
pub fn Problem.places(self) -> List<List<Int>> {
  List
    .filled_by(@variables.size, at => at)
    .group_by(at => copy @variables[at].line.destination)
    .values()
}

pub fn Problem.can_leave_thin(self) -> Bool { @variables.any(variable => variable.min_fill > 1) }

// Returns whether some line's part-filled carton is thin or not, depending on how much it holds.
pub fn Problem.has_choice_of_fill(self) -> Bool {
  @variables.any(variable => 1 < variable.min_fill < variable.per_carton)
}

// Returns the same problem, in which every part-filled carton is thin.
pub fn Problem.in_full_cartons(self) -> Problem {
  var strict = copy self
  for edit variable in strict.variables { variable.min_fill = variable.per_carton }
  strict
}

// Returns the variables whose amounts leave a thin carton.
pub fn Problem.left_thin(self, amounts: [Int]) -> List<Int> {
  List
    .filled_by(amounts.size, at => at)
    .filter(at => @variables[at].filled_up(amounts[at]) > amounts[at])
}

// Returns the garments that ship on each line.
pub fn Problem.targets(self, amounts: [Int]) -> Map<Line, Int> {
  var targets = Map<Line, Int>()
  for at, variable in @variables { targets[variable.line] = amounts[at] * variable.unit_size }
  targets
}

// Returns the garments that these amounts would ship beyond those on hand.
pub fn Problem.lacking(self, amounts: [Int]) -> Pile {
  var shipped = Pile()
  for at, variable in @variables { shipped.add_all(variable.unit.times(amounts[at])) }
  shipped.beyond(@on_hand)
}

// Any more of a variable than this would mend no shortage.
pub fn Problem.most_useful(self, at: Int) -> Int {
  var enough = 0
  for (index, count) in @variables[at].sums {
    sum = @sums[index]
    if not sum.short_rules.is_empty() { enough = max(enough, sum.target.ceil_div(count)) }
  }

  enough
}

fn Problem.add_supply_rules(edit self) {
  for at in 0..@variables.size {
    for (garment, count) in @variables[at].unit.key() {
      if not @supplies.has(garment) {
        @supplies[garment] = @sums.size
        @sums.push(Sum {
          target: @on_hand.count(garment),
          is_supply: true,
          over_rules: [@rules.size],
        })

        @rules.push(Rule { side: :over, allowed: 0 })
      }

      sum = @supplies[garment]
      @connect(at, count, sum, @sums[sum].over_rules[0])
    }
  }
}

fn Problem.add_limits(
  edit self,
  index: LimitIndex,
  level: Level,
  lots: [Lot],
  edit sum_of: Map<Cell, Int>,
) {
  ordered = level.by_cell(lots)
  var rules_of = Map<Scope, List<Int>>()
  for scope, total in level.totals(lots, []) {
    for limit in index.on(scope) {
      rules_of.get_or_insert(scope, []).push(@rules.size)
      @rules.push(Rule { side: limit.side, allowed: limit.allowance.out_of(total.ordered) })
    }
  }

  // The lots and the variables are both in the order of the lines.
  for at, lot in lots {
    for (garment, count) in @variables[at].unit.key() {
      cell = level.cell(lot, garment)
      scope = level.scope_of(cell) else continue
      rules = rules_of.get(scope) else continue
      if not sum_of.has(cell) {
        sum_of[cell] = @sums.size
        @sums.push(Sum { target: ordered[cell] })
      }

      for rule in rules { @connect(at, count, sum_of[cell], rule) }
    }
  }
}

fn Problem.connect(edit self, variable: Int, count: Int, sum: Int, rule: Int) {
  @variables[variable].sums.push_unique((sum, count))
  if not @variables[variable].rules.has(rule) {
    @variables[variable].rules.push(rule)
    @rules[rule].variables.push(variable)
  }

  match @rules[rule].side {
    :short => @sums[sum].short_rules.push_unique(rule)
    :over => @sums[sum].over_rules.push_unique(rule)
  }
}

// What's on hand, indexed for making the variables.
type Inventory {
  garments: Pile,
  kinds: Map<PileKey, Int> = Map(),
  packed_of_kind: List<Int> = [0],
  in_place: Map<(Line, Int), Int> = Map(),  // By line and kind.
  single_size_counts: Map<Garment, Set<Int>> = Map(),
}

fn Inventory.new(job: Job) -> Inventory {
  findings = job.audit.findings
  var inventory = Inventory { garments: job.on_hand() }
  for at, carton in job.cartons {
    kind = inventory.kinds.get_or_insert(carton.contents.key(), inventory.packed_of_kind.size)
    inventory.packed_of_kind.grow_to(kind + 1, 0)
    inventory.packed_of_kind[kind] += 1
    if findings[at].status.is_true_to_line {
      inventory.in_place.increment((findings[at].line, kind))
    }

    if carton.contents.only_garment() is some(garment) {
      inventory.single_size_counts.get_or_insert(garment, Set()).add(carton.contents.total())
    }
  }

  inventory
}

fn Inventory.variable(self, order: Order, line: Line, min_fill: Int) -> Variable {
  mix = order.mixes[line.assortment]
  var unit = copy mix, parts = List<Supply>()
  if order.part_garment(line.assortment) is some(garment) {
    unit = Pile.of(garment, 1)
    counts = (@single_size_counts.get(garment)?.keys() else []).filter(count => count < mix.total())
    parts = counts.sorted().map(count => @supply(line, Pile.of(garment, count), count))
  }

  per_carton = mix.total() / unit.total()
  most = unit.counts.map((garment, count) => @garments.count(garment) / count).min()
    else panic("no assortment is empty")
  Variable {
    line,
    unit,
    unit_size: unit.total(),
    per_carton,
    min_fill: min(min_fill, per_carton),
    ordered: order.cartons[line] * per_carton,
    most,
    full: @supply(line, mix, per_carton),
    parts,
  }
}

fn Inventory.supply(self, line: Line, contents: Pile, amount: Int) -> Supply {
  kind = @kinds.get(contents.key()) else unpacked_kind
  Supply { amount, kind, in_place: @in_place.get((line, kind)) else 0 }
}
