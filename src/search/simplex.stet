// The dual simplex method, which solves inequalities in fractions. It works in floats, so its
// answers are only proposals, which have to be checked exactly.
//
// It stands at a corner, where as many inequalities are tight as there are unknowns, and keeps
// swapping one of them for an inequality that's broken.
import random
import ./inequalities { Bounds, Inequality, System, Terms, Weights }

part gomory

// Anything smaller is taken for a rounding error. Unknowns and rows are scaled to about 1.
const least_excess = 1e-12
const least_rate = 1e-9
const negligible = 1e-13

const largest_weight = 1 << 60

// Going through this many floats takes about as long as one of a Board's units of effort.
const floats_per_effort = 32

// The arbitrary costs that break ties add up to about this, against a real cost of at least 1.
const tie_breaking = 0.02

// `values` is the corner that it stopped at. If an inequality seemed beyond mending there, then
// `weights` has an item for each, and should rule the system out.
pub data Outcome { values: List<F64>, weights: List<u64>? }

// Returns none if the system is too large to try with this effort.
pub fn solve(system: System, effort: Int) -> Outcome? {
  if is_too_large(system, effort) { return none }

  var corner = Corner.start(system, least_excess, 1.0), weights: Weights? = none
  while weights is none and corner.effort() < effort and corner.most_broken() is some(broken) {
    weights = corner.mend(broken)
  }

  Outcome { values: corner.unknowns(), weights: weights?.of_inequalities }
}

// It takes about a swap for each unknown, and a swap goes through a square table of them.
pub fn is_too_large(system: System, effort: Int) -> Bool {
  size = system.highs.size
  size * size > effort * floats_per_effort / max(size, 1)
}

// Some factors of a list's items, by their positions. Unlike a system's Terms, they aren't exact.
type FloatTerms = List<(Int, F64)>

fn sum_at(terms: FloatTerms, values: [F64]) -> F64 {
  var sum = 0.0
  for (at, factor) in terms { sum += factor * values[at] }
  sum
}

// An inequality on the scaled unknowns, divided by its `length`.
data Row { terms: FloatTerms, most: F64, length: F64 }

fn Row.new(inequality: Inequality, scales: [F64]) -> Row {
  scaled = inequality.terms.map(((unknown, factor)) => (unknown, F64(factor) * scales[unknown]))
  length = scaled.sum(term => term.1 * term.1).sqrt()
  terms = scaled.map(((unknown, factor)) => (unknown, factor / length))
  Row { terms, most: F64(inequality.most) / length, length }
}

pub type Corner {
  tolerance: F64,
  rows: List<Row>,    // Each unknown's lower bound, then each upper bound, then the system's.
  scales: List<F64>,  // These make each unknown run from 0 to 1, whatever a carton holds.
  values: List<F64>,
  tight: List<Int>,        // The positions of the tight rows.
  rates: List<List<F64>>,  // How each unknown changes as each tight row is loosened.
  costs: List<F64>,        // How a cost does. It never falls, so no corner is visited twice.
  steepness: List<F64>,    // For each row, the sum of the squares of its rates.
  floats: Int = 0,         // How many it has gone through so far.
}

// Every unknown starts at 0. Their costs are arbitrary, but ties could lead round in circles.
fn Corner.start(system: System, tolerance: F64, arbitrary_cost: F64) -> Corner {
  size = system.highs.size
  lower = List.filled_by(size, at => Inequality { terms: [(at, -1)], most: 0 })
  upper = List.filled_by(size, at => Inequality { terms: [(at, 1)], most: system.highs[at] })
  scales = system.highs.map(high => F64(max(high, 1)))
  rows = (lower + upper + system.inequalities).map(inequality => Row(inequality, scales))

  var rng = random.new(1), rates = List.filled(size, List.filled(size, 0.0))
  for at in 0..size { rates[at][at] = 1.0 }
  Corner {
    steepness: List.filled(rows.size, 1.0),
    tolerance,
    rows,
    scales,
    values: List.filled(size, 0.0),
    tight: List.filled_by(size, at => at),
    rates,
    costs: List.filled_by(size, _ => arbitrary_cost * (1.0 + rng.float())),
  }
}

// Returns a corner that will settle where the `costs` are least. It's
// to make many swaps, so it puts up with as much rounding error as whole numbers allow.
pub fn Corner.new(system: System, costs: Terms) -> Corner {
  var corner = Corner.start(system, least_excess, tie_breaking / F64(2 * system.highs.size + 1))
  for (unknown, cost) in costs {
    corner.costs[unknown] += F64(cost.abs()) * corner.scales[unknown]
    if cost < 0 { corner.start_from_high(unknown) }
  }

  longest = corner.rows.map(row => row.length).max() else 1.0
  corner.tolerance = (1e-4 / longest).clamp(least_excess, 1e-8)
  corner
}

fn Corner.start_from_high(edit self, unknown: Int) {
  @tight[unknown] = @values.size + unknown
  @values[unknown] = @rows[@tight[unknown]].most
  @rates[unknown][unknown] = -1.0
}

// Counts effort that was spent elsewhere on this corner's behalf.
pub fn Corner.count(edit self, effort: Int) { @floats += effort * floats_per_effort }

pub fn Corner.effort(self) -> Int { @floats / floats_per_effort }

pub fn Corner.unknowns(self) -> List<F64> {
  List.filled_by(@values.size, at => @values[at] * @scales[at])
}

// Swaps until no row is broken, or its effort reaches the deadline. If a row is beyond mending, it
// returns weights that should show that.
pub fn Corner.settle(edit self, deadline: Int) -> Weights? {
  while @effort() < deadline and @most_broken() is some(broken) {
    // A tight row is only broken by rounding errors, and a swap would make it tight twice.
    if @tight.find(broken) is some(at) {
      @move_onto(at)
    } else if @mend(broken) is some(weights) {
      return weights
    }
  }

  none
}

fn Corner.mend(edit self, broken: Int) -> Weights? {
  rates = @rates_of(broken)
  loosened = @cheapest_to_loosen(rates) else return @contradiction(broken, rates)
  @update_steepness(loosened, rates)
  @swap(loosened, broken, rates)
  none
}

// Moves the corner until one of its tight rows holds exactly, and leaves the others as they are.
fn Corner.move_onto(edit self, at: Int) {
  excess = @excess(@tight[at])
  if excess.abs() < negligible { return }
  for unknown, edit value in @values { value += excess * @rates[unknown][at] }
  @floats += 8 * @rows.size
}

// The tight rows stay tight, so the corner moves with them, and is soon settled again.
pub fn Corner.set_bounds(edit self, bounds: Bounds) {
  size = @values.size
  for at in 0..size {
    @rows[at].most = F64(-bounds.lows[at]) / @scales[at]
    @rows[size + at].most = F64(bounds.highs[at]) / @scales[at]
  }

  for at in 0..size { @move_onto(at) }
  @floats += 1_000 + 24 * @rows.sum(row => row.terms.size)  // This allows for the exact check too.
}

// Returns how much the cost is sure to rise if an unknown is rounded down, and if it's rounded up.
pub fn Corner.rises_to_round(edit self, unknown: Int) -> (F64, F64) {
  var down = 1e30, up = 1e30
  for at, rate in @rates[unknown] {
    if rate.abs() < least_rate { continue }
    rise = max(@costs[at], 0.0) / (rate.abs() * @scales[unknown])
    if rate < 0.0 { down = min(down, rise) } else { up = min(up, rise) }
  }

  @floats += 4 * @values.size
  distances = @distances_to_whole(unknown)
  (down * distances.0, up * distances.1)
}

fn Corner.distances_to_whole(self, unknown: Int) -> (F64, F64) {
  value = @values[unknown] * @scales[unknown]
  (value - value.floor(), value.ceil() - value)
}

// Adds an inequality after the system's, unless the corner keeps it already.
pub fn Corner.add_if_broken(edit self, inequality: Inequality) -> Bool {
  row = Row(inequality, @scales)
  if sum_at(row.terms, @values) - row.most <= 10.0 * @tolerance { return false }

  @rows.push(row)
  @steepness.push(@rates_of(@rows.size - 1).sum(rate => rate * rate))
  true
}

// Drops one of the system's inequalities unless it's tight, and moves the last into its place.
pub fn Corner.drop_if_loose(edit self, inequality: Int) -> Bool {
  row = 2 * @values.size + inequality
  if @tight.has(row) { return false }

  _ = @rows.swap_remove(row)
  _ = @steepness.swap_remove(row)
  if @tight.find(@rows.size) is some(at) { @tight[at] = row }
  true
}

fn Corner.excess(self, row: Int) -> F64 { sum_at(@rows[row].terms, @values) - @rows[row].most }

// Going by the steepest edge takes far fewer swaps than going by the excess alone.
fn Corner.most_broken(self) -> Int? {
  var worst: Int? = none, farthest = 0.0
  for at in 0..@rows.size {
    excess = @excess(at)
    distance = excess * excess / @steepness[at]
    if excess > @tolerance and distance > farthest { (worst, farthest) = (at, distance) }
  }

  worst
}

// Returns how a row's sum changes as each tight row is loosened.
fn Corner.rates_of(edit self, row: Int) -> List<F64> {
  var rates = List.filled(@values.size, 0.0)
  for (unknown, factor) in @rows[row].terms { add_times(edit rates, factor, @rates[unknown]) }
  @floats += @rows[row].terms.size * rates.size
  rates.map(rate => if rate.abs() < negligible { 0.0 } else { rate })
}

// Of rows that cost about nothing, the one that helps fastest makes the smallest rounding errors.
fn Corner.cheapest_to_loosen(self, rates: [F64]) -> Int? {
  least = least_rate * rates.sum(rate => rate * rate).sqrt()
  helpful = List.filled_by(rates.size, at => at).filter(at => rates[at] < -least)
  helpful.min_by(at => (max(@costs[at], 0.0) + least_rate) / -rates[at])
}

// This is Forrest and Goldfarb's update, which has to come before the swap.
fn Corner.update_steepness(edit self, loosened: Int, rates: [F64]) {
  nonzero = List.filled_by(rates.size, at => (at, rates[at])).filter(term => term.1 != 0.0)
  own = sum_at(nonzero, rates)
  ratios = @rates.map(of_unknown => of_unknown[loosened] / rates[loosened])
  overlaps = @rates.map(of_unknown => sum_at(nonzero, of_unknown))
  @floats += 2 * nonzero.size * rates.size

  for at, row in @rows {
    @floats += 8 * row.terms.size
    ratio = sum_at(row.terms, ratios)
    if ratio == 0.0 { continue }
    change = ratio * (ratio * (own + 1.0) - 2.0 * sum_at(row.terms, overlaps))
    @steepness[at] = max(@steepness[at] + change, max(ratio * ratio, negligible))
  }
}

// Loosens a tight row until the broken one, whose `rates` these are, is tight in its place.
fn Corner.swap(edit self, loosened: Int, broken: Int, rates: [F64]) {
  distance = @excess(broken) / -rates[loosened]
  for unknown, edit of_unknown in @rates {
    if of_unknown[loosened].abs() < negligible {
      of_unknown[loosened] = 0.0
      continue
    }

    @values[unknown] += distance * of_unknown[loosened]
    restate(edit of_unknown, loosened, rates)
    @floats += rates.size
  }

  restate(edit @costs, loosened, rates)
  @tight[loosened] = broken
}

// Turns something's rates before a swap into its rates after.
fn restate(edit changing: [F64], loosened: Int, rates: [F64]) {
  factor = changing[loosened] / -rates[loosened]
  add_times(edit changing, factor, rates)
  changing[loosened] = factor
}

fn add_times(edit sums: [F64], factor: F64, items: [F64]) {
  require sums.size == items.size

  for at in 0..sums.size { sums[at] += factor * items[at] }
}

// If no loosening helps a broken row, it contradicts the tight ones, each times its rate.
fn Corner.contradiction(self, broken: Int, rates: [F64]) -> Weights {
  var weights = @on_tight_rows(rates)
  weights[broken] += 1.0 / @rows[broken].length
  @in_whole_numbers(weights, 0.0)
}

// Returns weights that should show that the costs are nowhere less than at this corner.
pub fn Corner.cost_weights(self) -> Weights { @in_whole_numbers(@on_tight_rows(@costs), 1.0) }

fn Corner.on_tight_rows(self, rates: [F64]) -> List<F64> {
  var weights = List.filled(@rows.size, 0.0)
  for at, row in @tight { weights[row] += rates[at] / @rows[row].length }
  weights
}

// The bounds need no weights, since the check allows for them.
fn Corner.in_whole_numbers(self, weights: [F64], of_terms: F64) -> Weights {
  of_system = weights[2 * @tight.size..]
  scale = F64(largest_weight) / max(of_system.max() else of_terms, of_terms)
  Weights {
    of_inequalities: of_system.map(weight => whole_weight(weight * scale)),
    of_terms: whole_weight(of_terms * scale),
  }
}

fn whole_weight(weight: F64) -> u64 { u64(weight.to_int_clamped(0, largest_weight)) }
