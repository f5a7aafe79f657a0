// Chooses amounts that keep every limit with no thin carton, and lack as few garments as possible.
import random
import ./board { Board, Range, exactly }
import ./branch { first_true }
import ./lacking { Lacking }
import ./prices
import ./problem { Problem }
import ./simplex { Corner }
import ./whole_numbers { Goal }

// A neighborhood has the lines of a few places. A place is a destination, or a part of a large one.
const most_places = 4
const most_lines_per_place = 20

// No neighborhood gets more of the effort than leaves room for this many.
const neighborhoods_at_least = 100

// No such amounts lack fewer garments than `least`.
pub data Fewest { amounts: List<Int>, least: Int }

// The order itself keeps every limit, so there's always an answer, which lacks no more than that.
pub fn search(problem: Problem, effort: Int) -> Fewest {
  var best = Best(problem)
  whole = Lacking(problem, best.ranges)
  if best.is_settled() or simplex.is_too_large(whole.goal.system, effort) {
    if starts_trimmed(problem) { best.offer(trimmed(problem)) }
    best.search_neighborhoods(effort)
  } else {
    best.search_all(whole, effort)
  }

  Fewest { amounts: best.amounts, least: min(best.least, best.lacking) }
}

// On a very large order, the neighborhoods' effort runs out before most lines have had a turn. With
// a minimum fill, that would have garments made for a shipment that only needs its last cartons
// evened out, so the search starts from the trimmed order.
//
// Trimming is sound for any order, and would often shorten other large orders' lists too. They go
// without it only so that a run with no minimum fill keeps the list and the plan that it always
// got.
fn starts_trimmed(problem: Problem) -> Bool { problem.can_leave_thin() }

// The best amounts so far, which keep every limit.
type Best {
  problem: read Problem,
  ranges: List<Range>,
  amounts: List<Int>,
  lacking: Int,
  least: Int = 0,
}

fn Best.new(problem: Problem) -> Best {
  amounts = problem.as_ordered()
  lacking = problem.lacking(amounts).total()
  ranges = List.filled_by(amounts.size, at => useful_range(problem, at, lacking))
  Best { problem, ranges, amounts, lacking }
}

fn Best.is_settled(self) -> Bool { @least >= @lacking }

fn Best.offer(edit self, take amounts: List<Int>) {
  lacking = @problem.lacking(amounts).total()
  if lacking <= @lacking { (@amounts, @lacking) = (amounts, lacking) }
}

// The first search settles most orders, and every plain one.
fn Best.search_all(edit self, whole: Lacking, effort: Int) {
  var goal = copy whole.goal, corner = Corner(goal.system, goal.costs)
  _ = corner.settle(effort / 2)
  @offer(toward_order(@problem, whole.amounts(goal.rounded(corner.unknowns()))))
  @search_from(whole, goal, corner, effort / 8)
  if @is_settled() { return }

  prices.tighten(edit goal.system, edit corner, whole.places, effort / 4)
  @search_from(whole, goal, corner, effort / 16)
  @search_neighborhoods(effort / 2)
  @search_from(whole, goal, corner, effort / 8)
}

fn Best.search_from(edit self, whole: Lacking, goal: Goal, corner: Corner, effort: Int) {
  if @is_settled() { return }
  lowest = whole_numbers.minimize_from(goal, corner, @lacking - 1, effort)
  @least = max(@least, lowest.least)
  if lowest.values is some(values) { @offer(whole.amounts(values)) }
}

// Solves a few destinations at a time, while the others stay as they are. An answer that's only as
// good is taken too, since it may leave room for the next.
fn Best.search_neighborhoods(edit self, effort: Int) {
  problem = @problem
  places =
    problem.places().flat_map(lines => lines.chunks(most_lines_per_place).map(chunk => copy chunk))
  setup_effort =
    100 + 5 * problem.variables.sum(variable => variable.sums.size + variable.rules.size)
  var rng = random.new(1), spent = 0, round = 0
  while spent < effort and not @is_settled() {
    var free = copy places[round % places.size], ranges = @amounts.map(amount => exactly(amount))
    if round >= places.size {
      for _ in 0..=rng.below(most_places - 1) { free.extend(places[rng.below(places.size)]) }
    }

    for at in free { ranges[at] = @ranges[at] }
    near = Lacking(problem, ranges)
    lowest = whole_numbers.minimize(near.goal, @lacking, effort / neighborhoods_at_least)
    if lowest.values is some(values) { @offer(near.amounts(values)) }
    spent += setup_effort + lowest.effort
    round += 1
  }
}

// Gives some destinations all that they ordered, which keeps every limit and leaves room in them.
// It picks those where that takes the fewest more of the garments that are lacking.
pub fn with_room(problem: Problem, take amounts: List<Int>, destinations: Int) -> List<Int> {
  lacking = problem.lacking(amounts)
  more_on = List.filled_by(amounts.size, at => {
    variable = problem.variables[at]
    scarce = variable.unit.counts.filter_map((garment, count) => {
      if lacking.count(garment) > 0 { count } else { none }
    })

    (variable.ordered - amounts[at]) * scarce.sum()
  })

  cut = problem.places()
    .map(lines => (lines.sum(at => more_on[at]), lines))
    .filter(place => place.0 > 0)
  for (_, lines) in cut.sorted().first_items(destinations) {
    for at in lines { amounts[at] = problem.variables[at].ordered }
  }

  var best = Best(problem)
  best.offer(amounts)  // It's passed over if the whole order lacks less.
  best.amounts
}

// Moves each destination's amounts toward the order until they keep every limit.
fn toward_order(problem: Problem, amounts: [Int]) -> List<Int> {
  ordered = problem.as_ordered()
  var board = Board(problem)
  board.set_all(ordered)
  for lines in problem.places() {
    for moved in 0..=100 {
      for at in lines {
        amount = ordered[at] + (amounts[at] - ordered[at]) * (100 - moved) / 100
        board.set(at, exactly(problem.variables[at].filled_up(amount)))
      }

      if board.keeps_limits() { break }
    }
  }

  board.amounts()
}

// Starts from the order, and cuts each line that lacks garments as far as the limits allow: first
// to what's packed for it, and then further. Unlike neighborhoods, this gets to every line of a
// very large order.
fn trimmed(problem: Problem) -> List<Int> {
  var board = Board(problem)
  board.set_all(problem.as_ordered())
  lines = List
    .filled_by(problem.variables.size, at => at)
    .sorted_by(at => problem.variables[at].unit_size)
  for at in lines { trim(edit board, at, problem.variables[at].in_place()) }
  for at in lines { trim(edit board, at, 0) }
  board.amounts()
}

// Cuts no more than is lacking, except to leave no thin carton, and never below the `floor`.
fn trim(edit board: Board, at: Int, floor: Int) {
  (variable, start) = (board.problem.variables[at], board.ranges[at].low)
  var overdrawn = 0
  for (index, count) in variable.sums {
    sum = board.problem.sums[index]
    if sum.is_supply {
      overdrawn = max(overdrawn, board.excess(sum.over_rules[0]).ceil_div(count))
    }
  }

  low = variable.without_thin(max(start - overdrawn, 0)).clamp(min(floor, start), start)
  amount = low + first_true(start - low, more => {
    board.set(at, exactly(low + more))
    variable.rules.all(rule => board.problem.rules[rule].side is :over or board.excess(rule) == 0)
  })

  board.set(at, exactly(variable.filled_up(amount)))
}

// Any more than this would mend no shortage or thin carton, or would lack more than `most_lacking`
// by itself.
fn useful_range(problem: Problem, at: Int, most_lacking: Int) -> Range {
  var high = problem.variables[at].filled_up(problem.most_useful(at))
  for (index, count) in problem.variables[at].sums {
    sum = problem.sums[index]
    if sum.is_supply { high = min(high, (sum.target + most_lacking) / count) }
  }

  Range { low: 0, high }
}
