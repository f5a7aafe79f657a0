// Chooses amounts that keep every limit with no thin carton, and lack as few garments as possible.
import random
import ./board { Board, Range, exactly }
import ./lacking { Lacking }
import ./prices
import ./problem { Problem }
import ./simplex { Corner }
import ./whole_numbers { Goal }

// A neighborhood has the lines of a few places. A place is a destination, or a part of a large one.
const most_places = 4
const most_lines_per_place = 20

// No neighborhood gets more of the effort than leaves room for this many.
const neighborhoods_at_least = 100

// No such amounts lack fewer garments than `least`.
pub data Fewest { amounts: List<Int>, least: Int }

// The order itself keeps every limit, so there's always an answer, which lacks no more than that.
pub fn search(problem: Problem, effort: Int) -> Fewest {
  var best = Best(problem)
  whole = Lacking(problem, best.ranges)
  if best.is_settled() or simplex.is_too_large(whole.goal.system, effort) {
    best.search_neighborhoods(effort)
  } else {
    best.search_all(whole, effort)
  }

  Fewest { amounts: best.amounts, least: min(best.least, best.lacking) }
}

// The best amounts so far, which keep every limit.
type Best {
  problem: read Problem,
  ranges: List<Range>,
  amounts: List<Int>,
  lacking: Int,
  least: Int = 0,
}

fn Best.new(problem: Problem) -> Best {
  amounts = problem.as_ordered()
  lacking = problem.lacking(amounts).total()
  ranges = List.filled_by(amounts.size, at => useful_range(problem, at, lacking))
  Best { problem, ranges, amounts, lacking }
}

fn Best.is_settled(self) -> Bool { @least >= @lacking }

fn Best.offer(edit self, take amounts: List<Int>) {
  lacking = @problem.lacking(amounts).total()
  if lacking <= @lacking { (@amounts, @lacking) = (amounts, lacking) }
}

// The first search settles most orders, and every plain one.
fn Best.search_all(edit self, whole: Lacking, effort: Int) {
  var goal = copy whole.goal, corner = Corner(goal.system, goal.costs)
  _ = corner.settle(effort / 2)
  @offer(toward_order(@problem, whole.amounts(goal.rounded(corner.unknowns()))))
  @search_from(whole, goal, corner, effort / 8)
  if @is_settled() { return }

  prices.tighten(edit goal.system, edit corner, whole.places, effort / 4)
  @search_from(whole, goal, corner, effort / 16)
  @search_neighborhoods(effort / 2)
  @search_from(whole, goal, corner, effort / 8)
}

fn Best.search_from(edit self, whole: Lacking, goal: Goal, corner: Corner, effort: Int) {
  if @is_settled() { return }
  lowest = whole_numbers.minimize_from(goal, corner, @lacking - 1, effort)
  @least = max(@least, lowest.least)
  if lowest.values is some(values) { @offer(whole.amounts(values)) }
}

// Solves a few destinations at a time, while the others stay as they are. An answer that's only as
// good is taken too, since it may leave room for the next.
fn Best.search_neighborhoods(edit self, effort: Int) {
  problem = @problem
  places = places_of(problem)
    .flat_map(lines => lines.chunks(most_lines_per_place).map(chunk => copy chunk))
  setup_effort =
    100 + 5 * problem.variables.sum(variable => variable.sums.size + variable.rules.size)
  var rng = random.new(1), spent = 0, round = 0
  while spent < effort and not @is_settled() {
    var free = copy places[round % places.size], ranges = @amounts.map(amount => exactly(amount))
    if round >= places.size {
      for _ in 0..=rng.below(most_places - 1) { free.extend(places[rng.below(places.size)]) }
    }

    for at in free { ranges[at] = @ranges[at] }
    near = Lacking(problem, ranges)
    lowest = whole_numbers.minimize(near.goal, @lacking, effort / neighborhoods_at_least)
    if lowest.values is some(values) { @offer(near.amounts(values)) }
    spent += setup_effort + lowest.effort
    round += 1
  }
}

// Gives some destinations all that they ordered, which keeps every limit and leaves room in them.
// It picks those where that takes the fewest more of the garments that are lacking.
pub fn with_room(problem: Problem, take amounts: List<Int>, destinations: Int) -> List<Int> {
  lacking = problem.lacking(amounts)
  more_on = List.filled_by(amounts.size, at => {
    variable = problem.variables[at]
    scarce = variable.unit.counts.filter_map((garment, count) => {
      if lacking.count(garment) > 0 { count } else { none }
    })

    (variable.ordered - amounts[at]) * scarce.sum()
  })

  cut = places_of(problem)
    .map(lines => (lines.sum(at => more_on[at]), lines))
    .filter(place => place.0 > 0)
  for (_, lines) in cut.sorted().first_items(destinations) {
    for at in lines { amounts[at] = problem.variables[at].ordered }
  }

  var best = Best(problem)
  best.offer(amounts)  // It's passed over if the whole order lacks less.
  best.amounts
}

// Returns the variables of each destination.
fn places_of(problem: Problem) -> List<List<Int>> {
  List
    .filled_by(problem.variables.size, at => at)
    .group_by(at => copy problem.variables[at].line.destination)
    .values()
}

// Moves each destination's amounts toward the order until they keep every limit.
fn toward_order(problem: Problem, amounts: [Int]) -> List<Int> {
  ordered = problem.as_ordered()
  var board = Board(problem)
  board.set_all(ordered)
  for lines in places_of(problem) {
    for moved in 0..=100 {
      for at in lines {
        amount = ordered[at] + (amounts[at] - ordered[at]) * (100 - moved) / 100
        board.set(at, exactly(problem.variables[at].filled_up(amount)))
      }

      if board.keeps_limits() { break }
    }
  }

  board.amounts()
}

// Any more than this would mend no shortage or thin carton, or would lack more than `most_lacking`
// by itself.
fn useful_range(problem: Problem, at: Int, most_lacking: Int) -> Range {
  var high = problem.variables[at].filled_up(problem.most_useful(at))
  for (index, count) in problem.variables[at].sums {
    sum = problem.sums[index]
    if sum.is_supply { high = min(high, (sum.target + most_lacking) / count) }
  }

  Range { low: 0, high }
}
