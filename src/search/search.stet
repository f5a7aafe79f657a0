// Chooses how much of each line to ship.
import random
import ./board { Board, Cost }
import ./branch
import ./fractions
import ./problem { Problem }
import ./repair { repair }
import ./top_up

const largest_neighborhood = 6
const effort_per_neighborhood = 20_000
const effort_per_mix = 200_000
const quiet_passes_to_stop = 8

// Only a search that has ruled out every choice answers `impossible`.
pub type Answer = amounts(List<Int>) | impossible | undecided

data Solution { amounts: List<Int>, cost: Cost }

// A short full search settles a small order. A large one needs the local search, and if that finds
// nothing, fractions of cartons or a longer full search may show that there's nothing to find. The
// last resort is to start from the fractions, which take no account of how the cartons are packed.
pub fn solve(problem: Problem, effort: Int) -> Answer {
  var solutions = List<Solution>()
  var is_complete = search_fully(problem, effort / 100, edit solutions)
  if not is_complete {
    search_locally(problem, usual_starts(problem), effort, edit solutions)
  }

  if not is_complete and solutions.is_empty() {
    verdict = fractions.solve(problem, effort)
    is_complete = verdict is :impossible or search_fully(problem, effort / 4, edit solutions)
    if not is_complete and solutions.is_empty() and verdict is :near(amounts) {
      search_locally(problem, [amounts], effort, edit solutions)
    }
  }

  if solutions.min_by(solution => solution.cost) is some(best) { return :amounts(best.amounts) }
  if is_complete { :impossible } else { :undecided }
}

// The stock may have been made from a list, and then it's only just enough. The search that makes
// such lists is the best at fitting one. If this one was made with no stock, that search finds the
// very same amounts again in `without_stock`. It allows no thin carton, so with a minimum fill,
// `impossible` only rules out amounts that have none.
pub fn solve_as_top_up(problem: Problem, without_stock: Problem, effort: Int) -> Answer {
  var fewest = top_up.search(without_stock, effort)
  if not problem.lacking(fewest.amounts).is_empty() {
    if problem != without_stock { fewest = top_up.search(problem, effort) }
    if fewest.least > 0 { return :impossible }
    if not problem.lacking(fewest.amounts).is_empty() {
      return solve_in_full_cartons(problem, without_stock, effort)
    }
  }

  :amounts(with_less_work(problem, fewest.amounts, effort))
}

// Full cartons are never thin, and the search for those alone may succeed where a wider one fails.
// If it doesn't, that rules nothing out.
fn solve_in_full_cartons(problem: Problem, without_stock: Problem, effort: Int) -> Answer {
  if not problem.has_choice_of_fill() { return :undecided }

  strict = problem.in_full_cartons()
  var answer = solve_as_top_up(strict, without_stock.in_full_cartons(), effort)
  if answer is :undecided { answer = solve(strict, effort) }
  if answer is :amounts(amounts) and problem.left_thin(amounts).is_empty() {
    return :amounts(with_less_work(problem, amounts, effort))
  }

  :undecided
}

// Improves amounts that break no rule.
pub fn with_less_work(problem: Problem, amounts: List<Int>, effort: Int) -> List<Int> {
  var solutions = List<Solution>()
  search_locally(problem, [amounts], effort, edit solutions)
  (solutions.pop() else panic("these amounts need no repair")).amounts
}

// Returns whether it got to the end.
fn search_fully(problem: Problem, effort: Int, edit solutions: List<Solution>) -> Bool {
  var board = Board(problem)
  everything = List.filled_by(problem.variables.size, at => at)
  searched = branch.search(edit board, everything, none, effort)
  if searched.has_found {
    solutions.push(Solution { amounts: board.amounts(), cost: board.cost })
  }

  searched.is_complete
}

// The start from the order itself needs no repair if no garment is missing, so then the local
// search can't fail.
fn usual_starts(problem: Problem) -> List<List<Int>> {
  as_packed = problem.variables.map(variable => variable.in_place())
  [as_packed, problem.as_ordered()]
}

fn search_locally(
  problem: Problem,
  starts: [List<Int>],
  effort: Int,
  edit solutions: List<Solution>,
) {
  var board = Board(problem)
  var rng = random.new(1)  // The seed is fixed so that the same files always get the same plan.
  for start in starts {
    board.set_all(start)
    if not repair(edit board, edit rng, :allowed, effort / 8) { continue }
    remove_thin(edit board, edit rng, effort / 4)
    if problem.can_leave_thin() { restore_mixes(edit board, effort / 4) }
    improve(edit board, edit rng, List.filled_by(start.size, at => at), effort / 4)
    solutions.push(Solution { amounts: board.amounts(), cost: board.cost })
  }
}

// On a large order, the effort runs out before every line has had a turn. So each thin carton is
// first tried by itself, whatever that takes, and those that are left get turns of their own.
fn remove_thin(edit board: Board, edit rng: random.Rng, effort: Int) {
  for at in board.problem.left_thin(board.amounts()) {
    _ = branch.search(edit board, [at], board.cost, effort_per_neighborhood)
  }

  improve(edit board, edit rng, board.problem.left_thin(board.amounts()), effort)
  if board.cost.thin == 0 { return }

  // The rest may take more changes at once than a neighborhood has room for.
  before = board.amounts()
  if not repair(edit board, edit rng, :barred, effort) { board.set_all(before) }
}

// Amounts that were chosen only to avoid thin cartons may give up hundreds of packed mixes for
// single sizes. Trading back changes all of a mix's sizes at once, which a drawn neighborhood
// seldom does.
fn restore_mixes(edit board: Board, effort: Int) {
  (variables, places) = (board.problem.variables, board.problem.places())
  deadline = board.effort + effort
  var has_found = true
  while has_found {
    has_found = false
    for lines in places {
      for at in lines {
        mix = variables[at]
        if board.effort >= deadline { return }
        if mix.unit_size == 1 or board.ranges[at].low == mix.in_place() { continue }

        board.count_pass(lines.size)
        singles = lines.filter(
          other => variables[other].unit_size == 1 and mix.unit.overlap(variables[other].unit) > 0
        )
        searched = branch.search(edit board, [at] + singles, board.cost, effort_per_mix)
        has_found = has_found or searched.has_found
      }
    }
  }
}

// Lowers the cost by searching each of `firsts` with a few related variables, while the others stay
// as they are.
fn improve(edit board: Board, edit rng: random.Rng, firsts: [Int], effort: Int) {
  deadline = board.effort + effort
  var quiet_passes = 0
  while quiet_passes < quiet_passes_to_stop {
    quiet_passes += 1
    for at in firsts {
      if board.effort >= deadline { return }
      free = neighborhood(board.problem, edit rng, at)
      if branch.search(edit board, free, board.cost, effort_per_neighborhood).has_found {
        quiet_passes = 0
      }
    }
  }
}

// Returns `first` and some variables that are linked to it by rules.
fn neighborhood(problem: Problem, edit rng: random.Rng, first: Int) -> List<Int> {
  var members: List<Int> = [first]
  for _ in 1..largest_neighborhood {
    member = one_of(edit rng, members)
    rule = one_of(edit rng, problem.variables[member].rules)
    members.push_unique(one_of(edit rng, problem.rules[rule].variables))
  }

  members
}

fn one_of(edit rng: random.Rng, choices: [Int]) -> Int { choices[rng.below(choices.size)] }
