// Chooses how much of each line to ship.
import ./board { Board }
import ./branch
import ./fractions
import ./local { Solution, with_less_work }
import ./problem { Problem }
import ./top_up

// Only a search that has ruled out every choice answers `impossible`.
pub type Answer = amounts(List<Int>) | impossible | undecided

// A short full search settles a small order. A large one needs the local search, and if that finds
// nothing, fractions of cartons or a longer full search may show that there's nothing to find. The
// last resort is to start from the fractions, which take no account of how the cartons are packed.
pub fn solve(problem: Problem, effort: Int) -> Answer {
  var solutions = List<Solution>()
  var is_complete = search_fully(problem, effort / 100, edit solutions)
  if not is_complete {
    solutions.append(local.search(problem, local.usual_starts(problem), effort))
  }

  if not is_complete and solutions.is_empty() {
    verdict = fractions.solve(problem, effort)
    is_complete = verdict is :impossible or search_fully(problem, effort / 4, edit solutions)
    if not is_complete and solutions.is_empty() and verdict is :near(amounts) {
      solutions = local.search(problem, [amounts], effort)
    }
  }

  if solutions.min_by(solution => solution.cost) is some(best) { return :amounts(best.amounts) }
  if is_complete { :impossible } else { :undecided }
}

// The stock may have been made from a list, and then it's only just enough. The search that makes
// such lists is the best at fitting one. If this one was made with no stock, that search finds the
// very same amounts again in `without_stock`. It allows no thin carton, so with a minimum fill,
// `impossible` only rules out amounts that have none.
pub fn solve_as_top_up(problem: Problem, without_stock: Problem, effort: Int) -> Answer {
  var fewest = top_up.search(without_stock, effort)
  if not problem.lacking(fewest.amounts).is_empty() {
    if problem != without_stock { fewest = top_up.search(problem, effort) }
    if fewest.least > 0 { return :impossible }
    if not problem.lacking(fewest.amounts).is_empty() {
      return solve_in_full_cartons(problem, without_stock, effort)
    }
  }

  :amounts(with_less_work(problem, fewest.amounts, effort))
}

// Full cartons are never thin, and the search for those alone may succeed where a wider one fails.
// If it doesn't, that rules nothing out.
fn solve_in_full_cartons(problem: Problem, without_stock: Problem, effort: Int) -> Answer {
  if not problem.has_choice_of_fill() { return :undecided }

  strict = problem.in_full_cartons()
  var answer = solve_as_top_up(strict, without_stock.in_full_cartons(), effort)
  if answer is :undecided { answer = solve(strict, effort) }
  if answer is :amounts(amounts) and problem.left_thin(amounts).is_empty() {
    return :amounts(with_less_work(problem, amounts, effort))
  }

  :undecided
}

// Returns whether it got to the end.
fn search_fully(problem: Problem, effort: Int, edit solutions: List<Solution>) -> Bool {
  var board = Board(problem)
  everything = List.filled_by(problem.variables.size, at => at)
  searched = branch.search(edit board, everything, none, effort)
  if searched.has_found {
    solutions.push(Solution { amounts: board.amounts(), cost: board.cost })
  }

  searched.is_complete
}
