// Chooses how much of each line to ship.
import ./board { Board }
import ./branch
import ./fractions
import ./local { Solution }
import ./problem { Problem }

// Only a search that has ruled out every choice answers `impossible`.
pub type Answer = amounts(List<Int>) | impossible | undecided

// A short full search settles a small order. A large one needs the local search, and if that finds
// nothing, fractions of cartons or a longer full search may show that there's nothing to find. The
// last resort is to start from the fractions, which take no account of how the cartons are packed.
pub fn solve(problem: Problem, effort: Int) -> Answer {
  var solutions = List<Solution>()
  var is_complete = search_fully(problem, effort / 100, edit solutions)
  if not is_complete {
    solutions.append(local.search(problem, local.usual_starts(problem), effort))
  }

  if not is_complete and solutions.is_empty() {
    verdict = fractions.solve(problem, effort)
    is_complete = verdict is :impossible or search_fully(problem, effort / 4, edit solutions)
    if not is_complete and solutions.is_empty() and verdict is :near(amounts) {
      solutions = local.search(problem, [amounts], effort)
    }
  }

  if solutions.min_by(solution => solution.cost) is some(best) { return :amounts(best.amounts) }
  if is_complete { :impossible } else { :undecided }
}

// Returns whether it got to the end.
fn search_fully(problem: Problem, effort: Int, edit solutions: List<Solution>) -> Bool {
  var board = Board(problem)
  everything = List.filled_by(problem.variables.size, at => at)
  searched = branch.search(edit board, everything, none, effort)
  if searched.has_found {
    solutions.push(Solution { amounts: board.amounts(), cost: board.cost })
  }

  searched.is_complete
}
