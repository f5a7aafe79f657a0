// Chooses how much of each line to ship.
import ./board { Board }
import ./branch
import ./problem { Problem }

// This is a few seconds' work.
pub const usual_effort = 200_000_000

// Only a search that has ruled out every choice answers `impossible`.
pub type Answer = amounts(List<Int>) | impossible | undecided

pub fn solve(problem: Problem, effort: Int) -> Answer {
  var board = Board(problem)
  everything = List.filled_by(problem.variables.size, at => at)
  searched = branch.search(edit board, everything, none, effort)
  if searched.has_found { return :amounts(board.amounts()) }
  if searched.is_complete { :impossible } else { :undecided }
}
