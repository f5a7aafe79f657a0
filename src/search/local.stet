// The local search, for orders too large to search in full. It repairs the amounts that it starts
// from, and then improves a few lines at a time.
import random
import ./board { Board, Cost }
import ./branch
import ./problem { Problem }
import ./repair { repair }

const largest_neighborhood = 6
const effort_per_neighborhood = 20_000
const effort_per_mix = 200_000
const quiet_passes_to_stop = 8

// Amounts that break no rule.
pub data Solution { amounts: List<Int>, cost: Cost }

// The start from the order itself needs no repair if no garment is missing, so then the local
// search can't fail.
pub fn usual_starts(problem: Problem) -> List<List<Int>> {
  as_packed = problem.variables.map(variable => variable.in_place())
  [as_packed, problem.as_ordered()]
}

// Returns a solution for each start that it could repair.
pub fn search(problem: Problem, starts: [List<Int>], effort: Int) -> List<Solution> {
  var board = Board(problem), solutions = List<Solution>()
  var rng = random.new(1)  // The seed is fixed so that the same files always get the same plan.
  for start in starts {
    board.set_all(start)
    if not repair(edit board, edit rng, :allowed, effort / 8) { continue }
    if problem.can_leave_thin() {
      remove_thin(edit board, edit rng, effort / 4)
      restore_mixes(edit board, effort / 4)
    }

    improve(edit board, edit rng, List.filled_by(start.size, at => at), effort / 4)
    solutions.push(Solution { amounts: board.amounts(), cost: board.cost })
  }

  solutions
}

// Improves amounts that break no rule.
pub fn with_less_work(problem: Problem, amounts: List<Int>, effort: Int) -> List<Int> {
  [solution] = search(problem, [amounts], effort) else panic("these amounts need no repair")
  solution.amounts
}

// On a large order, the effort runs out before every line has had a turn. So each thin carton is
// first tried by itself, whatever that takes, and those that are left get turns of their own.
fn remove_thin(edit board: Board, edit rng: random.Rng, effort: Int) {
  for at in board.problem.left_thin(board.amounts()) {
    _ = branch.search(edit board, [at], board.cost, effort_per_neighborhood)
  }

  improve(edit board, edit rng, board.problem.left_thin(board.amounts()), effort)
  if board.cost.thin == 0 { return }

  // The rest may take more changes at once than a neighborhood has room for.
  before = board.amounts()
  if not repair(edit board, edit rng, :barred, effort) { board.set_all(before) }
}

// Amounts that were chosen only to avoid thin cartons may give up hundreds of packed mixes for
// single sizes. Trading back changes all of a mix's sizes at once, which a drawn neighborhood
// seldom does.
fn restore_mixes(edit board: Board, effort: Int) {
  (variables, places) = (board.problem.variables, board.problem.places())
  deadline = board.effort + effort
  var has_found = true
  while has_found {
    has_found = false
    for lines in places {
      for at in lines {
        mix = variables[at]
        if board.effort >= deadline { return }
        if mix.unit_size == 1 or board.ranges[at].low == mix.in_place() { continue }

        board.count_pass(lines.size)
        singles = lines.filter(
          other => variables[other].unit_size == 1 and mix.unit.overlap(variables[other].unit) > 0
        )
        searched = branch.search(edit board, [at] + singles, board.cost, effort_per_mix)
        has_found = has_found or searched.has_found
      }
    }
  }
}

// Lowers the cost by searching each of `firsts` with a few related variables, while the others stay
// as they are.
fn improve(edit board: Board, edit rng: random.Rng, firsts: [Int], effort: Int) {
  deadline = board.effort + effort
  var quiet_passes = 0
  while quiet_passes < quiet_passes_to_stop {
    quiet_passes += 1
    for at in firsts {
      if board.effort >= deadline { return }
      free = neighborhood(board.problem, edit rng, at)
      if branch.search(edit board, free, board.cost, effort_per_neighborhood).has_found {
        quiet_passes = 0
      }
    }
  }
}

// Returns `first` and some variables that are linked to it by rules.
fn neighborhood(problem: Problem, edit rng: random.Rng, first: Int) -> List<Int> {
  var members: List<Int> = [first]
  for _ in 1..largest_neighborhood {
    member = one_of(edit rng, members)
    rule = one_of(edit rng, problem.variables[member].rules)
    members.push_unique(one_of(edit rng, problem.rules[rule].variables))
  }

  members
}

fn one_of(edit rng: random.Rng, choices: [Int]) -> Int { choices[rng.below(choices.size)] }
