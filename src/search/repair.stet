// A local search for amounts that break no rule, for orders too large to search in full.
//
// It mends one broken rule at a time. If every way to do that would do more harm elsewhere, the
// rule's weight goes up, until the harm is worth it and becomes another rule's to mend.
import random
import ./board { Board, exactly }
import ./problem { Variable }

const variables_per_try = 24
const tries_per_jolt = 8

data Move { variable: Int, amount: Int, merit: (F64, Int) }

// Whether a repair may leave thin cartons.
pub type Thin = allowed | barred

// Starts from the amounts on the board, less any barred cartons, and returns whether it has mended
// every rule.
pub fn repair(edit board: Board, edit rng: random.Rng, thin: Thin, effort: Int) -> Bool {
  if thin is :barred {
    for at in board.problem.left_thin(board.amounts()) {
      board.set(at, exactly(board.problem.variables[at].without_thin(board.ranges[at].low)))
    }
  }

  deadline = board.effort + effort
  var weights = List.filled(board.problem.rules.size, 1.0)
  while board.broken_rules > 0 {
    board.count_pass(weights.size)
    for rule in 0..weights.size {
      if board.excess(rule) == 0 { continue }
      if board.effort >= deadline { return false }
      if best_move(edit board, edit rng, weights, rule, thin) is some(move) {
        board.set(move.variable, exactly(move.amount))
      } else {
        weights[rule] += 1.0
        if rng.below(tries_per_jolt) == 0 { jolt(edit board, edit rng, rule, thin) }
      }
    }
  }

  true
}

// Returns the move that removes the most harm for the work that it adds.
fn best_move(
  edit board: Board,
  edit rng: random.Rng,
  weights: [F64],
  rule: Int,
  thin: Thin,
) -> Move? {
  problem = board.problem
  direction = if problem.rules[rule].side is :short { 1 } else { -1 }
  var moves = List<Move>()
  for at in sample(edit rng, problem.rules[rule].variables) {
    variable = problem.variables[at]
    (start, cost, harm) = (board.ranges[at].low, board.cost, harm_near(board, weights, variable))
    for step in steps(variable, start, direction, board.excess(rule)) {
      amount = moved(variable, start, direction * step, thin)
      board.set(at, exactly(amount))
      gain = harm - harm_near(board, weights, variable)
      if gain <= 0.0 { continue }
      work = board.cost.work - cost.work
      moves.push(Move { variable: at, amount, merit: (gain / (F64(max(work, 0)) + 0.1), -work) })
    }

    board.set(at, exactly(start))
  }

  moves.max_by(move => move.merit)
}

// Moves one of a rule's variables by a carton either way, since weights alone can go round in
// circles.
fn jolt(edit board: Board, edit rng: random.Rng, rule: Int, thin: Thin) {
  at = rng.choice(board.problem.rules[rule].variables) else panic("every rule has a variable")
  variable = board.problem.variables[at]
  step = if rng.below(2) == 0 { variable.per_carton } else { -variable.per_carton }
  board.set(at, exactly(moved(variable, board.ranges[at].low, step, thin)))
}

// A step that would end on a barred amount goes on past it, if there are garments enough.
fn moved(variable: Variable, start: Int, step: Int, thin: Thin) -> Int {
  var amount = (start + step).clamp(0, variable.most)
  if thin is :allowed { return amount }
  if step > 0 { amount = min(variable.filled_up(amount), variable.most) }
  variable.without_thin(amount)
}

fn sample(edit rng: random.Rng, variables: [Int]) -> List<Int> {
  if variables.size <= variables_per_try { return copy variables }
  List.filled_by(variables_per_try, _ => variables[rng.below(variables.size)])
}

// The sizes of move that are worth trying: the least, one carton, enough to mend the rule or half
// of it, and as far as the next amount that needs no part-filled carton.
fn steps(variable: Variable, start: Int, direction: Int, excess: Int) -> List<Int> {
  enough = excess.ceil_div(variable.unit_size)
  to_whole = (-direction * start).floor_mod(variable.per_carton)
  var sizes = List<Int>()
  for size in [1, variable.per_carton, enough, enough / 2, to_whole] {
    if size > 0 { sizes.push_unique(size) }
  }

  sizes
}

fn harm_near(board: Board, weights: [F64], variable: Variable) -> F64 {
  var harm = 0.0
  for rule in variable.rules { harm += weights[rule] * F64(board.excess(rule)) }
  harm
}
