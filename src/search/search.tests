import /src/job { usual_effort }
import /src/short_worlds { just_enough_world }
import /src/small_worlds { small_world, world_count }
import ./board { Cost, exactly }

// Tries every amount of each variable from `first` on.
fn cheapest(edit board: Board, first: Int) -> Cost? {
  if first == board.ranges.size {
    return if board.broken_rules == 0 { board.cost } else { none }
  }

  var costs = List<Cost>()
  for amount in 0..=board.problem.variables[first].most {
    board.set(first, exactly(amount))
    if cheapest(edit board, first + 1) is some(cost) { costs.push(cost) }
  }

  costs.min()
}

test "on a small order, the search finds the least work" {
  min_fill = each(1, 3)
  for seed in 0..world_count {
    world = small_world(seed)
    problem = Problem(world.job(min_fill: min_fill))
    var board = Board(problem), found: Cost? = none
    if solve(problem, usual_effort) is :amounts(amounts) {
      board.set_all(amounts)
      found = board.cost
    }

    expect found == cheapest(edit board, 0)
  }
}

test "the local search alone finds amounts whenever there are some" {
  for seed in 0..600 {
    world = small_world(seed)
    problem = Problem(world.job())
    solutions = local.search(problem, local.usual_starts(problem), 200_000)
    var board = Board(problem)
    expect solutions.is_empty() == (cheapest(edit board, 0) is none)
    for solution in solutions {
      board.set_all(solution.amounts)
      expect board.broken_rules == 0 and board.cost == solution.cost
    }
  }
}

test "a plain order that the local search can't mend still gets amounts" {
  effort = 40_000
  var rescued = 0
  for seed in 0..150 {
    world = just_enough_world(seed)
    problem = Problem(world.job())
    if local.search(problem, local.usual_starts(problem), effort).is_empty() { rescued += 1 }

    :amounts(amounts) = solve(problem, effort) else panic("this order has a plan")
    var board = Board(problem)
    board.set_all(amounts)
    expect board.broken_rules == 0
  }

  expect rescued > 20
}
