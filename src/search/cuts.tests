import random
import ./drawn_goals { drawn_goal, solutions }

test "cuts lose no solution in whole numbers" {
  var tightened = 0
  for seed in 0..2000 {
    var rng = random.new(u64(seed))
    goal = drawn_goal(edit rng)
    var system = copy goal.system, corner = Corner(goal.system, goal.costs)
    tighten(edit system, edit corner, 1_000_000)
    expect solutions(system) == solutions(goal.system)
    if system != goal.system { tightened += 1 }
  }

  expect tightened > 100
}
