import random
import ./drawn_goals { drawn_goal, solutions }
import ./inequalities { Inequality }

test "it finds the cheapest solution, and never overstates the least" {
  var solved = 0
  for seed in 0..2000 {
    var rng = random.new(u64(seed))
    goal = drawn_goal(edit rng)
    all = solutions(goal.system)
    expected = all.map(found => add_up(goal.costs, found)).min() else unreachable
    for effort in [0, 10, 100] { expect minimize(goal, 1_000, effort).least <= expected }

    Lowest { values, least, .. } = minimize(goal, 1_000, 1_000_000)
    expect min(least, 1_001) == min(expected, 1_001)
    expect (values is none) == all.is_empty()
    found = values else continue
    expect all.has(found) and add_up(goal.costs, found) == expected
    solved += 1
  }

  expect 800 < solved < 1600
}

test "it shows that each of twenty pairs has to be rounded up" {
  inequalities = List.filled_by(20, at => Inequality {
    terms: [(2 * at, -5), (2 * at + 1, -7)],
    most: -101 - at % 3,
  })

  costs = List.filled_by(40, at => (at, if at % 2 == 0 { 5 } else { 8 }))
  goal = Goal { system: System { highs: List.filled(40, 30), inequalities }, costs }
  lowest = minimize(goal, 10_000, 1_000_000)

  // The cheapest ways to reach 101, 102 and 103 cost 103, 103 and 105.
  expect lowest.least == 14 * 103 + 6 * 105
  expect lowest.values is some(values) and add_up(costs, values) == lowest.least
}
