import random
import ./inequalities { Inequality }

fn drawn_goal(edit rng: random.Rng) -> Goal {
  size = 1 + rng.below(5)
  highs = List.filled_by(size, _ => rng.below(7))
  inequalities = List.filled_by(1 + rng.below(4), _ => Inequality {
    terms: List.filled_by(size, at => (at, rng.below(20) - 13)).filter(term => term.1 != 0),
    most: rng.below(40) - 30,
  })

  Goal {
    system: System { highs, inequalities: inequalities.filter(row => not row.terms.is_empty()) },
    costs: List.filled_by(size, at => (at, rng.below(9))),
    leading: [rng.below(size)],
  }
}

// Tries every value of each unknown after those in `start`.
fn cheapest(goal: Goal, start: [Int]) -> Int {
  if goal.system.highs.get(start.size) is some(high) {
    return List.filled_by(high + 1, value => cheapest(goal, start + [value])).min() else unreachable
  }

  is_solved = goal.system.inequalities.all(row => add_up(row.terms, start) <= row.most)
  if is_solved { add_up(goal.costs, start) } else { unreachable }
}

test "it finds the cheapest solution, and never overstates the least" {
  var solved = 0
  for seed in 0..2000 {
    var rng = random.new(u64(seed))
    goal = drawn_goal(edit rng)
    expected = cheapest(goal, [])
    for effort in [0, 10, 100] { expect minimize(goal, 1_000, effort).least <= expected }

    Lowest { values, least } = minimize(goal, 1_000, 1_000_000)
    expect min(least, 1_001) == min(expected, 1_001)
    expect (values.map(found => cheapest(goal, found)) else unreachable) == expected
    if values is not none { solved += 1 }
  }

  expect 800 < solved < 1600
}
