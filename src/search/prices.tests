import random
import ./drawn_goals { drawn_goal, solutions }

// Two drawn goals side by side, with one more inequality that they share.
fn joined(edit rng: random.Rng) -> (Goal, List<List<Int>>) {
  var goal = Goal { system: System { highs: [], inequalities: [] }, costs: [] }
  var places = List<List<Int>>()
  while places.size < 2 {
    (own, first) = (drawn_goal(edit rng).system, goal.system.highs.size)
    if own.highs.size > 3 or solutions(own).is_empty() { continue }
    places.push(List.filled_by(own.highs.size, at => first + at))
    goal.system.highs.extend(own.highs.map(high => min(high, 4)))
    for row in own.inequalities {
      terms = row.terms.map(((unknown, factor)) => (first + unknown, factor))
      goal.system.inequalities.push(Inequality { ..row, terms })
    }
  }

  size = goal.system.highs.size
  shared = List.filled_by(size, at => (at, 1 + rng.below(5))) + [(size, -1)]
  goal.system.highs.push(12)
  goal.system.inequalities.push(Inequality { terms: shared, most: rng.below(10) })
  goal.costs = [(size, 1)]
  (goal, places)
}

test "prices lose no solution in whole numbers" {
  var tightened = 0
  for seed in 0..300 {
    var rng = random.new(u64(seed))
    (goal, places) = joined(edit rng)
    var system = copy goal.system, corner = Corner(goal.system, goal.costs)
    tighten(edit system, edit corner, places, 1_000_000)
    if system == goal.system { continue }
    expect solutions(system) == solutions(goal.system)
    tightened += 1
  }

  expect tightened > 30
}
