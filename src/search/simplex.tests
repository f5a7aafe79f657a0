// 2x + y is at least 7, and x + 3y is at least 8.
const two_needs = System {
  highs: [9, 9],
  inequalities: [
    Inequality { terms: [(0, -2), (1, -1)], most: -7 },
    Inequality { terms: [(0, -1), (1, -3)], most: -8 },
  ],
}

test "a corner follows its bounds to the least cost within them" {
  costs = [(0, 10), (1, 11)]
  var corner = Corner(two_needs, costs)
  for (lows, highs, least) in [
    ([0, 0], [9, 9], 46),  // x is 2.6, and y is 1.8.
    ([0, 0], [2, 9], 53),
    ([0, 0], [2, 2], inequalities.unreachable),
    ([5, 0], [9, 9], 61),
    ([0, 0], [9, 9], 46),
  ] {
    bounds = Bounds { lows, highs }
    corner.set_bounds(bounds)
    weights = corner.settle(1_000) else corner.cost_weights()
    expect two_needs.least_of(costs, bounds, weights) == least
  }
}

test "a corner that has drifted off a tight row goes back, and keeps the same rows tight" {
  var corner = Corner(two_needs, [(0, 10), (1, 11)])
  expect corner.settle(1_000) is none
  tight = copy corner.tight

  // Such errors make the other tight row look like a free way to mend this one.
  corner.values[0] -= 1e-6
  for edit of_unknown in corner.rates {
    for edit rate in of_unknown { rate += 1e-6 }
  }

  corner.costs[each(0, 1)] = 0.0
  corner.costs = corner.costs.map(cost => cost * 1e9)
  expect corner.settle(1_000) is none
  expect corner.tight == tight and corner.most_broken() is none
}
