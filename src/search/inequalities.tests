// x + y is at least 3, and x - y and y - x are each at most `apart`.
fn system(high: Int, apart: Int) -> System {
  System {
    highs: [1, high],
    inequalities: [
      Inequality { terms: [(0, -1), (1, -1)], most: -3 },
      Inequality { terms: [(0, 1), (1, -1)], most: apart },
      Inequality { terms: [(0, -1), (1, 1)], most: apart },
    ],
  }
}

expect system(high: 1, apart: 9).is_ruled_out_by([1, 0, 0])
expect system(high: 9, apart: 0).is_ruled_out_by([1, 0, 1])
expect not system(high: 9, apart: 0).is_ruled_out_by([1, 1, 0])

test "no weights rule out a system that only just has a solution" (weights: [u64; 3]) {
  expect not system(high: 2, apart: 1).is_ruled_out_by(weights)
}

fn least_y(low_x: Int, high_x: Int, of_inequalities: List<u64>, of_terms: u64) -> Int? {
  bounds = Bounds { lows: [low_x, 0], highs: [high_x, 9] }
  system(high: 9, apart: 0).least_of([(1, 1)], bounds, Weights { of_inequalities, of_terms })
}

// Twice y is at least 3.
expect least_y(0, 1, [1, 1, 0], 2) == 2
expect least_y(0, 0, [1, 0, 0], 1) == 3
expect least_y(1, 1, [0, 1, 0], 1) == 1
expect least_y(0, 1, [1, 0, 1], 0) == unreachable
expect least_y(0, 1, [1, 1, 0], 0) is none
