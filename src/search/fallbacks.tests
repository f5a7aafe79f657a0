import random
import /src/short_worlds { varied_world }
import ./board { Board }

test "a list that was made with no stock is always fitted again, where the usual search isn't enough" {
  var rescued = 0
  for seed in 0..60 {
    var rng = random.new(u64(seed))
    world = varied_world(edit rng)
    without_stock = Problem(world.job())
    for effort in [2_000, 200_000] {
      made = without_stock.lacking(top_up.search(without_stock, effort).amounts)
      problem = Problem(world.job(made))
      if search.solve(problem, effort) is :undecided { rescued += 1 }

      :amounts(amounts) = fit_by_top_up(problem, without_stock, effort) else panic("it has a plan")
      var board = Board(problem)
      board.set_all(amounts)
      expect board.broken_rules == 0
    }
  }

  expect rescued > 5
}
