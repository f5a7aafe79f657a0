import /src/audit { Audit }
import /src/model
import /src/plan { on_hand }
import /src/small_worlds { World, small_stock, world_count }
import ./search { usual_effort }

test "on a small order, it lacks the fewest garments that any packing does, and knows it" {
  var short = 0
  for seed in 0..world_count {
    World { order, cartons, .. } = World(u64(seed))
    stock = small_stock(u64(seed))
    problem = Problem(order, cartons, Audit.of(order, cartons).findings, stock)
    fewest = search(problem, usual_effort)
    expected = model.fewest_to_make(order, on_hand(cartons, stock))
    expect fewest.least == expected and problem.lacking(fewest.amounts).total() == expected
    if expected > 0 { short += 1 }
  }

  expect short > 400
}
