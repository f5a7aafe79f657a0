import /src/job { usual_effort }
import /src/large_worlds { large_world }
import /src/model
import /src/short_worlds { just_enough_world }
import /src/small_worlds { small_world, world_count }
import /src/worlds { World }
import ./board { Board }

fn is_ruled_out(world: World) -> Bool { solve(Problem(world.job()), usual_effort) is :impossible }

test "a small shipment is only ruled out if no packing keeps its limits" {
  var ruled_out = 0
  for seed in 0..world_count {
    world = small_world(seed)
    if not is_ruled_out(world) { continue }
    possible = model.possible_shipments(world.order, world.cartons)
    expect not possible.any(shipment => model.keeps_limits(world.order, shipment))
    ruled_out += 1
  }

  expect ruled_out > 400
}

test "a large shipment that only just has a plan is never ruled out" {
  expect not is_ruled_out(large_world(each(0..300), is_short: true))
}

test "a plain order's corner is in whole cartons, and so breaks no rule" {
  world = just_enough_world(each(150..300))
  problem = Problem(world.job())
  :near(amounts) = solve(problem, usual_effort) else panic("this order has a plan")
  var board = Board(problem)
  board.set_all(amounts)
  expect board.broken_rules == 0
}
