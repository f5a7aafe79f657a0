import random
import /src/audit { Audit }
import /src/large_worlds { mixed_up }
import /src/model
import /src/short_worlds { either_side_of_enough, packed_from, plain_order }
import /src/small_worlds { World, world_count }
import ./board { Board }
import ./search { usual_effort }

fn is_ruled_out(world: World) -> Bool {
  World { order, cartons, .. } = world
  solve(Problem(order, cartons, Audit.of(order, cartons).findings), usual_effort) is :impossible
}

test "a small shipment is only ruled out if no packing keeps its limits" {
  var ruled_out = 0
  for seed in 0..world_count {
    world = World(u64(seed))
    if not is_ruled_out(world) { continue }
    possible = model.possible_shipments(world.order, world.cartons)
    expect not possible.any(shipment => model.keeps_limits(world.order, shipment))
    ruled_out += 1
  }

  expect ruled_out > 400
}

test "a large shipment that only just has a plan is never ruled out" {
  expect not is_ruled_out(mixed_up(u64(each(0..300)), is_short: true))
}

test "a plain order's corner is in whole cartons, and so breaks no rule" {
  var rng = random.new(u64(each(150..300)))
  order = plain_order(edit rng)
  cartons = packed_from(order, either_side_of_enough(edit rng, order).0)
  problem = Problem(order, cartons, Audit.of(order, cartons).findings)
  :near(amounts) = solve(problem, usual_effort) else panic("this order has a plan")
  var board = Board(problem)
  board.set_all(amounts)
  expect board.broken_rules == 0
}
