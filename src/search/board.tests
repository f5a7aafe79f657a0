import random
import /src/audit { Audit }
import /src/plan { garments_in }
import /src/repack
import /src/small_worlds { small_min_fill, small_world, world_count }
import /src/worlds { World }

fn near_order(problem: Problem, edit rng: random.Rng) -> List<Int> {
  problem.variables.map(variable => max(variable.ordered + 1 - rng.below(4), 0))
}

test "the board's figures are those of the real cartons" {
  for seed in 0..world_count {
    world = small_world(seed)
    World { order, cartons, .. } = world
    min_fill = small_min_fill(seed, lowest: 1)
    problem = Problem(world.job(min_fill: min_fill))
    var board = Board(problem), rng = random.new(u64(seed))
    for _ in 0..3 { board.set_all(near_order(problem, edit rng)) }

    var left = garments_in(cartons), is_enough = true
    for at, amount in board.amounts() {
      shipped = problem.variables[at].unit.times(amount)
      is_enough = is_enough and shipped.beyond(left).is_empty()
      left.take_up_to(shipped)
    }

    if not is_enough {
      expect board.broken_rules > 0
      continue
    }

    plan = repack.plan_for(order, cartons, world.audit.findings, problem.targets(board.amounts()))
    outcome = plan.carry_out(cartons) else panic("the plan lacks garments")
    after = Audit.of(order, outcome.shipped)
    parts = after.packed.filter(lot => order.fit(lot.pile, lot.assortment) is :part)
    expect board.broken_rules == after.breaches.size
    expect board.cost.thin == parts.count(lot => lot.pile.total() < min_fill)
    expect board.cost.work == 3 * plan.repacked.size - plan.actions.count(action => action is :keep)
  }
}

test "ranges never look worse than a choice within them" {
  for seed in 0..world_count {
    world = small_world(seed)
    problem = Problem(world.job(min_fill: small_min_fill(seed, lowest: 1)))
    var board = Board(problem), rng = random.new(u64(seed))
    board.set_all(near_order(problem, edit rng))
    (cost, broken_rules) = (board.cost, board.broken_rules)
    for at, amount in board.amounts() {
      board.set(at, Range { low: max(amount - rng.below(3), 0), high: amount + rng.below(3) })
      expect board.cost.work <= cost.work and board.cost.difference <= cost.difference
      expect board.broken_rules <= broken_rules and board.cost.thin <= cost.thin
    }
  }
}
