import /src/garments { Pile }
import /src/job { usual_effort }
import /src/limits
import /src/model
import /src/order { Order }
import /src/plan { on_hand }
import /src/short_worlds { varied_world }
import /src/small_worlds { small_min_fill, small_stock, small_world, world_count }

test "on a small order, it lacks the fewest garments that any packing does, and knows it" {
  set_time_limit(120s)
  var short = 0
  for seed in 0..world_count {
    world = small_world(seed)
    stock = small_stock(seed)
    problem = Problem(world.job(stock))
    fewest = search(problem, usual_effort)
    expected = model.fewest_to_make(world.order, on_hand(world.cartons, stock))
    expect fewest.least == expected and problem.lacking(fewest.amounts).total() == expected
    if expected > 0 { short += 1 }
  }

  expect short > 400
}

test "with no thin carton, it lacks the fewest garments that any such packing does" {
  set_time_limit(120s)
  var longer = 0
  for seed in 0..world_count {
    world = small_world(seed)
    min_fill = small_min_fill(seed)
    problem = Problem(world.job(min_fill: min_fill))
    fewest = search(problem, usual_effort)
    expected = model.fewest_to_make(world.order, on_hand(world.cartons, Pile()), min_fill)
    expect fewest.least == expected and problem.lacking(fewest.amounts).total() == expected
    expect not leaves_thin(world.order, problem, fewest.amounts, min_fill)
    if expected > search(Problem(world.job()), usual_effort).least { longer += 1 }
  }

  expect longer > 50
}

fn leaves_thin(order: Order, problem: Problem, amounts: [Int], min_fill: Int) -> Bool {
  problem.targets(amounts)
    .any((line, count) => { 0 < count % order.mixes[line.assortment].total() < min_fill })
}

// This counts the garments themselves, and not the search's sums.
fn keeps_limits(order: Order, problem: Problem, amounts: [Int]) -> Bool {
  shipped = List.filled_by(amounts.size, at => {
    problem.variables[at].line.lot(problem.variables[at].unit.times(amounts[at]))
  })

  limits.breaches(order.limits, order.lots(), shipped).is_empty()
}

test "wherever it stops, its amounts keep every limit, and none lack fewer than its least" {
  var rng = random.new(u64(each(0..60)))
  world = varied_world(edit rng)
  min_fill = each(1, 9, 24)
  problem = Problem(world.job(min_fill: min_fill))
  answers = [0, 3_000, 100_000, 3_000_000].map(effort => search(problem, effort))
  for answer in answers {
    lacking = problem.lacking(answer.amounts).total()
    expect keeps_limits(world.order, problem, answer.amounts)
    expect not leaves_thin(world.order, problem, answer.amounts, min_fill)
    expect answers.all(other => other.least <= lacking)
    expect lacking <= problem.lacking(problem.as_ordered()).total()
  }
}

test "neighborhoods alone come near the fewest" {
  var fewest = 0, found = 0, to_complete = 0
  for seed in 0..20 {
    var rng = random.new(u64(seed))
    world = varied_world(edit rng)
    problem = Problem(world.job())
    var best = Best(problem)
    to_complete += best.lacking
    best.search_neighborhoods(2_000_000)
    found += best.lacking
    fewest += search(problem, 2_000_000).least
  }

  expect 20 * (found - fewest) < to_complete - fewest
}

test "amounts with more room keep every limit, and lack no more than the order" {
  var rng = random.new(u64(each(0..60)))
  world = varied_world(edit rng)
  problem = Problem(world.job())
  roomy = with_room(problem, search(problem, 100_000).amounts, each(1, 4))
  expect keeps_limits(world.order, problem, roomy)
  expect problem.lacking(roomy).total() <= problem.lacking(problem.as_ordered()).total()
}
