import /src/audit { Audit }
import /src/limits
import /src/model
import /src/order { Order }
import /src/plan { on_hand }
import /src/short_worlds { packed_from, varied_order, with_sizes_short }
import /src/small_worlds { World, small_stock, world_count }
import ./search { usual_effort }

test "on a small order, it lacks the fewest garments that any packing does, and knows it" {
  var short = 0
  for seed in 0..world_count {
    World { order, cartons, .. } = World(u64(seed))
    stock = small_stock(u64(seed))
    problem = Problem(order, cartons, Audit.of(order, cartons).findings, stock)
    fewest = search(problem, usual_effort)
    expected = model.fewest_to_make(order, on_hand(cartons, stock))
    expect fewest.least == expected and problem.lacking(fewest.amounts).total() == expected
    if expected > 0 { short += 1 }
  }

  expect short > 400
}

fn short_problem(edit rng: random.Rng, order: Order) -> Problem {
  cartons = packed_from(order, with_sizes_short(edit rng, order))
  Problem(order, cartons, Audit.of(order, cartons).findings)
}

// This counts the garments themselves, and not the search's sums.
fn keeps_limits(order: Order, problem: Problem, amounts: [Int]) -> Bool {
  shipped = List.filled_by(amounts.size, at => {
    problem.variables[at].line.lot(problem.variables[at].unit.times(amounts[at]))
  })

  limits.breaches(order.limits, order.lots(), shipped).is_empty()
}

test "wherever it stops, its amounts keep every limit, and none lack fewer than its least" {
  var rng = random.new(u64(each(0..60)))
  order = varied_order(edit rng)
  problem = short_problem(edit rng, order)
  answers = [0, 3_000, 100_000, 3_000_000].map(effort => search(problem, effort))
  for answer in answers {
    lacking = problem.lacking(answer.amounts).total()
    expect keeps_limits(order, problem, answer.amounts)
    expect answers.all(other => other.least <= lacking)
    expect lacking <= problem.lacking(problem.as_ordered()).total()
  }
}

test "neighborhoods alone come near the fewest" {
  var fewest = 0, found = 0, to_complete = 0
  for seed in 0..20 {
    var rng = random.new(u64(seed))
    problem = short_problem(edit rng, varied_order(edit rng))
    var best = Best(problem)
    to_complete += best.lacking
    best.search_neighborhoods(2_000_000)
    found += best.lacking
    fewest += search(problem, 2_000_000).least
  }

  expect 20 * (found - fewest) < to_complete - fewest
}

test "amounts with more room keep every limit, and lack no more than the order" {
  var rng = random.new(u64(each(0..60)))
  order = varied_order(edit rng)
  problem = short_problem(edit rng, order)
  roomy = with_room(problem, search(problem, 100_000).amounts, each(1, 4))
  expect keeps_limits(order, problem, roomy)
  expect problem.lacking(roomy).total() <= problem.lacking(problem.as_ordered()).total()
}
