import random
import ./fraction_model { fractions_would_do }
import ./garments { Garment, Pile }
import ./job { usual_effort }
import ./large_worlds { large_world }
import ./model { Boxed }
import ./samples { cartons_of, navy, ordered_garments, polos }
import ./short_worlds { packed_from }
import ./small_worlds { occasional_stock, small_min_fill, small_stock, small_world, world_count }
import ./worlds { World }

fn advice_on(limit_lines: Str, rows: [Str], effort: Int = usual_effort) -> Advice {
  order = polos(limit_lines)
  world = World(order, cartons_of(order, rows))
  advise(world.job(effort: effort))
}

const leeds = "1-3,Leeds,MIX,Navy,1,2,1\n4-5,Leeds,SOLID,Navy,,6,"

fn boxes_of(order: Order, shipped: [Carton]) -> List<Boxed> {
  findings = Audit.of(order, shipped).findings
  List.filled_by(shipped.size, at => Boxed(findings[at].line, shipped[at].contents))
}

test "changes are proposed exactly when some packing would be acceptable" {
  var changed = 0, impossible = 0
  for seed in 0..world_count {
    world = small_world(seed)
    World { order, cartons, .. } = world
    match advise(world.job()) {
      :ship_as_packed => expect model.is_acceptable(order, cartons, boxes_of(order, cartons))
      :change(proposal) => {
        numbers = (proposal.outcome.shipped + proposal.outcome.held).map(carton => carton.number)
        expect model.is_acceptable(order, cartons, boxes_of(order, proposal.outcome.shipped))
        expect Set.of(numbers).size == numbers.size
        changed += 1
      }
      :impossible(_) => {
        possible = model.possible_shipments(order, cartons)
        expect not possible.any(shipment => model.keeps_limits(order, shipment))
        impossible += 1
      }
      :undecided | :make(_) => panic("a small world is searched to the end")
    }
  }

  expect changed > 400 and impossible > 400
}

test "a large shipment that has a plan is never called impossible, however soon the search stops" {
  var changed = 0, undecided = 0
  for seed in 0..100 {
    world = large_world(seed, is_short: true)
    for effort in [0, 2_000, 200_000] {
      advice = advise(world.job(effort: effort))
      expect advice is not :impossible(_)
      if advice is :change(_) { changed += 1 }
      if advice is :undecided { undecided += 1 }
    }
  }

  expect changed > 50 and undecided > 50
}

test "the search never gives up if no garment is missing" {
  for seed in 0..100 {
    world = large_world(seed, is_short: false)
    expect advise(world.job(effort: 0)) is :change(_) | :ship_as_packed
  }
}

test "a faulty carton is held if the limits allow, and otherwise repacked" {
  rows = [leeds, "6,Oslo,MIX,Navy,1,2,1", "7,Oslo,MIX,Navy,1,2,2"]
  expect advice_on("limit short=4", rows) is :change(loose) and loose.plan.actions[6] == :hold
  expect advice_on("limit short=3", rows) is :change(tight)
    and tight.outcome.loose == navy([0, 0, 1])
}

test "a wrongly labeled carton is relabeled, even if holding it would do" {
  expect advice_on("limit short=4", [leeds, "6,Oslo,MIX,Navy,1,2,1", "7,Oslo,SOLID,Navy,1,2,1"])
      is :change(proposal)
    and proposal.outcome.shipped.size == 7
}

test "spare garments of one size can't mend a shortage of another" {
  rows = [leeds, "6,Oslo,MIX,Navy,1,2,1", "7,Oslo,MIX,Navy,0,30,1"]
  expect advice_on("limit destination short=3", rows) is :change(_)
  expect advice_on("limit destination short=3\nlimit size=S short=0", rows) is :impossible([_])
}

test "a search that runs out of effort doesn't say that there's no plan" {
  rows = ["1-3,Leeds,MIX,Navy,1,2,1", "4,Leeds,SOLID,Navy,2,15,2"]
  expect advice_on("limit short=1", rows, effort: 0) is :undecided
  expect advice_on("limit short=1", rows) is :change(_)
}

test "a plan of millions of cartons is refused before it's built" {
  singles = "assortment ONE Navy S=1\nship Rome ONE=900000000\nlimit short=1%"
  expect advice_on(singles, ["1,Rome,ONE,Navy,900000000,,"]) fails TooManyCartons {}
}

// This is a hundredth of the usual effort, which keeps the tests quick.
fn advice_with(order: Order, made: Pile) -> Advice {
  world = packed_from(order, made)
  advise(world.job(effort: 2_000_000))
}

test "a plain order gets a plan with just enough garments, and NO PLAN with one fewer" {
  var rng = random.new(u64(each(0..150)))
  order = short_worlds.plain_order(edit rng)
  (enough, too_few) = short_worlds.either_side_of_enough(edit rng, order)
  expect advice_with(order, enough) is :change(_)
  expect advice_with(order, too_few) is :impossible(_)
}

test "with the fewest S that don't get NO PLAN, fractions of cartons would keep the limits" {
  var rng = random.new(u64(each(0..40)))
  order = short_worlds.varied_order(edit rng)
  ordered = ordered_garments(order)
  small = Garment { color: "Navy", size: "S" }
  var may_lack = 0, too_many = ordered.count(small) + 1
  while may_lack + 1 < too_many {
    middle = (may_lack + too_many) / 2
    is_ruled_out = advice_with(order, ordered.beyond(Pile.of(small, middle))) is :impossible(_)
    if is_ruled_out { too_many = middle } else { may_lack = middle }
  }

  expect fractions_would_do(order, ordered.beyond(Pile.of(small, may_lack)))
}

test "the model of fractions agrees with a case that was worked by hand" {
  // Each missing S costs Leeds a MIX, and so an L too. SOLID cartons can carry the M.
  order = polos("limit short=2")
  expect fractions_would_do(order, navy([4, 22, 5]))
  expect not fractions_would_do(order, navy([3, 22, 5]))
  expect not fractions_would_do(order, navy([4, 20, 5]))
}

test "changes are proposed exactly when some packing of the cartons and the stock is acceptable" {
  var rescued = 0, impossible = 0
  for seed in 0..world_count {
    world = small_world(seed)
    World { order, cartons, .. } = world
    stock = small_stock(seed)
    all = model.with_loose(cartons, stock)
    match advise(world.job(stock)) {
      :ship_as_packed => expect model.is_acceptable(order, cartons, boxes_of(order, cartons))
      :change(proposal) => {
        expect model.is_acceptable(order, all, boxes_of(order, proposal.outcome.shipped))
        if advise(world.job()) is :impossible(_) { rescued += 1 }
      }
      :impossible(_) => {
        possible = model.possible_shipments(order, all)
        expect not possible.any(shipment => model.keeps_limits(order, shipment))
        impossible += 1
      }
      :undecided | :make(_) => panic("a small world is searched to the end")
    }
  }

  expect rescued > 100 and impossible > 200
}

test "a plan that the stock would take past a billion garments is refused" {
  order = polos("assortment BIG Navy L=500000000\nship Rome BIG=1\nlimit short=0")
  world = World(order, cartons_of(order, ["1-2,Rome,BIG,Navy,,,500000000"]))
  expect advise(world.job(navy([5, 22, 5]))) fails TooManyGarments {}
}

test "a plan ships as few thin cartons as any packing that keeps the limits, and lists them" {
  set_time_limit(120s)
  var avoided = 0, forced = 0
  for seed in 0..world_count {
    world = small_world(seed)
    World { order, cartons, .. } = world
    min_fill = small_min_fill(seed)
    stock = occasional_stock(seed, stocked: 2, out_of: 5)
    usual = advise(world.job(stock))
    advice = advise(world.job(stock, min_fill))
    :change(before) = usual else {
      expect advice == usual
      continue
    }

    :change(proposal) = advice else panic("the minimum fill never costs a shipment its plan")
    (all, boxes) = (model.with_loose(cartons, stock), boxes_of(order, proposal.outcome.shipped))
    fewest = model.possible_shipments(order, all)
      .filter(shipment => model.keeps_limits(order, shipment))
      .map(shipment => model.thin_count(order, shipment, min_fill))
      .min()
    thin = model.thin_count(order, boxes, min_fill)
    expect model.is_acceptable(order, all, boxes)
    expect fewest == thin and proposal.thin.size == thin
    if thin > 0 { forced += 1 }
    if thin < model.thin_count(order, boxes_of(order, before.outcome.shipped), min_fill) {
      avoided += 1
    }
  }

  expect avoided > 50 and forced > 20
}

test "however soon the search stops, a minimum fill costs no plan, and rules none out" {
  var avoided = 0, forced = 0
  for seed in 0..100 {
    world = large_world(seed, is_short: true)

    // Every other world has one garment in stock, since a search only tries harder with some.
    stock = navy([seed % 2])
    for effort in [0, 2_000, 20_000] {
      advice = advise(world.job(stock, 6, effort))
      expect advice is not :impossible(_)
      if advise(world.job(stock, effort: effort)) is :change(_) { expect advice is :change(_) }
      :change(proposal) = advice else continue
      if proposal.thin.is_empty() { avoided += 1 } else { forced += 1 }
    }
  }

  expect avoided > 20 and forced > 10
}

test "no thin carton ships if no garment is missing" {
  for seed in 0..100 {
    world = large_world(seed, is_short: false)
    advice = advise(world.job(min_fill: 11, effort: 0))
    expect advice is :ship_as_packed or (advice is :change(proposal) and proposal.thin.is_empty())
  }
}
