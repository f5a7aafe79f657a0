import random
import ./factory_worlds { factory_world }
import ./large_worlds { large_world }
import ./model
import ./order_file
import ./plan { Outcome, garments_in }
import ./samples { cartons_of, navy, polos }
import ./short_worlds { ordered_garments, packed_from, varied_world, with_sizes_short }
import ./small_worlds { small_stock, small_world, world_count }
import ./worlds { World }

// Checks the rules that every list has to keep, and returns the next run's proposal.
fn check_list(
  order: Order,
  cartons: [Carton],
  stock: Pile,
  making: Making,
  effort: Int,
  min_fill: Int = 1,
) -> Proposal {
  Making { made, least, proposal } = making
  Outcome { shipped, held, loose } = proposal.outcome
  left_over = garments_in(held).plus(loose)
  had = on_hand(cartons, stock)
  expect Audit.of(order, shipped).is_acceptable()
  expect garments_in(shipped).plus(left_over) == had.plus(made)
  expect made.overlap(left_over) == 0
  expect 0 < made.total() and least <= made.total() <= ordered_garments(order).beyond(had).total()

  :change(next) = advise(
    order,
    cartons,
    Audit.of(order, cartons),
    stock.plus(made),
    effort,
    min_fill,
  ) else panic("the next run gets a plan")
  expect proposal.thin.is_empty() and next.thin.is_empty()
  next
}

test "a small shipment gets the usual plan, or else the shortest list that any packing allows" {
  set_time_limit(120s)
  var lists = 0
  for seed in 0..world_count {
    World { order, cartons, audit } = small_world(seed)
    stock = if seed % 3 == 0 { small_stock(seed) } else { Pile() }
    (advice, usual) =
      (advise_or_make(order, cartons, audit, stock), advise(order, cartons, audit, stock))
    if usual is not :impossible(_) {
      expect advice == usual
      continue
    }

    :make(making) = advice else panic("there's always a list")
    expect check_list(order, cartons, stock, making, search.usual_effort) == making.proposal
    expect making.least == making.made.total()
    expect making.least == model.fewest_to_make(order, on_hand(cartons, stock))
    lists += 1
  }

  expect lists > 400
}

test "however soon the searches stop, a list keeps the rules, and none is below another's least" {
  var unproved = 0, unlike_next = 0
  for seed in 0..60 {
    var rng = random.new(u64(seed)), shortest = Int.max_value(), highest_least = 0
    World { order, cartons, audit } = varied_world(edit rng)
    stock = navy([seed % 2 * rng.below(40), seed % 2 * 9])
    for effort in [0, 1_000, 10_000, 100_000, 1_000_000] {
      match advise_or_make(order, cartons, audit, stock, effort) {
        :make(making) => {
          if check_list(order, cartons, stock, making, effort) != making.proposal {
            unlike_next += 1
          }

          if making.least < making.made.total() { unproved += 1 }
          shortest = min(shortest, making.made.total())
          highest_least = max(highest_least, making.least)
        }
        :change(proposal) => {
          expect proposal.plan.carry_out(cartons, stock) == proposal.outcome
          shortest = 0
        }
        else => panic("the cartons include a faulty one, and there's always an answer")
      }
    }

    expect highest_least <= shortest
  }

  expect unproved > 50 and unlike_next > 5
}

test "a shipment that has a plan is never told that something must be made" {
  var beyond_usual = 0
  for seed in 0..100 {
    World { order, cartons, audit } = large_world(seed, is_short: true)
    for effort in [3_000, 10_000, 30_000] {
      advice = advise_or_make(order, cartons, audit, Pile(), effort)
      usual = advise(order, cartons, audit, Pile(), effort)
      if advice is :make(making) { expect making.least == 0 }
      if usual is not :undecided { expect advice == usual }
      if usual is :undecided and advice is :change(_) { beyond_usual += 1 }
    }
  }

  expect beyond_usual > 0
}

test "a plain order gets the shortest list, and is told so" {
  var rng = random.new(u64(each(0..100)))
  order = short_worlds.plain_order(edit rng)
  garments = with_sizes_short(edit rng, order)
  World { cartons, audit, .. } = packed_from(order, garments)
  advice = advise_or_make(order, cartons, audit, Pile(), 2_000_000)
  expected = short_worlds.fewest_to_make(order, garments)
  :make(making) = advice else {
    expect advice is :change(_) and expected == 0
    return
  }

  expect making.made.total() == expected and making.least == expected
  expect check_list(order, cartons, Pile(), making, 2_000_000) == making.proposal
}

test "with nothing packed, it makes what the limits need" {
  order = polos("limit short=25%")
  expect advise_or_make(order, [], Audit.of(order, []), Pile()) is :make(making)
    and making.made.total() == 24
    and making.least == 24
}

test "a small shipment gets the shortest list that leaves no thin carton, and a least for any plan" {
  set_time_limit(120s)
  var longer = 0, only_to_fill = 0
  for seed in 0..world_count {
    World { order, cartons, audit } = small_world(seed)
    min_fill = 2 + seed / 2 % 3
    stock = if seed % 5 < 2 { small_stock(seed) } else { Pile() }
    advice = advise_or_make(order, cartons, audit, stock, min_fill: min_fill)
    usual = advise(order, cartons, audit, stock, min_fill: min_fill)
    if usual is :ship_as_packed or (usual is :change(proposal) and proposal.thin.is_empty()) {
      expect advice == usual
      continue
    }

    :make(making) = advice else panic("there's always a list")
    expect check_list(order, cartons, stock, making, search.usual_effort, min_fill)
      == making.proposal
    expect making.made.total() == model.fewest_to_make(order, on_hand(cartons, stock), min_fill)
    expect making.least == model.fewest_to_make(order, on_hand(cartons, stock))
    if making.least < making.made.total() { longer += 1 }
    if making.least == 0 { only_to_fill += 1 }
  }

  expect longer > 50 and only_to_fill > 20
}

test "however soon the searches stop, a list leaves no thin carton, and no plan is below its least" {
  var rng = random.new(u64(each(0..60))), shortest = Int.max_value(), highest_least = 0
  World { order, cartons, audit } = varied_world(edit rng)
  stock = navy([rng.below(2) * rng.below(40)])
  for effort in [0, 1_000, 10_000, 100_000] {
    for min_fill in [1, 9, 24] {
      match advise_or_make(order, cartons, audit, stock, effort, min_fill) {
        :make(making) => {
          _ = check_list(order, cartons, stock, making, effort, min_fill)
          shortest = min(shortest, making.made.total())
          highest_least = max(highest_least, making.least)
        }
        :change(proposal) => {
          expect proposal.thin.is_empty()
          shortest = 0
        }
        else => panic("the cartons include a faulty one, and there's always an answer")
      }
    }
  }

  expect highest_least <= shortest
}

test "however many stores there are, only what their last cartons lack between them is made" {
  var rng = random.new(u64(each(0..30))), lines = "sizes S M L\nassortment A Navy M=24\n"
  var rows: List<Text> = ["0,Nowhere,A,Navy,,1,"], lacking = -1
  (min_fill, spread) = (2 + rng.below(23), 2 + rng.below(24))

  // At this effort, 60 stores are as hard as many thousands are at the usual one.
  effort = each(0, 2_000, 20_000)
  for store in 1..=60 {
    (last, short) = (1 + rng.below(24), 24 - rng.below(spread))
    lines.add("ship D{store} A=2\nlimit destination=D{store} short={short}\n")
    rows.push("{2 * store},D{store},A,Navy,,24,\n{2 * store + 1},D{store},A,Navy,,{last},")
    lacking += (if short == 24 { 0 } else { max(24 - short, min_fill) }) - last
  }

  order = order_file.parse(lines)
  cartons = cartons_of(order, rows.map(row => row[..]))
  match advise_or_make(order, cartons, Audit.of(order, cartons), Pile(), effort, min_fill) {
    :change(proposal) => expect proposal.thin.is_empty() and lacking <= 0
    :make(making) => {
      expect making.made.total() == lacking
      _ = check_list(order, cartons, Pile(), making, effort, min_fill)
    }
    else => panic("the cartons include a faulty one, and there's always an answer")
  }
}

test "garments that are enough for full cartons are enough for any minimum fill" {
  set_time_limit(120s)
  var lists = 0
  for seed in 0..20 {
    World { order, cartons, audit } = factory_world(seed)
    for effort in [100_000, 1_000_000] {
      :make(for_full) = advise_or_make(order, cartons, audit, Pile(), effort, 24) else continue
      lists += 1
      for min_fill in [18, 23] {
        expect advise(order, cartons, audit, for_full.made, effort, min_fill) is :change(proposal)
          and proposal.thin.is_empty()
      }
    }
  }

  expect lists > 20
}

test "a minimum fill opens or holds back few of a factory's cartons, whatever has to be made" {
  set_time_limit(120s)
  World { order, cartons, audit } = factory_world(each(0..12))
  advice = advise_or_make(order, cartons, audit, Pile(), 10_000_000, each(6, 18, 24))
  plan = match advice {
    :change(proposal) => proposal.plan
    :make(making) => making.proposal.plan
    else => panic("the cartons include a faulty one, and there's always an answer")
  }

  // Each line has at most one part-filled carton, and it may take another's garments.
  expect plan.actions.count(action => action is :open | :hold) <= 2 * order.cartons.size
}
