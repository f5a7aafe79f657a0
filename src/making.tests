import random
import ./audit { Audit }
import ./factory_worlds { factory_world }
import ./large_worlds { large_world }
import ./model
import ./order_file
import ./plain_model
import ./plan { Outcome, garments_in }
import ./samples { cartons_of, navy, ordered_garments, polos }
import ./short_worlds { packed_from, varied_world, with_sizes_short }
import ./small_worlds { occasional_stock, small_min_fill, small_world, world_count }
import ./worlds { World }

// Checks the rules that every list has to keep, and returns the next run's proposal.
fn check_list(job: Job, making: Making) -> Proposal {
  Making { made, least, proposal } = making
  Outcome { shipped, held, loose } = proposal.outcome
  left_over = garments_in(held).plus(loose)
  had = garments_in(job.cartons).plus(job.stock)
  to_complete = ordered_garments(job.order).beyond(had)
  expect Audit.of(job.order, shipped).is_acceptable()
  expect garments_in(shipped).plus(left_over) == had.plus(made)
  expect made.overlap(left_over) == 0
  expect 0 < made.total() and least <= made.total() <= to_complete.total()

  next_job = Job { ..job, stock: job.stock.plus(made) }
  :change(next) = advise(next_job) else panic("the next run gets a plan")
  expect proposal.thin.is_empty() and next.thin.is_empty()
  next
}

test "a small shipment gets the usual plan, or else the shortest list that any packing allows" {
  set_time_limit(120s)
  var lists = 0
  for seed in 0..world_count {
    world = small_world(seed)
    stock = occasional_stock(seed, stocked: 1, out_of: 3)
    job = world.job(stock)
    (advice, usual) = (advise_or_make(job), advise(job))
    if usual is not :impossible(_) {
      expect advice == usual
      continue
    }

    :make(making) = advice else panic("there's always a list")
    expect check_list(job, making) == making.proposal
    expect making.least == making.made.total()
    expect making.least == model.fewest_to_make(world.order, job.on_hand())
    lists += 1
  }

  expect lists > 400
}

// How many lists weren't known to be the shortest, and how many had another plan than the next run.
data Imperfect { unproved: Int = 0, unlike_next: Int = 0 }

// The jobs differ only in their effort and minimum fill. Each answer has to keep the rules, and
// none may need fewer garments than another's least.
fn check_answers_agree(jobs: [Job], edit imperfect: Imperfect) {
  var shortest = Int.max_value(), highest_least = 0
  for job in jobs {
    match advise_or_make(job) {
      :make(making) => {
        if check_list(job, making) != making.proposal { imperfect.unlike_next += 1 }
        if making.least < making.made.total() { imperfect.unproved += 1 }
        shortest = min(shortest, making.made.total())
        highest_least = max(highest_least, making.least)
      }
      :change(proposal) => {
        expect proposal.plan.carry_out(job.cartons, job.stock) == proposal.outcome
        expect proposal.thin.is_empty()
        shortest = 0
      }
      else => panic("the cartons include a faulty one, and there's always an answer")
    }
  }

  expect highest_least <= shortest
}

test "however soon the searches stop, a list keeps the rules, and none is below another's least" {
  var imperfect = Imperfect {}
  for seed in 0..60 {
    var rng = random.new(u64(seed))
    world = varied_world(edit rng)
    has_stock = seed % 2 == 1
    stock = if has_stock { navy([rng.below(40), 9]) } else { Pile() }
    jobs = [0, 1_000, 10_000, 100_000, 1_000_000].map(effort => world.job(stock, effort: effort))
    check_answers_agree(jobs, edit imperfect)
  }

  expect imperfect.unproved > 50 and imperfect.unlike_next > 5
}

test "however soon the searches stop, a list leaves no thin carton, and no plan is below its least" {
  var rng = random.new(u64(each(0..60))), imperfect = Imperfect {}
  world = varied_world(edit rng)
  has_stock = rng.below(2) == 1
  stock = if has_stock { navy([rng.below(40)]) } else { Pile() }
  jobs = [0, 1_000, 10_000, 100_000].flat_map(effort => {
    [1, 9, 24].map(min_fill => world.job(stock, min_fill, effort))
  })

  check_answers_agree(jobs, edit imperfect)
}

test "a shipment that has a plan is never told that something must be made" {
  var beyond_usual = 0
  for seed in 0..100 {
    world = large_world(seed, is_short: true)
    for effort in [3_000, 10_000, 30_000] {
      job = world.job(effort: effort)
      (advice, usual) = (advise_or_make(job), advise(job))
      if advice is :make(making) { expect making.least == 0 }
      if usual is not :undecided { expect advice == usual }
      if usual is :undecided and advice is :change(_) { beyond_usual += 1 }
    }
  }

  expect beyond_usual > 0
}

test "a plain order gets the shortest list, and is told so" {
  var rng = random.new(u64(each(0..100)))
  order = short_worlds.plain_order(edit rng)
  garments = with_sizes_short(edit rng, order)
  world = packed_from(order, garments)
  job = world.job(effort: 2_000_000)
  advice = advise_or_make(job)
  expected = plain_model.fewest_to_make(order, garments)
  :make(making) = advice else {
    expect advice is :change(_) and expected == 0
    return
  }

  expect making.made.total() == expected and making.least == expected
  expect check_list(job, making) == making.proposal
}

test "with nothing packed, it makes what the limits need" {
  world = World(polos("limit short=25%"), [])
  expect advise_or_make(world.job()) is :make(making)
    and making.made.total() == 24
    and making.least == 24
}

test "a small shipment gets the shortest list that leaves no thin carton, and a least for any plan" {
  set_time_limit(120s)
  var longer = 0, only_to_fill = 0
  for seed in 0..world_count {
    world = small_world(seed)
    min_fill = small_min_fill(seed)
    stock = occasional_stock(seed, stocked: 2, out_of: 5)
    job = world.job(stock, min_fill)
    (advice, usual) = (advise_or_make(job), advise(job))
    if usual is :ship_as_packed or (usual is :change(proposal) and proposal.thin.is_empty()) {
      expect advice == usual
      continue
    }

    :make(making) = advice else panic("there's always a list")
    expect check_list(job, making) == making.proposal
    expect making.made.total() == model.fewest_to_make(world.order, job.on_hand(), min_fill)
    expect making.least == model.fewest_to_make(world.order, job.on_hand())
    if making.least < making.made.total() { longer += 1 }
    if making.least == 0 { only_to_fill += 1 }
  }

  expect longer > 50 and only_to_fill > 20
}

test "however many stores there are, only what their last cartons lack between them is made" {
  var rng = random.new(u64(each(0..30))), lines = "sizes S M L\nassortment A Navy M=24\n"
  var rows: List<Text> = ["0,Nowhere,A,Navy,,1,"], lacking = -1
  (min_fill, spread) = (2 + rng.below(23), 2 + rng.below(24))

  // At this effort, 60 stores are as hard as many thousands are at the usual one.
  effort = each(0, 2_000, 20_000)
  for store in 1..=60 {
    (last, short) = (1 + rng.below(24), 24 - rng.below(spread))
    lines.add("ship D{store} A=2\nlimit destination=D{store} short={short}\n")
    rows.push("{2 * store},D{store},A,Navy,,24,\n{2 * store + 1},D{store},A,Navy,,{last},")
    lacking += (if short == 24 { 0 } else { max(24 - short, min_fill) }) - last
  }

  order = order_file.parse(lines)
  world = World(order, cartons_of(order, rows.map(row => row[..])))
  job = world.job(min_fill: min_fill, effort: effort)
  match advise_or_make(job) {
    :change(proposal) => expect proposal.thin.is_empty() and lacking <= 0
    :make(making) => {
      expect making.made.total() == lacking
      _ = check_list(job, making)
    }
    else => panic("the cartons include a faulty one, and there's always an answer")
  }
}

test "garments that are enough for full cartons are enough for any minimum fill" {
  set_time_limit(120s)
  var lists = 0
  for seed in 0..20 {
    world = factory_world(seed)
    for effort in [100_000, 1_000_000] {
      :make(for_full) = advise_or_make(world.job(min_fill: 24, effort: effort)) else continue
      lists += 1
      for min_fill in [18, 23] {
        expect advise(world.job(for_full.made, min_fill, effort)) is :change(proposal)
          and proposal.thin.is_empty()
      }
    }
  }

  expect lists > 20
}

test "a minimum fill opens or holds back few of a factory's cartons, whatever has to be made" {
  set_time_limit(120s)
  world = factory_world(each(0..12))
  advice = advise_or_make(world.job(min_fill: each(6, 18, 24), effort: 10_000_000))
  plan = match advice {
    :change(proposal) => proposal.plan
    :make(making) => making.proposal.plan
    else => panic("the cartons include a faulty one, and there's always an answer")
  }

  // Each line has at most one part-filled carton, and it may take another's garments.
  expect plan.actions.count(action => action is :open | :hold) <= 2 * world.order.cartons.size
}
