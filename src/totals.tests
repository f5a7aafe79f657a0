import ./samples { navy }

fn lot(destination: Str, assortment: Str, counts: [Int]) -> Lot {
  Lot { destination, assortment, pile: navy(counts) }
}

test "a surplus in one size doesn't hide a shortage in another" {
  level = each(Level {}, Level { color: :apart }, Level { destination: :apart })
  totals = level.totals([lot("Leeds", "MIX", [10, 10])], [lot("Leeds", "MIX", [14, 6])])
  expect totals.values() == [Total { ordered: 20, packed: 20, short: 4, over: 4 }]
}

test "a surplus at one destination doesn't hide a shortage at another" {
  totals = Level { size: :apart }.totals([lot("Leeds", "MIX", [5])], [lot("Oslo", "MIX", [5])])
  expect totals[Scope { size: "S" }] == Total { ordered: 5, packed: 5, short: 5, over: 5 }
}

test "garments in the wrong assortment are short only at a level that has assortments" {
  ordered = [lot("Leeds", "MIX", [5])]
  packed = [lot("Leeds", "SOLID", [5])]
  expect Level {}.totals(ordered, packed).values() == [Total { ordered: 5, packed: 5 }]
  expect Level { assortment: :apart }.totals(ordered, packed) == Map.of_pairs([
    (Scope { assortment: "MIX" }, Total { ordered: 5, short: 5 }),
    (Scope { assortment: "SOLID" }, Total { packed: 5, over: 5 }),
  ])
}

test "a level can look at one size at one destination" {
  level = Level { destination: :only("Oslo"), size: :only("M") }
  totals = level.totals([lot("Leeds", "MIX", [1, 2]), lot("Oslo", "MIX", [3, 4])], [])
  expect totals.keys() == [Scope { destination: "Oslo", size: "M" }]
  expect totals.values() == [Total { ordered: 4, short: 4 }]
}
