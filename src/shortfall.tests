import ./samples { navy, polos }

// Leeds ordered 18 M, and Oslo 4, so 25% allows 4 and 1.
test "what each destination allows is added up, and spare sizes don't count" {
  order = polos("limit destination size short=25%")
  expect shortfalls(order, navy([50, 17, 50])).is_empty()
  expect shortfalls(order, navy([50, 16, 50]))
    == [Shortfall { scope: Scope { size: "M" }, missing: 6, allowed: 5 }]
}

test "a limit on one destination may have all the garments" {
  order = polos("limit short=100%\nlimit destination=Oslo short=0")
  expect shortfalls(order, navy([2, 4, 2])).is_empty()
  expect shortfalls(order, navy([1, 3, 9]))
    == [Shortfall { scope: Scope { destination: "Oslo" }, missing: 2, allowed: 0 }]
}

test "a limit that's given twice doesn't ask for twice the garments" {
  expect shortfalls(polos("limit short=0\nlimit short=0"), navy([5, 22, 5])).is_empty()
}
