import ./samples { navy }

fn broken_scopes(level: Level, side: Side, allowance: Str, packed: [Int]) -> List<Scope> {
  limit = Limit { level, side, allowance: Allowance.parse(allowance) else panic("it's valid") }
  ordered = Lot { destination: "Leeds", assortment: "MIX", pile: navy([100, 99]) }
  breaches([limit], [ordered], [Lot { ..ordered, pile: navy(packed) }]).map(breach => breach.scope)
}

test "a limit may be reached but not passed, and a percentage isn't rounded up" {
  by_size = Level { size: :apart }
  expect broken_scopes(by_size, :short, "3%", [97, 96]) == [Scope { size: "M" }]
  expect broken_scopes(by_size, :short, "3", [96, 96]) == [Scope { size: "S" }]
  expect broken_scopes(by_size, :over, "3%", [104, 0]) == [Scope { size: "S" }]
}

test "shortages in several sizes add up, and a surplus takes nothing off" {
  by_color = Level { color: :apart }
  expect broken_scopes(by_color, :short, "3", [98, 98]).is_empty()
  expect broken_scopes(by_color, :short, "3", [98, 97]) == [Scope { color: "Navy" }]
  expect broken_scopes(by_color, :short, "3", [96, 200]) == [Scope { color: "Navy" }]
}

test "a percentage allows none of a size that wasn't ordered" {
  expect broken_scopes(Level { size: :apart }, :over, "100%", [100, 99, 1]) == [Scope { size: "L" }]
}

test "an allowance is a number of garments or a percentage" {
  expect Allowance.parse("12") == :garments(12)
  expect Allowance.parse("2.5%") == :percent(2.5)
  expect Allowance.parse(each("", "%", "-1", "-1%", "101%", "2.5", "2.555%")) is none
}
