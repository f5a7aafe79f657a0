import ./model { Boxed }
import ./samples { cartons_of, polos }
import ./small_worlds { small_world, world_count }
import ./worlds { World }
import ./totals { Scope }

const exact = ["1-3,Leeds,MIX,Navy,1,2,1", "4-5,Leeds,SOLID,Navy,,6,", "6-7,Oslo,,Navy,1,2,1"]

fn audit(limit_lines: Str, rows: [Str]) -> Audit {
  order = polos(limit_lines)
  Audit.of(order, cartons_of(order, rows))
}

test "a carton's intended assortment comes from its contents and its label" {
  (row, assortment, status) = each(
    ("1,Leeds,MIX,Navy,1,2,1", "MIX", Status.full),
    ("1,Leeds,,Navy,,6,", "SOLID", Status.full),
    ("1,Leeds,,Navy,,2,", "SOLID", Status.part),
    ("1,Leeds,SOLID,Navy,1,2,1", "MIX", Status.wrong_label),
    ("1,Leeds,OTHER,Navy,1,2,1", "MIX", Status.wrong_label),
    ("1,Leeds,SOLID,Navy,,7,", "SOLID", Status.wrong_contents),
    ("1,Leeds,SOLID,Navy,,,", "SOLID", Status.wrong_contents),
    ("1,Leeds,SOLID,Red,,5,", "SOLID", Status.wrong_contents),
    ("1,Leeds,MIX,Navy,1,5,", "MIX", Status.wrong_contents),
    ("1,Leeds,,Navy,1,5,", "SOLID", Status.wrong_contents),
    ("1,Leeds,,Navy,2,1,1", "MIX", Status.wrong_contents),
    ("1,Oslo,SOLID,Navy,,6,", "SOLID", Status.not_ordered),
    ("1,Paris,MIX,Navy,1,2,1", "MIX", Status.not_ordered),
  )
  finding = audit("limit short=0", [row]).findings[0]
  expect finding.line.assortment == assortment and finding.status == status
}

test "of two assortments with one mix, a carton is the one that its destination ordered" {
  twin = "assortment TWIN Navy S=1 M=2 L=1\nship Rome TWIN=1\nlimit short=0"
  expect audit(twin, ["1,Rome,,Navy,1,2,1"]).findings[0].line.assortment == "TWIN"
}

test "a line may have one part-filled carton, unless the order forbids it" {
  rows = ["1-2,Leeds,SOLID,Navy,,5,"]
  expect audit("limit short=0", rows).findings.map(found => found.status) == [:part, :extra_part]
  expect audit("limit short=0\nfull-cartons-only", rows).findings[0].status == :wrong_contents
}

test "part-filled cartons are counted for each line, wherever they are in the list" {
  limits = "assortment BIG Navy M=9\nship Oslo SOLID=1 BIG=1\nlimit short=0"
  result = audit(limits, [
    "1,Leeds,SOLID,Navy,,5,",
    "2,Oslo,SOLID,Navy,,5,",
    "3,Oslo,BIG,Navy,,6,",
    "4,Oslo,,Navy,,6,",
    "5,Leeds,,Navy,,1,",
  ])
  expect result.findings.map(found => found.status) == [:part, :part, :part, :full, :extra_part]
}

test "the exact order is acceptable, and an empty shipment isn't" {
  expect audit("limit destination assortment color size short=0 over=0", exact).is_acceptable()
  expect not audit("limit short=99%", []).is_acceptable()
}

test "any one broken limit makes a shipment unacceptable" {
  rows = [exact[0], exact[1], "6,Oslo,MIX,Navy,1,2,1"]
  loose = "limit size short=2\nlimit color short=4\nlimit destination short=50%"
  expect audit(loose, rows).is_acceptable()

  tight = each("size short=1", "color short=3", "destination short=49.99%", "assortment short=3")
  result = audit("{loose}\nlimit {tight}", rows)
  expect result.breaches.size == 1 and not result.is_acceptable()
}

test "two wrong cartons aren't acceptable, though their mistakes cancel out" {
  result = audit("limit size short=0 over=0", [
    exact[0],
    exact[1],
    "6,Oslo,MIX,Navy,2,1,1",
    "7,Oslo,MIX,Navy,0,3,1",
  ])
  expect result.breaches.is_empty() and not result.is_acceptable()
}

test "a limit on one color counts that color, and no other" {
  limits = """
    assortment WHITE White M=6
    ship Leeds WHITE=1
    limit short=50%
    limit color=White short=0
    """
  expect audit(limits, [exact[0], exact[2], "8,Leeds,,White,,6,"]).is_acceptable()

  // Leeds gets more M than it ordered, but the spare ones are Navy.
  result = audit(limits, [exact[0], exact[1], exact[2], "8,Leeds,,White,,5,", "9,Leeds,,Navy,,6,"])
  expect result.breaches.map(breach => breach.scope) == [Scope { color: "White" }]
  expect not result.is_acceptable()
}

test "the audit finds the same broken limits as the model" {
  var on_one_color = 0
  for seed in 0..world_count {
    World { order, cartons, audit } = small_world(seed)
    boxes = List.filled_by(cartons.size, at => Boxed(audit.findings[at].line, cartons[at].contents))
    expected = order.limits.flat_map(limit => model.breaches(order, limit, boxes))
    expect audit.breaches.size == expected.size
    expect expected.all(breach => audit.breaches.has(breach))
    on_one_color += expected.count(breach => breach.limit.level.color is :only(_))
  }

  expect on_one_color > 50
}

test "a labeled shipment is acceptable exactly when the model says so" {
  var accepted = 0, refused = 0
  for seed in 0..world_count {
    World { order, cartons, audit } = small_world(seed)
    boxes = cartons.filter_map(carton => {
      Boxed(Line { destination: carton.destination, assortment: try carton.label }, carton.contents)
    })

    if boxes.size < cartons.size { continue }
    is_acceptable = model.is_acceptable(order, cartons, boxes)
    expect audit.is_acceptable() == is_acceptable
    if is_acceptable { accepted += 1 } else { refused += 1 }
  }

  expect accepted > 20 and refused > 500
}
