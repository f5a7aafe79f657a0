// The report on a shipment as it's packed.
import ./audit { Audit, Finding }
import ./carton_number { CartonNumber }
import ./layout { Row, cells, describe_piles, in_ranges, section }
import ./limits { Breach }
import ./order { Line, Order }
import ./packing_list { Carton }
import ./totals { Level, Scope }

const reported_levels = [
  Level { destination: :apart, assortment: :apart },
  Level { destination: :apart, color: :apart, size: :apart },
  Level { destination: :apart, color: :apart },
  Level { destination: :apart },
  Level { assortment: :apart },
  Level { color: :apart, size: :apart },
  Level { color: :apart },
  Level { size: :apart },
  Level {},
]

pub fn text(order: Order, cartons: [Carton], audit: Audit, is_brief: Bool) -> Text {
  var report = carton_section(order, cartons, audit, is_brief)
  if not is_brief {
    report.add(line_section(order, audit))
    for level in reported_levels { report.add(totals_section("Garments", order, audit, level)) }
  }

  report + breach_section(order, audit.breaches) + verdict(audit)
}

fn carton_section(order: Order, cartons: [Carton], audit: Audit, is_brief: Bool) -> Text {
  var numbered = List<(CartonNumber, Row)>()
  for at, carton in cartons {
    finding = audit.findings[at]
    if is_brief and finding.status.may_ship { continue }
    status = describe_status(order, carton, finding)
    numbered.push((carton.number, [finding.line.destination, finding.line.assortment, status]))
  }

  title = if is_brief { "Faulty cartons" } else { "Cartons" }
  rows = in_ranges(numbered)
  section(title, ["carton", "destination", "assortment", "status"], [], rows)
}

fn describe_status(order: Order, carton: Carton, finding: Finding) -> Text {
  mix = order.mixes[finding.line.assortment]
  contents = carton.contents
  match finding.status {
    :full => "ok"
    :part => "ok, part-filled with {contents.total()} of {mix.total()}"
    :extra_part => "one part-filled carton too many, with {contents.total()} of {mix.total()}"
    :not_ordered => "not ordered for this destination"
    :wrong_label => "wrongly labeled {carton.label else panic("only a label can be wrong")}"
    :wrong_contents =>
      describe_piles(order, [("lacks", mix.beyond(contents)), ("has extra", contents.beyond(mix))])
  }
}

data CartonCount { ordered: Int = 0, full: Int = 0, part: Int = 0, faulty: Int = 0 }

fn line_section(order: Order, audit: Audit) -> Text {
  var counts = Map<Line, CartonCount>()
  for line, ordered in order.cartons { counts[line] = CartonCount { ordered } }
  for finding in audit.findings {
    edit count = counts.get_or_insert(finding.line, CartonCount {})
    match finding.status {
      :full => count.full += 1
      :part => count.part += 1
      :wrong_contents | :wrong_label | :not_ordered | :extra_part => count.faulty += 1
    }
  }

  rows = counts.keys().sorted().map(line => {
    count = counts[line]
    [line.destination, line.assortment]
      + cells([count.ordered, count.full, count.part, count.faulty])
  })

  section(
    "Cartons by destination, assortment",
    ["destination", "assortment"],
    ["ordered", "full", "part", "faulty"],
    rows,
  )
}

pub fn totals_section(noun: Str, order: Order, audit: Audit, level: Level) -> Text {
  totals = level.totals(order.lots(), audit.packed)
  scopes = totals.keys().sorted_by(scope => sort_key(order, scope))
  first = scopes.first() else return ""
  headings = parts(first).map(part => part.heading)
  rows = scopes.map(scope => {
    total = totals[scope]
    parts(scope).map(part => part.name)
      + cells([total.ordered, total.packed, total.short, total.over])
  })

  title = if headings.is_empty() { "{noun} in all" } else { "{noun} by {headings.join(", ")}" }
  section(title, headings, ["ordered", "packed", "short", "over"], rows)
}

fn breach_section(order: Order, breaches: [Breach]) -> Text {
  rows =
    breaches.sorted_by(breach => sort_key(order, breach.scope)).map(breach => breach_row(breach))
  section("Broken limits", ["where"], ["ordered", "found", "allowed"], rows)
}

fn breach_row(breach: Breach) -> Row {
  Breach { limit, scope, total } = breach
  allowed = limit.allowance.out_of(total.ordered)
  [
    describe_scope(scope),
    "{total.ordered}",
    "{limit.side.amount(total)} {limit.side.name}",
    match limit.allowance {
      :garments(_) => "{allowed}"
      :percent(percent) => "{allowed} ({percent.text().without_trailing_zeros()}%)"
    },
  ]
}

fn verdict(audit: Audit) -> Text {
  claim result.starts_with(if audit.is_acceptable() { "ACCEPTABLE" } else { "NOT ACCEPTABLE" })

  if audit.is_acceptable() {
    return "ACCEPTABLE: every carton may ship, and every limit holds.\n"
  }

  faulty = audit.findings
    .count(finding => not finding.status.may_ship)
    .with_noun("faulty carton", "faulty cartons")
  broken = audit.breaches.size.with_noun("broken limit", "broken limits")
  "NOT ACCEPTABLE: {faulty} and {broken}.\n"
}

pub fn describe_scope(scope: Scope) -> Text {
  names = parts(scope).map(part => part.name)
  if names.is_empty() { "whole shipment" } else { names.join(" / ") }
}

data ScopePart { heading: Text, name: Text }

fn parts(scope: Scope) -> List<ScopePart> {
  all = [
    ("destination", scope.destination),
    ("assortment", scope.assortment),
    ("color", scope.color),
    ("size", scope.size),
  ]
  all.filter_map(((heading, name)) => ScopePart { heading, name: try name })
}

fn sort_key(order: Order, scope: Scope) -> (Text, Text, Text, Int) {
  size_rank = if scope.size is some(size) { order.size_rank(size) } else { -1 }
  (scope.destination else "", scope.assortment else "", scope.color else "", size_rank)
}
