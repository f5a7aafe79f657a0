// The report on what to do about a shipment that isn't acceptable.
import ./advice { Advice, Making, Proposal }
import ./audit { Audit }
import ./audit_report { describe_scope, totals_section }
import ./carton_number { CartonNumber }
import ./garments { Pile }
import ./layout { Row, cells, describe_piles, garments_of, in_ranges, section }
import ./order { Order }
import ./packing_list { Carton }
import ./plan { Outcome, Plan, garments_in }
import ./shortfall { Shortfall }
import ./totals { Level }

const levels_after_changes = [
  Level { destination: :apart, assortment: :apart },
  Level { destination: :apart, color: :apart, size: :apart },
]

// `stock` is none if no list of it was given, and then it gets no column.
pub fn text(order: Order, cartons: [Carton], stock: Pile?, advice: Advice, is_brief: Bool) -> Text {
  match advice {
    :ship_as_packed => ""
    :change(proposal) => "\n"
      + plan_sections(order, cartons, sources(cartons, stock), proposal, is_brief)
      + plan_line(proposal)
    :make(making) => "\n" + making_text(order, cartons, stock, making, is_brief)
    :impossible(shortfalls) => "\n"
      + shortfall_section(shortfalls)
      + missing_section(order, cartons, stock)
      + "NO PLAN: no way of packing these garments keeps every limit.\n"
    :undecided => "\n"
      + missing_section(order, cartons, stock)
      + "UNDECIDED: the search found no plan, but it couldn't rule one out.\n"
  }
}

pub fn thin_warning(thin: [CartonNumber], min_fill: Int) -> Text {
  count = thin.size.with_noun("part-filled carton", "part-filled cartons")
  numbers = thin.sorted().map(number => "{number}").join(", ")
  "warning: no plan was found that keeps both the limits and --min-fill, so this one ships "
    + "{count} of fewer than {min_fill.with_commas()} garments: {numbers}"
}

fn making_text(
  order: Order,
  cartons: [Carton],
  stock: Pile?,
  making: Making,
  is_brief: Bool,
) -> Text {
  Making { made, least, proposal } = making
  pile_section("Garments to make", order, made, [("make", made)])
    + plan_sections(order, cartons, sources(cartons, stock) + [("made", made)], proposal, is_brief)
    + make_line(made.total(), least)
    + plan_line(proposal)
}

fn make_line(count: Int, least: Int) -> Text {
  garments = count.with_noun("garment", "garments")
  if least == count { return "MAKE: {garments}, and no fewer would do.\n" }
  "MAKE: {garments}, though as few as {least.with_commas()} might do.\n"
}

fn plan_sections(
  order: Order,
  cartons: [Carton],
  from: [Column],
  proposal: Proposal,
  is_brief: Bool,
) -> Text {
  Proposal { plan, outcome, amounts: _, thin: _ } = proposal
  var report = change_section(order, cartons, plan)
  if not is_brief {
    report.add(balance_section(order, from, outcome))
    audit = Audit.of(order, outcome.shipped)
    for level in levels_after_changes {
      report.add(totals_section("Garments to ship", order, audit, level))
    }
  }

  report
}

fn plan_line(proposal: Proposal) -> Text {
  Proposal { plan, outcome, amounts: _, thin: _ } = proposal
  held = outcome.held.size.with_commas()
  relabeled = plan.actions.count(action => action is :relabel(_)).with_commas()
  opened = plan.actions.count(action => action is :open).with_commas()
  shipped = outcome.shipped.size.with_noun("carton ships", "cartons ship")
  "PLAN: hold back {held}, relabel {relabeled} and open {opened}. "
    + "Then {shipped}, and every limit holds.\n"
}

fn change_section(order: Order, cartons: [Carton], plan: Plan) -> Text {
  var repacked = Map.of(plan.repacked, carton => (carton.number, carton))
  var numbered = List<(CartonNumber, Row)>()
  for at, carton in cartons {
    row: Row = match plan.actions[at] {
      :keep => continue
      :hold => ["hold back"]
      :relabel(line) => ["relabel", line.destination, line.assortment]
      :open => if repacked.swap_remove(carton.number) is some(after) {
        fill_row(order, "repack", carton.contents, after)
      } else {
        ["empty", "", "", describe_piles(order, [("take out", carton.contents)])]
      }
    }

    numbered.push((carton.number, row))
  }

  for number in repacked.keys().sorted() {
    numbered.push((number, fill_row(order, "new carton", Pile(), repacked[number])))
  }

  rows = in_ranges(numbered)
  section("Proposed changes", ["carton", "action", "ship to", "as", "garments"], [], rows)
}

fn fill_row(order: Order, action: Str, before: Pile, after: Carton) -> Row {
  moves = [("take out", before.beyond(after.contents)), ("put in", after.contents.beyond(before))]
  label = after.label else panic("a repacked carton is labeled")
  [action, after.destination, label, describe_piles(order, moves)]
}

// A heading, and the garments that are counted under it.
type Column = (Text, Pile)

// Returns a column for each place that garments come from.
fn sources(cartons: [Carton], stock: Pile?) -> List<Column> {
  var columns: List<Column> = [("packed", garments_in(cartons))]
  if stock is some(pile) { columns.push(("stock", pile)) }
  columns
}

fn total_of(columns: [Column]) -> Pile {
  var total = Pile()
  for (_, pile) in columns { total.add_all(pile) }
  total
}

fn balance_section(order: Order, from: [Column], outcome: Outcome) -> Text {
  to: List<Column> = [
    ("shipped", garments_in(outcome.shipped)),
    ("held", garments_in(outcome.held)),
    ("loose", outcome.loose),
  ]
  pile_section("Where the garments end up", order, total_of(from), from + to)
}

fn shortfall_section(shortfalls: [Shortfall]) -> Text {
  rows = shortfalls.map(
    shortfall => [describe_scope(shortfall.scope)] + cells([shortfall.missing, shortfall.allowed])
  )
  section("Shortages that no repacking can mend", ["where"], ["missing", "allowed"], rows)
}

fn missing_section(order: Order, cartons: [Carton], stock: Pile?) -> Text {
  var ordered = Pile()
  for lot in order.lots() { ordered.add_all(lot.pile) }
  var columns = sources(cartons, stock)
  missing = ordered.beyond(total_of(columns))
  columns.insert(0, ("ordered", ordered))
  columns.push(("missing", missing))
  pile_section("Garments that would complete the order", order, missing, columns)
}

// Returns a table with a row for each garment in `listed`.
fn pile_section(title: Str, order: Order, listed: Pile, columns: [Column]) -> Text {
  rows = garments_of(order, listed).map(garment => {
    [garment.color, garment.size] + cells(columns.map(((_, pile)) => pile.count(garment)))
  })

  section(title, ["color", "size"], columns.map(((heading, _)) => copy heading), rows)
}
