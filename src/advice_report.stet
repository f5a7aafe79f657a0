// The report on what to do about a shipment that isn't acceptable.
import ./advice { Advice, Proposal }
import ./audit { Audit }
import ./audit_report { describe_scope, totals_section }
import ./carton_number { CartonNumber }
import ./garments { Pile }
import ./layout { Row, cells, describe_piles, garments_of, in_ranges, section }
import ./order { Order }
import ./packing_list { Carton }
import ./plan { Outcome, Plan, garments_in }
import ./shortfall { Shortfall }
import ./totals { Level }

const levels_after_changes = [
  Level { destination: :apart, assortment: :apart },
  Level { destination: :apart, color: :apart, size: :apart },
]

pub fn text(order: Order, cartons: [Carton], advice: Advice, is_brief: Bool) -> Text {
  match advice {
    :ship_as_packed => ""
    :change(proposal) => "\n" + proposal_text(order, cartons, proposal, is_brief)
    :impossible(shortfalls) => "\n"
      + shortfall_section(shortfalls)
      + missing_section(order, cartons)
      + "NO PLAN: no way of packing these garments keeps every limit.\n"
    :undecided => "\n"
      + missing_section(order, cartons)
      + "UNDECIDED: the search found no plan, but it couldn't rule one out.\n"
  }
}

fn proposal_text(order: Order, cartons: [Carton], proposal: Proposal, is_brief: Bool) -> Text {
  Proposal { plan, outcome } = proposal
  var report = change_section(order, cartons, plan)
  if not is_brief {
    report.add(balance_section(order, cartons, outcome))
    audit = Audit.of(order, outcome.shipped)
    for level in levels_after_changes {
      report.add(totals_section("Garments to ship", order, audit, level))
    }
  }

  held = outcome.held.size.with_commas()
  relabeled = plan.actions.count(action => action is :relabel(_)).with_commas()
  opened = plan.actions.count(action => action is :open).with_commas()
  shipped = outcome.shipped.size.with_noun("carton ships", "cartons ship")
  report.add("PLAN: hold back {held}, relabel {relabeled} and open {opened}. ")
  report + "Then {shipped}, and every limit holds.\n"
}

fn change_section(order: Order, cartons: [Carton], plan: Plan) -> Text {
  var repacked = Map.of(plan.repacked, carton => (carton.number, carton))
  var numbered = List<(CartonNumber, Row)>()
  for at, carton in cartons {
    row: Row = match plan.actions[at] {
      :keep => continue
      :hold => ["hold back"]
      :relabel(line) => ["relabel", line.destination, line.assortment]
      :open => if repacked.swap_remove(carton.number) is some(after) {
        fill_row(order, "repack", carton.contents, after)
      } else {
        ["empty", "", "", describe_piles(order, [("take out", carton.contents)])]
      }
    }

    numbered.push((carton.number, row))
  }

  for number in repacked.keys().sorted() {
    numbered.push((number, fill_row(order, "new carton", Pile(), repacked[number])))
  }

  rows = in_ranges(numbered)
  section("Proposed changes", ["carton", "action", "ship to", "as", "garments"], [], rows)
}

fn fill_row(order: Order, action: Str, before: Pile, after: Carton) -> Row {
  moves = [("take out", before.beyond(after.contents)), ("put in", after.contents.beyond(before))]
  label = after.label else panic("a repacked carton is labeled")
  [action, after.destination, label, describe_piles(order, moves)]
}

fn balance_section(order: Order, cartons: [Carton], outcome: Outcome) -> Text {
  packed = garments_in(cartons)
  piles = [packed, garments_in(outcome.shipped), garments_in(outcome.held), outcome.loose]
  rows = pile_rows(order, packed, piles)
  section(
    "Where the garments end up",
    ["color", "size"],
    ["packed", "shipped", "held", "loose"],
    rows,
  )
}

fn shortfall_section(shortfalls: [Shortfall]) -> Text {
  rows = shortfalls.map(
    shortfall => [describe_scope(shortfall.scope)] + cells([shortfall.missing, shortfall.allowed])
  )
  section("Shortages that no repacking can mend", ["where"], ["missing", "allowed"], rows)
}

fn missing_section(order: Order, cartons: [Carton]) -> Text {
  var ordered = Pile()
  for lot in order.lots() { ordered.add_all(lot.pile) }
  packed = garments_in(cartons)
  missing = ordered.beyond(packed)
  rows = pile_rows(order, missing, [ordered, packed, missing])
  section(
    "Garments that would complete the order",
    ["color", "size"],
    ["ordered", "packed", "missing"],
    rows,
  )
}

// Returns a row for each garment in `listed`, with its count in each of the piles.
fn pile_rows(order: Order, listed: Pile, piles: [Pile]) -> List<Row> {
  garments_of(order, listed).map(garment => {
    [garment.color, garment.size] + cells(piles.map(pile => pile.count(garment)))
  })
}
