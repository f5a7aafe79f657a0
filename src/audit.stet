// Judges a shipment against its order. Nothing else decides whether one is acceptable.
import ./limits { Breach }
import ./order { Line, Order }
import ./packing_list { Carton }
import ./totals { Lot }

// A carton is true to its line if its contents, its label and its destination all suit that line.
pub table Status | may_ship: Bool | is_true_to_line: Bool {
  full           | true           | true
  part           | true           | true
  extra_part     | false          | true  // An earlier one on its line is part-filled.
  wrong_contents | false          | false
  wrong_label    | false          | false
  not_ordered    | false          | false  // Its destination didn't order this assortment.
}

// `line` has the carton's destination, and the assortment that it was meant to be.
pub data Finding { line: Line, status: Status }

// `findings` and `packed` have an item for each carton.
pub type Audit {
  pub readonly findings: List<Finding>,
  pub readonly packed: List<Lot>,
  pub readonly breaches: List<Breach>,
}

pub fn Audit.is_acceptable(self) -> Bool {
  @breaches.is_empty() and @findings.all(finding => finding.status.may_ship)
}

spec fn is_as_ordered(order: Order, carton: Carton, assortment: Text) -> Bool {
  order.cartons.has(Line { destination: carton.destination, assortment })
    and (carton.label is none or carton.label == assortment)
    and order.mixes.has(assortment)
    and order.fit(carton.contents, assortment) is not :wrong
}

pub fn Audit.of(order: Order, cartons: [Carton]) -> Audit {
  // Each carton is counted once, with what it holds, at the destination that it's marked for.
  claim result.packed.size == cartons.size
  claim every at, carton in cartons {
    result.packed[at].destination == carton.destination
      and identical(result.packed[at].pile, carton.contents)
  }

  // A shipment is acceptable exactly when every carton may ship and every limit holds.
  claim result.is_acceptable()
    == ((every finding in result.findings { finding.status.may_ship })
      and every limit in order.limits { limit.holds(order.lots(), result.packed) })

  // The buyer never opens an accepted carton to find something else than was ordered and labeled.
  claim if result.is_acceptable() {
    every at, carton in cartons { is_as_ordered(order, carton, result.packed[at].assortment) }
  }

  findings = inspect_all(order, cartons)
  packed = List.filled_by(cartons.size, at => findings[at].line.lot(cartons[at].contents))
  Audit { findings, packed, breaches: limits.breaches(order.limits, order.lots(), packed) }
}

fn inspect_all(order: Order, cartons: [Carton]) -> List<Finding> {
  claim result.size == cartons.size
  claim every at, carton in cartons { is_true_of(order, carton, result[at]) }

  var findings = List<Finding>(), lines_with_part = Set<Line>()
  for carton in cartons {
    var finding = inspect(order, carton)
    if finding.status is :part and not lines_with_part.add(finding.line) {
      finding.status = :extra_part
    }

    findings.push(finding)
  }

  findings
}

spec fn is_true_of(order: Order, carton: Carton, finding: Finding) -> Bool {
  finding.line.destination == carton.destination
    and (not finding.status.may_ship or is_as_ordered(order, carton, finding.line.assortment))
}

fn inspect(order: Order, carton: Carton) -> Finding {
  claim is_true_of(order, carton, result)

  line = Line { destination: carton.destination, assortment: intended_assortment(order, carton) }
  status: Status = match order.fit(carton.contents, line.assortment) {
    :wrong => :wrong_contents
    _ if not order.cartons.has(line) => :not_ordered
    _ if carton.label is some(label) and label != line.assortment => :wrong_label
    :full => :full
    :part => :part
  }

  Finding { line, status }
}

// The label is believed unless the contents don't fit it and do fit another assortment.
fn intended_assortment(order: Order, carton: Carton) -> Text {
  label = if carton.label is some(name) and order.mixes.has(name) { carton.label } else { none }
  if label is some(name) and order.fit(carton.contents, name) is not :wrong { return name }

  names = order.assortments.all
  fitting = names.filter(name => order.fit(carton.contents, name) is not :wrong)
  best_fit =
    fitting.min_by(name => (not is_ordered(order, carton, name), distance(order, carton, name)))
  if best_fit is some(name) { return name }
  if label is some(name) { return name }

  names.min_by(name => (distance(order, carton, name), not is_ordered(order, carton, name)))
    else panic("an order has an assortment")
}

fn is_ordered(order: Order, carton: Carton, assortment: Str) -> Bool {
  order.cartons.has(Line { destination: carton.destination, assortment })
}

// Counts the garments to take out and put in to make the carton a full one of this assortment.
fn distance(order: Order, carton: Carton, assortment: Str) -> Int {
  mix = order.mixes[assortment]
  carton.contents.total() + mix.total() - 2 * carton.contents.overlap(mix)
}
