// Judges a shipment against its order. Nothing else decides whether one is acceptable.
import ./limits { Breach }
import ./order { Line, Order, is_full, is_part_filled }
import ./packing_list { Carton }
import ./totals { Lot }

// A carton is true to its line if its contents, its label and its destination all suit that line.
pub table Status | may_ship: Bool | is_true_to_line: Bool {
  full           | true           | true
  part           | true           | true
  extra_part     | false          | true  // An earlier one on its line is part-filled.
  wrong_contents | false          | false
  wrong_label    | false          | false
  not_ordered    | false          | false  // Its destination didn't order this assortment.
}

// `line` has the carton's destination, and the assortment that it was meant to be.
pub data Finding { line: Line, status: Status }

// `findings` and `packed` have an item for each carton.
pub type Audit {
  pub readonly findings: List<Finding>,
  pub readonly packed: List<Lot>,
  pub readonly breaches: List<Breach>,
}

pub fn Audit.is_acceptable(self) -> Bool {
  @breaches.is_empty() and @findings.all(finding => finding.status.may_ship)
}

spec fn is_as_ordered(order: Order, carton: Carton, assortment: Text) -> Bool {
  order.cartons.has(Line { destination: carton.destination, assortment })
    and (carton.label is none or carton.label == assortment)
    and order.mixes.get(assortment) is some(mix)
    and (is_full(carton.contents, mix)
      or (is_part_filled(carton.contents, mix) and not order.is_full_cartons_only))
}

spec fn has_part(findings: [Finding], line: Line) -> Bool {
  any finding in findings { finding.line == line and finding.status is :part }
}

pub fn Audit.of(order: Order, cartons: [Carton]) -> Audit {
  // Each carton is counted once, with what it holds, at the destination that it's marked for.
  claim result.packed.size == cartons.size and result.findings.size == cartons.size
  claim every at, carton in cartons {
    result.packed[at].destination == carton.destination
      and result.packed[at].assortment == result.findings[at].line.assortment
      and identical(result.packed[at].pile, carton.contents)
  }

  // A shipment is acceptable exactly when every carton may ship and every limit holds.
  claim result.is_acceptable()
    == ((every finding in result.findings { finding.status.may_ship })
      and every limit in order.limits { limit.holds(order.lots(), result.packed) })

  // The buyer never opens an accepted carton to find something else than was ordered and labeled.
  claim if result.is_acceptable() {
    every at, carton in cartons { is_as_ordered(order, carton, result.packed[at].assortment) }
  }

  // Nor does a destination get two part-filled cartons of one assortment.
  claim if result.is_acceptable() {
    every at, lot in result.packed {
      every earlier in result.packed[..at] {
        if earlier.destination == lot.destination and earlier.assortment == lot.assortment {
          is_full(lot.pile, order.mixes[lot.assortment])
            or is_full(earlier.pile, order.mixes[lot.assortment])
        }
      }
    }
  }

  // A carton that's packed as ordered may ship, unless it's a line's second part-filled one.
  claim every at, carton in cartons {
    every name in order.assortments.all {
      if is_as_ordered(order, carton, name) and not result.findings[at].status.may_ship {
        not is_full(carton.contents, order.mixes[name])
          and has_part(result.findings[..at], result.findings[at].line)
      }
    }
  }

  findings = inspect_all(order, cartons)
  packed = List.filled_by(cartons.size, at => findings[at].line.lot(cartons[at].contents))
  Audit { findings, packed, breaches: limits.breaches(order.limits, order.lots(), packed) }
}

fn inspect_all(order: Order, cartons: [Carton]) -> List<Finding> {
  claim result.size == cartons.size
  claim every at, carton in cartons { is_true_of(order, carton, result[at]) }
  claim has_one_part_per_line(result)

  var findings = List<Finding>(), lines_with_part = Set<Line>()
  for at, carton in cartons {
    invariant findings.size == at
    invariant every line: Line { lines_with_part.has(line) == has_part(findings, line) }

    var finding = inspect(order, carton)
    if finding.status is :part and not lines_with_part.add(finding.line) {
      finding.status = :extra_part
    }

    findings.push(finding)
  }

  findings
}

spec fn has_one_part_per_line(findings: [Finding]) -> Bool {
  every at, finding in findings {
    if finding.status is :part | :extra_part {
      (finding.status is :extra_part) == has_part(findings[..at], finding.line)
    }
  }
}

spec fn is_true_of(order: Order, carton: Carton, finding: Finding) -> Bool {
  assortment = finding.line.assortment
  finding.line.destination == carton.destination
    and is_fair_choice(order, carton, assortment)
    and finding.status.is_true_to_line == is_as_ordered(order, carton, assortment)
    and (not finding.status.is_true_to_line
      or (finding.status is :full) == is_full(carton.contents, order.mixes[assortment]))
}

// No other assortment would put the carton in a better light.
spec fn is_fair_choice(order: Order, carton: Carton, chosen: Text) -> Bool {
  every name in order.assortments.all {
    if is_as_ordered(order, carton, name) {
      is_as_ordered(order, carton, chosen)
        and (is_full(carton.contents, order.mixes[chosen])
          or not is_full(carton.contents, order.mixes[name]))
    }
  }
}

fn inspect(order: Order, carton: Carton) -> Finding {
  claim is_true_of(order, carton, result) and result.status is not :extra_part

  line = Line { destination: carton.destination, assortment: intended_assortment(order, carton) }
  status: Status = match order.fit(carton.contents, line.assortment) {
    :wrong => :wrong_contents
    _ if not order.cartons.has(line) => :not_ordered
    _ if carton.label is some(label) and label != line.assortment => :wrong_label
    :full => :full
    :part => :part
  }

  Finding { line, status }
}

// The label is believed unless the contents don't fit it and do fit another assortment.
fn intended_assortment(order: Order, carton: Carton) -> Text {
  claim is_fair_choice(order, carton, result)

  label = if carton.label is some(name) and order.mixes.has(name) { carton.label } else { none }
  if label is some(name) and order.fit(carton.contents, name) is not :wrong { return name }

  names = order.assortments.all
  fitting = names.filter(name => order.fit(carton.contents, name) is not :wrong)
  best_fit =
    fitting.min_by(name => (not is_ordered(order, carton, name), distance(order, carton, name)))
  if best_fit is some(name) { return name }
  if label is some(name) { return name }

  names.min_by(name => (distance(order, carton, name), not is_ordered(order, carton, name)))
    else panic("an order has an assortment")
}

fn is_ordered(order: Order, carton: Carton, assortment: Str) -> Bool {
  order.cartons.has(Line { destination: carton.destination, assortment })
}

// Counts the garments to take out and put in to make the carton a full one of this assortment.
fn distance(order: Order, carton: Carton, assortment: Str) -> Int {
  claim if is_full(carton.contents, order.mixes[assortment]) { result == 0 }
  claim if is_part_filled(carton.contents, order.mixes[assortment]) { result > 0 }

  mix = order.mixes[assortment]
  prove if is_full(carton.contents, mix) {
    carton.contents.counts.values().sum() == mix.counts.values().sum()
  } by {
    permutation_of_equal_maps(carton.contents.counts, mix.counts)
  }

  carton.contents.total() + mix.total() - 2 * carton.contents.overlap(mix)
}
