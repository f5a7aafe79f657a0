// Judges a shipment against its order. Nothing else decides whether one is acceptable.
import ./garments { Pile, PileKey }
import ./limits { Breach }
import ./order { Line, Order, is_full, is_part_filled }
import ./packing_list { Carton }
import ./totals { Lot }

// A carton is true to its line if its contents, its label and its destination all suit that line.
pub table Status | may_ship: Bool | is_true_to_line: Bool {
  full           | true           | true
  part           | true           | true
  extra_part     | false          | true  // An earlier one on its line is part-filled.
  wrong_contents | false          | false
  wrong_label    | false          | false
  not_ordered    | false          | false  // Its destination didn't order this assortment.
}

// `line` has the carton's destination, and the assortment that it was meant to be.
pub data Finding { line: Line, status: Status }

// `findings` and `packed` have an item for each carton.
pub type Audit {
  pub readonly findings: List<Finding>,
  pub readonly packed: List<Lot>,
  pub readonly breaches: List<Breach>,
}

pub fn Audit.is_acceptable(self) -> Bool {
  @breaches.is_empty() and @findings.all(finding => finding.status.may_ship)
}

spec fn is_as_ordered(order: Order, carton: Carton, assortment: Text) -> Bool {
  order.cartons.has(Line { destination: carton.destination, assortment })
    and (carton.label is none or carton.label == assortment)
    and order.mixes.get(assortment) is some(mix)
    and (is_full(carton.contents, mix)
      or (is_part_filled(carton.contents, mix) and not order.is_full_cartons_only))
}

spec fn has_part(findings: [Finding], line: Line) -> Bool {
  any finding in findings { finding.line == line and finding.status is :part }
}

pub fn Audit.of(order: Order, cartons: [Carton]) -> Audit {
  // Each carton is counted once, with what it holds, at the destination that it's marked for.
  claim result.packed.size == cartons.size and result.findings.size == cartons.size
  claim every at, carton in cartons {
    result.packed[at].destination == carton.destination
      and result.packed[at].assortment == result.findings[at].line.assortment
      and identical(result.packed[at].pile, carton.contents)
  }

  // A shipment is acceptable exactly when every carton may ship and every limit holds.
  claim result.is_acceptable()
    == ((every finding in result.findings { finding.status.may_ship })
      and every limit in order.limits { limit.holds(order.lots(), result.packed) })

  // The buyer never opens an accepted carton to find something else than was ordered and labeled.
  claim if result.is_acceptable() {
    every at, carton in cartons { is_as_ordered(order, carton, result.packed[at].assortment) }
  }

  // Nor does a destination get two part-filled cartons of one assortment.
  claim if result.is_acceptable() {
    every at, lot in result.packed {
      every earlier in result.packed[..at] {
        if earlier.destination == lot.destination and earlier.assortment == lot.assortment {
          is_full(lot.pile, order.mixes[lot.assortment])
            or is_full(earlier.pile, order.mixes[lot.assortment])
        }
      }
    }
  }

  // A carton that's packed as ordered may ship, unless it's a line's second part-filled one.
  claim every at, carton in cartons {
    every name in order.assortments.all {
      if is_as_ordered(order, carton, name) and not result.findings[at].status.may_ship {
        not is_full(carton.contents, order.mixes[name])
          and has_part(result.findings[..at], result.findings[at].line)
      }
    }
  }

  findings = inspect_all(order, cartons)
  packed = List.filled_by(cartons.size, at => findings[at].line.lot(cartons[at].contents))
  Audit { findings, packed, breaches: limits.breaches(order.limits, order.lots(), packed) }
}

fn inspect_all(order: Order, cartons: [Carton]) -> List<Finding> {
  claim result.size == cartons.size
  claim every at, carton in cartons { is_true_of(order, carton, result[at]) }
  claim has_one_part_per_line(result)

  var findings = List<Finding>(), lines_with_part = Set<Line>(), known: Candidates = Map()
  for carton in cartons {
    invariant every line: Line { lines_with_part.has(line) == has_part(findings, line) }

    var finding = inspect(order, carton, edit known)
    if finding.status is :part and not lines_with_part.add(finding.line) {
      finding.status = :extra_part
    }

    findings.push(finding)
  }

  findings
}

spec fn has_one_part_per_line(findings: [Finding]) -> Bool {
  every at, finding in findings {
    if finding.status is :part | :extra_part {
      (finding.status is :extra_part) == has_part(findings[..at], finding.line)
    }
  }
}

spec fn is_true_of(order: Order, carton: Carton, finding: Finding) -> Bool {
  assortment = finding.line.assortment
  finding.line.destination == carton.destination
    and is_fair_choice(order, carton, assortment)
    and finding.status.is_true_to_line == is_as_ordered(order, carton, assortment)
    and (not finding.status.is_true_to_line
      or (finding.status is :full) == is_full(carton.contents, order.mixes[assortment]))
}

// No other assortment would put the carton in a better light.
spec fn is_fair_choice(order: Order, carton: Carton, chosen: Text) -> Bool {
  every name in order.assortments.all {
    if is_as_ordered(order, carton, name) {
      is_as_ordered(order, carton, chosen)
        and (is_full(carton.contents, order.mixes[chosen])
          or not is_full(carton.contents, order.mixes[name]))
    }
  }
}

fn inspect(order: Order, carton: Carton, edit known: Candidates) -> Finding {
  proved require are_right(order, known)
  claim are_right(order, known)
  claim is_true_of(order, carton, result) and result.status is not :extra_part

  line = Line {
    destination: carton.destination,
    assortment: intended_assortment(order, carton, edit known),
  }

  status: Status = match order.fit(carton.contents, line.assortment) {
    :wrong => :wrong_contents
    _ if not order.cartons.has(line) => :not_ordered
    _ if carton.label is some(label) and label != line.assortment => :wrong_label
    :full => :full
    :part => :part
  }

  Finding { line, status }
}

// The answers of `candidates` so far, since many cartons have the same contents.
type Candidates = Map<PileKey, List<Text>>

spec fn are_right(order: Order, known: Candidates) -> Bool {
  every key, names in known {
    every contents: Pile {
      if contents.has_key(key) { are_best_first(order, contents, names) }
    }
  }
}

// Makes sure that the candidates for these contents are known, and returns their key.
fn remember(order: Order, contents: Pile, edit known: Candidates) -> PileKey {
  proved require are_right(order, known)
  claim are_right(order, known)
  claim known.get(result) is some(names) and are_best_first(order, contents, names)

  key = contents.key()
  prove every other: Pile {
    if other.has_key(key) {
      every name: Text {
        fit_rank(order, other, name) == fit_rank(order, contents, name)
      }
    }
  } by {
    prove is_full(other, contents)
  }

  if not known.has(key) { known[key] = candidates(order, contents) }
  key
}

// The label is believed unless the contents don't fit it and do fit another assortment.
fn intended_assortment(order: Order, carton: Carton, edit known: Candidates) -> Text {
  proved require are_right(order, known)
  claim are_right(order, known)
  claim is_fair_choice(order, carton, result)

  contents = carton.contents
  label = if carton.label is some(name) and order.mixes.has(name) { carton.label } else { none }
  if label is some(name) and order.fit(contents, name) is not :wrong { return name }

  key = remember(order, contents, edit known)
  names = known[key]
  best = names.first_where(name => is_ordered(order, carton, name)) else names[0]
  if label is some(name) and order.fit(contents, best) is :wrong { name } else { best }
}

// Every assortment that fits is listed, and none comes after one that fits worse.
spec fn are_best_first(order: Order, contents: Pile, names: [Text]) -> Bool {
  (every name in order.assortments.all { fit_rank(order, contents, name) == 2 or names.has(name) })
    and every at, name in names {
      every earlier in names[..at] {
        fit_rank(order, contents, earlier) <= fit_rank(order, contents, name)
      }
    }
}

spec fn fit_rank(order: Order, contents: Pile, assortment: Text) -> Int {
  mix = order.mixes.get(assortment) else return 2
  if is_full(contents, mix) { return 0 }
  if is_part_filled(contents, mix) and not order.is_full_cartons_only { 1 } else { 2 }
}

// Returns the assortments that the contents fit, nearest first, or else those that are nearest.
fn candidates(order: Order, contents: Pile) -> List<Text> {
  claim are_best_first(order, contents, result)

  names = order.assortments.all
  fitting = names.filter(name => order.fit(contents, name) is not :wrong)
  if not fitting.is_empty() {
    return fitting.sorted_by(name => distance(order, contents, name))
  }

  least = names.map(name => distance(order, contents, name)).min()
  names.filter(name => distance(order, contents, name) == least)
}

fn is_ordered(order: Order, carton: Carton, assortment: Str) -> Bool {
  order.cartons.has(Line { destination: carton.destination, assortment })
}

// Counts the garments to take out and put in to make the carton a full one of this assortment.
fn distance(order: Order, contents: Pile, assortment: Str) -> Int {
  claim if is_full(contents, order.mixes[assortment]) { result == 0 }
  claim if is_part_filled(contents, order.mixes[assortment]) { result > 0 }

  mix = order.mixes[assortment]
  prove if is_full(contents, mix) {
    contents.counts.values().sum() == mix.counts.values().sum()
  } by {
    permutation_of_equal_maps(contents.counts, mix.counts)
  }

  contents.total() + mix.total() - 2 * contents.overlap(mix)
}
