// Works out which cartons to change, once it's known how much of each line is to ship.
import ./audit { Finding }
import ./carton_number { CartonNumber, max_carton_number }
import ./garments { Pile, PileKey }
import ./order { Line, Order }
import ./packing_list { Carton }
import ./plan { Action, Plan }

// A carton that has to be in the shipment.
data Wanted { line: Line, contents: Pile }

// For each kind of contents, how many more such cartons each line needs.
type Vacancies = Map<PileKey, Vacancy>
data Vacancy { contents: Pile, by_line: Map<Line, Int> = Map() }

// `targets` has the number of garments to ship on each line. The cartons and the stock have to
// hold enough.
pub fn plan_for(
  order: Order,
  cartons: [Carton],
  findings: [Finding],
  targets: Map<Line, Int>,
  stock: Pile = Pile(),
) -> Plan {
  var vacancies = vacancies_for(order, targets), actions = List.filled(cartons.size, Action.hold)
  for at, carton in cartons {
    finding = findings[at]
    edit vacancy = vacancies.get(carton.contents.key()) else continue
    if finding.status.is_true_to_line and vacancy.by_line.has(finding.line) {
      vacancy.fill(finding.line)
      actions[at] = :keep
    }
  }

  for at, carton in cartons {
    if actions[at] is :keep { continue }
    edit vacancy = vacancies.get(carton.contents.key()) else continue
    line = vacancy.line_for(findings[at].line) else continue
    vacancy.fill(line)
    actions[at] = :relabel(line)
  }

  wanted = still_wanted(vacancies)
  opened = choose_to_open(cartons, findings, actions, wanted, stock)
  for at in opened { actions[at] = :open }
  Plan { actions, repacked: number_cartons(wanted, cartons, findings, opened) }
}

fn vacancies_for(order: Order, targets: Map<Line, Int>) -> Vacancies {
  var vacancies: Vacancies = Map()
  for line, target in targets {
    for (contents, count) in order.into_cartons(line.assortment, target) {
      if count > 0 {
        vacancies.get_or_insert(contents.key(), Vacancy { contents }).by_line[line] = count
      }
    }
  }

  vacancies
}

fn Vacancy.fill(edit self, line: Line) {
  @by_line[line] -= 1
  if @by_line[line] == 0 { _ = @by_line.swap_remove(line) }
}

// A carton that only has the wrong label stays on its own line if it's wanted there.
fn Vacancy.line_for(self, own: Line) -> Line? {
  if @by_line.has(own) { return own }
  for line, _ in @by_line { return line }
  none
}

fn still_wanted(vacancies: Vacancies) -> List<Wanted> {
  var wanted = List<Wanted>()
  for _, vacancy in vacancies {
    for line, count in vacancy.by_line {
      wanted.grow_by(count, Wanted { line, contents: copy vacancy.contents })
    }
  }

  wanted
}

// A held carton, and how many of the needed garments it had when it was last looked at.
data Donor { at: Int, gives: Int, is_intact: Bool }

// Of two cartons that give as much, it's better to open one that couldn't ship anyway.
fn is_better(a: Donor, b: Donor) -> Bool {
  (-a.gives, a.is_intact, a.at) < (-b.gives, b.is_intact, b.at)
}

// Uses the stock, and then keeps opening the held carton that gives the most of what's still
// needed.
fn choose_to_open(
  cartons: [Carton],
  findings: [Finding],
  actions: [Action],
  wanted: [Wanted],
  stock: Pile,
) -> List<Int> {
  var needed = Pile(), donors = Heap<Donor>(), opened = List<Int>()
  for carton in wanted { needed.add_all(carton.contents) }
  var spare = stock.beyond(needed)
  needed.take_up_to(stock)
  for at, carton in cartons {
    if actions[at] is not :hold { continue }
    is_intact = findings[at].status is not :wrong_contents
    donors.push(Donor { at, gives: carton.contents.overlap(needed), is_intact }, is_better)
  }

  while not needed.is_empty() {
    donor = donors.pop(is_better) else panic("the cartons hold enough for the targets")
    contents = cartons[donor.at].contents
    gives = contents.overlap(needed)
    if gives < donor.gives {
      donors.push(Donor { ..donor, gives }, is_better)
    } else {
      opened.push(donor.at)
      spare.add_all(contents.beyond(needed))
      needed.take_up_to(contents)
    }
  }

  without_needless(cartons, opened, spare)
}

// The cartons that were chosen later may hold all that an earlier one was chosen for.
fn without_needless(cartons: [Carton], opened: [Int], take spare: Pile) -> List<Int> {
  var kept = List<Int>()
  for at in opened {
    contents = cartons[at].contents
    if contents.beyond(spare).is_empty() { spare.take_up_to(contents) } else { kept.push(at) }
  }

  kept.sorted()
}

// Puts each wanted carton in an opened box that was meant for the same line, or else for the same
// assortment, or else in any. When the boxes run out, it takes new ones.
fn number_cartons(
  take wanted: List<Wanted>,
  cartons: [Carton],
  findings: [Finding],
  opened: [Int],
) -> List<Carton> {
  var boxes = opened.map(at => EmptyBox { number: cartons[at].number, line: findings[at].line })
  var repacked = fill_boxes(edit wanted, edit boxes, line => line)
  repacked.append(fill_boxes(edit wanted, edit boxes, line => copy line.assortment))
  repacked.append(fill_boxes(edit wanted, edit boxes, _ => true))

  for at, number in new_numbers(cartons, wanted.size) { repacked.push(wanted[at].numbered(number)) }
  repacked.sorted_by(carton => carton.number)
}

// New cartons follow the highest number. If a packing list couldn't hold such numbers, they take
// the lowest that are free.
fn new_numbers(cartons: [Carton], count: Size) -> List<CartonNumber> {
  used = cartons.map(carton => carton.number)
  highest = used.max() else CartonNumber(0)
  if highest.value + count <= max_carton_number {
    return List.filled_by(count, at => highest.plus(at + 1))
  }

  taken = Set.of(used.map(number => number.value))
  free = List.filled_by(used.size + count, at => at + 1).filter(value => not taken.has(value))
  free[..count].map(value => CartonNumber(value))
}

data EmptyBox { number: CartonNumber, line: Line }

// Pairs wanted cartons with boxes whose lines have the same key, and leaves the rest in their
// lists.
fn fill_boxes<K: Key + Copy + Owned>(
  edit wanted: List<Wanted>,
  edit boxes: List<EmptyBox>,
  key: fn(Line) -> K,
) -> List<Carton> {
  var by_key = boxes.reversed().group_by(box => key(box.line)), filled = List<Carton>()
  for carton in replace(edit wanted, []) {
    if edit by_key.get(key(carton.line)) is some(group) and group.pop() is some(box) {
      filled.push(carton.numbered(box.number))
    } else {
      wanted.push(carton)
    }
  }

  boxes = by_key.values().flat_map(group => group).sorted_by(box => box.number)
  filled
}

fn Wanted.numbered(self, number: CartonNumber) -> Carton {
  Carton { number, destination: @line.destination, label: @line.assortment, contents: @contents }
}
