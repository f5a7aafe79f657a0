// A slow and plain version of the rules in README.md, for small worlds. It calls nothing of the
// program's but to count a pile.
import ./carton_number { CartonNumber }
import ./garments { Garment, Pile }
import ./limits { Breach, Limit }
import ./order { Line, Order }
import ./packing_list { Carton }
import ./totals { Level, Scope, Split, Total }

const colors: List<Text> = ["Navy", "White", "Red"]
const sizes: List<Text> = ["S", "M"]

const all_garments: List<Garment> =
  colors.flat_map(color => sizes.map(size => Garment { color, size }))

// `counts` has an item for each of `all_garments`.
pub data Boxed { line: Line, counts: List<Int> }
pub Boxed is Ordered

pub fn Boxed.new(line: Line, contents: Pile) -> Boxed {
  Boxed { line, counts: all_garments.map(garment => contents.count(garment)) }
}

// Any carton can be opened, so loose garments are as good as one more.
pub fn with_loose(cartons: [Carton], loose: Pile) -> List<Carton> {
  cartons + [Carton { number: CartonNumber(0), destination: "", label: none, contents: loose }]
}

// Returns every shipment with no faulty carton that could be packed from the cartons' garments.
pub fn possible_shipments(order: Order, cartons: [Carton]) -> List<List<Boxed>> {
  stock = all_garments.map(garment => cartons.sum(carton => carton.contents.count(garment)))
  var shipments: List<List<Boxed>> = [[]]
  for line, _ in order.cartons {
    shipments = shipments.flat_map(start => {
      packings(order, line, left_after(stock, start)).map(boxes => start + boxes)
    })
  }

  shipments
}

// Returns whether the boxes can be packed from the cartons' garments, and may then ship.
pub fn is_acceptable(order: Order, cartons: [Carton], boxes: [Boxed]) -> Bool {
  sorted = boxes.sorted()
  possible_shipments(order, cartons).any(shipment => shipment.sorted() == sorted)
    and keeps_limits(order, boxes)
}

pub fn keeps_limits(order: Order, shipment: [Boxed]) -> Bool {
  order.limits.all(limit => breaches(order, limit, shipment).is_empty())
}

// Counts the part-filled cartons of fewer than `min_fill` garments.
pub fn thin_count(order: Order, boxes: [Boxed], min_fill: Int) -> Int {
  boxes.count(box => box.counts.sum() < min_fill and box != full_box(order, box.line))
}

// Tries ever longer lists of garments to make, until some packing keeps the limits with no thin
// carton.
pub fn fewest_to_make(order: Order, on_hand: Pile, min_fill: Int = 1) -> Int {
  stock = all_garments.map(garment => on_hand.count(garment))
  var count = 0
  while not can_ship(order, order.cartons.keys(), stock, [], count, min_fill) { count += 1 }
  count
}

// Whether boxes of these lines can be added, with at most `to_make` garments beyond the stock, so
// that every limit holds.
fn can_ship(
  order: Order,
  lines: [Line],
  stock: [Int],
  boxes: [Boxed],
  to_make: Int,
  min_fill: Int,
) -> Bool {
  if thin_count(order, boxes, min_fill) > 0 { return false }
  left = left_after(stock, boxes)
  may_make = to_make - left.sum(count => max(-count, 0))
  if may_make < 0 { return false }
  line = lines.first() else return keeps_limits(order, boxes)
  packings(order, line, left.map(count => max(count, 0) + may_make))
    .any(more => can_ship(order, lines[1..], stock, boxes + more, to_make, min_fill))
}

fn left_after(stock: [Int], boxes: [Boxed]) -> List<Int> {
  List.filled_by(stock.size, at => stock[at] - boxes.sum(box => box.counts[at]))
}

fn can_fill(stock: [Int], box: Boxed) -> Bool { left_after(stock, [box]).all(count => count >= 0) }

// Returns every way to pack one line from at most these garments.
fn packings(order: Order, line: Line, stock: [Int]) -> List<List<Boxed>> {
  var ways: List<List<Boxed>> = [[]]
  for part in part_boxes(order, line) {
    if can_fill(stock, part) { ways.push([part]) }
  }

  full = full_box(order, line)
  if can_fill(stock, full) {
    for rest in packings(order, line, left_after(stock, [full])) { ways.push([full] + rest) }
  }

  ways
}

fn full_box(order: Order, line: Line) -> Boxed { Boxed(line, order.mixes[line.assortment]) }

// Returns each part-filled carton that a line may have one of.
fn part_boxes(order: Order, line: Line) -> List<Boxed> {
  full = full_box(order, line)
  if order.is_full_cartons_only or full.counts.count(count => count > 0) > 1 { return [] }
  List.filled_by(full.counts.sum() - 1, at => Boxed {
    line,
    counts: full.counts.map(count => min(count, at + 1)),
  })
}

pub fn breaches(order: Order, limit: Limit, shipped: [Boxed]) -> List<Breach> {
  totals(order, limit.level, shipped).filter_map((scope, total) => {
    wrong = if limit.side is :short { total.short } else { total.over }
    is_broken = match limit.allowance {
      :garments(most) => wrong > most
      :percent(most) => wrong * 10_000 > total.ordered * most.units
    }

    if is_broken { Breach { limit, scope, total } } else { none }
  })
}

// Returns each of a level's totals in which something is ordered or shipped.
pub fn totals(order: Order, level: Level, shipped: [Boxed]) -> Map<Scope, Total> {
  ordered =
    order.cartons.keys().flat_map(line => List.filled(order.cartons[line], full_box(order, line)))
  destinations = Set.of((ordered + shipped).map(box => box.line.destination)).keys()
  var found = Map<Scope, Total>()
  for destination in choices(level.destination, destinations) {
    for assortment in choices(level.assortment, order.mixes.keys()) {
      for color in choices(level.color, colors) {
        for size in choices(level.size, sizes) {
          scope = Scope { destination, assortment, color, size }
          total = total_of(scope, destinations, ordered, shipped)
          if total != Total {} { found[scope] = total }
        }
      }
    }
  }

  found
}

fn choices(split: Split, names: [Text]) -> List<Text?> {
  match split {
    :together => [none]
    :apart => names.map(name => some(name))
    :only(name) => [name]
  }
}

fn total_of(scope: Scope, destinations: [Text], ordered: [Boxed], shipped: [Boxed]) -> Total {
  var total = Total {}
  for destination in destinations {
    for at, garment in all_garments {
      if is_in(scope.destination, destination)
          and is_in(scope.color, garment.color)
          and is_in(scope.size, garment.size) {
        asked = count_in(ordered, destination, scope.assortment, at)
        got = count_in(shipped, destination, scope.assortment, at)
        total.ordered += asked
        total.packed += got
        if got < asked { total.short += asked - got } else { total.over += got - asked }
      }
    }
  }

  total
}

fn is_in(choice: Text?, name: Str) -> Bool { choice is none or choice == name }

fn count_in(boxes: [Boxed], destination: Str, assortment: Text?, garment: Int) -> Int {
  boxes.sum(box => {
    is_counted = box.line.destination == destination and is_in(assortment, box.line.assortment)
    if is_counted { box.counts[garment] } else { 0 }
  })
}
