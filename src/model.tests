// A slow and plain version of the rules in README.md, for small worlds. It calls nothing of the
// program's but to count a pile.
import ./garments { Garment, Pile }
import ./limits { Limit }
import ./order { Line, Order }
import ./packing_list { Carton }
import ./totals { Split }

pub data Boxed { line: Line, small: Int, medium: Int }
pub Boxed is Ordered

fn sizes_of(pile: Pile) -> (Int, Int) {
  (
    pile.count(Garment { color: "Navy", size: "S" }),
    pile.count(Garment { color: "Navy", size: "M" }),
  )
}

pub fn Boxed.new(line: Line, contents: Pile) -> Boxed {
  (small, medium) = sizes_of(contents)
  Boxed { line, small, medium }
}

// Returns every acceptable shipment that could be packed from the cartons' garments.
pub fn acceptable_shipments(order: Order, cartons: [Carton]) -> List<List<Boxed>> {
  small = cartons.sum(carton => sizes_of(carton.contents).0)
  medium = cartons.sum(carton => sizes_of(carton.contents).1)
  var shipments: List<List<Boxed>> = [[]]
  for line, _ in order.cartons {
    shipments = shipments.flat_map(start => {
      packings(
        order,
        line,
        small - start.sum(box => box.small),
        medium - start.sum(box => box.medium),
      ).map(boxes => start + boxes)
    })
  }

  shipments.filter(shipment => order.limits.all(limit => holds(order, limit, shipment)))
}

// Returns every way to pack one line from at most these garments.
fn packings(order: Order, line: Line, small: Int, medium: Int) -> List<List<Boxed>> {
  full = full_box(order, line)
  var ways: List<List<Boxed>> = [[]]
  if not order.is_full_cartons_only {
    for count in 1..full.small + full.medium {
      if full.medium == 0 and count <= small { ways.push([Boxed { ..full, small: count }]) }
      if full.small == 0 and count <= medium { ways.push([Boxed { ..full, medium: count }]) }
    }
  }

  if full.small <= small and full.medium <= medium {
    for rest in packings(order, line, small - full.small, medium - full.medium) {
      ways.push([full] + rest)
    }
  }

  ways
}

fn full_box(order: Order, line: Line) -> Boxed {
  (small, medium) = sizes_of(order.mixes[line.assortment])
  Boxed { line, small, medium }
}

fn holds(order: Order, limit: Limit, shipped: [Boxed]) -> Bool {
  ordered =
    order.cartons.keys().flat_map(line => List.filled(order.cartons[line], full_box(order, line)))
  for destinations in groups(limit.level.destination, ["Leeds", "Oslo"]) {
    for assortments in groups(limit.level.assortment, order.mixes.keys()) {
      for sizes in groups(limit.level.size, ["S", "M"]) {
        var base = 0, wrong = 0
        for destination in destinations {
          for size in sizes {
            asked = count(ordered, destination, assortments, size)
            got = count(shipped, destination, assortments, size)
            base += asked
            wrong += max(if limit.side is :short { asked - got } else { got - asked }, 0)
          }
        }

        is_broken = match limit.allowance {
          :garments(most) => wrong > most
          :percent(most) => wrong * 10_000 > base * most.units
        }

        if is_broken { return false }
      }
    }
  }

  true
}

fn groups(split: Split, names: [Text]) -> List<List<Text>> {
  match split {
    :together => [copy names]
    :apart => names.map(name => List.filled(1, name))
    :only(name) => [[name]]
  }
}

fn count(boxes: [Boxed], destination: Str, assortments: [Text], size: Str) -> Int {
  boxes.sum(box => {
    if box.line.destination != destination or not assortments.has(box.line.assortment) { return 0 }
    if size == "S" { box.small } else { box.medium }
  })
}
