// A slow and exact model of what a plain order can do without. It shares nothing with the search.
// It's for the orders that `plain_order` draws, whose assortments are A0, A1 and so on.
import ./garments { Pile }
import ./order { Line, Order }
import ./samples { ordered_garments }
import ./totals { Level }

// Returns how many whole cartons of these lines can be left out, under the limits at one level.
fn spare_cartons(order: Order, level: Level, lines: [Line], per_carton: Int = 12) -> Int {
  cartons = lines.sum(line => order.cartons[line])
  limits = order.limits.filter(limit => limit.level == level and limit.side is :short)
  limits.map(limit => limit.allowance.out_of(cartons * per_carton) / per_carton).min() else cartons
}

fn spare_on_line(order: Order, line: Line) -> Int {
  by_size = Level { destination: :apart, color: :apart, size: :apart }
  var spare = spare_cartons(order, Level { ..by_size, size: :together }, [line])
  for _, count in order.mixes[line.assortment].counts {
    spare = min(spare, spare_cartons(order, by_size, [line], count))
  }

  min(spare, order.cartons[line])
}

// Returns whether a plain order can do without `lacking` cartons of each assortment. By Gale's
// theorem, the destinations can share them out unless some set of assortments lacks too many.
pub fn can_do_without(order: Order, lacking: [Int]) -> Bool {
  lines = order.cartons.keys()
  for set in 1..1 << lacking.size {
    members = List.filled_by(lacking.size, at => at).filter(at => (set >> at) % 2 == 1)
    of_set = lines.filter(line => members.any(at => line.assortment == "A{at}"))
    var spare = order.destinations.all.sum(destination => {
      min(
        spare_cartons(
          order,
          Level { destination: :apart },
          lines.filter(line => line.destination == destination),
        ),
        of_set
          .filter(line => line.destination == destination)
          .sum(line => { spare_on_line(order, line) }),
      )
    })

    if members.size == 1 {
      spare = min(spare, spare_cartons(order, Level { color: :apart }, of_set))
    }

    if members.sum(at => lacking[at]) > spare { return false }
  }

  lacking.sum() <= spare_cartons(order, Level {}, lines)
}

// Returns the fewest garments to make for a plain order. It starts from the whole order, and keeps
// leaving out the carton that saves the most. That's exact, since each color's savings only shrink,
// and the choices that `can_do_without` allows are a polymatroid.
pub fn fewest_to_make(order: Order, on_hand: Pile) -> Int {
  var lacking = List.filled(order.mixes.size, 0), to_make = ordered_garments(order).beyond(on_hand)
  loop {
    open = List.filled_by(lacking.size, at => at).filter(at => {
      can_do_without(
        order,
        List.filled_by(lacking.size, other => lacking[other] + if other == at { 1 } else { 0 }),
      )
    })

    best = open.max_by(at => order.mixes["A{at}"].overlap(to_make)) else break
    if order.mixes["A{best}"].overlap(to_make) == 0 { break }
    to_make.take_up_to(order.mixes["A{best}"])
    lacking[best] += 1
  }

  to_make.total()
}
