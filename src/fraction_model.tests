// A slow and exact model of whether fractions of cartons could keep the limits on shortages. It
// shares nothing with the search.
import big { Integer }
import ./garments { Pile }
import ./order { Order }
import ./totals { Cell, Scope }

// A sum of unknowns, each times a number, and the most that it may be. No unknown is negative.
data Bound { times: Map<Int, Int> = Map(), most: Int = 0 }

// The unknowns are the cartons on each line, and then the shortage in each cell.
pub fn fractions_would_do(order: Order, made: Pile) -> Bool {
  lots = order.lots()
  var bounds = List<Bound>(), shortages = Map<Cell, Int>()
  for garment in Set.of(lots.flat_map(lot => lot.pile.counts.keys())) {
    var used = Bound { most: made.count(garment) }
    for at, lot in lots { used.times[at] = order.mixes[lot.assortment].count(garment) }
    bounds.push(used)
  }

  for limit in order.limits.filter(limit => limit.side is :short) {
    var totals = Map<Scope, Bound>()
    for cell, ordered in limit.level.by_cell(lots) {
      scope = limit.level.scope_of(cell) else continue
      if not shortages.has(cell) {
        shortages[cell] = lots.size + shortages.size
        var lacking = Bound { times: Map.of_pairs([(shortages[cell], -1)]), most: -ordered }
        for at, lot in lots {
          if limit.level.cell(lot, cell.garment) == cell {
            lacking.times[at] = -order.mixes[lot.assortment].count(cell.garment)
          }
        }

        bounds.push(lacking)
      }

      edit total = totals.get_or_insert(scope, Bound {})
      total.times[shortages[cell]] = 1
      total.most += ordered
    }

    for _, total in totals {
      bounds.push(Bound { ..total, most: limit.allowance.out_of(total.most) })
    }
  }

  can_hold(bounds, lots.size + shortages.size)
}

// The dual simplex method with Bland's rule, in whole numbers. Row r says that `divisor` times the
// unknown `basic[r]`, plus each of the unknowns in `free` times its entry, is the row's last entry.
fn can_hold(bounds: [Bound], width: Size) -> Bool {
  var rows = bounds.map(bound => {
    List.filled_by(width + 1, at => {
      Integer.from_int(if at == width { bound.most } else { bound.times.get(at) else 0 })
    })
  })

  var free = List.filled_by(width, at => at), basic = List.filled_by(rows.size, at => width + at)
  var divisor = Integer.from_int(1)
  loop {
    r = first_negative(basic, at => rows[at][width].negative) else return true
    c = first_negative(free, at => rows[r][at].negative) else return false
    var pivot_row = rows[r].map(entry => entry.neg())
    pivot = copy pivot_row[c]
    pivot_row[c] = divisor.neg()
    for edit row in rows {
      factor = replace(edit row[c], Integer.from_int(0))
      for at in 0..=width {
        product = row[at].mul(pivot).sub(factor.mul(pivot_row[at]))
        row[at] = product.div_rem_floor(divisor)?.quotient else panic("no pivot is 0")
      }
    }

    rows[r] = pivot_row
    divisor = pivot
    swap(edit basic[r], edit free[c])
  }
}

fn first_negative(unknowns: [Int], is_negative: fn(Int) -> Bool) -> Int? {
  List.filled_by(unknowns.size, at => at).filter(is_negative).min_by(at => unknowns[at])
}
