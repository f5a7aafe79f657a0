// Limits that can't be kept because too few garments were made, however they're shared out. On a
// large order, the search alone would take too long to show that.
import ./garments { Pile }
import ./limits { Limit, LimitIndex }
import ./order { Order }
import ./totals { Lot, Scope }

// `allowed` is what one limit allows at all its destinations and assortments together.
pub data Shortfall { scope: Scope, missing: Int, allowed: Int }

pub fn shortfalls(order: Order, on_hand: Pile) -> List<Shortfall> {
  on_shortages = Set.of(order.limits.filter(limit => limit.side is :short))
  pools_of(on_shortages, order.lots()).filter_map(((limit, scope), pool) => {
    missing = pool.ordered.beyond(on_hand).total()
    allowed = pool.by_total.values().sum(ordered => limit.allowance.out_of(ordered))
    if missing > allowed { Shortfall { scope, missing, allowed } } else { none }
  })
}

// Totals of a limit that draw on the same garments, and how many each of them ordered.
data Pool { ordered: Pile = Pile(), by_total: Map<Scope, Int> = Map() }

fn pools_of(limits: Set<Limit>, ordered: [Lot]) -> Map<(Limit, Scope), Pool> {
  index = LimitIndex(limits.keys())
  var pools = Map<(Limit, Scope), Pool>()
  for level in index.levels {
    for cell, count in level.by_cell(ordered) {
      scope = level.scope_of(cell) else continue
      for limit in index.on(scope) {
        var pooled = copy scope
        if limit.level.destination is :apart { pooled.destination = none }
        if limit.level.assortment is :apart { pooled.assortment = none }

        edit pool = pools.get_or_insert((limit, pooled), Pool {})
        pool.ordered.add(cell.garment, count)
        pool.by_total.get_or_insert(scope, 0) += count
      }
    }
  }

  pools
}
