// Limits that can't be kept because too few garments were made, however they're shared out. On a
// large order, the search alone would take too long to show that.
import ./garments { Pile }
import ./limits { Limit }
import ./order { Order }
import ./totals { Level, Lot, Scope, Split }

// `allowed` is what one limit allows at all its destinations and assortments together.
pub data Shortfall { scope: Scope, missing: Int, allowed: Int }

pub fn shortfalls(order: Order, packed: Pile) -> List<Shortfall> {
  lots = order.lots()
  order.limits
    .filter(limit => limit.side is :short)
    .flat_map(limit => shortfalls_of(limit, lots, packed))
}

// Totals of a limit that draw on the same garments.
data Pool { ordered: Pile = Pile(), totals: Set<Scope> = Set() }

fn shortfalls_of(limit: Limit, ordered: [Lot], packed: Pile) -> List<Shortfall> {
  totals = limit.level.totals(ordered, [])
  pools_of(limit.level, ordered).filter_map((scope, pool) => {
    missing = pool.ordered.beyond(packed).total()
    allowed = pool.totals.keys().sum(total => limit.allowance.out_of(totals[total].ordered))
    if missing > allowed { Shortfall { scope, missing, allowed } } else { none }
  })
}

fn pools_of(level: Level, ordered: [Lot]) -> Map<Scope, Pool> {
  var pools = Map<Scope, Pool>()
  for lot in ordered {
    for garment, count in lot.pile.counts {
      scope = level.scope_of(level.cell(lot, garment)) else continue
      var pooled = copy scope
      if level.destination is :apart { pooled.destination = none }
      if level.assortment is :apart { pooled.assortment = none }

      edit pool = pools.get_or_insert(pooled, Pool {})
      pool.ordered.add(garment, count)
      pool.totals.add(scope)
    }
  }

  pools
}
