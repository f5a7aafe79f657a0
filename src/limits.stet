// The buyer's tolerances, and where a shipment breaks them.
import ./garments { Garment, Quantity, parse_quantity }
import ./totals { Cell, Figure, Level, Lot, Scope, Total, garments_in, levels_agree }

pub type Hundredths = Decimal(2)
pub type Percent = Hundredths where 0 <= it <= 100

pub type Allowance = garments(Quantity) | percent(Percent)
pub type Side = short | over

// Each of the level's totals may be short, or over, by at most the allowance.
pub data Limit { level: Level, side: Side, allowance: Allowance }

pub data Breach { limit: Limit, scope: Scope, total: Total }

// Reads "12" or "2.5%".
pub fn Allowance.parse(text: Str) -> Allowance? {
  digits = text.strip_suffix("%") else return :garments(try parse_quantity(text))
  :percent(try Percent.of(try Hundredths.read(digits)))
}

// A percentage is rounded down, since one garment more would exceed it.
pub fn Allowance.out_of(self, ordered: Int) -> Int {
  match self {
    :garments(count) => count
    :percent(percent) => (ordered * percent.units).floor_div(10_000)
  }
}

pub fn Side.amount(self, total: Total) -> Int {
  match self {
    :short => total.short
    :over => total.over
  }
}

spec fn Allowance.allows(self, amount: Int, ordered: Int) -> Bool {
  match self {
    :garments(count) => amount <= count
    :percent(percent) => amount * 100 * 100 <= ordered * percent.units
  }
}

// What it means for a shipment to keep a limit, without the code that adds up the totals.
pub spec fn Limit.holds(self, ordered: [Lot], packed: [Lot]) -> Bool {
  every scope: Scope { @holds_in(scope, ordered, packed) }
}

spec fn Limit.holds_in(self, scope: Scope, ordered: [Lot], packed: [Lot]) -> Bool {
  figure: Figure = if @side is :short { :short } else { :over }
  @allowance.allows(
    @level.sum_of(figure, scope, ordered, packed),
    @level.sum_of(:ordered, scope, ordered, packed),
  )
}

// The buyer is never left shorter of one size than its whole total allows, whatever else is over.
pub proof fn no_shortage_is_hidden(
  limit: Limit,
  ordered: [Lot],
  packed: [Lot],
  scope: Scope,
  cell: Cell,
) {
  require limit.side is :short, limit.holds(ordered, packed), limit.level.covers(scope, cell)
  claim limit.allowance.allows(
    garments_in(cell, limit.level, ordered) - garments_in(cell, limit.level, packed),
    limit.level.sum_of(:ordered, scope, ordered, packed),
  )
}

// A factory that packs just what was ordered never breaks a limit.
pub proof fn exact_quantities_keep_a_limit(limit: Limit, ordered: [Lot], packed: [Lot]) {
  require every cell: Cell {
    garments_in(cell, limit.level, packed) == garments_in(cell, limit.level, ordered)
  }

  claim limit.holds(ordered, packed)
}

spec fn is_within(limit: Limit, total: Total) -> Bool {
  amount = if limit.side is :short { total.short } else { total.over }
  limit.allowance.allows(amount, total.ordered)
}

fn Limit.is_broken_by(self, total: Total) -> Bool {
  claim result == not is_within(self, total)

  @side.amount(total) > @allowance.out_of(total.ordered)
}

// An order may have a limit for each of thousands of stores. This lets a shipment be added up once
// for each of `levels`, of which there are at most 16, and not once for each limit.
pub type LimitIndex {
  pub readonly limits: [Limit],
  pub readonly levels: List<Level>,
  by_level: Map<Level, List<Limit>>,
}
  claim every limit in @limits { @levels.has(limit.level.widened()) }
  claim every limit in @limits {
    @by_level.get(limit.level) is some(group) and group.has(limit)
  }
  claim every level, group in @by_level {
    every limit in group { @limits.has(limit) and limit.level == level }
  }

pub fn LimitIndex.new(limits: [Limit]) -> LimitIndex {
  LimitIndex {
    limits,
    levels: Set.of(limits.map(limit => limit.level.widened())).keys(),
    by_level: limits.group_by(limit => copy limit.level),
  }
}

// Returns the limits that apply to one total.
pub fn LimitIndex.on(self, scope: Scope) -> List<Limit> {
  claim every limit in result { @limits.has(limit) and limit.level.has_total(scope) }
  claim every limit in @limits {
    if limit.level.has_total(scope) { result.has(limit) }
  }

  scope.levels().flat_map(level => @by_level.get(level) else [])
}

pub fn LimitIndex.covers(self, lot: Lot, garment: Garment) -> Bool {
  claim if result {
    any limit in @limits {
      limit.level.scope_of(limit.level.cell(lot, garment)) is not none
    }
  }

  for level in @levels {
    scope = level.scope_of(level.cell(lot, garment)) else continue
    if not @on(scope).is_empty() { return true }
  }

  false
}

fn LimitIndex.breaches_of(self, scope: Scope, total: Total) -> List<Breach> {
  claim result.is_empty() == every limit in @limits {
    if limit.level.has_total(scope) { is_within(limit, total) }
  }

  @on(scope).filter(limit => limit.is_broken_by(total)).map(limit => Breach { limit, scope, total })
}

spec fn all_hold_in(scope: Scope, limits: [Limit], ordered: [Lot], packed: [Lot]) -> Bool {
  every limit in limits { limit.holds_in(scope, ordered, packed) }
}

fn LimitIndex.breaches_at(self, level: Level, ordered: [Lot], packed: [Lot]) -> List<Breach> {
  claim result.is_empty() == every scope: Scope {
    if level.has_total(scope) { all_hold_in(scope, @limits, ordered, packed) }
  }

  totals = level.totals(ordered, packed)
  prove every scope: Scope {
    every limit in @limits {
      (not limit.level.has_total(scope) or is_within(limit, totals.get(scope) else Total {}))
        == (not level.has_total(scope) or limit.holds_in(scope, ordered, packed))
    }
  } by {
    levels_agree(level, limit.level, scope, ordered, packed)
  }

  var found = List<Breach>()
  for scope, total in totals {
    invariant found.is_empty() == every done: Scope {
      if level.has_total(done) and not _rest.has(done) {
        all_hold_in(done, @limits, ordered, packed)
      }
    }

    found.append(@breaches_of(scope, total))
  }

  found
}

pub fn breaches(limits: [Limit], ordered: [Lot], packed: [Lot]) -> List<Breach> {
  claim result.is_empty() == every limit in limits { limit.holds(ordered, packed) }

  prove every limit in limits {
    every scope: Scope {
      limit.level.widened().has_total(scope) or limit.holds_in(scope, ordered, packed)
    }
  } by {
    levels_agree(limit.level, limit.level, scope, ordered, packed)
  }

  index = LimitIndex(limits)
  var found = List<Breach>()
  for at, level in index.levels {
    invariant if found.is_empty() {
      every limit in limits {
        if index.levels[..at].has(limit.level.widened()) { limit.holds(ordered, packed) }
      }
    } else {
      any limit in limits { not limit.holds(ordered, packed) }
    }

    found.append(index.breaches_at(level, ordered, packed))
  }

  found
}
