// The buyer's tolerances, and where a shipment breaks them.
import ./garments { Quantity, parse_quantity }
import ./totals { Cell, Figure, Level, Lot, Scope, Total, garments_in }

pub type Hundredths = Decimal(2)
pub type Percent = Hundredths where 0 <= it <= 100

pub type Allowance = garments(Quantity) | percent(Percent)
pub type Side = short | over

// Each of the level's totals may be short, or over, by at most the allowance.
pub data Limit { level: Level, side: Side, allowance: Allowance }

pub data Breach { limit: Limit, scope: Scope, total: Total }

// Reads "12" or "2.5%".
pub fn Allowance.parse(text: Str) -> Allowance? {
  digits = text.strip_suffix("%") else return :garments(try parse_quantity(text))
  :percent(try Percent.of(try Hundredths.read(digits)))
}

// A percentage is rounded down, since one garment more would exceed it.
pub fn Allowance.out_of(self, ordered: Int) -> Int {
  match self {
    :garments(count) => count
    :percent(percent) => (ordered * percent.units).floor_div(10_000)
  }
}

pub fn Side.amount(self, total: Total) -> Int {
  match self {
    :short => total.short
    :over => total.over
  }
}

spec fn Allowance.allows(self, amount: Int, ordered: Int) -> Bool {
  match self {
    :garments(count) => amount <= count
    :percent(percent) => amount * 100 * 100 <= ordered * percent.units
  }
}

// What it means for a shipment to keep a limit, without the code that adds up the totals.
pub spec fn Limit.holds(self, ordered: [Lot], packed: [Lot]) -> Bool {
  every scope: Scope { @holds_in(scope, ordered, packed) }
}

spec fn Limit.holds_in(self, scope: Scope, ordered: [Lot], packed: [Lot]) -> Bool {
  figure: Figure = if @side is :short { :short } else { :over }
  @allowance.allows(
    @level.sum_of(figure, scope, ordered, packed),
    @level.sum_of(:ordered, scope, ordered, packed),
  )
}

// The buyer is never left shorter of one size than its whole total allows, whatever else is over.
pub proof fn no_shortage_is_hidden(
  limit: Limit,
  ordered: [Lot],
  packed: [Lot],
  scope: Scope,
  cell: Cell,
) {
  require limit.side is :short, limit.holds(ordered, packed), limit.level.covers(scope, cell)
  claim limit.allowance.allows(
    garments_in(cell, limit.level, ordered) - garments_in(cell, limit.level, packed),
    limit.level.sum_of(:ordered, scope, ordered, packed),
  )
}

// A factory that packs just what was ordered never breaks a limit.
pub proof fn exact_quantities_keep_a_limit(limit: Limit, ordered: [Lot], packed: [Lot]) {
  require every cell: Cell {
    garments_in(cell, limit.level, packed) == garments_in(cell, limit.level, ordered)
  }

  claim limit.holds(ordered, packed)
}

spec fn is_within(limit: Limit, total: Total) -> Bool {
  amount = if limit.side is :short { total.short } else { total.over }
  limit.allowance.allows(amount, total.ordered)
}

fn Limit.is_broken_by(self, total: Total) -> Bool {
  claim result == not is_within(self, total)

  @side.amount(total) > @allowance.out_of(total.ordered)
}

fn Limit.breaches(self, ordered: [Lot], packed: [Lot]) -> List<Breach> {
  claim result.is_empty() == @holds(ordered, packed)

  totals = @level.totals(ordered, packed)
  prove @holds(ordered, packed) == every _, total in totals { is_within(self, total) }

  var breaches = List<Breach>()
  for scope, total in totals {
    invariant breaches.is_empty()
      == every done, figures in totals { _rest.has(done) or is_within(self, figures) }

    if @is_broken_by(total) { breaches.push(Breach { limit: self, scope, total }) }
  }

  breaches
}

pub fn breaches(limits: [Limit], ordered: [Lot], packed: [Lot]) -> List<Breach> {
  claim result.is_empty() == every limit in limits { limit.holds(ordered, packed) }

  var found = List<Breach>()
  for limit in limits { found.append(limit.breaches(ordered, packed)) }
  found
}
