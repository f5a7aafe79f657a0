// The buyer's tolerances, and where a shipment breaks them.
import ./garments { Quantity, parse_quantity }
import ./totals { Level, Lot, Scope, Total }

pub type Hundredths = Decimal(2)
pub type Percent = Hundredths where 0 <= it <= 100

pub type Allowance = garments(Quantity) | percent(Percent)
pub type Side = short | over

// Each of the level's totals may be short, or over, by at most the allowance.
pub data Limit { level: Level, side: Side, allowance: Allowance }

pub data Breach { limit: Limit, scope: Scope, total: Total }

// Reads "12" or "2.5%".
pub fn Allowance.parse(text: Str) -> Allowance? {
  digits = text.strip_suffix("%") else return :garments(try parse_quantity(text))
  :percent(try Percent.of(try Hundredths.read(digits)))
}

// A percentage is rounded down, since one garment more would exceed it.
pub fn Allowance.out_of(self, ordered: Int) -> Int {
  match self {
    :garments(count) => count
    :percent(percent) => (ordered * percent.units).floor_div(10_000)
  }
}

pub fn Side.amount(self, total: Total) -> Int {
  match self {
    :short => total.short
    :over => total.over
  }
}

pub spec fn is_within(limit: Limit, total: Total) -> Bool {
  amount = if limit.side is :short { total.short } else { total.over }
  match limit.allowance {
    :garments(count) => amount <= count
    :percent(percent) => amount * 100 * 100 <= total.ordered * percent.units
  }
}

fn Limit.is_broken_by(self, total: Total) -> Bool {
  claim result == not is_within(self, total)

  @side.amount(total) > @allowance.out_of(total.ordered)
}

fn Limit.breaches(self, ordered: [Lot], packed: [Lot]) -> List<Breach> {
  claim result.is_empty()
    == every _, total in @level.totals(ordered, packed) { is_within(self, total) }

  var breaches = List<Breach>()
  for scope, total in @level.totals(ordered, packed) {
    if @is_broken_by(total) { breaches.push(Breach { limit: self, scope, total }) }
  }

  breaches
}

pub fn breaches(limits: [Limit], ordered: [Lot], packed: [Lot]) -> List<Breach> {
  claim result.is_empty() == every limit in limits {
    every _, total in limit.level.totals(ordered, packed) { is_within(limit, total) }
  }

  var found = List<Breach>()
  for limit in limits { found.append(limit.breaches(ordered, packed)) }
  found
}
