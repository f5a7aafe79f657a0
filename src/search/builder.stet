// Collects inequalities in whole numbers, and rounds each one whose factors share a divisor.
import ./inequalities { Inequality, System, Terms, sum_of }

// Some terms, and a number that's added to them.
pub data Formula { terms: Terms = [], constant: Int }

pub type Builder {
  highs: List<Int>,
  tightest: Map<Terms, Int> = Map(),  // The most that each list of terms may add up to.
  shortage_of: Map<Formula, Int> = Map(),
}

pub fn Builder.new(take highs: List<Int>) -> Builder { Builder { highs } }

pub fn Builder.system(self) -> System {
  System { highs: @highs, inequalities: @tightest.map((terms, most) => Inequality { terms, most }) }
}

// Returns the position of a new unknown.
pub fn Builder.unknown(edit self, high: Int) -> Int {
  @highs.push(high)
  @highs.size - 1
}

// Returns the most that a formula could come to, going by its unknowns' ranges alone.
pub fn Builder.highest(self, formula: Formula) -> Int {
  formula.constant + formula.terms.sum(((unknown, factor)) => max(factor, 0) * @highs[unknown])
}

// Says that some formulas add up to at most `allowed`.
pub fn Builder.limit(edit self, loads: [Formula], allowed: Int) {
  @add(loads.flat_map(load => copy load.terms), allowed - loads.sum(load => load.constant))
}

pub fn Builder.add(edit self, terms: [(Int, Int)], most: Int) {
  var factors = Map<Int, Int>()
  for (unknown, factor) in terms { factors.get_or_insert(unknown, 0) += factor }
  merged = factors.map((unknown, factor) => (unknown, factor)).sorted()
  divisor = common_divisor(merged)
  rounded = most.floor_div(divisor)
  edit known = @tightest.get_or_insert(divided(merged, divisor), rounded)
  known = min(known, rounded)
}

// `gap` is how far a sum is below its target, which is at most `widest`. If it can be negative,
// then the shortage takes an unknown of its own, which gaps that are in proportion can share.
pub fn Builder.shortage(edit self, gap: Formula, widest: Int) -> Formula {
  if gap.constant >= 0 { return gap }

  divisor = common_divisor(gap.terms).gcd(widest)
  unit = Formula { terms: divided(gap.terms, divisor), constant: gap.constant / divisor }
  if not @shortage_of.has(unit) {
    @shortage_of[unit] = @unknown(widest / divisor)
    @add(unit.terms + [(@shortage_of[unit], -1)], -unit.constant)
  }

  Formula { terms: [(@shortage_of[unit], divisor)], constant: 0 }
}

pub fn common_divisor(terms: [(Int, Int)]) -> Int {
  var divisor = 0
  for (_, factor) in terms { divisor = divisor.gcd(factor) }
  divisor
}

pub fn divided(terms: [(Int, Int)], divisor: Int) -> Terms {
  terms.map(((unknown, factor)) => (unknown, factor / divisor))
}

pub fn negated(terms: [(Int, Int)]) -> Terms {
  claim every values: List<Int> { sum_of(result, values) == -sum_of(terms, values) }

  var opposite: Terms = []
  for (unknown, factor) in terms { opposite.push((unknown, -factor)) }
  opposite
}
