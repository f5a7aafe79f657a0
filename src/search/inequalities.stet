// Linear inequalities in whole numbers, and exact checks of what their solutions can't do.

// Each term is an unknown's position and its factor.
pub type Terms = List<(Int, Int)>

// The terms add up to at most `most`.
pub data Inequality { terms: Terms, most: Int }

// Each unknown is from 0 to its item of `highs`.
pub data System { highs: List<Int>, inequalities: List<Inequality> }

// A narrower range for each unknown.
pub data Bounds { lows: List<Int>, highs: List<Int> }

// How many times each inequality counts, and how many times the terms that they're to bound.
pub data Weights { of_inequalities: List<u64>, of_terms: u64 }

// The least of a sum, if there's no solution at all.
pub const unreachable = Int.max_value()

pub spec fn value_of(unknown: Int, values: [Int]) -> Int { values.get(unknown) else 0 }

pub spec fn sum_of(terms: [(Int, Int)], values: [Int]) -> Int {
  terms.sum(term => term.1 * value_of(term.0, values))
}

pub spec fn System.is_solved_by(self, values: [Int]) -> Bool {
  (every at, high in @highs { 0 <= value_of(at, values) <= high })
    and every inequality in @inequalities { sum_of(inequality.terms, values) <= inequality.most }
}

pub spec fn System.has_every_solution_of(self, other: System) -> Bool {
  every values: List<Int> {
    if other.is_solved_by(values) { @is_solved_by(values) }
  }
}

pub spec fn Bounds.hold(self, values: [Int]) -> Bool {
  (every at, low in @lows { low <= value_of(at, values) })
    and every at, high in @highs { value_of(at, values) <= high }
}

pub fn System.bounds(self) -> Bounds {
  claim every values: List<Int> {
    if @is_solved_by(values) { result.hold(values) }
  }

  Bounds { lows: List.filled(@highs.size, 0), highs: @highs }
}

pub fn add_up(terms: [(Int, Int)], values: [Int]) -> Int {
  terms.sum(((unknown, factor)) => factor * values[unknown])
}

pub fn System.accepts(self, values: [Int]) -> Bool {
  for at, high in @highs {
    if not (0 <= values[at] <= high) { return false }
  }

  @inequalities.all(inequality => add_up(inequality.terms, values) <= inequality.most)
}

// The sum of each unknown times its item of `factors`.
spec fn weighed(factors: [i128], values: [Int]) -> Int {
  range_list(0, factors.size).sum(at => factors[at] * value_of(at, values))
}

// Adds up the inequalities, each times its weight, and returns whether even that sum can't hold.
pub fn System.is_ruled_out_by(self, weights: [u64]) -> Bool {
  claim every values: List<Int> { not (result and @is_solved_by(values)) }

  @least_weighed([], 0, @bounds(), weights) > 0
}

// Returns a number that the terms reach in every solution within the bounds. That holds for any
// weights, and the right ones make it as high as fractions can show.
pub fn System.least_of(self, terms: [(Int, Int)], bounds: Bounds, weights: Weights) -> Int? {
  claim every values: List<Int> {
    if @is_solved_by(values) and bounds.hold(values) and result is some(least) {
      least <= sum_of(terms, values)
    }
  }

  Weights { of_inequalities, of_terms } = weights
  least = @least_weighed(terms, of_terms, bounds, of_inequalities)
  if of_terms == 0 {
    return if least > 0 { unreachable } else { none }
  }

  rounded_up = if least > 0 { (least - 1) / of_terms + 1 } else { least / of_terms }
  Int.of(rounded_up)
}

fn System.least_weighed(
  self,
  terms: [(Int, Int)],
  times: u64,
  bounds: Bounds,
  weights: [u64],
) -> i128 {
  require weights.size == @inequalities.size
  claim every values: List<Int> {
    if @is_solved_by(values) and bounds.hold(values) { result <= times * sum_of(terms, values) }
  }

  var factors = List.filled(@highs.size, i128(0)), most = i128(0)
  add_terms(edit factors, terms, times)
  for at, inequality in @inequalities {
    invariant every values: List<Int> {
      if @is_solved_by(values) {
        weighed(factors, values) <= most + times * sum_of(terms, values)
      }
    }

    if weights[at] == 0 { continue }
    add_terms(edit factors, inequality.terms, weights[at])
    most += i128(weights[at]) * inequality.most
  }

  bounds.least(factors) - most
}

fn add_terms(edit factors: [i128], terms: [(Int, Int)], weight: u64) {
  claim every values: List<Int> {
    weighed(factors, values) == weighed(old factors, values) + weight * sum_of(terms, values)
  }

  for term in terms { add_term(edit factors, term.0, i128(weight) * term.1) }
}

fn add_term(edit factors: [i128], unknown: Int, factor: i128) {
  claim every values: List<Int> {
    weighed(factors, values) == weighed(old factors, values) + factor * value_of(unknown, values)
  } by {
    sum_differs_at(
      range_list(0, factors.size),
      unknown,
      at => factors[at] * value_of(at, values),
      at => (old factors)[at] * value_of(at, values),
    )
  }

  factors[unknown] += factor
}

// Returns the least that the unknowns can add up to, each times its factor.
fn Bounds.least(self, factors: [i128]) -> i128 {
  require factors.size == @lows.size, factors.size == @highs.size
  claim every values: List<Int> {
    if @hold(values) { result <= weighed(factors, values) }
  }

  var least = i128(0)
  for at, factor in factors {
    least += factor * if factor < 0 { @highs[at] } else { @lows[at] }
  }

  least
}
