// Linear inequalities in whole numbers, and an exact check that they have no solution.

// Each term is an unknown's position and its factor. The terms add up to at most `most`.
pub data Inequality { terms: List<(Int, Int)>, most: Int }

// Each unknown is from 0 to its item of `highs`.
pub data System { highs: List<Int>, inequalities: List<Inequality> }

spec fn value_of(unknown: Int, values: [Int]) -> Int { values.get(unknown) else 0 }

spec fn sum_of(terms: [(Int, Int)], values: [Int]) -> Int {
  terms.sum(term => term.1 * value_of(term.0, values))
}

spec fn System.is_solved_by(self, values: [Int]) -> Bool {
  (every at, high in @highs { 0 <= value_of(at, values) <= high })
    and every inequality in @inequalities { sum_of(inequality.terms, values) <= inequality.most }
}

// The sum of each unknown times its item of `factors`.
spec fn weighed(factors: [i128], values: [Int]) -> Int {
  range_list(0, factors.size).sum(at => factors[at] * value_of(at, values))
}

// Adds up the inequalities, each times its weight, and returns whether even that sum can't hold.
pub fn System.is_ruled_out_by(self, weights: [u64]) -> Bool {
  require weights.size == @inequalities.size
  claim every values: List<Int> { not (result and @is_solved_by(values)) }

  var factors = List.filled(@highs.size, i128(0)), most = i128(0)
  for at, inequality in @inequalities {
    invariant every values: List<Int> {
      if @is_solved_by(values) { weighed(factors, values) <= most }
    }

    add_terms(edit factors, inequality.terms, weights[at])
    most += i128(weights[at]) * inequality.most
  }

  @least(factors) > most
}

fn add_terms(edit factors: [i128], terms: [(Int, Int)], weight: u64) {
  claim every values: List<Int> {
    weighed(factors, values) == weighed(old factors, values) + weight * sum_of(terms, values)
  }

  for term in terms { add_term(edit factors, term.0, i128(weight) * term.1) }
}

fn add_term(edit factors: [i128], unknown: Int, factor: i128) {
  claim every values: List<Int> {
    weighed(factors, values) == weighed(old factors, values) + factor * value_of(unknown, values)
  } by {
    sum_differs_at(
      range_list(0, factors.size),
      unknown,
      at => factors[at] * value_of(at, values),
      at => (old factors)[at] * value_of(at, values),
    )
  }

  factors[unknown] += factor
}

// Returns the least that the unknowns can add up to, each times its factor.
fn System.least(self, factors: [i128]) -> i128 {
  require factors.size == @highs.size
  claim every values: List<Int> {
    if @is_solved_by(values) { result <= weighed(factors, values) }
  }

  var least = i128(0)
  for at, factor in factors { least += min(factor, 0) * @highs[at] }

  least
}
