// Linear inequalities in whole numbers, and an exact check that they have no solution.

// Each term is an unknown's position and its factor. The terms add up to at most `most`.
pub data Inequality { terms: List<(Int, Int)>, most: Int }

// Each unknown is from 0 to its item of `highs`.
pub data System { highs: List<Int>, inequalities: List<Inequality> }

// Adds up the inequalities, each times its weight, and returns whether even that sum can't hold.
pub fn System.is_ruled_out_by(self, weights: [u64]) -> Bool {
  require weights.size == @inequalities.size

  var factors = List.filled(@highs.size, i128(0)), most = i128(0)
  for at, inequality in @inequalities {
    weight = i128(weights[at])
    for (unknown, factor) in inequality.terms { factors[unknown] += weight * factor }
    most += weight * inequality.most
  }

  var least = i128(0)
  for at, factor in factors { least += min(factor, 0) * @highs[at] }
  least > most
}
