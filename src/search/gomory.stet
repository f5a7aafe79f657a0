// Gomory's mixed-integer cuts, which are read off a corner.
part of simplex

// A cut gains little if its unknown is nearer than this to a whole number.
const least_cut_fraction = 0.01

// Longer cuts slow every swap down, and blur which destination they're about.
const most_cut_terms = 60

// A cut's factors are scaled up to whole numbers, until its terms can add up to this.
const cut_reach = 1e13

// A proposal that `terms` can't be as low as they are at the corner. In whole numbers, `split` is
// either at most `below` or more, and each side has weights that should show it. The last weight is
// for that side's own inequality.
pub data Cut { terms: Terms, split: Terms, below: Int, if_below: Weights, if_above: Weights }

pub fn Corner.cut_at(edit self, unknown: Int) -> Cut? {
  (down, up) = @distances_to_whole(unknown)
  if min(down, up) < least_cut_fraction { return none }

  var split = List.filled(@values.size, 0.0), factors = List.filled(@values.size, 0.0)
  var if_below = List.filled(@rows.size, 0.0), if_above = List.filled(@rows.size, 0.0)
  split[unknown] = @scales[unknown]
  for at, position in @tight {
    if @rates[unknown][at].abs() < least_rate { continue }

    // A row can only be loosened by whole numbers, so the whole part of its rate joins the split.
    row = @rows[position]
    rate = @rates[unknown][at] * @scales[unknown] / row.length
    whole = if rate - rate.floor() <= up { rate.floor() } else { rate.ceil() }
    rest = rate - whole
    weight = max(rest / up, -rest / down)
    (if_below[position], if_above[position]) = (weight + rest / down, weight - rest / up)
    for (other, factor) in row.terms {
      split[other] += whole * factor * row.length
      factors[other] -= weight * factor * row.length
    }

    @floats += 64 * row.terms.size
  }

  @floats += 16 * @rows.size
  times = cut_reach / reach(factors)
  terms =
    @whole_terms(factors.map(factor => if factor.abs() < 1e-5 { 0.0 } else { factor * times }))
  is_in_range = times > 1e4 and reach(split) < 100.0 * cut_reach
  if not is_in_range or terms.is_empty() or terms.size > most_cut_terms { return none }

  at_corner = List.filled_by(split.size, at => split[at] * @values[at]).sum()
  Cut {
    terms,
    split: @whole_terms(split),
    below: try at_corner.floor().to_int(-(1 << 60), 1 << 60),
    if_below: @in_whole_numbers(if_below + [1.0 / down], 1.0 / times),
    if_above: @in_whole_numbers(if_above + [1.0 / up], 1.0 / times),
  }
}

fn reach(factors: [F64]) -> F64 { factors.sum(factor => factor.abs()) }

// Turns factors of the scaled unknowns into the nearest terms of the real ones.
fn Corner.whole_terms(self, factors: [F64]) -> Terms {
  List
    .filled_by(factors.size, at => (at, (factors[at] / @scales[at]).round().to_int_clamped()))
    .filter(term => term.1 != 0)
}
