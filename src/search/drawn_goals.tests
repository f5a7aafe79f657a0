// Generated inequalities that are small enough to try every value.
import random
import ./inequalities { Inequality, System }
import ./whole_numbers { Goal }

pub fn drawn_goal(edit rng: random.Rng) -> Goal {
  size = 1 + rng.below(5)
  highs = List.filled_by(size, _ => rng.below(7))
  inequalities = List.filled_by(1 + rng.below(4), _ => Inequality {
    terms: List.filled_by(size, at => (at, rng.below(20) - 13)).filter(term => term.1 != 0),
    most: rng.below(40) - 30,
  })

  Goal {
    system: System { highs, inequalities: inequalities.filter(row => not row.terms.is_empty()) },
    costs: List.filled_by(size, at => (at, rng.below(12) - 3)),
    leading: [rng.below(size)],
  }
}

// Tries every value of each unknown after those in `start`.
pub fn solutions(system: System, start: [Int] = []) -> List<List<Int>> {
  if system.highs.get(start.size) is some(high) {
    return List
      .filled_by(high + 1, value => solutions(system, start + [value]))
      .flat_map(all => all)
  }

  is_solved =
    system.inequalities.all(row => row.terms.sum(term => term.1 * start[term.0]) <= row.most)
  if is_solved { [copy start] } else { [] }
}
