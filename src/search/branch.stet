// Branch and bound, which considers every choice for some variables, unless its effort runs out.
import ./board { Board, Cost, Range, exactly }

// `is_complete` says that nothing better than what was found is left untried.
pub data Searched { has_found: Bool, is_complete: Bool }

// Looks for amounts of the `free` variables that break no rule and cost less than `to_beat`. It
// leaves the best that it finds on the board, or else leaves the board as it was.
pub fn search(edit board: Board, free: [Int], to_beat: Cost?, effort: Int) -> Searched {
  deadline = board.effort + effort
  var best = free.map(at => board.ranges[at]), bound = to_beat, has_found = false
  var untried: List<List<Range>> = [
    free.map(at => Range { low: 0, high: board.problem.variables[at].most }),
  ]
  while board.effort < deadline and untried.pop() is some(start) {
    set_ranges(edit board, free, start)
    if not narrow_all(edit board, free, bound, deadline) { continue }

    ranges = free.map(at => board.ranges[at])
    if choose_split(board, free) is some(index) {
      for half in halves(ranges[index], board.problem.variables[free[index]].ordered) {
        var next = ranges
        next[index] = half
        untried.push(next)
      }
    } else {
      best = ranges
      bound = board.cost
      has_found = true
    }
  }

  set_ranges(edit board, free, best)
  Searched { has_found, is_complete: untried.is_empty() }
}

fn set_ranges(edit board: Board, free: [Int], ranges: [Range]) {
  for index, at in free {
    if board.ranges[at] != ranges[index] { board.set(at, ranges[index]) }
  }
}

fn is_promising(board: Board, bound: Cost?) -> Bool {
  board.broken_rules == 0 and if bound is some(cost) { board.cost < cost } else { true }
}

// Fixed mixes are settled first, since single sizes can then fill the gaps that they leave.
fn choose_split(board: Board, free: [Int]) -> Int? {
  index =
    try free.find_max_by(at => (is_open(board.ranges[at]), board.problem.variables[at].unit_size))
  if is_open(board.ranges[free[index]]) { index } else { none }
}

fn is_open(range: Range) -> Bool { range.low < range.high }

// The half that's nearer to the order comes last, so that it's tried first.
fn halves(range: Range, ordered: Int) -> [Range; 2] {
  middle = (range.low + range.high) / 2
  lower = Range { ..range, high: middle }
  upper = Range { ..range, low: middle + 1 }
  if ordered <= middle { [upper, lower] } else { [lower, upper] }
}

// Cuts the hopeless ends off each range. Returns false if there's no hope at all.
fn narrow_all(edit board: Board, free: [Int], bound: Cost?, deadline: Int) -> Bool {
  var has_changed = true
  while has_changed and board.effort < deadline {
    has_changed = false
    board.count_pass(free.size)
    for at in free {
      if not is_promising(board, bound) { return false }
      before = board.ranges[at]
      if is_open(before) { narrow(edit board, at, bound) }
      has_changed = has_changed or board.ranges[at] != before
    }
  }

  is_promising(board, bound)
}

fn narrow(edit board: Board, at: Int, bound: Cost?) {
  Range { low, high } = board.ranges[at]
  new_low = low + first_true(high - low, cut => {
    board.set(at, Range { low, high: low + cut })
    is_promising(board, bound)
  })

  new_high = high - first_true(high - new_low, cut => {
    board.set(at, Range { low: high - cut, high })
    is_promising(board, bound)
  })

  board.set(at, Range { low: new_low, high: new_high })
}

// Bisects for the first number from 0 at which `holds` becomes true, or returns `last`.
pub fn first_true(last: Int, holds: fn(Int) -> Bool) -> Int {
  if holds(0) { return 0 }  // This is by far the commonest answer.

  var low = 0, high = last
  while low < high {
    middle = (low + high) / 2
    if holds(middle) { high = middle } else { low = middle + 1 }
  }

  low
}
