// Why it doesn't matter in which order the cells are added up, or at which level.
part of totals

// Two lists without repeats have the same sum if they differ only in items that add nothing.
proof fn same_sum(a: [Cell], b: [Cell], f: fn(Cell) -> Int) {
  require a.all_distinct(x => x), b.all_distinct(x => x)
  require every x in a { f(x) == 0 or b.has(x) }
  require every x in b { f(x) == 0 or a.has(x) }
  decreases a.size
  claim a.sum(f) == b.sum(f)

  if a.last() is some(last) {
    rest = a[..a.size - 1]
    if b.find(last) is some(at) { same_sum(rest, b.without(at), f) } else { same_sum(rest, b, f) }
  }
}

proof fn counts_add_up(
  scope: Scope,
  level: Level,
  ordered: [Lot],
  packed: [Lot],
  counts: Map<Cell, Count>,
  figure: Figure,
) {
  require every cell: Cell {
    count = counts.get(cell) else Count {}
    count.ordered == garments_in(cell, level, ordered)
      and count.packed == garments_in(cell, level, packed)
  }

  claim sum_in(scope, level, counts, figure) == level.sum_of(figure, scope, ordered, packed)

  same_sum(
    counts.keys(),
    cells_of(level, ordered + packed),
    cell => level.added_by(cell, figure, scope, ordered, packed),
  )
}

// A total is the same at every level that has it, and is 0 at any other.
pub proof fn levels_agree(a: Level, b: Level, scope: Scope, ordered: [Lot], packed: [Lot]) {
  claim every figure: Figure {
    (at_a, at_b) =
      (a.sum_of(figure, scope, ordered, packed), b.sum_of(figure, scope, ordered, packed))
    (a.has_total(scope) or at_a == 0)
      and (b.has_total(scope) or at_b == 0)
      and (not a.has_total(scope) or not b.has_total(scope) or at_a == at_b)
  } by {
    figure_agrees(a, b, figure, scope, ordered, packed)
  }
}

proof fn figure_agrees(
  a: Level,
  b: Level,
  figure: Figure,
  scope: Scope,
  ordered: [Lot],
  packed: [Lot],
) {
  claim a.has_total(scope) or a.sum_of(figure, scope, ordered, packed) == 0
  claim b.has_total(scope) or b.sum_of(figure, scope, ordered, packed) == 0
  claim if a.has_total(scope) and b.has_total(scope) {
    a.sum_of(figure, scope, ordered, packed) == b.sum_of(figure, scope, ordered, packed)
  }

  prove every cell: Cell {
    a.has_total(scope) or a.added_by(cell, figure, scope, ordered, packed) == 0
  }

  prove every cell: Cell {
    b.has_total(scope) or b.added_by(cell, figure, scope, ordered, packed) == 0
  }

  if a.has_total(scope) and b.has_total(scope) {
    prove every cell: Cell {
      a.added_by(cell, figure, scope, ordered, packed)
        == b.added_by(cell, figure, scope, ordered, packed)
    }

    same_sum(
      cells_of(a, ordered + packed),
      cells_of(b, ordered + packed),
      cell => a.added_by(cell, figure, scope, ordered, packed),
    )
  }
}
