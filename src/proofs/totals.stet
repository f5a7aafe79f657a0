// Why it doesn't matter in which order the cells are added up.
part of totals

// Two lists without repeats have the same sum if they differ only in items that add nothing.
proof fn same_sum(a: [Cell], b: [Cell], f: fn(Cell) -> Int) {
  require a.all_distinct(x => x), b.all_distinct(x => x)
  require every x in a { f(x) == 0 or b.has(x) }
  require every x in b { f(x) == 0 or a.has(x) }
  decreases a.size
  claim a.sum(f) == b.sum(f)

  if a.last() is some(last) {
    rest = a[..a.size - 1]
    if b.find(last) is some(at) { same_sum(rest, b.without(at), f) } else { same_sum(rest, b, f) }
  }
}

proof fn counts_add_up(
  scope: Scope,
  level: Level,
  ordered: [Lot],
  packed: [Lot],
  counts: Map<Cell, Count>,
  figure: Figure,
) {
  require every cell: Cell {
    count = counts.get(cell) else Count {}
    count.ordered == garments_in(cell, level, ordered)
      and count.packed == garments_in(cell, level, packed)
  }

  claim sum_in(scope, level, counts, figure) == level.sum_of(figure, scope, ordered, packed)

  same_sum(
    counts.keys(),
    cells_of(level, ordered + packed),
    cell => level.added_by(cell, figure, scope, ordered, packed),
  )
}
