// Totals of what was ordered and what was packed, at any level.
//
// Ordered and packed garments are first compared in cells, each of which is one color and size at
// one destination. A total adds up its cells' shortages and surpluses separately.
import ./garments { Garment, Pile }

part proofs/totals

// Garments that are ordered, or packed, for one destination as one assortment.
pub data Lot { destination: Text, assortment: Text, pile: Pile }

// There's an assortment only at a level that tells assortments apart.
pub data Cell { destination: Text, assortment: Text?, garment: Garment }

// How a level treats destinations, assortments, colors or sizes: it adds them all together, has a
// total for each, or looks at only one.
pub type Split = together | apart | only(Text)

pub data Level {
  destination: Split = :together,
  assortment: Split = :together,
  color: Split = :together,
  size: Split = :together,
}

// What one total covers. A none stands for all.
pub data Scope {
  destination: Text? = none,
  assortment: Text? = none,
  color: Text? = none,
  size: Text? = none,
}

pub data Total { ordered: Int = 0, packed: Int = 0, short: Int = 0, over: Int = 0 }

data Count { ordered: Int = 0, packed: Int = 0 }

fn Split.admits(self, name: Text?) -> Bool {
  if self is :only(wanted) { name == wanted } else { true }
}

fn Split.keep(self, take name: Text?) -> Text? {
  if self is :together { none } else { name }
}

pub fn Level.cell(self, lot: Lot, garment: Garment) -> Cell {
  Cell { destination: lot.destination, assortment: @assortment.keep(lot.assortment), garment }
}

// Whether garments with this `name` count toward the total that's headed by `heading`.
spec fn Split.covers(self, heading: Text?, name: Text?) -> Bool {
  match self {
    :together => heading is none
    :apart => heading == name
    :only(wanted) => heading == wanted and name == wanted
  }
}

pub spec fn Level.covers(self, scope: Scope, cell: Cell) -> Bool {
  @destination.covers(scope.destination, cell.destination)
    and @assortment.covers(scope.assortment, cell.assortment)
    and @color.covers(scope.color, cell.garment.color)
    and @size.covers(scope.size, cell.garment.size)
}

// Returns the total that a cell counts toward, or none if this level leaves the cell out.
pub fn Level.scope_of(self, cell: Cell) -> Scope? {
  claim if result is some(scope) { @covers(scope, cell) }
  claim every scope: Scope {
    if @covers(scope, cell) { result == scope }
  }

  is_admitted = @destination.admits(cell.destination)
    and @assortment.admits(cell.assortment)
    and @color.admits(cell.garment.color)
    and @size.admits(cell.garment.size)
  if not is_admitted { return none }

  Scope {
    destination: @destination.keep(cell.destination),
    assortment: @assortment.keep(cell.assortment),
    color: @color.keep(cell.garment.color),
    size: @size.keep(cell.garment.size),
  }
}

fn Split.widened(self) -> Split {
  if self is :together { :together } else { :apart }
}

// Returns the level that has a total for every name, where this one looks at only one.
pub fn Level.widened(self) -> Level {
  Level {
    destination: @destination.widened(),
    assortment: @assortment.widened(),
    color: @color.widened(),
    size: @size.widened(),
  }
}

spec fn Split.has_total(self, heading: Text?) -> Bool {
  match self {
    :together => heading is none
    :apart => heading is not none
    :only(wanted) => heading == wanted
  }
}

pub spec fn Level.has_total(self, scope: Scope) -> Bool {
  @destination.has_total(scope.destination)
    and @assortment.has_total(scope.assortment)
    and @color.has_total(scope.color)
    and @size.has_total(scope.size)
}

fn splits_with(heading: Text?) -> List<Split> {
  claim every split: Split { result.has(split) == split.has_total(heading) }

  if heading is some(name) { [:apart, :only(name)] } else { [:together] }
}

fn split_pairs_with(first: Text?, second: Text?) -> List<(Split, Split)> {
  claim every pair in result { pair.0.has_total(first) and pair.1.has_total(second) }
  claim every pair: (Split, Split) {
    if pair.0.has_total(first) and pair.1.has_total(second) { result.has(pair) }
  }

  splits_with(first).flat_map(a => splits_with(second).map(b => (a, b)))
}

// Returns every level that has this total.
pub fn Scope.levels(self) -> List<Level> {
  claim every level in result { level.has_total(self) }
  claim every level: Level {
    if level.has_total(self) { result.has(level) }
  }

  of_line = split_pairs_with(@destination, @assortment)
  of_garment = split_pairs_with(@color, @size)
  prove every level: Level {
    if level.has_total(self) {
      of_line.has((level.destination, level.assortment))
        and of_garment.has((level.color, level.size))
    }
  }

  of_line.flat_map(((destination, assortment)) => {
    of_garment.map(((color, size)) => Level { destination, assortment, color, size })
  })
}

// A garment counts only in the cell of its own color, size and destination.
spec fn share_of(cell: Cell, level: Level, lot: Lot) -> Int {
  is_same_assortment = if level.assortment is :together {
    cell.assortment is none
  } else {
    cell.assortment == lot.assortment
  }

  if lot.destination == cell.destination and is_same_assortment {
    lot.pile.count(cell.garment)
  } else {
    0
  }
}

pub spec fn garments_in(cell: Cell, level: Level, lots: [Lot]) -> Int {
  claim result >= 0

  lots.sum(lot => share_of(cell, level, lot))
}

fn Level.add_lot(self, edit cells: Map<Cell, Int>, lot: Lot) {
  claim every cell: Cell {
    (cells.get(cell) else 0) == ((old cells).get(cell) else 0) + share_of(cell, self, lot)
  }

  for garment, count in lot.pile.counts {
    invariant every cell: Cell {
      added = if _rest.has(cell.garment) { 0 } else { share_of(cell, self, lot) }
      (cells.get(cell) else 0) == ((old cells).get(cell) else 0) + added
    }

    cells.get_or_insert(@cell(lot, garment), 0) += count
  }
}

pub fn Level.by_cell(self, lots: [Lot]) -> Map<Cell, Int> {
  claim every cell: Cell { (result.get(cell) else 0) == garments_in(cell, self, lots) }

  var cells = Map<Cell, Int>()
  for lot in lots { @add_lot(edit cells, lot) }
  cells
}

fn side_by_side(ordered: Map<Cell, Int>, packed: Map<Cell, Int>) -> Map<Cell, Count> {
  claim every cell: Cell {
    count = result.get(cell) else Count {}
    count.ordered == (ordered.get(cell) else 0) and count.packed == (packed.get(cell) else 0)
  }

  var counts = Map<Cell, Count>()
  for cell, count in ordered {
    invariant every other: Cell {
      so_far = counts.get(other) else Count {}
      so_far.packed == 0
        and so_far.ordered == if _rest.has(other) { 0 } else { ordered.get(other) else 0 }
    }

    counts[cell] = Count { ordered: count }
  }

  for cell, count in packed {
    invariant every other: Cell {
      so_far = counts.get(other) else Count {}
      so_far.ordered == (ordered.get(other) else 0)
        and so_far.packed == if _rest.has(other) { 0 } else { packed.get(other) else 0 }
    }

    counts.get_or_insert(cell, Count {}).packed = count
  }

  counts
}

// The four numbers of a Total.
pub type Figure = ordered | packed | short | over

spec fn Figure.of_cell(self, ordered: Int, packed: Int) -> Int {
  match self {
    :ordered => ordered
    :packed => packed
    :short => max(ordered - packed, 0)
    :over => max(packed - ordered, 0)
  }
}

spec fn sum_in(scope: Scope, level: Level, counts: Map<Cell, Count>, figure: Figure) -> Int {
  counts.entry_list().sum(entry => {
    if level.covers(scope, entry.key) {
      figure.of_cell(entry.value.ordered, entry.value.packed)
    } else {
      0
    }
  })
}

fn Level.add_up(self, counts: Map<Cell, Count>) -> Map<Scope, Total> {
  claim every scope: Scope {
    total = result.get(scope) else Total {}
    total.ordered == sum_in(scope, self, counts, :ordered)
      and total.packed == sum_in(scope, self, counts, :packed)
      and total.short == sum_in(scope, self, counts, :short)
      and total.over == sum_in(scope, self, counts, :over)
  }

  var totals = Map<Scope, Total>()
  for entry in counts.entry_list() {
    scope = @scope_of(entry.key) else continue
    count = entry.value
    edit total = totals.get_or_insert(scope, Total {})
    total.ordered += count.ordered
    total.packed += count.packed
    total.short += max(count.ordered - count.packed, 0)
    total.over += max(count.packed - count.ordered, 0)
  }

  totals
}

spec fn without_repeats(cells: [Cell]) -> [Cell] {
  claim result.all_distinct(cell => cell)
  claim every cell: Cell { result.has(cell) == cells.has(cell) }

  last = cells.last() else return []
  others = without_repeats(cells[..cells.size - 1])
  if others.has(last) { others } else { others + [last] }
}

// Lists each cell that the lots have a garment in, once.
spec fn cells_of(level: Level, lots: [Lot]) -> [Cell] {
  claim result.all_distinct(cell => cell)
  claim every cell: Cell { garments_in(cell, level, lots) == 0 or result.has(cell) }

  lot = lots.last() else return []
  cells = lot.pile.counts.keys().map(garment => level.cell(lot, garment))
  without_repeats(cells_of(level, lots[..lots.size - 1]) + cells)
}

spec fn Level.added_by(
  self,
  cell: Cell,
  figure: Figure,
  scope: Scope,
  ordered: [Lot],
  packed: [Lot],
) -> Int {
  if not @covers(scope, cell) { return 0 }
  figure.of_cell(garments_in(cell, self, ordered), garments_in(cell, self, packed))
}

// What one figure of one total has to be: the sum of that figure for each cell that it covers.
pub spec fn Level.sum_of(self, figure: Figure, scope: Scope, ordered: [Lot], packed: [Lot]) -> Int {
  claim result >= 0
  claim every cell: Cell { result >= @added_by(cell, figure, scope, ordered, packed) }

  cells_of(self, ordered + packed).sum(cell => @added_by(cell, figure, scope, ordered, packed))
}

pub fn Level.totals(self, ordered: [Lot], packed: [Lot]) -> Map<Scope, Total> {
  // Every figure is exact, and a total is only left out if they're all 0.
  claim every scope: Scope {
    total = result.get(scope) else Total {}
    total.ordered == @sum_of(:ordered, scope, ordered, packed)
      and total.packed == @sum_of(:packed, scope, ordered, packed)
      and total.short == @sum_of(:short, scope, ordered, packed)
      and total.over == @sum_of(:over, scope, ordered, packed)
  }

  // Whatever else was packed, a size's whole shortage shows in the total that covers it.
  claim every cell: Cell {
    missing = garments_in(cell, self, ordered) - garments_in(cell, self, packed)
    if missing > 0 and @scope_of(cell) is some(scope) {
      result.get(scope) is some(total) and total.short >= missing
    }
  }

  counts = side_by_side(@by_cell(ordered), @by_cell(packed))
  prove every scope: Scope {
    every figure: Figure {
      sum_in(scope, self, counts, figure) == @sum_of(figure, scope, ordered, packed)
    }
  } by {
    counts_add_up(scope, self, ordered, packed, counts, figure)
  }

  @add_up(counts)
}
