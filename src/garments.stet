// Garments, and piles of them.

// No order or packing list holds more than this, which keeps every sum and product in range.
pub const max_garments = 1_000_000_000

pub type Quantity = Int where 0 <= it <= max_garments

pub fn parse_quantity(text: Str) -> Quantity? { Quantity.of(try text.parse_digits(10)) }

pub data Garment { color: Text, size: Text }
pub Garment is Ordered

// Some garments, such as a carton's contents or an assortment's mix. A count of 0 is never stored,
// so two piles of the same garments are equal.
pub type Pile { pub readonly counts: Map<Garment, Int> = Map() }
  claim every _, count in @counts { count > 0 }

// A pile in a form that can be a Map's key.
pub type PileKey = List<(Garment, Int)>

pub fn Pile.new() -> Pile { Pile {} }

pub fn Pile.of(garment: Garment, count: Int) -> Pile {
  var pile = Pile()
  pile.add(garment, count)
  pile
}

pub fn Pile.count(self, garment: Garment) -> Int { @counts.get(garment) else 0 }

pub fn Pile.total(self) -> Int {
  claim result == @counts.values().sum()

  var total = 0
  for _, count in @counts { total += count }
  total
}

pub fn Pile.is_empty(self) -> Bool { @counts.is_empty() }

pub spec fn Pile.has_key(self, key: PileKey) -> Bool {
  key.size == @counts.size
    and (every entry in key { @counts.get(entry.0) == entry.1 })
    and every garment, count in @counts { key.has((garment, count)) }
}

pub fn Pile.key(self) -> PileKey {
  claim @has_key(result)

  @counts.map((garment, count) => (garment, count)).sorted()
}

// Returns none unless the whole pile is of one color and size.
pub fn Pile.only_garment(self) -> Garment? {
  if @counts.size == 1 { @counts.keys()[0] } else { none }
}

pub fn Pile.add(edit self, garment: Garment, count: Int) {
  require count >= 0
  claim every other: Garment {
    @count(other) == (old self).count(other) + if other == garment { count } else { 0 }
  }

  if count > 0 { @counts[garment] = @count(garment) + count }
}

pub fn Pile.add_all(edit self, other: Pile) {
  claim every garment: Garment {
    @count(garment) == (old self).count(garment) + other.count(garment)
  }

  for garment, count in other.counts { @add(garment, count) }
}

pub fn Pile.plus(self, other: Pile) -> Pile {
  claim every garment: Garment {
    result.count(garment) == @count(garment) + other.count(garment)
  }

  var pile = copy self
  pile.add_all(other)
  pile
}

// Removes the garments of `other`, as far as this pile has them.
pub fn Pile.take_up_to(edit self, other: Pile) {
  for garment, count in other.counts {
    left = @count(garment) - count
    if left > 0 { @counts[garment] = left } else { _ = @counts.swap_remove(garment) }
  }
}

pub fn Pile.times(self, factor: Int) -> Pile {
  require factor >= 0
  claim every garment: Garment { result.count(garment) == @count(garment) * factor }

  var pile = Pile()
  for garment, count in @counts { pile.add(garment, count * factor) }
  pile
}

// Returns the garments that this pile has and `other` lacks.
pub fn Pile.beyond(self, other: Pile) -> Pile {
  claim every garment: Garment {
    result.count(garment) == max(@count(garment) - other.count(garment), 0)
  }

  var extra = Pile()
  for garment, count in @counts { extra.add(garment, max(count - other.count(garment), 0)) }
  extra
}

// Counts the garments that are in both piles.
pub fn Pile.overlap(self, other: Pile) -> Int {
  claim result == @counts.entry_list().sum(entry => min(entry.value, other.count(entry.key)))

  var common = 0
  for garment, count in @counts { common += min(count, other.count(garment)) }
  common
}
