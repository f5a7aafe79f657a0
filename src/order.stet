// What the buyer asked for.
import ./garments { Garment, Pile }
import ./input { Names }
import ./limits { Limit }
import ./totals { Lot }

// A line of the order, which is also what a carton's label has to say.
pub data Line { destination: Text, assortment: Text }
pub Line is Ordered

// How a carton's contents compare with an assortment.
pub type Fit = full | part | wrong

pub data Order {
  sizes: Names = Names(),
  colors: Names = Names(),
  assortments: Names = Names(),
  destinations: Names = Names(),
  mixes: Map<Text, Pile> = Map(),  // What a full carton of each assortment holds.
  cartons: Map<Line, Int> = Map(),
  limits: List<Limit> = [],
  is_full_cartons_only: Bool = false,
}

pub fn Line.lot(self, take pile: Pile) -> Lot {
  Lot { destination: @destination, assortment: @assortment, pile }
}

pub fn Order.lots(self) -> List<Lot> {
  // Each line of the order has one lot, which is its mix times its number of cartons.
  claim result.size == @cartons.size
  claim every at, entry in @cartons.entry_list() {
    result[at].destination == entry.key.destination
      and result[at].assortment == entry.key.assortment
      and every garment: Garment {
        result[at].pile.count(garment) == @mixes[entry.key.assortment].count(garment) * entry.value
      }
  }

  @cartons.map((line, count) => line.lot(@mixes[line.assortment].times(count)))
}

// Returns the garment of a single-size assortment, if a carton of it may ship part-filled.
pub fn Order.part_garment(self, assortment: Str) -> Garment? {
  if @is_full_cartons_only { none } else { @mixes[assortment].only_garment() }
}

pub spec fn is_full(contents: Pile, mix: Pile) -> Bool {
  every garment: Garment { contents.count(garment) == mix.count(garment) }
}

// The mix is of one color and size, and the carton has some of it, but not all and nothing else.
pub spec fn is_part_filled(contents: Pile, mix: Pile) -> Bool {
  mix.counts.size == 1
    and contents.counts.size == 1
    and every garment, count in contents.counts { count < mix.count(garment) }
}

pub fn Order.fit(self, contents: Pile, assortment: Str) -> Fit {
  claim (result is :full) == is_full(contents, @mixes[assortment])
  claim (result is :part)
    == (is_part_filled(contents, @mixes[assortment]) and not @is_full_cartons_only)

  mix = @mixes[assortment]
  if contents == mix { return :full }
  garment = @part_garment(assortment) else return :wrong
  is_part = contents.only_garment() == garment and contents.count(garment) < mix.count(garment)
  if is_part { :part } else { :wrong }
}

pub fn Order.size_rank(self, size: Str) -> Int {
  @sizes.position(size) else panic("the readers refuse a size that the order doesn't list")
}

// Divides a number of garments into full cartons of an assortment, and one part-filled carton if
// any are left. Returns each kind of carton's contents, and how many there are.
pub fn Order.into_cartons(self, assortment: Str, count: Int) -> List<(Pile, Int)> {
  mix = @mixes[assortment]
  var kinds: List<(Pile, Int)> = [(mix, count / mix.total())]
  rest = count % mix.total()
  if rest > 0 {
    garment = @part_garment(assortment) else panic("only whole cartons of this assortment may ship")
    kinds.push((Pile.of(garment, rest), 1))
  }

  kinds
}
