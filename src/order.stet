// What the buyer asked for.
import ./garments { Pile }
import ./input { Names }
import ./limits { Limit }
import ./totals { Lot }

// A line of the order, which is also what a carton's label has to say.
pub data Line { destination: Text, assortment: Text }
pub Line is Ordered

pub data Order {
  sizes: Names = Names(),
  colors: Names = Names(),
  assortments: Names = Names(),
  destinations: Names = Names(),
  mixes: Map<Text, Pile> = Map(),  // What a full carton of each assortment holds.
  cartons: Map<Line, Int> = Map(),
  limits: List<Limit> = [],
  is_full_cartons_only: Bool = false,
}

pub fn Line.lot(self, take pile: Pile) -> Lot {
  Lot { destination: @destination, assortment: @assortment, pile }
}

pub fn Order.lots(self) -> List<Lot> {
  @cartons.map((line, count) => line.lot(@mixes[line.assortment].times(count)))
}
