// What the generators of shipments give to tests.
import ./audit { Audit }
import ./garments { Pile }
import ./job { Job, usual_effort }
import ./order { Order }
import ./order_file
import ./packing_list { Carton }
import ./samples { heading }

// An order, the cartons that were packed for it, and their audit.
pub data World { order: Order, cartons: List<Carton>, audit: Audit }

pub fn World.new(take order: Order, take cartons: List<Carton>) -> World {
  World { audit: Audit.of(order, cartons), order, cartons }
}

pub fn World.job(
  self,
  take stock: Pile = Pile(),
  min_fill: Int = 1,
  effort: Int = usual_effort,
) -> Job {
  Job { order: @order, cartons: @cartons, audit: @audit, stock, min_fill, effort }
}

// The texts of an order and its packing list.
pub data Files { order: Text, packing: Text }

// `rows` have columns for S, M and L.
pub fn Files.new(take order: Text, rows: [Text]) -> Files {
  Files { order, packing: "{heading}\n{rows.join("\n")}" }
}

pub fn Files.world(self) -> World {
  order = order_file.parse(@order)
  cartons = packing_list.parse(@packing, order)
  World(order, cartons)
}
