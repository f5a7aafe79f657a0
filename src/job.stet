// A shipment to advise on, with all that the advice depends on.
import ./audit { Audit }
import ./garments { Pile }
import ./order { Order }
import ./packing_list { Carton }
import ./plan

// This is a few seconds' work for a search.
pub const usual_effort = 200_000_000

// `audit` is the audit of these cartons.
pub data Job {
  order: read Order,
  cartons: [Carton],
  audit: read Audit,
  stock: Pile = Pile(),
  min_fill: Int = 1,
  effort: Int = usual_effort,
}

pub fn Job.on_hand(self) -> Pile { plan.on_hand(@cartons, @stock) }

// Returns the next run's job, once these garments have been added to the stock.
pub fn Job.after_making(self, made: Pile) -> Job { Job { ..self, stock: @stock.plus(made) } }

pub fn Job.without_stock(self) -> Job { Job { ..self, stock: Pile() } }

// Returns the same job, in which no carton is thin.
pub fn Job.with_any_fill(self) -> Job { Job { ..self, min_fill: 1 } }
