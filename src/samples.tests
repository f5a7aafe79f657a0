// Short ways to write the values that tests need.
import ./garments { Garment, Pile }
import ./order { Order }
import ./order_file
import ./packing_list { Carton }

pub const sizes: List<Text> = ["S", "M", "L"]

// Returns a pile with these numbers of S, M and L.
pub fn navy(counts: [Int]) -> Pile {
  var pile = Pile()
  for at, count in counts { pile.add(Garment { color: "Navy", size: sizes[at] }, count) }
  pile
}

pub const heading = "carton,destination,assortment,color,S,M,L"

pub const polo_lines = """
  sizes S M L
  assortment MIX Navy S=1 M=2 L=1
  assortment SOLID Navy M=6
  ship Leeds MIX=3 SOLID=2
  ship Oslo MIX=2
  """

pub fn polos(limits: Str = "limit short=0 over=0") -> Order {
  order_file.parse("{polo_lines}\n{limits}")
}

pub fn cartons_of(order: Order, rows: [Str]) -> List<Carton> {
  packing_list.parse("{heading}\n{rows.join("\n")}", order)
}

pub fn ordered_garments(order: Order) -> Pile {
  var ordered = Pile()
  for lot in order.lots() { ordered.add_all(lot.pile) }
  ordered
}
