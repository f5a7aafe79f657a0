// Short ways to write the values that tests need.
import ./garments { Garment, Pile }

pub const sizes: List<Text> = ["S", "M", "L"]

// Returns a pile with these numbers of S, M and L.
pub fn navy(counts: [Int]) -> Pile {
  var pile = Pile()
  for at, count in counts { pile.add(Garment { color: "Navy", size: sizes[at] }, count) }
  pile
}
