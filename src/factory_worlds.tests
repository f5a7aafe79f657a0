// Generated shipments like a factory's. Each destination orders many cartons of one mix, and a few
// of each of its sizes. A little more or less of each size was made.
import random
import ./garments { Pile }
import ./order_file
import ./samples { ordered_garments }
import ./short_worlds { packed_from }
import ./worlds { World }

const mix: List<(Text, Int)> = [("XS", 2), ("S", 6), ("M", 8), ("L", 6), ("XL", 2)]

pub fn factory_world(seed: Int) -> World {
  var rng = random.new(u64(seed)), made = Pile()
  var text = """
    sizes XS S M L XL
    limit destination color size short=5% over=5%
    limit destination short=2%
    assortment MIX Navy {mix.map(((size, count)) => "{size}={count}").join(" ")}

    """
  for (size, _) in mix { text.add("assortment {size} Navy {size}=24\n") }

  destinations = 3 + rng.below(4)
  for at in 0..destinations { text.add("ship D{at} MIX={40 + rng.below(60)}\n") }
  for at in 0..destinations {
    for (size, count) in mix {
      text.add("ship D{at} {size}={count / 2 * (1 + rng.below(4))}\n")
    }
  }

  order = order_file.parse(text)
  for garment, count in ordered_garments(order).counts {
    made.add(garment, count * (950 + rng.below(70)) / 1000)
  }

  packed_from(order, made)
}
