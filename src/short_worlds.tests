// Generated orders of hundreds of cartons, for which some sizes were made short.
import random
import ./carton_number { CartonNumber }
import ./garments { Garment, Pile }
import ./order { Order }
import ./order_file
import ./packing_list { Carton }
import ./plain_model { can_do_without }
import ./samples { ordered_garments, sizes }
import ./worlds { World }

const colors: List<Text> = ["Navy", "White", "Red", "Olive"]

// Fills the lines in turn while the garments last, and puts the rest in one carton.
pub fn packed_from(take order: Order, take made: Pile) -> World {
  var cartons = List<Carton>()
  for line, count in order.cartons {
    mix = order.mixes[line.assortment]
    for _ in 0..count {
      if not mix.beyond(made).is_empty() { break }
      made.take_up_to(mix)
      number = CartonNumber(cartons.size + 1)
      cartons.push(Carton {
        number,
        destination: line.destination,
        label: line.assortment,
        contents: mix,
      })
    }
  }

  cartons.push(Carton { number: CartonNumber(0), destination: "D0", label: none, contents: made })
  World(order, cartons)
}

// Any destination but the first may go without an assortment.
fn ship_lines(edit rng: random.Rng, destinations: Int, assortments: Int) -> Text {
  var text = ""
  for destination in 0..destinations {
    for assortment in 0..assortments {
      if destination > 0 and rng.below(8) == 0 { continue }
      text.add("ship D{destination} A{assortment}={40 + rng.below(80)}\n")
    }
  }

  text
}

const plain_levels: List<Text> = [
  "",
  "color",
  "destination",
  "destination color",
  "destination color size",
]

// Each color has one mix of 12.
pub fn plain_order(edit rng: random.Rng) -> Order {
  var text = "sizes S M L\n"
  color_count = 1 + rng.below(colors.size)
  for at, color in colors[..color_count] {
    (small, medium) = (1 + rng.below(4), 1 + rng.below(6))
    text.add("assortment A{at} {color} S={small} M={medium} L={12 - small - medium}\n")
  }

  destinations = 1 + rng.below(20)
  text.add(ship_lines(edit rng, destinations, color_count))
  chosen = 1 + rng.below(31)
  for at, level in plain_levels {
    if (chosen >> at) % 2 == 0 { continue }
    short = if rng.below(4) == 0 { "{rng.below(200)}" } else { "{2 + rng.below(2 + at)}%" }
    text.add("limit {level} short={short}{if rng.below(3) == 0 { " over=0" } else { "" }}\n")
  }

  order_file.parse(text)
}

// Returns garments that are only just enough for a plain order, and then one garment fewer, which
// aren't.
pub fn either_side_of_enough(edit rng: random.Rng, order: Order) -> (Pile, Pile) {
  var lacking = List.filled(order.mixes.size, 0), last = 0
  while can_do_without(order, lacking) {
    last = rng.below(lacking.size)
    lacking[last] += 1
  }

  lacking[last] -= 1
  var enough = ordered_garments(order)
  for at, count in lacking {
    small = Garment { color: colors[at], size: "S" }
    enough.take_up_to(Pile.of(small, count * order.mixes["A{at}"].count(small)))
  }

  (enough, enough.beyond(Pile.of(Garment { color: colors[last], size: "S" }, 1)))
}

// Returns the ordered garments, with up to a sixth fewer of some.
pub fn with_sizes_short(edit rng: random.Rng, order: Order) -> Pile {
  var made = Pile()
  for garment, count in ordered_garments(order).counts {
    made.add(garment, if rng.below(3) == 0 { count - rng.below(count / 6 + 1) } else { count })
  }

  made
}

// An order of any kind, with some sizes short.
pub fn varied_world(edit rng: random.Rng) -> World {
  order = varied_order(edit rng)
  made = with_sizes_short(edit rng, order)
  packed_from(order, made)
}

// A plain order, with garments that are only just enough.
pub fn just_enough_world(seed: Int) -> World {
  var rng = random.new(u64(seed))
  order = plain_order(edit rng)
  (enough, _) = either_side_of_enough(edit rng, order)
  packed_from(order, enough)
}

// Mixes of one or two colors and single sizes, under limits of any kind.
pub fn varied_order(edit rng: random.Rng) -> Order {
  var text = "sizes S M L\n"
  assortments = 2 + rng.below(3)
  for at in 0..assortments {
    text.add("assortment A{at}")
    if at > 0 and rng.below(4) == 0 {
      text.add(" Navy {sizes[rng.below(3)]}=24\n")
      continue
    }

    for color in colors[..if at == 0 or rng.below(2) == 0 { 2 } else { 1 }] {
      text.add(" {color} S={1 + rng.below(3)} M={1 + rng.below(7)} L={rng.below(6)}")
    }

    text.add("\n")
  }

  destinations = 2 + rng.below(3)
  text.add(ship_lines(edit rng, destinations, assortments))
  for at in 0..1 + rng.below(3) {
    text.add("limit")
    for word in ["destination=D0", "assortment=A0", "color=Navy", "size=M"] {
      if rng.below(3) == 0 {
        text.add(" {if at > 0 and rng.below(3) == 0 { word } else { word.cut('=').0 }}")
      }
    }

    text.add(" short={2 + rng.below(6)}%\n")
  }

  order_file.parse(text)
}
