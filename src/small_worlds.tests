// Generated shipments that are small enough to try every way of packing them.
import random
import ./order { Order }
import ./order_file
import ./packing_list { Carton }
import ./samples { cartons_of }

pub data World { order: Order, cartons: List<Carton> }

// TWIN has the same mix as MIX, and a full TWO-S is also a part-filled THREE-S.
const mixes: List<(Text, Int, Int)> = [
  ("MIX", 1, 2),
  ("TWIN", 1, 2),
  ("THREE-S", 3, 0),
  ("TWO-S", 2, 0),
  ("TWO-M", 0, 2),
]

const destinations: List<Text> = ["Leeds", "Oslo"]
const allowances: List<Text> = ["0", "1", "2", "3", "10%", "25%", "33.33%", "50%"]

const levels: List<Text> = [
  "",
  "size",
  "color",
  "destination",
  "assortment",
  "destination size",
  "destination assortment",
]

const narrow_levels: List<Text> = ["size=M", "destination=Oslo size", "assortment=MIX destination"]

pub fn World.new(seed: u64) -> World {
  var rng = random.new(seed), text = "sizes S M L\n", rows = List<Text>()
  for (name, small, medium) in mixes { text.add("assortment {name} Navy S={small} M={medium}\n") }
  for destination in destinations {
    var choices = copy mixes
    rng.shuffle(edit choices)
    for mix in choices[..1 + rng.below(2)] {
      count = 1 + rng.below(2)
      text.add("ship {destination} {mix.0}={count}\n")
      for _ in 0..nudged(edit rng, count) {
        rows.push("{rows.size + 1},{packed_row(edit rng, destination, mix)}")
      }
    }
  }

  text.add("limit {pick(edit rng, levels)} short={pick(edit rng, allowances)}\n")
  for _ in 0..rng.below(4) {
    side = pick(edit rng, ["short", "over"])
    text.add("limit {pick(edit rng, levels + narrow_levels)} {side}={pick(edit rng, allowances)}\n")
  }

  if rng.below(4) == 0 { text.add("full-cartons-only") }
  order = order_file.parse(text)
  World { order, cartons: cartons_of(order, rows.map(row => row[..])) }
}

fn packed_row(edit rng: random.Rng, destination: Str, mix: (Text, Int, Int)) -> Text {
  marked_for = if rng.below(6) == 0 { pick(edit rng, destinations) } else { destination }
  label = if rng.below(6) == 0 { pick(edit rng, ["", "", "MIX", "TWO-S"]) } else { mix.0 }
  "{marked_for},{label},Navy,{nudged(edit rng, mix.1)},{nudged(edit rng, mix.2)},"
}

fn nudged(edit rng: random.Rng, count: Int) -> Int {
  match rng.below(8) {
    0 => max(count - 1, 0)
    1 => count + 1
    else => count
  }
}

fn pick(edit rng: random.Rng, choices: [Text]) -> Text { choices[rng.below(choices.size)] }
