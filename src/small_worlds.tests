// Generated shipments that are small enough to try every way of packing them.
import random
import ./garments { Garment, Pile }
import ./worlds { Files, World }

pub const world_count = 2000

// A mix has numbers of S and M in each color.
data Mix { name: Text, navy: [Int; 2] = [0, 0], white: [Int; 2] = [0, 0] }

// TWIN has the same mix as MIX, and a full TWO-S is also a part-filled THREE-S.
const navy_mixes: List<Mix> = [
  Mix { name: "MIX", navy: [1, 2] },
  Mix { name: "TWIN", navy: [1, 2] },
  Mix { name: "THREE-S", navy: [3, 0] },
  Mix { name: "TWO-S", navy: [2, 0] },
  Mix { name: "TWO-M", navy: [0, 2] },
]

// The first two differ only in their colors, and so do the last three.
const two_color_mixes: List<Mix> = [
  Mix { name: "MIX", navy: [1, 2] },
  Mix { name: "DUO", navy: [0, 1], white: [1, 1] },
  Mix { name: "TWO-S", navy: [2, 0] },
  Mix { name: "DUO-S", navy: [1, 0], white: [1, 0] },
  Mix { name: "WHITE-S", white: [2, 0] },
]

const largest_carton = 3

const destinations: List<Text> = ["Leeds", "Oslo"]
const allowances: List<Text> = ["0", "1", "2", "3", "10%", "25%", "33.33%", "50%"]

pub fn small_world(seed: Int) -> World { small_files(seed).world() }

// Those of even seeds are all Navy, so that their lines often compete for the same garments.
pub fn small_files(seed: Int) -> Files {
  var rng = random.new(u64(seed)), text = "sizes S M L\n", rows = List<Text>(), number = 0
  mixes = if seed % 2 == 0 { navy_mixes } else { two_color_mixes }
  for mix in mixes {
    text.add("assortment {mix.name} Navy S={mix.navy[0]} M={mix.navy[1]}")
    text.add(" White S={mix.white[0]} M={mix.white[1]}\n")
  }

  for destination in destinations {
    var choices = copy mixes
    rng.shuffle(edit choices)
    for mix in choices[..1 + rng.below(2)] {
      count = 1 + rng.below(2)
      text.add("ship {destination} {mix.name}={count}\n")
      for _ in 0..nudged(edit rng, count) {
        packed = if seed % 2 == 1 and rng.below(8) == 0 { recolored(mix) } else { copy mix }
        number += if rng.below(4) == 0 { 2 } else { 1 }
        rows.push(packed_rows(edit rng, number, destination, packed))
      }
    }
  }

  text.add(limit_line(edit rng, "short", may_narrow: false))
  for _ in 0..rng.below(4) {
    side = pick(edit rng, ["short", "over"])
    text.add(limit_line(edit rng, side, may_narrow: true))
  }

  if rng.below(4) == 0 { text.add("full-cartons-only") }
  Files(text, rows)
}

// Returns a few loose garments to go with a world.
pub fn small_stock(seed: Int) -> Pile {
  var rng = random.new(u64(seed + world_count)), stock = Pile()
  for _ in 0..rng.below(5) {
    color = pick(edit rng, ["Navy", "Navy", "Navy", "White", "White", "Red"])
    stock.add(Garment { color, size: pick(edit rng, ["S", "M"]) }, 1 + rng.below(2))
  }

  stock
}

// Returns a stock for some of the seeds, and none for the rest. If `out_of` is odd, both kinds of
// world get their share.
pub fn occasional_stock(seed: Int, stocked: Int, out_of: Int) -> Pile {
  if seed % out_of < stocked { small_stock(seed) } else { Pile() }
}

// Returns a minimum fill from `lowest` to one more than any carton holds. The two kinds of world
// come by turns, so each fill is kept for two seeds, and meets both.
pub fn small_min_fill(seed: Int, lowest: Int = 2) -> Int {
  highest = largest_carton + 1
  lowest + seed / 2 % (highest - lowest + 1)
}

fn limit_line(edit rng: random.Rng, side: Str, may_narrow: Bool) -> Text {
  choices = [
    ("destination", pick(edit rng, destinations)),
    ("assortment", pick(edit rng, ["MIX", "TWO-S"])),
    ("color", pick(edit rng, ["Navy", "White"])),
    ("size", pick(edit rng, ["S", "M"])),
  ]

  var line = "limit"
  for (word, name) in choices {
    match rng.below(6) {
      0 | 1 => line.add(" {word}")
      2 if may_narrow => line.add(" {word}={name}")
      else => {}
    }
  }

  "{line} {side}={pick(edit rng, allowances)}\n"
}

fn recolored(mix: Mix) -> Mix { Mix { ..mix, navy: mix.white, white: mix.navy } }

// Returns one carton's rows, which may have any kind of mistake.
fn packed_rows(edit rng: random.Rng, number: Int, destination: Str, mix: Mix) -> Text {
  marked_for = if rng.below(6) == 0 {
    pick(edit rng, destinations + ["Paris"])
  } else {
    destination
  }

  label = if rng.below(6) == 0 { pick(edit rng, ["", "", "MIX", "TWO-S", "ODD"]) } else { mix.name }
  start = "{number},{marked_for},{label}"

  var rows = List<Text>()
  for (color, counts) in [("Navy", mix.navy), ("White", mix.white)] {
    if counts == [0, 0] { continue }
    rows.push("{start},{color},{nudged(edit rng, counts[0])},{nudged(edit rng, counts[1])},0")
  }

  if rng.below(40) == 0 { rows.push("{start},Red,1,0,0") }
  rows.join("\n")
}

fn nudged(edit rng: random.Rng, count: Int) -> Int {
  match rng.below(8) {
    0 => max(count - 1, 0)
    1 => count + 1
    else => count
  }
}

fn pick(edit rng: random.Rng, choices: [Text]) -> Text { choices[rng.below(choices.size)] }
