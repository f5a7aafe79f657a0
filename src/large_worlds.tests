// Generated shipments that are too large for the model, but are known to have a plan. Each starts
// as a shipment that only just keeps its limits, and is then mixed up.
import random
import ./totals { Level }
import ./worlds { Files, World }

const colors: List<Text> = ["Navy", "White"]
const destinations: List<Text> = ["Leeds", "Oslo", "Rome", "Turku", "Vigo"]

// The numbers of S, M and L in the first color, and then in the second.
type Counts = [Int; 6]

const mixes: List<(Text, Counts)> = [
  ("NAVY-MIX", [2, 4, 2, 0, 0, 0]),
  ("WHITE-MIX", [0, 0, 0, 1, 3, 2]),
  ("DUO", [0, 3, 3, 0, 3, 3]),
  ("NAVY-M", [0, 12, 0, 0, 0, 0]),
  ("NAVY-L", [0, 0, 10, 0, 0, 0]),
  ("WHITE-M", [0, 0, 0, 0, 12, 0]),
]

const levels: List<(Text, Level)> = [
  ("", Level {}),
  ("color size", Level { color: :apart, size: :apart }),
  ("destination", Level { destination: :apart }),
  ("destination assortment", Level { destination: :apart, assortment: :apart }),
  ("destination color size", Level { destination: :apart, color: :apart, size: :apart }),
  ("destination color=White", Level { destination: :apart, color: :only("White") }),
  ("size=L", Level { size: :only("L") }),
]

data Packed { destination: Text, label: Text, counts: Counts }

pub fn large_world(seed: Int, is_short: Bool) -> World { large_files(seed, is_short).world() }

// Unless it `is_short`, the shipment has every garment that was ordered.
pub fn large_files(seed: Int, is_short: Bool) -> Files {
  var rng = random.new(u64(seed)), text = "sizes S M L\n", cartons = List<Packed>()
  for (name, n) in mixes {
    text.add("assortment {name} Navy S={n[0]} M={n[1]} L={n[2]} White S={n[3]} M={n[4]} L={n[5]}\n")
  }

  for destination in destinations {
    for (label, counts) in mixes {
      if rng.below(4) == 0 { continue }
      count = 1 + rng.below(5)
      text.add("ship {destination} {label}={count}\n")
      cartons.grow_by(count, Packed { destination, label, counts })
      if is_short and rng.below(4) == 0 { cut_last(edit rng, edit cartons) }
    }
  }

  text.add(tight_limits(edit rng, Files(text + "limit short=0", rows_of(cartons)).world()))
  for _ in 0..1 + rng.below(20) { mix_up(edit rng, edit cartons) }
  Files(text, rows_of(cartons))
}

// Leaves the last carton part-filled if it may be, and otherwise leaves it out.
fn cut_last(edit rng: random.Rng, edit cartons: List<Packed>) {
  var last = cartons.pop() else panic("a line has a carton")
  if last.counts.count(count => count > 0) > 1 { return }
  left = 1 + rng.below(last.counts.sum() - 1)
  for edit count in last.counts { count = min(count, left) }
  cartons.push(last)
}

fn tight_limits(edit rng: random.Rng, world: World) -> Text {
  var text = ""
  for (words, level) in levels {
    if not words.is_empty() and rng.below(2) == 0 { continue }
    totals = level.totals(world.order.lots(), world.audit.packed).values()
    text.add("limit {words} short={totals.map(total => total.short).max() else 0} over=0\n")
  }

  text
}

// Makes one mistake, which loses no garment.
fn mix_up(edit rng: random.Rng, edit cartons: List<Packed>) {
  (from, to) = (rng.below(cartons.size), rng.below(cartons.size))
  match rng.below(5) {
    0 => cartons[from].destination = copy cartons[to].destination
    1 => cartons[from].label = if rng.below(2) == 0 { "" } else { copy cartons[to].label }
    2 if from + 3 <= cartons.size => for _ in 0..2 {
      next = cartons.remove(from + 1)
      for at, count in next.counts { cartons[from].counts[at] += count }
    }
    else => for at in 0..6 {
      moved = rng.below(cartons[from].counts[at] + 1)
      cartons[from].counts[at] -= moved
      cartons[to].counts[at] += moved
    }
  }
}

fn rows_of(cartons: [Packed]) -> List<Text> {
  var rows = List<Text>()
  for at, carton in cartons {
    for half, color in colors {
      counts = carton.counts[3 * half..3 * half + 3].map(count => "{count}")
      rows.push("{at + 1},{carton.destination},{carton.label},{color},{counts.join(",")}")
    }
  }

  rows
}
