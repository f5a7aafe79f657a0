import ./audit { Audit }
import ./samples { cartons_of, navy, polos }

const leeds_mix = Line { destination: "Leeds", assortment: "MIX" }
const leeds_solid = Line { destination: "Leeds", assortment: "SOLID" }
const oslo_mix = Line { destination: "Oslo", assortment: "MIX" }

fn planned(rows: [Str], targets: [(Line, Int)], stock: Pile = Pile()) -> Plan {
  cartons = cartons_of(polos(), rows)
  plan_for(polos(), cartons, Audit.of(polos(), cartons).findings, Map.of_pairs(targets), stock)
}

test "a spare carton is relabeled if another line wants it, and otherwise held" {
  expect planned(["1-3,Leeds,MIX,Navy,1,2,1"], [(leeds_mix, 4), (oslo_mix, 4)])
    == Plan { actions: [:keep, :relabel(oslo_mix), :hold], repacked: [] }
}

test "a wrongly labeled carton keeps its destination" {
  plan = planned(
    ["1,Oslo,SOLID,Navy,1,2,1", "2,Leeds,SOLID,Navy,1,2,1"],
    [(leeds_mix, 4), (oslo_mix, 4)],
  )
  expect plan.actions == [:relabel(oslo_mix), :relabel(leeds_mix)]
}

test "repacked cartons keep their numbers and destinations" {
  plan =
    planned(["1,Oslo,MIX,Navy,2,1,1", "2,Leeds,MIX,Navy,0,3,1"], [(leeds_mix, 4), (oslo_mix, 4)])
  expect plan.actions == [:open, :open]
  expect plan.repacked == cartons_of(polos(), ["1,Oslo,MIX,Navy,1,2,1", "2,Leeds,MIX,Navy,1,2,1"])
}

test "an overfilled carton is split into new ones" {
  expect planned(["7,Leeds,SOLID,Navy,,14,"], [(leeds_solid, 14)]).repacked
    == cartons_of(polos(), ["7-8,Leeds,SOLID,Navy,,6,", "9,Leeds,SOLID,Navy,,2,"])
}

test "no carton is opened that the others make needless" {
  rows = ["1,Leeds,MIX,Navy,1,4,1", "2,Leeds,MIX,Navy,2,2,", "3,Leeds,MIX,Navy,,2,2"]
  expect planned(rows, [(leeds_mix, 8)]).actions == [:hold, :open, :open]
}

test "a faulty carton is opened before an intact one" {
  rows = ["1,Leeds,SOLID,Navy,,6,", "2,Leeds,SOLID,Navy,,7,"]
  expect planned(rows, [(leeds_solid, 3)]).actions == [:hold, :open]
}

test "no carton is opened for garments that are in stock" {
  rows = ["1,Leeds,MIX,Navy,,2,1", "2,Leeds,MIX,Navy,1,,"]
  expect planned(rows, [(leeds_mix, 4)]).actions == [:open, :open]
  expect planned(rows, [(leeds_mix, 4)], navy([1])).actions == [:open, :hold]
}
