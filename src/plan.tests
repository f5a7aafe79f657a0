import ./carton_number { CartonNumber }
import ./samples { cartons_of, navy, polos }

test "each action puts a carton's garments in the right place" {
  cartons = cartons_of(polos(), ["1-3,Leeds,MIX,Navy,1,2,1", "4,Leeds,MIX,Navy,2,2,3"])
  plan = Plan {
    actions: [:keep, :hold, :relabel(Line { destination: "Oslo", assortment: "MIX" }), :open],
    repacked: cartons_of(polos(), ["4,Oslo,MIX,Navy,1,2,1"]),
  }

  expect plan.carry_out(cartons) == Outcome {
    shipped: cartons_of(polos(), ["1,Leeds,MIX,Navy,1,2,1", "3-4,Oslo,MIX,Navy,1,2,1"]),
    held: [cartons[1]],
    loose: navy([1, 0, 2]),
  }
}

test "a carton can't be filled with another size, or from one that stays shut" {
  cartons = cartons_of(polos(), ["1,Leeds,MIX,Navy,2,1,1", "2,Leeds,SOLID,Navy,,6,"])
  repacked = cartons_of(polos(), ["1,Leeds,MIX,Navy,1,2,1"])
  expect Plan { actions: [:open, each(Action.keep, Action.hold)], repacked }.carry_out(cartons)
    is none
  expect Plan { actions: [:open, :open], repacked }.carry_out(cartons)?.loose == navy([1, 5])
}

test "a repacked carton may have an opened one's number, but not a kept or held one's" {
  (number, is_free) = each((1, false), (2, false), (3, true), (4, true))
  cartons = cartons_of(polos(), ["1-3,Leeds,MIX,Navy,1,2,1"])
  plan = Plan {
    actions: [:keep, :hold, :open],
    repacked: [Carton { ..cartons[2], number: CartonNumber(number, each(0, 3)) }],
  }

  expect plan.carry_out(cartons)?.has_distinct_numbers() == is_free
}

test "the stock can fill a carton, and the rest of it is loose" {
  cartons = cartons_of(polos(), ["1,Leeds,MIX,Navy,,2,1"])
  plan = Plan { actions: [:open], repacked: cartons_of(polos(), ["1,Leeds,MIX,Navy,1,2,1"]) }
  expect plan.carry_out(cartons, navy([3, 1]))?.loose == navy([2, 1])
  expect plan.carry_out(cartons, navy([0, 9, 9])) is none
}
