// Changes to cartons, and what carrying them out leaves.
import ./garments { Garment, Pile }
import ./order { Line }
import ./packing_list { Carton }

// What happens to one packed carton. A carton that's opened is emptied onto the packing table.
pub type Action = keep | hold | relabel(Line) | open

// `actions` has an item for each packed carton. The `repacked` cartons are filled from the table,
// which starts with the stock on it, and may reuse the numbers of opened ones.
pub data Plan { actions: List<Action>, repacked: List<Carton> }

// `loose` is what's left on the table.
pub data Outcome { shipped: List<Carton> = [], held: List<Carton> = [], loose: Pile = Pile() }

spec fn count_in(cartons: [Carton], garment: Garment) -> Int {
  cartons.sum(carton => carton.contents.count(garment))
}

spec fn Outcome.count(self, garment: Garment) -> Int {
  count_in(@shipped, garment) + count_in(@held, garment) + @loose.count(garment)
}

pub fn Outcome.has_distinct_numbers(self) -> Bool {
  numbers = @shipped.map(carton => carton.number.value) + @held.map(carton => carton.number.value)
  Set.of(numbers).size == numbers.size
}

pub fn Outcome.leaves_none_of(self, garments: Pile) -> Bool {
  claim result
    == every garment, _ in garments.counts { count_in(@held, garment) + @loose.count(garment) == 0 }

  left_over = garments_in(@held).plus(@loose)
  garments.counts.all((garment, _) => left_over.count(garment) == 0)
}

pub fn garments_in(cartons: [Carton]) -> Pile {
  claim every garment: Garment { result.count(garment) == count_in(cartons, garment) }

  var pile = Pile()
  for carton in cartons { pile.add_all(carton.contents) }
  pile
}

// Returns all that a plan can draw on.
pub fn on_hand(cartons: [Carton], stock: Pile) -> Pile { garments_in(cartons).plus(stock) }

spec fn Plan.count_given(self, action: Action, cartons: [Carton], garment: Garment) -> Int {
  range_list(0, cartons.size)
    .sum(at => if @actions.get(at) == action { cartons[at].contents.count(garment) } else { 0 })
}

// Returns none if the stock and the opened cartons don't hold all that the repacked ones need.
pub fn Plan.carry_out(self, cartons: [Carton], stock: Pile = Pile()) -> Outcome? {
  require @actions.size == cartons.size

  // No garment of any color or size is created or lost.
  claim if result is some(outcome) {
    every garment: Garment {
      outcome.count(garment) == count_in(cartons, garment) + stock.count(garment)
    }
  }

  // The buyer is never promised a garment that the factory doesn't have.
  claim if result is some(outcome) {
    every garment: Garment {
      count_in(outcome.shipped, garment) <= count_in(cartons, garment) + stock.count(garment)
    }
  }

  // Cartons are only filled from the stock and from those that are opened, and nothing else stops a
  // plan.
  claim (result is not none) == every garment: Garment {
    count_in(@repacked, garment) <= @count_given(:open, cartons, garment) + stock.count(garment)
  }

  // No garment is written off as held or loose that the plan doesn't leave there.
  claim if result is some(outcome) {
    every garment: Garment {
      count_in(outcome.held, garment) == @count_given(:hold, cartons, garment)
        and outcome.loose.count(garment)
          == @count_given(:open, cartons, garment)
            + stock.count(garment)
            - count_in(@repacked, garment)
    }
  }

  var outcome = Outcome { loose: stock }
  for at, carton in cartons {
    invariant every garment: Garment {
      outcome.count(garment) == count_in(cartons[..at], garment) + stock.count(garment)
    }

    invariant every garment: Garment {
      count_in(outcome.held, garment) == @count_given(:hold, cartons[..at], garment)
        and outcome.loose.count(garment)
          == @count_given(:open, cartons[..at], garment) + stock.count(garment)
    }

    outcome.receive(carton, @actions[at])
  }

  needed = garments_in(@repacked)
  if not needed.beyond(outcome.loose).is_empty() { return none }
  outcome.loose = outcome.loose.beyond(needed)
  outcome.shipped.extend(@repacked)
  outcome
}

fn Outcome.receive(edit self, carton: Carton, action: Action) {
  claim every garment: Garment {
    @count(garment) == (old self).count(garment) + carton.contents.count(garment)
  }

  match action {
    :keep => @shipped.push(carton)
    :hold => @held.push(carton)
    :relabel(line) =>
      @shipped.push(Carton { ..carton, destination: line.destination, label: line.assortment })
    :open => @loose.add_all(carton.contents)
  }
}
