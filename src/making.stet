// What to make, when the garments on hand have no plan.
//
// A list is only given once the usual search has found a plan with it in stock, since that's what
// the next run will have to do.
import ./advice { Advice, Making, advise, propose }
import ./audit { Audit }
import ./garments { Pile }
import ./order { Order }
import ./packing_list { Carton }
import ./plan { on_hand }
import ./search/problem { Problem }
import ./search/search
import ./search/top_up
import ./shortfall { shortfalls }

// A list that leaves no room to spare can be too hard to fit. Easier ones give this many
// destinations all that they ordered.
const destinations_with_room = [1, 4]

// A try can take seconds, so once some list has got a plan, it stops after this many in all.
const most_tries = 3

// Gives the usual advice if that's to ship or to change cartons, and otherwise a list to make.
pub fn advise_or_make(
  order: Order,
  cartons: [Carton],
  audit: Audit,
  stock: Pile,
  effort: Int = search.usual_effort,
) -> Advice uses nothing {
  claim (succeeds and result is :ship_as_packed) == audit.is_acceptable()
  claim if succeeds { result is :ship_as_packed | :change(_) | :make(_) }
  claim if succeeds and result is :change(proposal) { proposal.works(order, cartons, stock) }

  // The plan works once the list is made, and the next run doesn't come up empty.
  claim if succeeds and result is :make(making) {
    making.proposal.works(order, cartons, stock.plus(making.made))
  }

  claim if succeeds and result is :make(making) {
    advise(order, cartons, audit, stock.plus(making.made), effort) is :change(_)
  }

  // The factory never sews a garment while one like it stays behind.
  claim if succeeds and result is :make(making) {
    making.proposal.outcome.leaves_none_of(making.made)
  }

  if audit.is_acceptable() { return :ship_as_packed }

  problem = Problem(order, cartons, audit.findings, stock)
  fewest = top_up.search(problem, effort)
  var least = fewest.least
  for shortfall in shortfalls(order, on_hand(cartons, stock)) {
    least = max(least, shortfall.missing - shortfall.allowed)
  }

  if least == 0 {
    usual = advise(order, cartons, audit, stock, effort)
    if usual is :change(_) { return usual }
    if usual is :impossible(_) { least = 1 }
  }

  job = Job { order, cartons, audit, stock, problem, effort }
  (made, amounts) = job.shortest_list(fewest.amounts)
  if made.is_empty() {
    return :change(propose(order, cartons, audit, stock, 1, problem, amounts))
  }

  proposal = propose(order, cartons, audit, stock.plus(made), 1, problem, amounts)
  if not proposal.outcome.leaves_none_of(made) { panic("all that's made ships") }
  if made.total() < least { panic("no list is shorter than the least") }
  :make(Making { made, least, proposal })
}

type Job {
  order: read Order,
  cartons: [Carton],
  audit: read Audit,
  stock: read Pile,
  problem: read Problem,
  effort: Int,
}

// Returns garments to make, and amounts that ship them all. Those are the next run's own amounts,
// unless it would leave some over and then can't fit a shorter list.
fn Job.shortest_list(self, fewest: [Int]) -> (Pile, List<Int>) {
  claim if succeeds and not result.0.is_empty() {
    advise(@order, @cartons, @audit, @stock.plus(result.0), @effort) is :change(_)
  }

  var amounts = copy fewest, checked: (Pile, List<Int>)? = none, easier = List<List<Int>>()
  for tries in 0..destinations_with_room.size + 3 {
    made = @problem.lacking(amounts)
    if made.is_empty() { return (made, @with_less_work(made, amounts)) }
    if checked is not none and tries >= most_tries { break }

    if advise(@order, @cartons, @audit, @stock.plus(made), @effort) is :change(proposal) {
      if @problem.lacking(proposal.amounts) == made { return (made, proposal.amounts) }

      // That plan leaves some of them over, so it has a shorter list of its own.
      checked = (made, amounts)
      amounts = proposal.amounts
    } else if checked is not none {
      break
    } else {
      if tries == 0 { easier = @easier_than(fewest) }
      amounts = copy easier[tries]
    }
  }

  (made, shipping_all) = checked else panic("the whole order always gets a plan")
  (made, @with_less_work(made, shipping_all))
}

// Returns other amounts to try, from those that lack the least. The next run is sure to fit the
// whole order, and the amounts that would be chosen with no stock.
fn Job.easier_than(self, fewest: [Int]) -> List<List<Int>> {
  var choices = destinations_with_room.map(count => top_up.with_room(@problem, fewest, count))
  choices.push(top_up.search(Problem(@order, @cartons, @audit.findings), @effort).amounts)
  choices.push(@problem.as_ordered())
  choices.sorted_by(amounts => @problem.lacking(amounts).total())
}

fn Job.with_less_work(self, made: Pile, amounts: List<Int>) -> List<Int> {
  var problem = Problem(@order, @cartons, @audit.findings, @stock.plus(made))
  problem.ship_all_of(made)
  search.with_less_work(problem, amounts, @effort)
}
