// What to make, when the garments on hand have no plan.
//
// A list is only given once the usual search has found a plan with it in stock, since that's what
// the next run will have to do.
import ./advice { Advice, Making, Proposal, advise, propose }
import ./audit { Audit }
import ./garments { Garment, Pile }
import ./order { Order }
import ./packing_list { Carton }
import ./plan { garments_in, on_hand }
import ./search/problem { Problem }
import ./search/search
import ./search/top_up
import ./shortfall { shortfalls }

// A list that leaves no room to spare can be too hard to fit. The next tries then give this many
// destinations all that they ordered, and the last is the whole order, which always fits.
const destinations_with_room = [1, 4]

// A try can take seconds, so once some list has got a plan, it stops after this many in all.
const most_tries = 3

// Gives the usual advice if that's to ship or to change cartons, and otherwise a list to make.
pub fn advise_or_make(
  order: Order,
  cartons: [Carton],
  audit: Audit,
  stock: Pile,
  effort: Int = search.usual_effort,
) -> Advice uses nothing {
  if audit.is_acceptable() { return :ship_as_packed }

  problem = Problem(order, cartons, audit.findings, stock)
  fewest = top_up.search(problem, effort)
  var least = fewest.least
  for shortfall in shortfalls(order, on_hand(cartons, stock)) {
    least = max(least, shortfall.missing - shortfall.allowed)
  }

  if least == 0 {
    usual = advise(order, cartons, audit, stock, effort)
    if usual is :change(_) { return usual }
    if usual is :impossible(_) { least = 1 }
  }

  job = Job { order, cartons, audit, stock, problem, effort }
  (made, proposal) = job.shortest_list(fewest.amounts)
  if made.is_empty() { :change(proposal) } else { :make(Making { made, least, proposal }) }
}

type Job {
  order: read Order,
  cartons: [Carton],
  audit: read Audit,
  stock: read Pile,
  problem: read Problem,
  effort: Int,
}

// Returns garments to make, and a plan that ships them all.
fn Job.shortest_list(self, fewest: [Int]) -> (Pile, Proposal) {
  var amounts = copy fewest, checked: List<Int>? = none
  for tries in 0..destinations_with_room.size + 2 {
    made = @problem.lacking(amounts)
    if made.is_empty() { return (made, @proposal_near(amounts)) }
    if checked is not none and tries >= most_tries { break }

    if advise(@order, @cartons, @audit, @stock.plus(made), @effort) is :change(proposal) {
      if @problem.lacking(proposal.amounts) == made { return (made, proposal) }

      // That plan leaves some of them over, so it has a shorter list of its own.
      (checked, amounts) = (amounts, proposal.amounts)
    } else if checked is none {
      amounts = destinations_with_room.get(tries)
          .map(count => top_up.with_room(@problem, fewest, count))
        else @problem.as_ordered()
    } else {
      break
    }
  }

  amounts = checked else panic("the whole order always gets a plan")
  (@problem.lacking(amounts), @proposal_near(amounts))
}

// Returns a plan that lacks just what these amounts do, with as little work as can be found.
fn Job.proposal_near(self, amounts: List<Int>) -> Proposal {
  made = @problem.lacking(amounts)
  stock = @stock.plus(made)
  var problem = Problem(@order, @cartons, @audit.findings, stock)
  problem.ship_all_of(made)
  propose(
    @order,
    @cartons,
    @audit,
    stock,
    problem,
    search.with_less_work(problem, amounts, @effort),
  )
}
