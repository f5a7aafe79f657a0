// What to make, when the garments on hand have no plan, or none without a thin carton.
//
// A list is only given once the usual search has found a plan with it in stock, since that's what
// the next run will have to do.
import ./advice { Advice, Making, Proposal, advise, propose }
import ./audit { Audit }
import ./garments { Pile }
import ./order { Order }
import ./packing_list { Carton }
import ./plan { on_hand }
import ./search/problem { Problem }
import ./search/search
import ./search/top_up
import ./shortfall { shortfalls }

// A list that leaves no room to spare can be too hard to fit. Easier ones give this many
// destinations all that they ordered.
const destinations_with_room = [1, 4]

// A try can take seconds, so once some list has got a plan, it stops after this many in all.
const most_tries = 3

// Gives the usual advice if that's to ship, or to change cartons and ship no thin one. Otherwise it
// gives a list to make.
pub fn advise_or_make(
  order: Order,
  cartons: [Carton],
  audit: Audit,
  stock: Pile,
  effort: Int = search.usual_effort,
  min_fill: Int = 1,
) -> Advice uses nothing {
  claim (succeeds and result is :ship_as_packed) == audit.is_acceptable()
  claim if succeeds { result is :ship_as_packed | :change(_) | :make(_) }
  claim if succeeds and result is :change(proposal) { proposal.works(order, cartons, stock) }

  // The plan works once the list is made, and the next run doesn't come up empty.
  claim if succeeds and result is :make(making) {
    making.proposal.works(order, cartons, stock.plus(making.made))
  }

  claim if succeeds and result is :make(making) {
    advise(order, cartons, audit, stock.plus(making.made), effort, min_fill) is :change(next)
      and next.thin.is_empty()
  }

  // Garments can always be made, so no plan has to ship a thin carton.
  claim if succeeds and result is :change(proposal) { has_no_thin(proposal, order, min_fill) }
  claim if succeeds and result is :make(making) { has_no_thin(making.proposal, order, min_fill) }

  // The factory never sews a garment while one like it stays behind.
  claim if succeeds and result is :make(making) {
    making.proposal.outcome.leaves_none_of(making.made)
  }

  if audit.is_acceptable() { return :ship_as_packed }

  problem = Problem(order, cartons, audit.findings, stock, min_fill)
  fewest = top_up.search(problem, effort)
  var least = fewest.least
  if least > 0 and problem.can_leave_thin() {
    // The next run would ship a thin carton if it had to, so a shorter list may get a plan too.
    least = top_up.search(Problem(order, cartons, audit.findings, stock), effort).least
  }

  for shortfall in shortfalls(order, on_hand(cartons, stock)) {
    least = max(least, shortfall.missing - shortfall.allowed)
  }

  if least == 0 and fewest.least == 0 {
    usual = advise(order, cartons, audit, stock, effort, min_fill)
    if usual is :change(proposal) and proposal.thin.is_empty() { return usual }
    if usual is :impossible(_) { least = 1 }
  }

  job = Job { order, cartons, audit, stock, problem, effort, min_fill }
  (made, amounts) = job.shortest_list(fewest.amounts)
  if made.is_empty() { return :change(job.proposal_for(stock, amounts)) }

  proposal = job.proposal_for(stock.plus(made), amounts)
  if not proposal.outcome.leaves_none_of(made) { panic("all that's made ships") }
  if made.total() < least { panic("no list is shorter than the least") }
  :make(Making { made, least, proposal })
}

spec fn has_no_thin(proposal: Proposal, order: Order, min_fill: Int) -> Bool {
  proposal.lists_all_thin(order, min_fill) and proposal.thin.is_empty()
}

type Job {
  order: read Order,
  cartons: [Carton],
  audit: read Audit,
  stock: read Pile,
  problem: read Problem,
  effort: Int,
  min_fill: Int,
}

fn Job.proposal_for(self, stock: Pile, take amounts: List<Int>) -> Proposal {
  claim if succeeds {
    result.works(@order, @cartons, stock) and has_no_thin(result, @order, @min_fill)
  }

  proposal = propose(@order, @cartons, @audit, stock, @min_fill, @problem, amounts)
  if not proposal.thin.is_empty() { panic("a list's amounts leave no thin carton") }
  proposal
}

// Returns garments to make, and amounts that ship them all. Those are the next run's own amounts,
// unless it would leave some over and then can't fit a shorter list.
fn Job.shortest_list(self, fewest: [Int]) -> (Pile, List<Int>) {
  claim if succeeds and not result.0.is_empty() {
    advise(@order, @cartons, @audit, @stock.plus(result.0), @effort, @min_fill) is :change(next)
      and next.thin.is_empty()
  }

  var amounts = copy fewest, checked: (Pile, List<Int>)? = none, easier = List<List<Int>>()
  for tries in 0..destinations_with_room.size + 3 {
    made = @problem.lacking(amounts)
    if made.is_empty() { return (made, @with_less_work(made, amounts)) }
    if checked is not none and tries >= most_tries { break }

    if advise(@order, @cartons, @audit, @stock.plus(made), @effort, @min_fill) is :change(proposal)
        and proposal.thin.is_empty() {
      if @problem.lacking(proposal.amounts) == made { return (made, proposal.amounts) }

      // That plan leaves some of them over, so it has a shorter list of its own.
      checked = (made, amounts)
      amounts = proposal.amounts
    } else if checked is not none {
      break
    } else {
      if tries == 0 { easier = @easier_than(fewest) }
      amounts = copy easier[tries]
    }
  }

  (made, shipping_all) = checked else panic("the whole order always gets a plan")
  (made, @with_less_work(made, shipping_all))
}

// Returns other amounts to try, from those that lack the least. The next run is sure to fit the
// whole order, and the amounts that would be chosen with no stock.
fn Job.easier_than(self, fewest: [Int]) -> List<List<Int>> {
  var choices = destinations_with_room.map(count => top_up.with_room(@problem, fewest, count))
  without_stock = Problem(@order, @cartons, @audit.findings, min_fill: @min_fill)
  choices.push(top_up.search(without_stock, @effort).amounts)
  choices.push(@problem.as_ordered())
  choices.sorted_by(amounts => @problem.lacking(amounts).total())
}

fn Job.with_less_work(self, made: Pile, amounts: List<Int>) -> List<Int> {
  var problem = Problem(@order, @cartons, @audit.findings, @stock.plus(made), @min_fill)
  problem.ship_all_of(made)
  search.with_less_work(problem, amounts, @effort)
}
