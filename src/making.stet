// What to make, when the garments on hand have no plan, or none without a thin carton.
//
// A list is only given once the usual search has found a plan with it in stock, since that's what
// the next run will have to do.
import ./advice { Advice, Making, Proposal, advise, propose }
import ./garments { Pile }
import ./job { Job }
import ./search/local
import ./search/problem { Problem }
import ./search/top_up { Fewest }
import ./shortfall { shortfalls }

// A list that leaves no room to spare can be too hard to fit. Easier ones give this many
// destinations all that they ordered.
const destinations_with_room = [1, 4]

// A try can take seconds, so once some list has got a plan, it stops after this many in all.
const most_tries = 3

// Gives the usual advice if that's to ship, or to change cartons and ship no thin one. Otherwise it
// gives a list to make.
pub fn advise_or_make(job: Job) -> Advice uses nothing {
  claim (succeeds and result is :ship_as_packed) == job.audit.is_acceptable()
  claim if succeeds { result is :ship_as_packed | :change(_) | :make(_) }
  claim if succeeds and result is :change(proposal) { proposal.works(job) }

  // The plan works once the list is made, and the next run doesn't come up empty.
  claim if succeeds and result is :make(making) {
    making.proposal.works(next_run(job, making.made))
  }

  claim if succeeds and result is :make(making) {
    advise(next_run(job, making.made)) is :change(next) and next.thin.is_empty()
  }

  // Garments can always be made, so no plan has to ship a thin carton.
  claim if succeeds and result is :change(proposal) { has_no_thin(proposal, job) }
  claim if succeeds and result is :make(making) { has_no_thin(making.proposal, job) }

  // The factory never sews a garment while one like it stays behind.
  claim if succeeds and result is :make(making) {
    making.proposal.outcome.leaves_none_of(making.made)
  }

  if job.audit.is_acceptable() { return :ship_as_packed }

  problem = Problem(job)
  fewest = top_up.search(problem, job.effort)

  // The usual advice is only worth asking for if a plan might need nothing made.
  var has_no_plan = false
  if fewest.least == 0 {
    usual = advise(job)
    if usual is :change(proposal) and proposal.thin.is_empty() { return usual }
    has_no_plan = usual is :impossible(_)
  }

  (made, amounts) = shortest_list(job, problem, fewest.amounts)
  if made.is_empty() { return :change(propose_with_no_thin(job, problem, amounts)) }

  proposal = propose_with_no_thin(job.after_making(made), problem, amounts)
  if not proposal.outcome.leaves_none_of(made) { panic("all that's made ships") }

  least = least_to_make(job, problem, fewest, has_no_plan)
  if made.total() < least { panic("no list is shorter than the least") }
  :make(Making { made, least, proposal })
}

spec fn has_no_thin(proposal: Proposal, job: Job) -> Bool {
  proposal.lists_all_thin(job) and proposal.thin.is_empty()
}

// The same files and options, once these garments have been added to the stock.
spec fn next_run(job: Job, made: Pile) -> Job { Job { ..job, stock: job.stock.plus(made) } }

fn propose_with_no_thin(job: Job, problem: Problem, take amounts: List<Int>) -> Proposal {
  claim if succeeds { result.works(job) and has_no_thin(result, job) }

  proposal = propose(job, problem, amounts)
  if not proposal.thin.is_empty() { panic("a list's amounts leave no thin carton") }
  proposal
}

// Returns the least for the MAKE line, which is the highest of three bounds. No shorter list gets
// any plan, even one with a thin carton.
fn least_to_make(job: Job, problem: Problem, fewest: Fewest, has_no_plan: Bool) -> Int {
  // `fewest` allows no thin carton, but the next run would ship one if it had to.
  by_search = if fewest.least > 0 and problem.can_leave_thin() {
    top_up.search(Problem(job.with_any_fill()), job.effort).least
  } else {
    fewest.least
  }

  too_few = shortfalls(job.order, job.on_hand())
  by_shortfalls = too_few.map(shortfall => shortfall.missing - shortfall.allowed).max() else 0
  by_usual_advice = if has_no_plan { 1 } else { 0 }
  max(by_search, max(by_shortfalls, by_usual_advice))
}

// A list to make, and amounts that ship it all. `next_amounts` are those that the next run chooses
// with the list in stock. An empty list needs no next run, and has none.
data Candidate { made: Pile, amounts: List<Int>, next_amounts: List<Int>? }

// Returns garments to make, and amounts that ship them all. Those are the next run's own amounts,
// unless it would leave some over and then can't fit a shorter list.
fn shortest_list(job: Job, problem: Problem, fewest: [Int]) -> (Pile, List<Int>) {
  claim if succeeds and not result.0.is_empty() {
    advise(next_run(job, result.0)) is :change(next) and next.thin.is_empty()
  }

  var (list, tries) = first_that_fits(job, problem, fewest)
  while list.next_amounts is some(next_amounts) {
    used = problem.lacking(next_amounts)
    if used == list.made { return (list.made, next_amounts) }

    // The next run would leave some of the list over, so what it uses is a shorter list to try.
    // An empty one takes no run to try.
    if tries >= most_tries and not used.is_empty() { break }
    list = try_list(job, problem, next_amounts) else break
    tries += 1
  }

  (list.made, with_less_work(job, list.made, list.amounts))
}

// Tries ever easier lists until the next run can fit one. Returns that, and how many were tried.
fn first_that_fits(job: Job, problem: Problem, fewest: [Int]) -> (Candidate, Int) {
  claim if succeeds and not result.0.made.is_empty() {
    advise(next_run(job, result.0.made)) is :change(next) and next.thin.is_empty()
  }

  var tries = 1
  if try_list(job, problem, fewest) is some(list) { return (list, tries) }
  for amounts in easier_than(job, problem, fewest) {
    tries += 1
    if try_list(job, problem, amounts) is some(list) { return (list, tries) }
  }

  panic("the whole order always gets a plan")
}

// Lists what these amounts lack, unless the next run would get no plan with it, or a thin carton.
fn try_list(job: Job, problem: Problem, amounts: [Int]) -> Candidate? {
  claim if succeeds and result is some(list) and not list.made.is_empty() {
    advise(next_run(job, list.made)) is :change(next) and next.thin.is_empty()
  }

  made = problem.lacking(amounts)
  if made.is_empty() { return Candidate { made, amounts, next_amounts: none } }
  :change(next) = advise(job.after_making(made)) else return none
  if next.thin.is_empty() { Candidate { made, amounts, next_amounts: next.amounts } } else { none }
}

// Returns other amounts to try, from those that lack the least. The next run is sure to fit the
// whole order, and the amounts that would be chosen with no stock.
fn easier_than(job: Job, problem: Problem, fewest: [Int]) -> List<List<Int>> {
  var choices = destinations_with_room.map(count => top_up.with_room(problem, fewest, count))
  choices.push(top_up.search(Problem(job.without_stock()), job.effort).amounts)
  choices.push(problem.as_ordered())
  choices.sorted_by(amounts => problem.lacking(amounts).total())
}

fn with_less_work(job: Job, made: Pile, amounts: List<Int>) -> List<Int> {
  var problem = Problem(job.after_making(made))
  problem.ship_all_of(made)
  local.with_less_work(problem, amounts, job.effort)
}
