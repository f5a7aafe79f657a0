// What to do about a shipment. The search proposes a plan, and the audit has to accept its outcome.
import ./audit { Audit }
import ./garments { Pile, max_garments }
import ./order { Line, Order }
import ./packing_list { Carton, max_cartons }
import ./plan { Outcome, Plan, on_hand }
import ./repack
import ./search/problem { Problem }
import ./search/search
import ./shortfall { Shortfall, shortfalls }

// `amounts` is the search's choice that the plan carries out.
pub data Proposal { amounts: List<Int>, plan: Plan, outcome: Outcome }

// Carrying out the plan gives its outcome, which is acceptable. The printed changes and the saved
// list tell cartons apart only by their numbers.
pub spec fn Proposal.works(self, order: Order, cartons: [Carton], stock: Pile) -> Bool {
  @plan.actions.size == cartons.size
    and @plan.carry_out(cartons, stock) is some(outcome)
    and identical(outcome, @outcome)
    and Audit.of(order, outcome.shipped).is_acceptable()
    and @outcome.has_distinct_numbers()
}

// Garments to make, and the plan for when they're in stock. No list of fewer than `least` would do.
pub data Making { made: Pile, least: Int, proposal: Proposal }

// `impossible` has no shortfalls if it took the search to rule out every packing.
pub type Advice =
  | ship_as_packed
  | change(Proposal)
  | impossible(List<Shortfall>)
  | undecided
  | make(Making)

// The plan that was found has more cartons than a packing list may.
pub data TooManyCartons {}

// With the stock, it has more garments than one may.
pub data TooManyGarments {}

// `audit` is the audit of these cartons. With no clock or fresh seed to depend on, the same files
// always get the same plan.
pub fn advise(
  order: Order,
  cartons: [Carton],
  audit: Audit,
  stock: Pile = Pile(),
  effort: Int = search.usual_effort,
) -> Advice uses nothing {
  claim (succeeds and result is :ship_as_packed) == audit.is_acceptable()
  claim if succeeds { result is not :make(_) }
  claim if succeeds and result is :change(proposal) { proposal.works(order, cartons, stock) }

  if audit.is_acceptable() { return :ship_as_packed }

  too_few = shortfalls(order, on_hand(cartons, stock))
  if not too_few.is_empty() { return :impossible(too_few) }

  problem = Problem(order, cartons, audit.findings, stock)
  var answer = search.solve(problem, effort)
  if answer is :undecided and not stock.is_empty() {
    answer = search.solve_as_top_up(problem, Problem(order, cartons, audit.findings), effort)
  }

  match answer {
    :amounts(amounts) => :change(propose(order, cartons, audit, stock, problem, amounts))
    :impossible => :impossible([])
    :undecided => :undecided
  }
}

// Turns amounts that break none of the problem's rules into a plan, and checks it.
pub fn propose(
  order: Order,
  cartons: [Carton],
  audit: Audit,
  stock: Pile,
  problem: Problem,
  take amounts: List<Int>,
) -> Proposal {
  claim if succeeds { result.works(order, cartons, stock) }

  targets = problem.targets(amounts)
  if carton_count(order, targets) > max_cartons { fail TooManyCartons {} }
  if targets.values().sum() > max_garments { fail TooManyGarments {} }

  plan = repack.plan_for(order, cartons, audit.findings, targets, stock)
  outcome = plan.carry_out(cartons, stock) else panic("a plan opens enough cartons")
  if not Audit.of(order, outcome.shipped).is_acceptable() { panic("the search keeps every limit") }
  if not outcome.has_distinct_numbers() { panic("a plan gives each carton its own number") }
  Proposal { amounts, plan, outcome }
}

fn carton_count(order: Order, targets: Map<Line, Int>) -> Int {
  var total = 0
  for line, target in targets {
    total += target.ceil_div(order.mixes[line.assortment].total())
  }

  total
}
