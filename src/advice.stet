// What to do about a shipment. The search proposes a plan, and the audit has to accept its outcome.
import ./audit { Audit }
import ./carton_number { CartonNumber }
import ./garments { Pile, max_garments }
import ./order { Line, Order, is_full }
import ./packing_list { Carton, max_cartons }
import ./plan { Outcome, Plan, on_hand }
import ./repack
import ./search/problem { Problem }
import ./search/search { Answer }
import ./shortfall { Shortfall, shortfalls }

// `amounts` is the search's choice that the plan carries out. `thin` has the cartons that it ships
// part-filled with less than the minimum fill, which is a last resort.
pub data Proposal { amounts: List<Int>, plan: Plan, outcome: Outcome, thin: List<CartonNumber> }

// Carrying out the plan gives its outcome, which is acceptable. The printed changes and the saved
// list tell cartons apart only by their numbers.
pub spec fn Proposal.works(self, order: Order, cartons: [Carton], stock: Pile) -> Bool {
  @plan.actions.size == cartons.size
    and @plan.carry_out(cartons, stock) is some(outcome)
    and identical(outcome, @outcome)
    and Audit.of(order, outcome.shipped).is_acceptable()
    and @outcome.has_distinct_numbers()
}

// Each carton that ships has at least `min_fill` garments or is full, unless it's listed as thin.
pub spec fn Proposal.lists_all_thin(self, order: Order, min_fill: Int) -> Bool {
  every at, carton in @outcome.shipped {
    carton.contents.total() >= min_fill
      or is_full(
        carton.contents,
        order.mixes[Audit.of(order, @outcome.shipped).findings[at].line.assortment],
      )
      or @thin.has(carton.number)
  }
}

// Garments to make, and the plan for when they're in stock. No list of fewer than `least` would do.
pub data Making { made: Pile, least: Int, proposal: Proposal }

// `impossible` has no shortfalls if it took the search to rule out every packing.
pub type Advice =
  | ship_as_packed
  | change(Proposal)
  | impossible(List<Shortfall>)
  | undecided
  | make(Making)

// The plan that was found has more cartons than a packing list may.
pub data TooManyCartons {}

// With the stock, it has more garments than one may.
pub data TooManyGarments {}

// `audit` is the audit of these cartons. With no clock or fresh seed to depend on, the same files
// and options always get the same plan.
pub fn advise(
  order: Order,
  cartons: [Carton],
  audit: Audit,
  stock: Pile = Pile(),
  effort: Int = search.usual_effort,
  min_fill: Int = 1,
) -> Advice uses nothing {
  claim (succeeds and result is :ship_as_packed) == audit.is_acceptable()
  claim if succeeds { result is not :make(_) }
  claim if succeeds and result is :change(proposal) { proposal.works(order, cartons, stock) }
  claim if succeeds and result is :change(proposal) { proposal.lists_all_thin(order, min_fill) }

  if audit.is_acceptable() { return :ship_as_packed }

  too_few = shortfalls(order, on_hand(cartons, stock))
  if not too_few.is_empty() { return :impossible(too_few) }

  problem = Problem(order, cartons, audit.findings, stock, min_fill)
  answer = choose_amounts(problem, stock, min_fill, effort, (pile, fill) => {
    Problem(order, cartons, audit.findings, pile, fill)
  })

  match answer {
    :amounts(amounts) => :change(propose(order, cartons, audit, stock, min_fill, problem, amounts))
    :impossible => :impossible([])
    :undecided => :undecided
  }
}

// A thin carton is better than no plan, so the minimum fill never costs a shipment its plan.
// `problem_with` gives the same problem with another stock and minimum fill.
fn choose_amounts(
  problem: Problem,
  stock: Pile,
  min_fill: Int,
  effort: Int,
  problem_with: fn(Pile, Int) -> Problem,
) -> Answer {
  answer = search.solve(problem, effort)
  should_try_harder = match answer {
    :amounts(amounts) => not problem.left_thin(amounts).is_empty()
    :impossible => false
    :undecided => not stock.is_empty()
  }

  if not should_try_harder { return answer }

  with_no_thin = search.solve_as_top_up(problem, problem_with(Pile(), min_fill), effort)
  if with_no_thin is :amounts(_) or not problem.can_leave_thin() { return with_no_thin }
  if answer is :amounts(_) { return answer }

  with_any = search.solve_as_top_up(problem_with(stock, 1), problem_with(Pile(), 1), effort)
  :amounts(amounts) = with_any else return with_any
  :amounts(search.with_less_work(problem, amounts, effort))
}

// Turns amounts that break none of the problem's rules into a plan, and checks it.
pub fn propose(
  order: Order,
  cartons: [Carton],
  audit: Audit,
  stock: Pile,
  min_fill: Int,
  problem: Problem,
  take amounts: List<Int>,
) -> Proposal {
  claim if succeeds {
    result.works(order, cartons, stock) and result.lists_all_thin(order, min_fill)
  }

  targets = problem.targets(amounts)
  if carton_count(order, targets) > max_cartons { fail TooManyCartons {} }
  if targets.values().sum() > max_garments { fail TooManyGarments {} }

  plan = repack.plan_for(order, cartons, audit.findings, targets, stock)
  outcome = plan.carry_out(cartons, stock) else panic("a plan opens enough cartons")
  after = Audit.of(order, outcome.shipped)
  if not after.is_acceptable() { panic("the search keeps every limit") }
  if not outcome.has_distinct_numbers() { panic("a plan gives each carton its own number") }
  thin = thin_cartons(order, outcome.shipped, after, min_fill)
  Proposal { amounts, plan, outcome, thin }
}

fn thin_cartons(
  order: Order,
  shipped: [Carton],
  audit: Audit,
  min_fill: Int,
) -> List<CartonNumber> {
  claim every at, carton in shipped {
    carton.contents.total() >= min_fill
      or is_full(carton.contents, order.mixes[audit.findings[at].line.assortment])
      or result.has(carton.number)
  }

  var thin = List<CartonNumber>()
  for at, carton in shipped {
    if carton.contents.total() < min_fill
        and order.fit(carton.contents, audit.findings[at].line.assortment) is not :full {
      thin.push(carton.number)
    }
  }

  thin
}

fn carton_count(order: Order, targets: Map<Line, Int>) -> Int {
  var total = 0
  for line, target in targets {
    total += target.ceil_div(order.mixes[line.assortment].total())
  }

  total
}
