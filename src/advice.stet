// What to do about a shipment. The search proposes a plan, and the audit has to accept its outcome.
import ./audit { Audit }
import ./carton_number { CartonNumber }
import ./garments { Pile, max_garments }
import ./job { Job }
import ./order { Line, Order, is_full }
import ./packing_list { Carton, max_cartons }
import ./plan { Outcome, Plan }
import ./repack
import ./search/fallbacks { choose_amounts }
import ./search/problem { Problem }
import ./shortfall { Shortfall, shortfalls }

// `amounts` is the search's choice that the plan carries out. `thin` has the cartons that it ships
// part-filled with less than the minimum fill, which is a last resort.
pub data Proposal { amounts: List<Int>, plan: Plan, outcome: Outcome, thin: List<CartonNumber> }

// Carrying out the plan gives its outcome, which is acceptable. The printed changes and the saved
// list tell cartons apart only by their numbers.
pub spec fn Proposal.works(self, job: Job) -> Bool {
  @plan.actions.size == job.cartons.size
    and @plan.carry_out(job.cartons, job.stock) is some(outcome)
    and identical(outcome, @outcome)
    and Audit.of(job.order, outcome.shipped).is_acceptable()
    and @outcome.has_distinct_numbers()
}

// Each carton that ships has at least the minimum fill or is full, unless it's listed as thin.
pub spec fn Proposal.lists_all_thin(self, job: Job) -> Bool {
  every at, carton in @outcome.shipped {
    carton.contents.total() >= job.min_fill
      or is_full(
        carton.contents,
        job.order.mixes[Audit.of(job.order, @outcome.shipped).findings[at].line.assortment],
      )
      or @thin.has(carton.number)
  }
}

// Garments to make, and the plan for when they're in stock. No list of fewer than `least` would do.
pub data Making { made: Pile, least: Int, proposal: Proposal }

// `impossible` has no shortfalls if it took the search to rule out every packing.
pub type Advice =
  | ship_as_packed
  | change(Proposal)
  | impossible(List<Shortfall>)
  | undecided
  | make(Making)

// The plan that was found has more cartons than a packing list may.
pub data TooManyCartons {}

// With the stock, it has more garments than one may.
pub data TooManyGarments {}

// With no clock or fresh seed to depend on, the same files and options always get the same plan.
pub fn advise(job: Job) -> Advice uses nothing {
  claim (succeeds and result is :ship_as_packed) == job.audit.is_acceptable()
  claim if succeeds { result is not :make(_) }
  claim if succeeds and result is :change(proposal) { proposal.works(job) }
  claim if succeeds and result is :change(proposal) { proposal.lists_all_thin(job) }

  if job.audit.is_acceptable() { return :ship_as_packed }

  too_few = shortfalls(job.order, job.on_hand())
  if not too_few.is_empty() { return :impossible(too_few) }

  problem = Problem(job)
  match choose_amounts(job, problem) {
    :amounts(amounts) => :change(propose(job, problem, amounts))
    :impossible => :impossible([])
    :undecided => :undecided
  }
}

// Turns amounts that break none of the problem's rules into a plan, and checks it.
pub fn propose(job: Job, problem: Problem, take amounts: List<Int>) -> Proposal {
  claim if succeeds { result.works(job) and result.lists_all_thin(job) }

  Job { order, cartons, audit, stock, min_fill, .. } = job
  targets = problem.targets(amounts)
  if carton_count(order, targets) > max_cartons { fail TooManyCartons {} }
  if targets.values().sum() > max_garments { fail TooManyGarments {} }

  plan = repack.plan_for(order, cartons, audit.findings, targets, stock)
  outcome = plan.carry_out(cartons, stock) else panic("a plan opens enough cartons")
  after = Audit.of(order, outcome.shipped)
  if not after.is_acceptable() { panic("the search keeps every limit") }
  if not outcome.has_distinct_numbers() { panic("a plan gives each carton its own number") }
  thin = thin_cartons(order, outcome.shipped, after, min_fill)
  Proposal { amounts, plan, outcome, thin }
}

fn thin_cartons(
  order: Order,
  shipped: [Carton],
  audit: Audit,
  min_fill: Int,
) -> List<CartonNumber> {
  claim every at, carton in shipped {
    carton.contents.total() >= min_fill
      or is_full(carton.contents, order.mixes[audit.findings[at].line.assortment])
      or result.has(carton.number)
  }

  var thin = List<CartonNumber>()
  for at, carton in shipped {
    if carton.contents.total() < min_fill
        and order.fit(carton.contents, audit.findings[at].line.assortment) is not :full {
      thin.push(carton.number)
    }
  }

  thin
}

fn carton_count(order: Order, targets: Map<Line, Int>) -> Int {
  var total = 0
  for line, target in targets {
    total += target.ceil_div(order.mixes[line.assortment].total())
  }

  total
}
