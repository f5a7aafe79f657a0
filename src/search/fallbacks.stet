// What's tried when the usual search leaves a thin carton, or gives up on a job that has some
// stock.
// In order, that's:
//
// 1. the top-up search, which allows no thin carton;
// 2. both searches, with full cartons only;
// 3. if there are still no amounts at all, the top-up search with any fill.
//
// A thin carton is better than no plan, so the minimum fill never costs a shipment its plan.
import /src/job { Job }
import ./local { with_less_work }
import ./problem { Problem }
import ./search { Answer }
import ./top_up

// `problem` is the job's own.
pub fn choose_amounts(job: Job, problem: Problem) -> Answer {
  match search.solve(problem, job.effort) {
    :amounts(amounts) if problem.left_thin(amounts).is_empty() => :amounts(amounts)
    :amounts(with_thin) => :amounts(with_no_thin(job, problem) else with_thin)
    :impossible => :impossible
    :undecided if job.stock.is_empty() => :undecided
    :undecided => fit_stock(job, problem)
  }
}

// The stock may have been made from a list, and then it's only just enough. The top-up search makes
// such lists, and is the best at fitting one.
fn fit_stock(job: Job, problem: Problem) -> Answer {
  if not problem.can_leave_thin() { return solve_by_top_up(job, problem) }
  if with_no_thin(job, problem) is some(amounts) { return :amounts(amounts) }

  any_fill = job.with_any_fill()
  answer = solve_by_top_up(any_fill, Problem(any_fill))
  :amounts(amounts) = answer else return answer
  :amounts(with_less_work(problem, amounts, job.effort))
}

// Ruling out the amounts with no thin carton only means NO PLAN if no amounts could leave one.
fn solve_by_top_up(job: Job, problem: Problem) -> Answer {
  require not problem.can_leave_thin()

  match fit_by_top_up(problem, Problem(job.without_stock()), job.effort) {
    :amounts(amounts) => :amounts(amounts)
    :none_without_thin => :impossible
    :undecided => :undecided
  }
}

// Returns amounts that leave no thin carton. If it finds none, there may still be a plan.
fn with_no_thin(job: Job, problem: Problem) -> List<Int>? {
  without_stock = Problem(job.without_stock())
  match fit_by_top_up(problem, without_stock, job.effort) {
    :amounts(amounts) => amounts
    :none_without_thin => none
    :undecided => in_full_cartons(problem, without_stock, job.effort)
  }
}

// Full cartons are never thin, and the search for those alone may succeed where a wider one fails.
fn in_full_cartons(problem: Problem, without_stock: Problem, effort: Int) -> List<Int>? {
  if not problem.has_choice_of_fill() { return none }  // They'd be the same searches again.

  strict = problem.in_full_cartons()
  answer: Answer = match fit_by_top_up(strict, without_stock.in_full_cartons(), effort) {
    :amounts(amounts) => :amounts(amounts)
    :none_without_thin => return none
    :undecided => search.solve(strict, effort)
  }

  // The usual search only avoids part-filled cartons where it can, so it may have left a thin one.
  :amounts(amounts) = answer else return none
  if problem.left_thin(amounts).is_empty() {
    with_less_work(problem, amounts, effort)
  } else {
    none
  }
}

// What the top-up search can do with the garments on hand.
type Fitted = amounts(List<Int>) | none_without_thin | undecided

// If the stock is a list that was made with no stock, then searching `without_stock` finds that
// list's very amounts again. So that comes first.
fn fit_by_top_up(problem: Problem, without_stock: Problem, effort: Int) -> Fitted {
  var fewest = top_up.search(without_stock, effort)
  if not problem.lacking(fewest.amounts).is_empty() {
    if problem != without_stock { fewest = top_up.search(problem, effort) }
    if fewest.least > 0 { return :none_without_thin }
    if not problem.lacking(fewest.amounts).is_empty() { return :undecided }
  }

  :amounts(with_less_work(problem, fewest.amounts, effort))
}
