// cartons ORDER PACKING_LIST
//
// Only this module reads or writes anything.
import cli
import io
import system
import ./advice { Advice, TooManyCartons, TooManyGarments, advise }
import ./advice_report
import ./audit { Audit }
import ./audit_report
import ./garments { Pile, max_garments }
import ./input { InputError }
import ./job { Job }
import ./making { advise_or_make }
import ./order { Order }
import ./order_file
import ./packing_list { Carton, max_cartons }
import ./plan
import ./stock_list

type MinFill = Int where 1 <= it <= max_garments

// Checks a garment packing list against the buyer's order, and proposes carton changes.
data Options {
  order: cli.File,         // the order: its sizes, assortments, cartons and limits
  packing_list: cli.File,  // the packed cartons, as CSV
  stock: cli.File?,        // finished garments that aren't in a carton yet, as CSV
  make: Bool,              // if there's no plan, list the fewest garments to make for one
  min_fill: MinFill = 1,   // keep part-filled cartons of fewer than N garments out of a plan
  out: cli.File?,          // save the packing list of the cartons that ship
  brief: Bool,             // leave out the totals and the cartons that are right
}

Options is cli.Cli {
  order as "ORDER", packing_list as "PACKING_LIST", min_fill as "--min-fill N"
}

// All that's ever saved is the packing list of a shipment that's acceptable for the order.
claim before io.save(_, saved, _) {
  last order_file.parse returned order
    and last packing_list.format(shipped, _) returned list
    and saved == list.bytes
    and Audit.of(order, shipped).is_acceptable()
}

claim never uses files except [files.read, io.save]

const failure_code: u8 = 2

table exit_code(advice: Advice) -> u8 {
  :ship_as_packed => 0
  :change(_)      => 1
  :impossible(_)  => 3
  :undecided      => 4
  :make(_)        => 5
}

data Refusal { message: Text }

fn refuse(file: Str, e: InputError) -> Refusal {
  place = if e.line is some(line) { "{file}, line {line}" } else { file }
  Refusal { message: "{place}: {e.message}" }
}

fn check_output_is_no_input(options: Options) {
  out = options.out else return
  if io.is_same_file(out.path(), options.order.path())
      or io.is_same_file(out.path(), options.packing_list.path())
      or (options.stock is some(stock) and io.is_same_file(out.path(), stock.path())) {
    fail Refusal { message: "--out would overwrite an input" }
  }
}

fn read_stock(path: Path, order: Order, cartons: [Carton]) -> Pile {
  text = io.read_text(path) catch e { fail Refusal { message: "stock: {e}" } }
  stock_list.parse(text, order, plan.garments_in(cartons)) catch e { fail refuse("stock", e) }
}

fn save_shipment(path: Path, order: Order, cartons: [Carton], advice: Advice) {
  match advice {
    :ship_as_packed => io.save(path, packing_list.format(cartons, order))
    :change(proposal) => io.save(path, packing_list.format(proposal.outcome.shipped, order))
    :impossible(_) | :undecided | :make(_) => {}
  }
}

fn run(options: Options) -> Advice {
  // The exit code is 0 exactly when the cartons that were read are acceptable.
  claim if succeeds {
    last order_file.parse returned order
      and last packing_list.parse returned cartons
      and (exit_code(result) == 0) == Audit.of(order, cartons).is_acceptable()
  }

  // A list of garments that don't exist yet never goes to the buyer.
  claim if succeeds and exit_code(result) > 1 { io.save never called }

  check_output_is_no_input(options)
  order_text = io.read_text(options.order.path())
  order = order_file.parse(order_text) catch e { fail refuse("order", e) }
  packing_text = io.read_text(options.packing_list.path())
  cartons = packing_list.parse(packing_text, order) catch e { fail refuse("packing list", e) }
  var stock: Pile? = none
  if options.stock is some(file) { stock = read_stock(file.path(), order, cartons) }

  audit = Audit.of(order, cartons)
  io.write_stdout(audit_report.text(order, cartons, audit, options.brief))
  job = Job { order, cartons, audit, stock: stock else Pile(), min_fill: options.min_fill }
  advice = if options.make { advise_or_make(job) } else { advise(job) }
  io.write_stdout(advice_report.text(order, cartons, stock, advice, options.brief))
  if advice is :change(proposal) and not proposal.thin.is_empty() {
    io.print_error("cartons: {advice_report.thin_warning(proposal.thin, options.min_fill)}")
  }

  if options.out is some(out) { save_shipment(out.path(), order, cartons, advice) }
  advice
}

fn main() -> u8 {
  claim every run(_) returned answer { result == exit_code(answer) }

  options = cli.read<Options>("cartons") catch e { return cli.report(e) }
  advice = run(options) catch failure {
    message = match failure {
      Refusal(refusal) => refusal.message
      TooManyCartons(_) => "the plan would ship more than {max_cartons.with_commas()} cartons"
      TooManyGarments(_) => "the plan would ship more than {max_garments.with_commas()} garments"
      io.Error(e) => "{e}"
    }

    return io.report(failure_code, "cartons: {system.unquoted_line(message)}")
  }

  exit_code(advice)
}
