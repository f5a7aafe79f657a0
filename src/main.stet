// cartons ORDER PACKING_LIST
//
// Only this module reads or writes anything.
import cli
import io
import system
import ./audit { Audit }
import ./audit_report
import ./input { InputError }
import ./order_file
import ./packing_list

// Checks a garment packing list against the buyer's order.
data Options {
  order: cli.File,         // the order: its sizes, assortments, cartons and limits
  packing_list: cli.File,  // the packed cartons, as CSV
  brief: Bool,             // leave out the totals and the cartons that are right
}

Options is cli.Cli { order as "ORDER", packing_list as "PACKING_LIST" }

table Exit       | code: u8 {
  acceptable     | 0
  not_acceptable | 1
  failed         | 2
}

data Refusal { message: Text }

fn refuse(file: Str, e: InputError) -> Refusal {
  place = if e.line is some(line) { "{file}, line {line}" } else { file }
  Refusal { message: "{place}: {e.message}" }
}

fn run(options: Options) -> Exit {
  order_text = io.read_text(options.order.path())
  order = order_file.parse(order_text) catch e { fail refuse("order", e) }
  packing_text = io.read_text(options.packing_list.path())
  cartons = packing_list.parse(packing_text, order) catch e { fail refuse("packing list", e) }

  audit = Audit.of(order, cartons)
  io.write_stdout(audit_report.text(order, cartons, audit, options.brief))
  if audit.is_acceptable() { :acceptable } else { :not_acceptable }
}

fn main() -> u8 {
  options = cli.read<Options>("cartons") catch e { return cli.report(e) }
  exit = run(options) catch failure {
    message = match failure {
      Refusal(refusal) => refusal.message
      io.Error(e) => "{e}"
    }

    return io.report(Exit.failed.code, "cartons: {system.unquoted_line(message)}")
  }

  exit.code
}
