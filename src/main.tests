// Runs the real main on a simulated machine. The tests here are about the example and files that
// can't be read, and features/ has a file of tests for each feature.
import server/scenarios { CommandResult, run_command, write_file }
import ./features/helpers { polo_order, refused, write_shipment }

const example_order: [u8] = embed "../example/order.txt"
const example_packing: [u8] = embed "../example/packing.csv"
const example_report: [u8] = embed "../example/report.txt"

// Runs a scene on a machine that has the program, and no files.
pub fn with_program(scene: fn()) { scenarios.run(main, autostart: false, scene) }

pub fn write_example() {
  write_file("order", example_order)
  write_file("packing", example_packing)
}

test "the example's whole report" with scenarios {
  with_program(() => {
    write_example()
    expect run_command("order packing")
      == CommandResult { exit_code: 1, stdout: example_report.utf8_lossy() }
  })
}

test "a file that's missing or wrong is refused, with no report" with scenarios {
  with_program(() => {
    write_example()
    expect run_command("order x") == refused("\"x\": no such file or folder")
    write_shipment(polo_order("short=0"), ["1,Leeds,MIX,,1,2,1"])
    expect run_command("order packing") == refused("packing list, line 2: a name is blank")
    write_file("order", "")
    expect run_command("order packing") == refused("order: no cartons are ordered")
  })
}

test "an order is refused if no limit on shortages covers one of its sizes" with scenarios {
  with_program(() => {
    order = """
      sizes S M L
      assortment MIX Navy S=2 M=4 L=4
      ship Leeds MIX=2
      limit size=S short=0
      limit size=M short=0
      limit over=3%
      """
    write_shipment(order, ["1-2,Leeds,MIX,Navy,2,4,4"])
    expect run_command("order packing --brief")
      == refused("order: no limit on shortages covers Navy L for Leeds")
  })
}

// Changes one byte, or cuts the text off there.
fn damaged(original: [u8], position: u16, new_byte: u8?) -> Text {
  var bytes = copy original
  at = Int(position) % bytes.size
  if new_byte is some(byte) { bytes[at] = byte } else { bytes.truncate(at) }
  bytes.utf8_lossy()
}

test "a damaged file is refused or reported on, with no panic" (
  is_order: Bool,
  position: u16,
  new_byte: u8?,
) {
  var order_text = example_order.utf8_lossy(), packing_text = example_packing.utf8_lossy()
  if is_order {
    order_text = damaged(example_order, position, new_byte)
  } else {
    packing_text = damaged(example_packing, position, new_byte)
  }

  order = order_file.parse(order_text) catch _ { return }
  cartons = packing_list.parse(packing_text, order) catch _ { return }
  audit = Audit.of(order, cartons)
  expect audit_report.text(order, cartons, audit, false).contains("ACCEPTABLE")
  advice = advise(Job { order, cartons, audit })
  expect advice_report.text(order, cartons, none, advice, false).is_empty() == audit.is_acceptable()
}
