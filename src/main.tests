// These tests run the real main on a simulated machine.
import server/scenarios { CommandResult, run_command, write_file }
import ./samples { heading, polo_lines }

const example_order: [u8] = embed "../example/order.txt"
const example_packing: [u8] = embed "../example/packing.csv"
const example_report: [u8] = embed "../example/report.txt"

fn with_example(scene: fn()) {
  scenarios.run(main, autostart: false, () => {
    write_file("order", example_order)
    write_file("packing", example_packing)
    scene()
  })
}

fn write_polos(limit: Str, rows: [Str]) {
  write_file("order", "{polo_lines}\nlimit {limit}")
  write_file("packing", "{heading}\n{rows.join("\n")}")
}

test "the example's whole report" with scenarios {
  with_example(() => {
    expect run_command("order packing")
      == CommandResult { exit_code: 1, stdout: example_report.utf8_lossy() }
  })
}

test "a shipment within its limits is acceptable" with scenarios {
  with_example(() => {
    write_polos("size short=5%", [
      "1-3,Leeds,,Navy,1,2,1", "4,Leeds,,Navy,,6,", "5,Leeds,,Navy,,5,", "6-7,Oslo,,Navy,1,2,1",
    ])
    expect run_command("order packing --brief")
      == CommandResult { stdout: "ACCEPTABLE: every carton may ship, and every limit holds.\n" }
  })
}

fn refused(message: Str) -> CommandResult {
  CommandResult { exit_code: 2, stderr: "cartons: {message}\n" }
}

test "a file that's missing or wrong is refused, with no report" with scenarios {
  with_example(() => {
    expect run_command("order x") == refused("\"x\": no such file or folder")
    write_polos("short=0", ["1,Leeds,MIX,,1,2,1"])
    expect run_command("order packing") == refused("packing list, line 2: a name is blank")
    write_file("order", "")
    expect run_command("order packing") == refused("order: no cartons are ordered")
  })
}

// Changes one byte, or cuts the text off there.
fn damaged(original: [u8], position: u16, new_byte: u8?) -> Text {
  var bytes = copy original
  at = Int(position) % bytes.size
  if new_byte is some(byte) { bytes[at] = byte } else { bytes.truncate(at) }
  bytes.utf8_lossy()
}

test "a damaged file is refused or reported on, with no panic" (
  is_order: Bool,
  position: u16,
  new_byte: u8?,
) {
  var order_text = example_order.utf8_lossy(), packing_text = example_packing.utf8_lossy()
  if is_order {
    order_text = damaged(example_order, position, new_byte)
  } else {
    packing_text = damaged(example_packing, position, new_byte)
  }

  order = order_file.parse(order_text) catch _ { return }
  cartons = packing_list.parse(packing_text, order) catch _ { return }
  expect audit_report.text(order, cartons, Audit.of(order, cartons), false).contains("ACCEPTABLE")
}
