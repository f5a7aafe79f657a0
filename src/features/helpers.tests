// Files and answers that the tests of several features share.
import server/scenarios { CommandResult, run_command, write_file }
import /src/garments { Pile }
import /src/packers { Contents }
import /src/samples { polo_lines }
import /src/worlds { Files }

pub const accepted = CommandResult {
  stdout: "ACCEPTABLE: every carton may ship, and every limit holds.\n",
}

pub fn refused(message: Str) -> CommandResult {
  CommandResult { exit_code: 2, stderr: "cartons: {message}\n" }
}

// Returns what comes before the verdict when no option is given.
pub fn usual_totals() -> Text {
  copy run_command("order packing").stdout.cut_text("NOT ACCEPTABLE").0
}

// Writes the files "order" and "packing". Each row ends with a count for each of the `sizes`.
pub fn write_shipment(order: Str, rows: [Str], sizes: Str = "S,M,L") {
  write_file("order", order)
  write_file("packing", "carton,destination,assortment,color,{sizes}\n{rows.join("\n")}\n")
}

pub fn polo_order(limit: Str) -> Text { "{polo_lines}\nlimit {limit}" }

// Leeds orders `count` cartons of a mix of 2 S, 4 M and 4 L.
pub fn mix_order(count: Int, short: Str) -> Text {
  "sizes S M L\nassortment MIX Navy S=2 M=4 L=4\nship Leeds MIX={count}\nlimit short={short}\n"
}

// Leeds orders four cartons of 24 M.
pub fn single_size_order(rules: Str) -> Text {
  "sizes S M L\nassortment NAVY-M Navy M=24\nship Leeds NAVY-M=4\n{rules}\n"
}

// Nine cartons of the ten have to ship, and the ninth lacks its S.
pub fn write_nine_of_ten(stock: Str) {
  write_shipment(mix_order(10, "10%"), ["1-8,Leeds,MIX,Navy,2,4,4", "9,Leeds,MIX,Navy,,4,4"])
  write_file("stock", stock)
}

const towns: List<Text> = ["Bergen", "Cork", "Ghent", "Leeds", "Lyon", "Oslo", "Porto", "Turin"]

// Writes an order of the same `lines` for eight towns. `packed` returns a town's runs of like
// cartons, as how many there are and their row from the label on.
pub fn write_towns(start: Str, lines: Str, packed: fn(Str) -> List<(Int, Text)>) {
  var order = "sizes S M L\n{start}\n", rows = List<Text>(), last = 0
  for town in towns {
    order.add("ship {town} {lines}\n")
    for (count, row) in packed(town) {
      rows.push("{last + 1}-{last + count},{town},{row}")
      last += count
    }
  }

  write_shipment(order, rows.map(row => row[..]))
}

pub fn write_navy_short(lacking: Int) {
  write_towns("assortment MIX Navy S=2 M=4 L=4\nlimit color short=3%", "MIX=200", _ => {
    [(200 - lacking, "MIX,Navy,2,4,4"), (lacking, "MIX,Navy,,4,4")]
  })
}

pub fn write_files(files: Files) {
  write_file("order", files.order)
  write_file("packing", files.packing)
}

// Writes a small world's files and its stock, and returns the stock as the packers count it.
pub fn write_stocked(files: Files, stock: Pile) -> Contents {
  var text = "color,S,M\n"
  for garment, count in stock.counts {
    text.add("{garment.color},{if garment.size == "S" { "{count}," } else { ",{count}" }}\n")
  }

  write_files(files)
  write_file("stock", text)
  contents_of(stock)
}

pub fn contents_of(pile: Pile) -> Contents {
  Map.of_pairs(pile.counts.map((garment, count) => ((garment.color, garment.size), count)))
}
