// The factory's packing list, which is a CSV file with a column for each size.
import csv
import ./carton_number { CartonNumber }
import ./garments { Garment, Pile, Quantity }
import ./input { Names, check_garment_total, invalid }
import ./order { Order }
import ./sheet { Sheet, name_in, separator_of }

// This keeps a slip in a range, such as 1-2000000000, from using up the memory.
pub const max_cartons = 1_000_000

// `label` is the assortment that's marked on the carton, if the packing list gives it.
pub data Carton { number: CartonNumber, destination: Text, label: Text?, contents: Pile }

// Every other column is a size.
pub const fixed_headings: List<Text> = ["carton", "destination", "assortment", "color"]

data Columns { carton: Int, destination: Int, assortment: Int?, color: Int }

// The names start as the order's, so that its spellings are used. Others are faults for the audit
// to report, and not mistakes in the file.
type Reader {
  order: read Order,
  columns: Columns,
  destinations: Names,
  assortments: Names,
  colors: Names,
  cartons: Map<Int, Carton> = Map(),
  garments: Quantity = 0,
}

// Returns the cartons in the order of their numbers.
pub fn parse(text: Str, order: Order) -> List<Carton> {
  var sheet = Sheet(text, separator_of(text, fixed_headings.join(",")), order, fixed_headings)
  var reader = Reader {
    order,
    columns: find_columns(sheet),
    destinations: order.destinations,
    assortments: order.assortments,
    colors: order.colors,
  }

  sheet.each_row((rows, cells) => reader.read_row(rows, cells))
  reader.cartons.values().sorted_by(carton => carton.number)
}

fn find_columns(sheet: Sheet) -> Columns {
  Columns {
    carton: sheet.required_column("carton"),
    destination: sheet.required_column("destination"),
    assortment: sheet.column("assortment"),
    color: sheet.required_column("color"),
  }
}

fn Reader.read_row(edit self, sheet: Sheet, cells: [Text]) {
  (first, last) = read_numbers(csv.unescape_formula(cells[@columns.carton]))
  destination = @destinations.add(name_in(cells[@columns.destination], @order.destinations))
  color = @colors.add(name_in(cells[@columns.color], @order.colors))
  var label: Text? = none
  if @columns.assortment is some(at) and not cells[at].is_empty() {
    label = @assortments.add(name_in(cells[at], @order.assortments))
  }

  pile = sheet.pile_in(cells, color)
  for offset in 0..=last.value - first.value {
    @garments = check_garment_total(@garments + pile.total())
    @add(Carton { number: first.plus(offset), destination, label, contents: pile }, color)
  }
}

// A carton of several colors has a row for each.
fn Reader.add(edit self, take row: Carton, color: Str) {
  if edit @cartons.get(row.number.value) is some(carton) {
    if carton.destination != row.destination or carton.label != row.label {
      fail invalid("carton {row.number} already has another destination or assortment")
    }

    if carton.contents.counts.any((garment, _) => garment.color == color) {
      fail invalid("carton {row.number} already has a row for {color}")
    }

    return carton.contents.add_all(row.contents)
  }

  if @cartons.size == max_cartons {
    fail invalid("that makes more than {max_cartons.with_commas()} cartons")
  }

  @cartons[row.number.value] = row
}

// Reads "7" or "7-12".
fn read_numbers(cell: Str) -> (CartonNumber, CartonNumber) {
  (from, to) = cell.cut('-')
  if CartonNumber.parse(from) is some(first)
      and CartonNumber.parse(to else from) is some(last)
      and first.value <= last.value {
    return (first, last)
  }

  fail invalid("expected a carton's number or a range such as 7-12, but found \"{cell}\"")
}

// Returns a packing list that `parse` reads back, for cartons that aren't empty.
pub fn format(cartons: [Carton], order: Order) -> Text {
  var sheet = csv.Writer.for_programs(',')
  sheet.write_row(fixed_headings + order.sizes.all.map(size => cell_for(size, order.sizes)))

  var destinations = Cells { names: order.destinations }
  var labels = Cells { names: order.assortments }
  var colors = Cells { names: order.colors }

  // There are no ranges, since a spreadsheet would turn 1-9 into a date.
  for carton in cartons.sorted_by(carton => carton.number) {
    for color in Set.of(carton.contents.key().map(((garment, _)) => garment.color)) {
      counts = order.sizes.all.map(size => "{carton.contents.count(Garment { color, size })}")
      label = labels.of(carton.label else "")
      sheet.write_row(
        ["{carton.number}", destinations.of(carton.destination), label, colors.of(color)] + counts
      )
    }
  }

  "\u{feff}" + sheet.take_text()  // Without this mark, Excel garbles accented letters.
}

// Remembers the cell for each of a column's names, since a long list repeats them.
type Cells { names: read Names, known: Map<Text, Text> = Map() }

fn Cells.of(edit self, name: Str) -> Text {
  @known.get_or_insert_by(name, () => cell_for(name, @names))
}

// The list goes to the buyer's system, so a name is left as it is, unless a spreadsheet would run
// it or `name_in` would take it for another.
fn cell_for(name: Str, in_order: Names) -> Text {
  escaped = escape_formula(name)
  is_formula = escaped.starts_with("'") and not name.starts_with("'")
  plain = if is_formula { "'{name}" } else { copy name }
  if name_in(plain, in_order) == name { plain } else { escaped }
}

// This is the reverse of `csv.unescape_formula`. It may put a ' inside a name too.
fn escape_formula(name: Str) -> Text {
  var sheet = csv.Writer.for_people(',')
  sheet.write_row([name])
  rows = csv.rows(sheet.take_text(), ',') catch _ { panic("a written row can be read") }
  rows[0][0]
}
