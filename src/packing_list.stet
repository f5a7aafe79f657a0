// The factory's packing list, which is a CSV file with a column for each size.
import csv
import unicode
import ./carton_number { CartonNumber }
import ./garments { Garment, Pile, Quantity }
import ./input { InputError, Names, check_garment_total, invalid, read_quantity }
import ./order { Order }

// This keeps a slip in a range, such as 1-2000000000, from using up the memory.
pub const max_cartons = 1_000_000

// `label` is the assortment that's marked on the carton, if the packing list gives it.
pub data Carton { number: CartonNumber, destination: Text, label: Text?, contents: Pile }

// Every other column is a size.
pub const fixed_headings: List<Text> = ["carton", "destination", "assortment", "color"]

data Columns { carton: Int, destination: Int, assortment: Int?, color: Int, sizes: Map<Text, Int> }

// The names start as the order's, so that its spellings are used. Others are faults for the audit
// to report, and not mistakes in the file.
type Reader {
  order: read Order,
  columns: Columns,
  destinations: Names,
  assortments: Names,
  colors: Names,
  cartons: Map<Int, Carton> = Map(),
  garments: Quantity = 0,
}

// Returns the cartons in the order of their numbers.
pub fn parse(text: Str, order: Order) -> List<Carton> {
  read_rows(text, order) catch csv.ParseError(e) {
    fail InputError { message: "{e.kind.message()}", line: e.line }
  }
}

fn read_rows(text: Str, order: Order) -> List<Carton> {
  var rows = csv.named_reader(text, separator_of(text))
  rows.rename_columns(name => unicode.name_key(name_in(name, order.sizes)))
  var reader = Reader {
    order,
    columns: find_columns(rows.names, order),
    destinations: order.destinations,
    assortments: order.assortments,
    colors: order.colors,
  }

  while rows.next() {
    cells = rows.row.map(cell => copy unicode.trim(cell))
    if cells.all(cell => cell.is_empty()) { continue }
    reader.read_row(rows.names, cells) catch e { fail InputError { ..e, line: rows.line } }
  }

  reader.cartons.values().sorted_by(carton => carton.number)
}

// A list that starts as a saved one does needs no guess, which its names could mislead.
fn separator_of(text: Str) -> csv.Separator {
  is_like_saved = text.trim_prefix("\u{feff}").starts_with(fixed_headings.join(","))
  if is_like_saved { ',' } else { csv.guess_separator(text) }
}

// A saved list has a ' before a formula, and an earlier one has it before any code too. This takes
// it off, unless it's how the order spells the name, as in '70s Brown.
fn name_in(cell: Str, in_order: Names) -> Text {
  unmarked = csv.unescape_formula(cell)
  in_order.find(unmarked) else in_order.find(cell) else unmarked
}

fn find_columns(headings: [Text], order: Order) -> Columns {
  var sizes = Map<Text, Int>()
  for at, heading in headings {
    if fixed_headings.has(heading) or heading.is_empty() { continue }
    size = order.sizes.find(heading)
      else fail invalid("the column \"{heading}\" isn't one of the order's sizes")
    sizes[size] = at
  }

  Columns {
    carton: required_column(headings, "carton"),
    destination: required_column(headings, "destination"),
    assortment: headings.find("assortment"),
    color: required_column(headings, "color"),
    sizes,
  }
}

fn required_column(headings: [Text], name: Str) -> Int {
  headings.find(name) else fail invalid("there's no {name} column")
}

// Spreadsheets add empty columns, but garments in one would go uncounted.
fn check_headings(headings: [Text], cells: [Text]) {
  for at, cell in cells {
    if headings[at].is_empty() and not cell.is_empty() {
      fail invalid("\"{cell}\" is in a column with no heading")
    }
  }
}

fn Reader.read_row(edit self, headings: [Text], cells: [Text]) {
  check_headings(headings, cells)
  (first, last) = read_numbers(csv.unescape_formula(cells[@columns.carton]))
  destination = @destinations.add(name_in(cells[@columns.destination], @order.destinations))
  color = @colors.add(name_in(cells[@columns.color], @order.colors))
  var label: Text? = none, pile = Pile()
  if @columns.assortment is some(at) and not cells[at].is_empty() {
    label = @assortments.add(name_in(cells[at], @order.assortments))
  }

  for size, at in @columns.sizes {
    count = csv.unescape_formula(cells[at])
    if not count.is_empty() { pile.add(Garment { color, size }, read_quantity(count)) }
  }

  for offset in 0..=last.value - first.value {
    @garments = check_garment_total(@garments + pile.total())
    @add(Carton { number: first.plus(offset), destination, label, contents: pile }, color)
  }
}

// A carton of several colors has a row for each.
fn Reader.add(edit self, take row: Carton, color: Str) {
  if edit @cartons.get(row.number.value) is some(carton) {
    if carton.destination != row.destination or carton.label != row.label {
      fail invalid("carton {row.number} already has another destination or assortment")
    }

    if carton.contents.counts.any((garment, _) => garment.color == color) {
      fail invalid("carton {row.number} already has a row for {color}")
    }

    return carton.contents.add_all(row.contents)
  }

  if @cartons.size == max_cartons {
    fail invalid("that makes more than {max_cartons.with_commas()} cartons")
  }

  @cartons[row.number.value] = row
}

// Reads "7" or "7-12".
fn read_numbers(cell: Str) -> (CartonNumber, CartonNumber) {
  (from, to) = cell.cut('-')
  if CartonNumber.parse(from) is some(first)
      and CartonNumber.parse(to else from) is some(last)
      and first.value <= last.value {
    return (first, last)
  }

  fail invalid("expected a carton's number or a range such as 7-12, but found \"{cell}\"")
}

// Returns a packing list that `parse` reads back, for cartons that aren't empty.
pub fn format(cartons: [Carton], order: Order) -> Text {
  var sheet = csv.Writer.for_programs(',')
  sheet.write_row(fixed_headings + order.sizes.all.map(size => cell_for(size, order.sizes)))

  var destinations = Cells { names: order.destinations }
  var labels = Cells { names: order.assortments }
  var colors = Cells { names: order.colors }

  // There are no ranges, since a spreadsheet would turn 1-9 into a date.
  for carton in cartons.sorted_by(carton => carton.number) {
    for color in Set.of(carton.contents.key().map(((garment, _)) => garment.color)) {
      counts = order.sizes.all.map(size => "{carton.contents.count(Garment { color, size })}")
      label = labels.of(carton.label else "")
      sheet.write_row(
        ["{carton.number}", destinations.of(carton.destination), label, colors.of(color)] + counts
      )
    }
  }

  "\u{feff}" + sheet.take_text()  // Without this mark, Excel garbles accented letters.
}

// Remembers the cell for each of a column's names, since a long list repeats them.
type Cells { names: read Names, known: Map<Text, Text> = Map() }

fn Cells.of(edit self, name: Str) -> Text {
  @known.get_or_insert_by(name, () => cell_for(name, @names))
}

// The list goes to the buyer's system, so a name is left as it is, unless a spreadsheet would run
// it or `name_in` would take it for another.
fn cell_for(name: Str, in_order: Names) -> Text {
  escaped = escape_formula(name)
  is_formula = escaped.starts_with("'") and not name.starts_with("'")
  plain = if is_formula { "'{name}" } else { copy name }
  if name_in(plain, in_order) == name { plain } else { escaped }
}

// This is the reverse of `csv.unescape_formula`. It may put a ' inside a name too.
fn escape_formula(name: Str) -> Text {
  var sheet = csv.Writer.for_people(',')
  sheet.write_row([name])
  rows = csv.rows(sheet.take_text(), ',') catch _ { panic("a written row can be read") }
  rows[0][0]
}
