// A CSV file of garments, with a color in each row and a column for each size.
import csv
import unicode
import ./garments { Garment, Pile }
import ./input { InputError, Names, invalid, name_key, read_quantity }
import ./order { Order }

pub type Sheet { rows: csv.Reader, sizes: Map<Text, Int> }

// Every column that isn't one of `fixed_headings` is a size.
pub fn Sheet.new(
  text: Str,
  separator: csv.Separator,
  order: Order,
  fixed_headings: [Text],
) -> Sheet {
  var rows = csv.named_reader(text, separator) catch e { fail malformed(e) }
  rows.rename_columns(name => name_key(name_in(name, order.sizes))) catch e { fail malformed(e) }

  var sizes = Map<Text, Int>()
  for at, heading in rows.names {
    if fixed_headings.has(heading) or heading.is_empty() { continue }
    size = order.sizes.find(heading)
      else fail invalid("the column \"{heading}\" isn't one of the order's sizes")
    sizes[size] = at
  }

  Sheet { rows, sizes }
}

fn malformed(e: csv.ParseError) -> InputError {
  InputError { message: "{e.kind.message()}", line: e.line }
}

// A file that has the `usual_start` needs no guess, which its names could mislead.
pub fn separator_of(text: Str, usual_start: Str) -> csv.Separator {
  if text.trim_prefix("\u{feff}").starts_with(usual_start) {
    ','
  } else {
    csv.guess_separator(text)
  }
}

// A saved list has a ' before a formula, and an earlier one has it before any code too. This takes
// it off, unless it's how the order spells the name, as in '70s Brown.
pub fn name_in(cell: Str, in_order: Names) -> Text {
  unmarked = csv.unescape_formula(cell)
  in_order.find(unmarked) else in_order.find(cell) else unmarked
}

pub fn Sheet.column(self, heading: Str) -> Int? { @rows.names.find(heading) }

pub fn Sheet.required_column(self, heading: Str) -> Int {
  @column(heading) else fail invalid("there's no {heading} column")
}

// Passes on the cells of each row that isn't blank, and adds the row's line to any mistake.
pub fn Sheet.each_row(edit self, read_row: fn(Sheet, [Text]) fails InputError) {
  while @rows.next() catch e { fail malformed(e) } {
    cells = @rows.row.map(cell => copy unicode.trim(cell))
    if cells.all(cell => cell.is_empty()) { continue }
    {
      check_headings(@rows.names, cells)
      read_row(self, cells)
    } catch e {
      fail InputError { ..e, line: @rows.line }
    }
  }
}

// Spreadsheets add empty columns, but garments in one would go uncounted.
fn check_headings(headings: [Text], cells: [Text]) {
  for at, cell in cells {
    if headings[at].is_empty() and not cell.is_empty() {
      fail invalid("\"{cell}\" is in a column with no heading")
    }
  }
}

pub fn Sheet.pile_in(self, cells: [Text], color: Text) -> Pile {
  var pile = Pile()
  for size, at in @sizes {
    count = csv.unescape_formula(cells[at])
    if not count.is_empty() { pile.add(Garment { color, size }, read_quantity(count)) }
  }

  pile
}
