// How the reports show tables, garments and runs of cartons.
import unicode { Align }
import ./carton_number { CartonNumber }
import ./garments { Garment, Pile }
import ./order { Order }

pub type Row = List<Text>

pub fn cells(numbers: [Int]) -> Row { numbers.map(number => "{number}") }

// Returns a titled table with `words` columns and then `numbers` columns, or nothing if it has no
// rows.
pub fn section(title: Str, words: [Text], numbers: [Text], take rows: List<Row>) -> Text {
  if rows.is_empty() { return "" }

  rows.insert(0, words + numbers)
  alignments = List.filled(words.size, Align.left) + List.filled(numbers.size, Align.right)
  var text = "{title}\n"
  for line in unicode.format_table(rows, alignments).lines() { text.add("  {line}\n") }
  text + "\n"
}

// Makes one row, headed by a range such as 4-9, of consecutive cartons whose rows are the same.
pub fn in_ranges(numbered: [(CartonNumber, Row)]) -> List<Row> {
  var rows = List<Row>(), start = 0
  for at, (number, row) in numbered {
    if numbered.get(at + 1) is some(next) and next.0 == number.plus(1) and next.1 == row {
      continue
    }

    range = if start == at { "{number}" } else { "{numbered[start].0}-{number}" }
    rows.push([range] + row)
    start = at + 1
  }

  rows
}

// Lists a pile's garments by color, and then in the order of the sizes.
pub fn garments_of(order: Order, pile: Pile) -> List<Garment> {
  pile.counts.keys().sorted_by(garment => (garment.color, order.size_rank(garment.size)))
}

// Returns a text such as "Navy S=1 M=2, White M=2".
fn describe_pile(order: Order, pile: Pile) -> Text {
  garments_of(order, pile)
    .group_by(garment => garment.color)
    .map((color, group) => {
      counts = group.map(garment => "{garment.size}={pile.count(garment)}")
      "{color} {counts.join(" ")}"
    })
    .join(", ")
}

// Returns a text such as "lacks Navy S=1; has extra Navy M=1", and leaves out the empty piles.
pub fn describe_piles(order: Order, piles: [(Str, Pile)]) -> Text {
  piles
    .filter(((_, pile)) => not pile.is_empty())
    .map(((verb, pile)) => "{verb} {describe_pile(order, pile)}")
    .join("; ")
}
