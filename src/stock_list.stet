// The finished garments that aren't in a carton yet, as a CSV file with a column for each size.
import ./garments { Pile, Quantity }
import ./input { check_garment_total }
import ./order { Order }
import ./sheet { Sheet, name_in, separator_of }

// A color that the order lacks is spelled as it is in `packed`, so that the two add up.
pub fn parse(text: Str, order: Order, packed: Pile) -> Pile {
  var sheet = Sheet(text, separator_of(text, "color,"), order, ["color"])
  color_column = sheet.required_column("color")
  var colors = copy order.colors, stock = Pile(), total: Quantity = 0
  for garment, _ in packed.counts { _ = colors.add(garment.color) }

  sheet.each_row((rows, cells) => {
    pile = rows.pile_in(cells, colors.add(name_in(cells[color_column], order.colors)))
    total = check_garment_total(total + pile.total())
    stock.add_all(pile)
  })

  stock
}
