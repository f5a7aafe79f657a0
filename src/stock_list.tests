import ./garments { Garment }
import ./input { InputError }
import ./samples { navy, polos }

fn stock_in(text: Str) -> Pile { parse(text, polos(), Pile()) }

expect stock_in("color,S,M\nNavy,1,\n,,\n navy ,2,5") == navy([3, 5])
expect stock_in("\u{feff}l;Color;\r\n4;NAVY;\r\n") == navy([0, 0, 4])
expect stock_in("color,S\nNavy,999999999\nNavy,1") == navy([1_000_000_000])

test "there may be no rows" {
  expect stock_in(each("color", "color,S,M\n", "color;S\r\n")).is_empty()
}

test "a color that the order lacks is spelled as in the packing list" {
  red = Garment { color: "Red", size: "M" }
  expect parse("color,M\nRED,2\nred,3", polos(), Pile.of(red, 1)) == Pile.of(red, 5)
}

test "a mistake is refused" {
  (text, message, line) = each(
    ("", "there's no color column", none),
    ("S,M\n1,2", "there's no color column", none),
    ("color,XL", "the column \"xl\" isn't one of the order's sizes", none),
    ("color,carton,S", "the column \"carton\" isn't one of the order's sizes", none),
    ("color,S,\nNavy,1,7", "\"7\" is in a column with no heading", some(2)),
    ("color,S\n,1", "a name is blank", some(2)),
    ("color,S\nNavy,1.5", "\"1.5\" isn't a whole number from 0 to 1,000,000,000", some(2)),
    ("color,S\nNavy,1000000000\nRed,1", "that makes more than 1,000,000,000 garments", some(3)),
  )
  expect stock_in(text) fails InputError { message, line }
}
