import shlex
import ./input { InputError }
import ./order_file
import ./samples { heading, navy, polos }

test "reads ranges, and cartons of several colors, in the order of their numbers" {
  text = """
    {heading}
    9,Oslo,,Navy,1,,
    9,Oslo,,Red,,2,0
    ,,,,,,
    1-2, leeds ,mix,NAVY,1,2,1
    """
  cartons = parse(text, polos())
  expect cartons.map(carton => carton.number.value) == [1, 2, 9]
  expect cartons[1] == Carton {
    number: CartonNumber(2),
    destination: "Leeds",
    label: "MIX",
    contents: navy([1, 2, 1]),
  }

  expect cartons[2].label is none
  expect cartons[2].contents.beyond(navy([1])) == Pile.of(Garment { color: "Red", size: "M" }, 2)
}

test "a range keeps its leading zeros, but they don't make another carton" {
  cartons = parse("{heading}\n098-100,Oslo,,Navy,1,,\n99,Oslo,,Red,1,,", polos())
  expect cartons.map(carton => "{carton.number}") == ["098", "099", "100"]
}

test "reads a spreadsheet's export, with columns in any order and no assortments" {
  expect parse("\u{feff}Color;m;Carton;Destination;\r\nNavy;6;3;Oslo;\r\n", polos()) == [
    Carton { number: CartonNumber(3), destination: "Oslo", label: none, contents: navy([0, 6]) },
  ]
}

test "a mistake is refused with its line" {
  (row, message) = each(
    ("2,Leeds,MIX,Navy,1,2,1", "carton 2 already has a row for Navy"),
    ("2,Oslo,MIX,Red,1,2,1", "carton 2 already has another destination or assortment"),
    ("5-4,Oslo,,Navy,1,,", "expected a carton's number or a range such as 7-12, but found \"5-4\""),
    (
      "1000000000000000000,Oslo,,Navy,1,,",
      "expected a carton's number or a range such as 7-12, but found \"1000000000000000000\"",
    ),
    ("4,,MIX,Navy,1,2,1", "a name is blank"),
    ("4,Oslo,MIX,Navy,1,-2,1", "\"-2\" isn't a whole number from 0 to 1,000,000,000"),
    ("4-5,Oslo,MIX,Navy,500000000,,", "that makes more than 1,000,000,000 garments"),
  )
  expect parse("{heading}\n1-3,Leeds,MIX,Navy,1,2,1\n{row}", polos()) fails InputError {
    message,
    line: 3,
  }
}

test "no column is skipped, since it could hold garments" {
  expect parse("{heading},XL", polos()) fails InputError {
    message: "the column \"xl\" isn't one of the order's sizes",
    ..,
  }

  expect parse("{heading},\n1,Oslo,,Navy,,,,7", polos()) fails InputError {
    message: "\"7\" is in a column with no heading",
    line: 2,
  }

  expect parse("{heading},m", polos()) fails InputError { line: 1, .. }
  expect parse("", polos()) fails InputError { message: "there's no carton column", .. }
}

test "a written packing list reads back, whatever its names" {
  name = each("Oslo", "São Paulo", "a, \"b\"; c", "=1+1", "'s-Hertogenbosch", "007", "MAR12")
  var contents = navy([1, 0, 2])
  contents.add(Garment { color: name, size: "M" }, 3)
  cartons: List<Carton> = [
    Carton { number: CartonNumber(0), destination: name, label: none, contents },
    Carton {
      number: CartonNumber(340123451234567895),
      destination: "Leeds",
      label: name,
      contents,
    },
  ]
  expect parse(format(cartons, polos()), polos()) == cartons
}

// Pieces of names that mean something to a CSV reader, a spreadsheet or this format.
const awkward: List<Text> = [
  ",", ";", "|", "\"", "'", "=", "-", "+", "@", " ", "0", "1", "é", "TRUE", "color", "Carton",
]

type Piece = Int where 0 <= it < 16
type Name = List<Piece> where 1 <= it.size <= 4

fn quoted(name: Name) -> Text { shlex.quote(name.map(piece => awkward[piece]).join("")) }

test "a written packing list reads back, with any names that an order accepts" (
  names: [Name; 4],
  number: u32,
  count: u16,
) {
  (size, color, label, destination) =
    (quoted(names[0]), quoted(names[1]), quoted(names[2]), quoted(names[3]))
  order = order_file.parse("""
    sizes {size}
    assortment {label} {color} {size}=1
    ship {destination} {label}=1
    limit short=0
    """) catch _ {
    return
  }

  lot = order.lots()[0]
  contents = lot.pile.times(Int(count) + 1)
  carton = Carton {
    number: CartonNumber(number),
    destination: lot.destination,
    label: lot.assortment,
    contents,
  }

  expect parse(format([carton], order), order) == [carton]
}

test "a name of the order keeps the apostrophe that it starts with" {
  order = polos("assortment RETRO \"'70s Brown\" M=6\nlimit short=0")
  expect parse("{heading}\n1,Oslo,RETRO,'70s Brown,,6,", order)[0].contents == order.mixes["RETRO"]
}

test "a typed packing list may spell any name as the order does" {
  name = copy (each("", "'", "''") + each(awkward) + each("", "70s", "07", "'")).trim()
  word = shlex.quote(name)
  is_reserved = name.is_empty() or name.has('=') or name is "color" | "Carton"
  if is_reserved { return }

  order = order_file.parse(
    "sizes {word}\nassortment {word} {word} {word}=1\nship {word} {word}=1\nlimit short=0"
  )
  cell = "\"{name.replace("\"", "\"\"")}\""
  contents = Pile.of(Garment { color: name, size: name }, 1)
  expect parse("carton,destination,assortment,color,{cell}\n1,{cell},{cell},{cell},1", order)
    == [Carton { number: CartonNumber(1), destination: name, label: name, contents }]
}

// An order that has each of the names as a size, a color, an assortment and a destination, and the
// cartons that fill it.
fn shipment_named(names: [Text]) -> (Order, List<Carton>) {
  var text = "limit short=0\n", cartons = List<Carton>()
  for at, name in names {
    word = shlex.quote(name)
    color = if name.has('=') { "Navy" } else { name }  // No color can have an =.
    text.add("sizes {word}\nassortment {word} {shlex.quote(color)} {word}=1\n")
    text.add("ship {word} {word}=1\n")
    contents = Pile.of(Garment { color, size: name }, 1)
    cartons.push(Carton { number: CartonNumber(at, 3), destination: name, label: name, contents })
  }

  (order_file.parse(text), cartons)
}

const codes: List<Text> = [
  "Red", "A1", "0042", "1E5", "3-4", "MAR12", "TRUE", "400638133393", "-5", "+2", "São 2", "a@b",
  "a,=b", "a;@b", "a, -b", "\"=a", "'a", "'70s", "''7", "'=a", "'true",
]

const formulas: List<Text> = ["=1+1", "@Red", "-A1", "+Tall", "-1-1", "＝1", "@a,=b", "-5;=a"]

test "any CSV reader gets each name as it's spelled, with a ' before it only if it's a formula" {
  name = each(codes + formulas)
  cell = if formulas.has(name) { "'{name}" } else { name }
  (order, cartons) = shipment_named([name])
  saved = format(cartons, order)
  expect csv.rows(saved, ',') == [
    fixed_headings + [cell],
    ["000", cell, cell, if name.has('=') { "Navy" } else { cell }, "1"],
  ]

  expect parse(saved, order) == cartons
}

test "of two names that differ by an apostrophe, one gets another only if it would be misread" {
  (name, twin, cells) = each(
    ("A1", "'A1", "A1 ''A1"),
    ("@Red", "'@Red", "'@Red ''@Red"),
    ("Red", "'Red", "Red 'Red"),
    ("'70s", "''70s", "'70s '''70s"),
  )
  (order, cartons) = shipment_named([name, twin])
  expect csv.rows(format(cartons, order), ',')[1..].map(row => copy row[1]).join(" ") == cells
}

// Lists were once saved with a ' wherever a spreadsheet might change a cell.
fn saved_for_a_spreadsheet(names: [Text], cartons: [Carton]) -> Text {
  var sheet = csv.Writer.for_people(',', [:codes, :words, :codes, :words])
  sheet.write_row(fixed_headings + names)
  for carton in cartons {
    garment = carton.contents.only_garment() else panic("these cartons hold one garment")
    counts = names.map(size => "{carton.contents.count(Garment { ..garment, size })}")
    start: List<Text> = ["{carton.number}", garment.size, garment.size, garment.color]
    sheet.write_row(start + counts)
  }

  "\u{feff}" + sheet.take_text()
}

test "a list of today's or of the earlier kind reads back, wherever its names have apostrophes" {
  (start, end) = (each("", "@", "7", "a,", "7;", "@a,", "\""), each("a", "7", "=a", "@a", "true"))
  spellings = ["", "'", "''"].flat_map(first => {
    ["", "'", "''"].map(second => "{first}{start}{second}{end}")
  })

  for first in spellings {
    for second in spellings {
      names = Set.of([first, second]).keys()
      (order, cartons) = shipment_named(names)
      expect parse(format(cartons, order), order) == cartons
      expect parse(saved_for_a_spreadsheet(names, cartons), order) == cartons
    }
  }
}

fn reads_back_with(size: Str, destination: Str) -> Bool {
  order = order_file.parse(
    "sizes {size}\nassortment A Navy {size}=1\nship {destination} A=1\nlimit short=0"
  )
  contents = order.mixes["A"]
  cartons: List<Carton> = [Carton { number: CartonNumber(1), destination, label: "A", contents }]
  parse(format(cartons, order), order) == cartons
}

test "a saved list reads back, though a size is full of semicolons" {
  expect reads_back_with("S;M;L;XL;XXL;3XL", "Leeds;North")
}

test "a saved list reads back, however many separators of any kind its names have" {
  (mark, in_size, in_row) = (each(",", ";", "|"), each(0..10), each(0..10))
  expect reads_back_with("S" + "{mark}M".repeat(in_size), "Leeds" + "{mark}N".repeat(in_row))
}
