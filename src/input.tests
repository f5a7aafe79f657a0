import ./garments { Garment, Pile }
import ./order_file
import ./packing_list
import ./stock_list

fn is_one_name(first: Str, second: Str) -> Bool {
  var names = Names()
  names.add(first) == names.add(second)
}

// The fifth is an İ that's typed as two characters, and the last is what it becomes in lower case.
const kinds_of_i: List<Text> = ["I", "i", "İ", "ı", "I\u{307}", "i\u{307}"]

test "a name matches itself in capitals and in lower case, whatever its alphabet" {
  for code in 0..0x20000 {
    letter = Char.of(u32(code)) else continue
    if not unicode.is_upper(letter) and not unicode.is_lower(letter) { continue }
    name = "a{letter}b"
    expect is_one_name(name, unicode.upper(name)) and is_one_name(name, unicode.lower(name))
  }
}

test "any kind of i stands for any other, with any accent and however that's typed" {
  accent = each("", "\u{301}", "\u{302}", "\u{307}", "\u{323}", "\u{328}\u{301}")
  (first, second) = ("K{each(kinds_of_i)}{accent}r", "k{each(kinds_of_i)}{accent}R")
  expect is_one_name(first, second) and is_one_name(unicode.nfc(first), unicode.nfd(second))
}

test "other letters and accents still tell names apart" {
  spellings = ["i", "í", "î", "ï", "ị", "j", "l", "ii", "iz", "iż", "ıs", "ış", "z", "ż", "e", "ė"]
  var names = Names()
  for spelling in spellings { expect names.add(spelling) == spelling }
}

test "each name and heading of each file may have any kind of i" {
  (ours, theirs) = (each(kinds_of_i), each(kinds_of_i))
  order = order_file.parse("""
    sizes M{ours}
    assortment A{ours} C{ours} M{theirs}=1
    ship D{ours} A{theirs}=1
    limit destination=D{theirs} assortment=A{theirs} color=C{theirs} size=M{theirs} short=0
    """)
  heading = "carton,destination,assortment,color,mi".replace("i", theirs)
  garment = Pile.of(Garment { color: "C{ours}", size: "M{ours}" }, 1)
  expect packing_list.parse("{heading}\n1,d{theirs},a{theirs},c{theirs},1", order) is [carton]
    and carton.destination == "D{ours}"
    and carton.label == "A{ours}"
    and carton.contents == garment
  expect stock_list.parse("color,m{theirs}\nc{theirs},1", order, Pile()) == garment
  expect order_file.parse("sizes dest{theirs}nation") fails InputError { line: 1, .. }
}
