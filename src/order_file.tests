import shlex
import ./samples { navy }

const start = """
  sizes S M L
  assortment MIX Navy S=1 M=2 L=1
  ship Leeds MIX=10
  limit short=5%
  """

const needs_quotes = "put a name that has an apostrophe or a quotation mark in quotes"

test "reads an order, with comments, quotes and names in any case" {
  order = parse("""
    \u{feff}# Spring polos
    sizes S M L

    assortment Mix Navy S=1 m=2  # a fixed mix
    assortment DUO NAVY L=3 "Off White" L=3
    ship "New York" MIX=10 duo=2
    limit destination color size=l short=2.5% over=4
    limit short=9
    full-cartons-only
    """)
  expect order.colors.all == ["Navy", "Off White"]
  expect order.mixes["DUO"].total() == 6
  expect order.lots()[0] == Line { destination: "New York", assortment: "Mix" }.lot(navy([10, 20]))
  expect order.is_full_cartons_only

  level = Level { destination: :apart, color: :apart, size: :only("L") }
  expect order.limits == [
    Limit { level, side: :short, allowance: :percent(2.5) },
    Limit { level, side: :over, allowance: :garments(4) },
    Limit { level: Level {}, side: :short, allowance: :garments(9) },
  ]
}

fn split_word(key: Str, split: Split) -> Text {
  match split {
    :together => ""
    :apart => key
    :only(name) => "{key}={name}"
  }
}

test "reads a limit at every kind of level" {
  level = Level {
    destination: each(Split.together, Split.apart, Split.only("Leeds")),
    assortment: each(Split.together, Split.apart, Split.only("MIX")),
    color: each(Split.together, Split.apart, Split.only("Navy")),
    size: each(Split.together, Split.apart, Split.only("M")),
  }

  words = [
    split_word("size", level.size),
    split_word("destination", level.destination),
    split_word("color", level.color),
    split_word("assortment", level.assortment),
  ]
  expect parse("{start}\nlimit {words.join(" ")} over=7").limits[1]
    == Limit { level, side: :over, allowance: :garments(7) }
}

test "a mistake is refused with its line" {
  (line, message) = each(
    ("sizes s", "the size S is listed twice"),
    ("sizes Color", "a size can't be named Color, which is another column of the packing list"),
    ("sizes \"\"", "a name is blank"),
    ("sizes \"X\u{1b}L\"", "a name has a control character in it"),
    ("ship L'Aquila MIX=1", needs_quotes),
    ("ship 's-Hertogenbosch MIX=1", "a quote isn't closed"),
    ("assortment mix Navy S=1", "the assortment MIX is defined twice"),
    ("assortment B S=1", "expected a color before S=1"),
    ("assortment B Navy S=1 M 2", "expected SIZE=COUNT after the color \"M\""),
    ("assortment B Navy S=1 S=2", "Navy S is listed twice"),
    ("assortment B Navy XL=1", "no earlier line has the size \"XL\""),
    ("assortment B Navy S=0", "the assortment B is empty"),
    ("assortment B Navy S=1000000000 M=1", "that makes more than 1,000,000,000 garments"),
    ("ship Oslo", "expected a destination, and then ASSORTMENT=CARTONS"),
    ("ship New York MIX=1", "expected ASSORTMENT=CARTONS, but found \"York\""),
    ("ship leeds MIX=1", "MIX is ordered twice for Leeds"),
    ("ship Oslo MIX=-1", "\"-1\" isn't a whole number from 0 to 1,000,000,000"),
    ("ship Oslo MIX=250000000", "that makes more than 1,000,000,000 garments"),
    ("limit size", "a limit needs short= or over="),
    ("limit size=S size=M short=1", "size is given twice"),
    ("limit color=Red short=1", "no earlier line has the color \"Red\""),
  )
  expect parse("{start}\n{line}") fails InputError { message, line: 5 }
}

test "an order needs cartons, and a limit on every shortage" {
  expect parse("") fails InputError { message: "no cartons are ordered", .. }
  expect parse(start.replace("short=5%", each("over=5%", "size=M short=5%"))) fails InputError {
    message: "no limit on shortages covers Navy S for Leeds",
    ..,
  }
}

test "a line is refused if a part of it might be dropped by mistake" {
  (line, message) = each(
    (
      "assortment DUO Navy M=3  #214 M=3",
      "put a space after # to start a comment, or put the name \"#214\" in quotes",
    ),
    ("assortment DUO Black\\White M=3", "put a name that has a backslash in single quotes"),
    (
      `assortment DUO 'Navy\' M=3 Black\White M=3`,
      "put a name that has a backslash in single quotes",
    ),
    ("assortment DUO Rock-'n'-Roll M=3", needs_quotes),
    ("assortment DUO US$'5' M=3", needs_quotes),
    ("# XL has to be complete\rlimit size=L short=0", "a CR isn't followed by an LF"),
  )
  expect parse("{start}\n{line}") fails InputError { message, line: 5 }
}

// Each place where an order has a name.
const lines_with_a_name: List<Text> = [
  "sizes XL NAME",
  "assortment DUO Navy M=3 NAME M=3",
  "assortment 'NAME' Navy M=3\nship Oslo MIX=1 NAME=2",
  "ship NAME MIX=1",
  "ship 'NAME' MIX=1\nlimit short=0 destination=NAME over=0",
]

test "a name without quotes is read as it was typed, or refused" {
  sign = each("!#$%&()*+,-./:;<>?@[\\]^_`\{|}~é".char_list())
  name = each("{sign}7", "7{sign}7", "7{sign}", "{sign}{sign}7")
  line = each(lines_with_a_name)
  quoted = parse("{start}\n{line.replace("'NAME'", "NAME").replace("NAME", "'{name}'")}")
  expect [quoted.sizes, quoted.colors, quoted.assortments, quoted.destinations].any(
    names => names.all.has(name)
  )

  bare = parse("{start}\n{line.replace("NAME", name)}") catch _ {
    expect name.starts_with("#") or name.has('\\')
    return
  }

  expect bare == quoted
}

// The last one is an e with an accent of its own.
const letters_and_digits: List<Text> = ["a", "7", "é", "Ж", "東", "٣", "½", "e\u{301}"]

// Returns every way to string together `count` of the pieces.
fn strings_of(pieces: [Text], count: Int) -> List<Text> {
  if count == 0 { return [""] }
  strings_of(pieces, count - 1).flat_map(first => pieces.map(piece => first + piece))
}

test "a name without quotes keeps its apostrophes wherever they are, or is refused" {
  for inside in strings_of(["'", "a", "7", "é", "-", ".", "$"], each(0..=4)) {
    name = "{inside}s"
    order = parse("{start}\nship {name} MIX=1") catch _ {
      expect name.has('\'')
      continue
    }

    expect order.destinations.all == ["Leeds", name]
  }
}

test "no quote opens straight after a letter or digit, in any name or alphabet" {
  (before, mark) = (each(letters_and_digits), each("'", "\""))
  name = "{before}{mark}{each("", "x", "x{mark}", "x{mark}y", " x{mark}", "{mark}")}"
  line = each(lines_with_a_name).replace("'NAME'", "A").replace("NAME", name)
  expect parse("{start}\n{line}") fails InputError { message: needs_quotes, .. }
}

test "a name in quotes is read as it was typed, whatever it holds" {
  for inside in strings_of(["'", "\"", "\\", "a", " ", "#", "$", "="], each(0..=3)) {
    name = "a{inside}7"
    var spellings = ["'{name.replace("'", `'\''`)}'", "'{name.replace("'", `'"'"'`)}'"]
    if not name.has('\\') { spellings[0] = "\"{name.replace("\"", `\"`)}\"" }
    for typed in spellings {
      order = parse("{start}\nship {typed} MIX=1\nlimit destination={typed} over=0  # it's \"")
      expect order.destinations.all == ["Leeds", name]
    }
  }
}

test "any mix of quotes and backslashes is read as a shell would, or refused" {
  for typed in strings_of(["'", "\"", "\\", "é", " ", "#", "$"], each(1..=5)) {
    words = split_words("sizes {typed}") catch _ { continue }
    expect shlex.split("sizes {typed}", skip_comments: true) == words.map(word => copy word.text)
  }
}

test "a ship line that has lost its keyword or its destination is refused, however its cartons are typed" {
  (name, quoted) = each(("B", "B"), ("B", "'B'"), ("Men's B", "\"Men's B\""), ("B=2", "B=2"))
  count = each("50", "0", "007", "99999999999999999999")
  cartons = "{quoted}={each(count, "\"{count}\"")}"
  lines = "{start}\nassortment \"{name}\" Navy L=24\nassortment C Navy M=6"
  words = ["ship", "Oslo", cartons, "C=1"] + each([], ["MIX=2"])
  lost = each(0, 1)
  line = (words[..lost] + words[lost + 1..]).join(" ")
  expect parse("{lines}\n{line}") fails InputError { line: 7, .. }
}

test "a destination may have an = if it can't be taken for cartons" {
  (typed, name) = each(
    ("\"B=50\"", "B=50"),
    ("'B=50'", "B=50"),
    (`'Men'\''s=5'`, "Men's=5"),
    ("B=", "B="),
    ("B=5a", "B=5a"),
    ("B=5=x", "B=5=x"),
    ("50", "50"),
  )
  expect parse("{start}\nship {typed} MIX=1").destinations.all == ["Leeds", name]
}

test "a comment may hold anything" {
  remark = each("", " it's", " \"", " #214", " a\\b\\", "\tnote", "# note")
  line = "assortment DUO \"Navy #2\" M=3 '#214' M=3"
  expect parse("{start}\n#ship{remark}\n{line} #{remark}") == parse("{start}\n{line}")
}
