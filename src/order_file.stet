// Reads an order. README.md describes the format.
import unicode
import ./garments { Garment, Pile, Quantity }
import ./input { InputError, Names, check_garment_total, invalid, name_key, read_quantity }
import ./limits { Allowance, Limit, LimitIndex, Side }
import ./order { Line, Order }
import ./packing_list { fixed_headings }
import ./totals { Level, Lot, Split }
import ./words { Word, split_words }

type Reader { order: Order = Order {}, garments: Quantity = 0 }

pub fn parse(text: Str) -> Order {
  claim if succeeds { are_shortages_limited(result.limits, result.lots()) }

  var reader = Reader {}
  for at, line in text.trim_prefix("\u{feff}").lines() {
    reader.read_line(line) catch e { fail InputError { ..e, line: at + 1 } }
  }

  if reader.order.cartons.is_empty() { fail invalid("no cartons are ordered") }
  check_shortages_are_limited(reader.order)
  reader.order
}

spec fn are_shortages_limited(limits: [Limit], ordered: [Lot]) -> Bool {
  every lot in ordered {
    every garment, _ in lot.pile.counts {
      any limit in limits {
        limit.side is :short and limit.level.scope_of(limit.level.cell(lot, garment)) is not none
      }
    }
  }
}

// Without this, a forgotten limit would make an empty shipment acceptable.
fn check_shortages_are_limited(order: Order) {
  claim if succeeds { are_shortages_limited(order.limits, order.lots()) }

  index = LimitIndex(order.limits.filter(limit => limit.side is :short))
  for lot in order.lots() {
    for garment, _ in lot.pile.counts {
      if not index.covers(lot, garment) {
        fail invalid(
          "no limit on shortages covers {garment.color} {garment.size} for {lot.destination}"
        )
      }
    }
  }
}

fn Reader.read_line(edit self, line: Str) {
  words = split_words(line)
  keyword = words.first() else return
  rest = words[1..].map(word => copy word.text)
  match keyword.text {
    "sizes" => @read_sizes(rest)
    "assortment" => @read_assortment(rest)
    "ship" => @read_ship(words[1..])
    "limit" => @read_limit(rest)
    "full-cartons-only" if rest.is_empty() => @order.is_full_cartons_only = true
    else => fail invalid("expected sizes, assortment, ship, limit, or full-cartons-only by itself")
  }
}

fn declared(names: Names, noun: Str, typed: Str) -> Text {
  names.find(typed) else fail invalid("no earlier line has the {noun} \"{typed}\"")
}

// sizes S M L
fn Reader.read_sizes(edit self, words: [Text]) {
  for word in words {
    if @order.sizes.find(word) is some(size) { fail invalid("the size {size} is listed twice") }
    size = @order.sizes.add(word)
    if fixed_headings.has(name_key(size)) {
      fail invalid("a size can't be named {size}, which is another column of the packing list")
    }
  }
}

// assortment DUO Navy S=1 M=2 White S=1 M=2
fn Reader.read_assortment(edit self, words: [Text]) {
  typed = words.first() else fail invalid("expected an assortment's name")
  name = @order.assortments.add(typed)
  if @order.mixes.has(name) { fail invalid("the assortment {name} is defined twice") }

  var mix = Pile(), current_color: Text? = none
  for word in words[1..] {
    (size, some(count)) = word.cut_last('=') else {
      current_color = @order.colors.add(word)
      continue
    }

    color = current_color else fail invalid("expected a color before {word}")
    garment = Garment { color, size: declared(@order.sizes, "size", size) }
    if mix.count(garment) > 0 { fail invalid("{color} {garment.size} is listed twice") }
    mix.add(garment, read_quantity(count))
  }

  check_colors_have_sizes(words[1..])
  if check_garment_total(mix.total()) == 0 { fail invalid("the assortment {name} is empty") }
  @order.mixes[name] = mix
}

// Otherwise "M 2", typed for "M=2", would be read as two colors and dropped from the mix.
fn check_colors_have_sizes(words: [Text]) {
  for at, word in words {
    is_before_size = words.get(at + 1) is some(next) and next.has('=')
    if not word.has('=') and not is_before_size {
      fail invalid("expected SIZE=COUNT after the color \"{word}\"")
    }
  }
}

// ship Hamburg DUO=20 NAVY-M=5
fn Reader.read_ship(edit self, words: [Word]) {
  [typed, _, ..] = words else fail invalid("expected a destination, and then ASSORTMENT=CARTONS")
  if ends_in_count(typed.text) and not typed.is_quoted {
    fail invalid("expected a destination before {typed.text}, or put that name in quotes")
  }

  destination = @order.destinations.add(typed.text)
  for word in words[1..] {
    (name, some(digits)) = word.text.cut_last('=')
      else fail invalid("expected ASSORTMENT=CARTONS, but found \"{word.text}\"")
    assortment = declared(@order.assortments, "assortment", name)
    line = Line { destination, assortment }
    if @order.cartons.has(line) {
      fail invalid("{assortment} is ordered twice for {destination}")
    }

    count = read_quantity(digits)
    @garments = check_garment_total(@garments + count * @order.mixes[assortment].total())
    if count > 0 { @order.cartons[line] = count }
  }
}

// Such a word is cartons, and they'd be dropped from the order if it were taken for a destination.
fn ends_in_count(word: Str) -> Bool {
  (_, some(count)) = unicode.trim(word).cut_last('=') else return false
  not count.is_empty() and count.chars.all(char => unicode.is_digit(char))
}

// limit destination color size=XL short=3% over=10
fn Reader.read_limit(edit self, words: [Text]) {
  var level = Level {}, allowances = List<(Side, Allowance)>(), seen = Set<Text>()
  for word in words {
    (key, value) = word.cut('=')
    if not seen.add(key) { fail invalid("{key} is given twice") }
    match key {
      "destination" => level.destination = read_split(@order.destinations, key, value)
      "assortment" => level.assortment = read_split(@order.assortments, key, value)
      "color" => level.color = read_split(@order.colors, key, value)
      "size" => level.size = read_split(@order.sizes, key, value)
      "short" => allowances.push((:short, read_allowance(key, value)))
      "over" => allowances.push((:over, read_allowance(key, value)))
      else => fail invalid(
        "expected destination, assortment, color, size, short or over, but found \"{key}\""
      )
    }
  }

  if allowances.is_empty() { fail invalid("a limit needs short= or over=") }
  for (side, allowance) in allowances { @order.limits.push(Limit { level, side, allowance }) }
}

fn read_split(names: Names, noun: Str, value: Str?) -> Split {
  if value is some(typed) { :only(declared(names, noun, typed)) } else { :apart }
}

fn read_allowance(key: Str, value: Str?) -> Allowance {
  if value is some(text) and Allowance.parse(text) is some(allowance) { return allowance }
  fail invalid(
    "expected a number of garments or a percentage up to 100, as in {key}=12 or {key}=2.5%"
  )
}
