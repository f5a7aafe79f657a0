// What the readers of the order and of the packing list share.
import unicode
import ./garments { Quantity, max_garments, parse_quantity }

// A mistake in a file. It has no line if it's about the file as a whole.
pub data InputError { message: Text, line: Int? = none }

pub fn invalid(take message: Text) -> InputError { InputError { message } }

pub fn read_quantity(text: Str) -> Quantity {
  parse_quantity(text)
    else fail invalid("\"{text}\" isn't a whole number from 0 to {max_garments.with_commas()}")
}

pub fn check_garment_total(total: Int) -> Quantity {
  Quantity.of(total) else fail invalid("that makes more than {max_garments.with_commas()} garments")
}

const dot_above = '\u{307}'

// Two spellings are one name if they have the same key. Turkish pairs I with ı and İ with i, and
// nothing says which language a name is in, so all four are one letter.
pub fn name_key(name: Str) -> Text {
  usual = unicode.name_key(name)  // This turns İ into an i and a dot above.
  if not usual.contains("ı") and not usual.contains("{dot_above}") { return usual }

  var key = "", is_on_i = false
  for char in unicode.nfd(usual.replace("ı", "i")).chars {
    if unicode.category(char) is not :nonspacing_mark { is_on_i = char == 'i' }
    if not (is_on_i and char == dot_above) { key.push_char(char) }
  }

  unicode.nfc(key)
}

// Names that people type. Of two spellings of one name, the first is kept.
pub type Names { positions: Map<Text, Int> = Map(), pub readonly all: List<Text> = [] }

pub fn Names.new() -> Names { Names {} }

pub fn Names.position(self, typed: Str) -> Int? { @positions.get(name_key(typed)) }

pub fn Names.find(self, typed: Str) -> Text? { @all[try @position(typed)] }

// Adds the name if it's new, and returns the spelling that's kept.
pub fn Names.add(edit self, typed: Str) -> Text {
  if @find(typed) is some(known) { return known }

  name = unicode.trim(typed)
  if name.is_empty() { fail invalid("a name is blank") }
  if name.chars.any(char => char.is_unsafe_to_print() or char is '\n' | '\t') {
    fail invalid("a name has a control character in it")
  }

  @positions[name_key(name)] = @all.size
  @all.push(name)
  name
}
