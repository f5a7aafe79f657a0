// Packers who do just what the printed report tells them. They see only text, and share no code
// with the program. No name may have a space or a comma in it.

// Counts by color and size.
pub type Contents = Map<(Text, Text), Int>

pub data Parcel { destination: Text = "", label: Text = "", contents: Contents = Map() }

pub data Floor {
  shipping: Map<Int, Parcel>,
  held: Map<Int, Parcel> = Map(),
  loose: Contents = Map(),
  actions: Map<Int, Text> = Map(),  // What was done to each carton that was changed.
}

data CannotFollow { carton: Int, reason: Text }

fn number_in(text: Str) -> Int { text.to_int() else panic("expected a number") }

fn change(edit contents: Contents, garment: (Text, Text), by: Int) {
  contents.get_or_insert(garment, 0) += by
  contents.retain((_, count) => count != 0)
}

pub fn read_list(text: Str) -> Map<Int, Parcel> {
  rows = text.lines().map(line => line.split(',').list())
  var parcels = Map<Int, Parcel>()
  for row in rows[1..] {
    edit parcel =
      parcels.get_or_insert(number_in(row[0]), Parcel { destination: row[1], label: row[2] })
    for at in 4..row.size {
      change(edit parcel.contents, (row[3], rows[0][at]), number_in(row[at]))
    }
  }

  parcels
}

// Returns the rows of one of the report's tables, without their blank cells.
pub fn rows_under(title: Str, report: Str) -> List<List<Text>> {
  lines = report.lines()
  start = lines.find(title) else return []
  var rows = List<List<Text>>()
  for line in lines[start + 2..] {
    if line.is_empty() { break }
    rows.push(
      line.split_text("  ").filter(cell => not cell.is_blank()).map(cell => copy cell.trim())
    )
  }

  rows
}

// Returns the numbers that "7" or "7-12" stands for.
pub fn numbers_in(range: Str) -> List<Int> {
  (from, to) = range.cut('-')
  List.filled_by(number_in(to else from) - number_in(from) + 1, at => number_in(from) + at)
}

// Garments are all taken out before any are put in, so only the final count on the table matters.
pub fn follow(report: Str, packing_list: Str, loose: Contents) -> Floor {
  var floor = Floor { shipping: read_list(packing_list), loose }
  for row in rows_under("Proposed changes", report) {
    for carton in numbers_in(row[0]) { floor.follow_row(carton, row[1..]) }
  }

  floor
}

fn Floor.follow_row(edit self, carton: Int, row: [Text]) {
  if @actions.has(carton) { fail CannotFollow { carton, reason: "it has two rows" } }
  @actions[carton] = row[0]
  if @shipping.has(carton) == (row[0] == "new carton") {
    fail CannotFollow { carton, reason: "only a new carton has a new number" }
  }

  var parcel = @shipping.swap_remove(carton) else Parcel {}
  match row {
    ["hold back"] => @held[carton] = parcel
    ["relabel", destination, label] => @shipping[carton] = Parcel { ..parcel, destination, label }
    ["repack" | "new carton", destination, label, moves] => {
      @move_garments(carton, edit parcel.contents, moves)
      @shipping[carton] = Parcel { ..parcel, destination, label }
    }
    ["empty", moves] => {
      @move_garments(carton, edit parcel.contents, moves)
      if not parcel.contents.is_empty() { fail CannotFollow { carton, reason: "it isn't empty" } }
    }
    else => fail CannotFollow { carton, reason: "its row makes no sense" }
  }
}

// Follows a text such as "take out Navy S=1 M=2, White M=2; put in Navy L=1".
fn Floor.move_garments(edit self, carton: Int, edit contents: Contents, moves: Str) {
  for move in moves.split_text("; ") {
    (sign, verb) = if move.starts_with("put in ") { (1, "put in ") } else { (-1, "take out ") }
    garments = move.strip_prefix(verb) else fail CannotFollow { carton, reason: move }
    for group in garments.split_text(", ") {
      words = group.words().list()
      for word in words[1..] {
        (size, some(count)) = word.cut('=') else fail CannotFollow { carton, reason: word }
        change(edit contents, (words[0], size), sign * number_in(count))
        change(edit @loose, (words[0], size), -sign * number_in(count))
      }
    }

    if contents.any((_, count) => count < 0) {
      fail CannotFollow { carton, reason: "it lacks what's to be taken out" }
    }
  }
}

pub fn count_in(parcels: Map<Int, Parcel>, garment: (Text, Text)) -> Int {
  parcels.values().sum(parcel => parcel.contents.get(garment) else 0)
}

pub fn garments_in(parcels: Map<Int, Parcel>) -> Contents {
  together(parcels.values().map(parcel => parcel.contents))
}

pub fn together(piles: [Contents]) -> Contents {
  var all: Contents = Map()
  for pile in piles {
    for garment, count in pile { change(edit all, garment, count) }
  }

  all
}
