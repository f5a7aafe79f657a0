// These tests run the real main on a simulated machine.
import server/scenarios { CommandResult, read_file, run_command, write_file }
import ./large_worlds { mixed_up }
import ./packers { Contents, Floor, count_in, garments_in, read_list, rows_under }
import ./samples { heading, polo_lines }
import ./small_worlds { World, small_stock, world_count }

const example_order: [u8] = embed "../example/order.txt"
const example_packing: [u8] = embed "../example/packing.csv"
const example_report: [u8] = embed "../example/report.txt"

// Runs a scene on a machine that has the program, and no files.
fn with_program(scene: fn()) { scenarios.run(main, autostart: false, scene) }

// Writes the files "order" and "packing". Each row ends with a count for each of the `sizes`.
fn write_shipment(order: Str, rows: [Str], sizes: Str = "S,M,L") {
  write_file("order", order)
  write_file("packing", "carton,destination,assortment,color,{sizes}\n{rows.join("\n")}\n")
}

fn write_example() {
  write_file("order", example_order)
  write_file("packing", example_packing)
}

fn write_world(world: World) {
  write_file("order", world.order_text)
  write_file("packing", world.packing_text)
}

fn polo_order(limit: Str) -> Text { "{polo_lines}\nlimit {limit}" }

test "the example's whole report" with scenarios {
  with_program(() => {
    write_example()
    expect run_command("order packing")
      == CommandResult { exit_code: 1, stdout: example_report.utf8_lossy() }
  })
}

test "a shipment within its limits is acceptable" with scenarios {
  with_program(() => {
    write_shipment(polo_order("size short=5%"), [
      "1-3,Leeds,,Navy,1,2,1", "4,Leeds,,Navy,,6,", "5,Leeds,,Navy,,5,", "6-7,Oslo,,Navy,1,2,1",
    ])
    expect run_command("order packing --brief")
      == CommandResult { stdout: "ACCEPTABLE: every carton may ship, and every limit holds.\n" }
  })
}

test "cartons can be emptied, and new ones packed" with scenarios {
  with_program(() => {
    write_shipment(polo_order("short=0"), [
      "1-3,Leeds,,Navy,1,2,1", "4-5,Oslo,,Navy,1,2,1", "6-8,Leeds,,Navy,,4,",
    ])
    expect run_command("order packing --brief").stdout.ends_with("""
      Proposed changes
        carton  action  ship to  as     garments
        6-7     repack  Leeds    SOLID  put in Navy M=2
        8       empty                   take out Navy M=4

      PLAN: hold back 0, relabel 0 and open 3. Then 7 cartons ship, and every limit holds.

      """)

    write_shipment(polo_order("short=0"), [
      "1-3,Leeds,,Navy,1,2,1", "4-5,Oslo,,Navy,1,2,1", "6,Leeds,,Navy,,12,",
    ])
    expect run_command("order packing --brief").stdout.contains("""
      6       repack      Leeds    SOLID  take out Navy M=6
        7       new carton  Leeds    SOLID  put in Navy M=6
      """)
  })
}

test "when nothing can help, it says which garments are missing" with scenarios {
  with_program(() => {
    // With only four S, a MIX carton is lost, and no other assortment can carry its L.
    write_shipment(polo_order("short=1"), [
      "1-3,Leeds,,Navy,1,2,1", "4-5,Leeds,,Navy,,6,", "6,Oslo,,Navy,1,2,1", "7,Oslo,,Navy,0,3,1",
    ])
    stdout = """
      Faulty cartons
        carton  destination  assortment  status
        7       Oslo         MIX         lacks Navy S=1; has extra Navy M=1

      NOT ACCEPTABLE: 1 faulty carton and 0 broken limits.

      Garments that would complete the order
        color  size  ordered  packed  missing
        Navy   S           5       4        1

      NO PLAN: no way of packing these garments keeps every limit.

      """
    expect run_command("order packing --brief") == CommandResult { exit_code: 3, stdout }
  })
}

test "it names a limit that too few garments were made for" with scenarios {
  with_program(() => {
    write_shipment(polo_order("destination color short=10%"), ["1-5,Leeds,,Navy,1,2,1"])
    result = run_command("order packing --brief")
    expect result.exit_code == 3
    expect result.stdout.contains("""
      Shortages that no repacking can mend
        where  missing  allowed
        Navy        12        2
      """)
  })
}

fn refused(message: Str) -> CommandResult {
  CommandResult { exit_code: 2, stderr: "cartons: {message}\n" }
}

test "a file that's missing or wrong is refused, with no report" with scenarios {
  with_program(() => {
    write_example()
    expect run_command("order x") == refused("\"x\": no such file or folder")
    write_shipment(polo_order("short=0"), ["1,Leeds,MIX,,1,2,1"])
    expect run_command("order packing") == refused("packing list, line 2: a name is blank")
    write_file("order", "")
    expect run_command("order packing") == refused("order: no cartons are ordered")
  })
}

test "the saved packing list is acceptable as it stands" with scenarios {
  with_program(() => {
    write_example()
    expect run_command("order packing --out revised").exit_code == 1
    expect run_command("order revised --out again").exit_code == 0
    expect read_file("again") == read_file("revised")
  })
}

test "new cartons get numbers that a packing list may have" with scenarios {
  (highest, new) = each(
    (999_999_999_999_999_997, "999999999999999998 999999999999999999"),
    (999_999_999_999_999_998, "4 6"),
  )
  with_program(() => {
    write_shipment(polo_order("short=0"), [
      "1-3,Leeds,,Navy,1,2,1",
      "5,Oslo,,Navy,1,2,1",
      "{highest},Leeds,,Navy,1,14,1",
    ])
    rows = rows_under("Proposed changes", run_command("order packing --out revised").stdout)
    expect run_command("order revised").exit_code == 0
    expect rows.filter(row => row[1] == "new carton").map(row => row[0]).join(" ") == new
  })
}

test "a shipping container code keeps the zeros that it starts with" with scenarios {
  with_program(() => {
    write_shipment(polo_order("short=100%"), ["003401234500000017,Leeds,SOLID,Navy,1,2,1"])
    expect run_command("order packing --out revised").stdout.contains("003401234500000017  relabel")
    expect read_file("revised") is some(saved) and saved.contains("003401234500000017")
  })
}

const coded_order = """
  sizes 08 10
  assortment A1 001 08=2 10=4
  assortment PACK-12 "'70s Brown" 10=12
  assortment RED @Red 08=6
  ship 0042 A1=1 PACK-12=1 RED=1
  limit short=0
  """

const accepted = CommandResult {
  stdout: "ACCEPTABLE: every carton may ship, and every limit holds.\n",
}

test "codes are saved as they are" with scenarios {
  with_program(() => {
    write_shipment(
      coded_order,
      [
        "007,0042,A1,001,2,4",
        "008,0042,RED,@Red,6,",
        "003401234500000017,0042,PACK-12,'70s Brown,,12",
      ],
      "08,10",
    )
    expect run_command("order packing --brief --out revised") == accepted
    expect read_file("revised")
      == "\u{feff}carton,destination,assortment,color,08,10\r\n"
        + "007,0042,A1,001,2,4\r\n"
        + "008,0042,RED,'@Red,6,0\r\n"
        + "003401234500000017,0042,PACK-12,'70s Brown,0,12\r\n"
    expect run_command("order revised --brief") == accepted
  })
}

test "a list that was saved with an apostrophe before every code still opens" with scenarios {
  with_program(() => {
    write_file("order", coded_order)
    write_file(
      "earlier",
      [
        "\u{feff}carton,destination,assortment,color,08,10",
        `"'007","'0042","'A1","'001","2","4"`,
        `"'008","'0042","RED","'@Red","6","0"`,
        `"'003401234500000017","'0042","'PACK-12","''70s Brown","0","12"`,
        "",
      ].join("\r\n"),
    )
    expect run_command("order earlier --brief") == accepted
  })
}

test "nothing is saved over an input, or without a plan" with scenarios {
  with_program(() => {
    write_example()
    for name in ["order", "./packing"] {
      expect run_command("order packing --out {name}") == refused("--out would overwrite an input")
    }

    write_shipment(polo_order("short=0"), [])
    expect run_command("order packing --out revised").exit_code == 3
    expect read_file("revised") is none
  })
}

// Has the packers follow a report, and checks what they end up with against the saved list and the
// rest of the report. `unpacked` has the garments of each column between packed and shipped.
fn check_by_hand(world: World, report: Str, saved: Str, unpacked: [Contents] = []) -> Floor {
  floor = packers.follow(report, world.packing_text, packers.together(unpacked))
  expect floor.shipping == read_list(saved)
  expect floor.loose.all((_, count) => count > 0)

  var balance = List<List<Text>>()
  sources = [garments_in(read_list(world.packing_text))] + unpacked
  for garment, total in packers.together(sources) {
    (shipped, held) = (count_in(floor.shipping, garment), count_in(floor.held, garment))
    loose = floor.loose.get(garment) else 0
    expect shipped + held + loose == total
    counts = sources.map(source => source.get(garment) else 0) + [shipped, held, loose]
    balance.push([garment.0, garment.1] + counts.map(count => "{count}"))
  }

  expect rows_under("Where the garments end up", report).sorted() == balance.sorted()

  for row in rows_under("Garments to ship by destination, color, size", report) {
    sent = floor.shipping.filter((_, parcel) => parcel.destination == row[0])
    expect row[4] == "{count_in(sent, (row[1], row[2]))}"
  }

  relabeled = floor.actions.count((_, action) => action == "relabel")
  opened = floor.actions.count((_, action) => action is "repack" | "empty")
  expect report.contains(
    "PLAN: hold back {floor.held.size}, relabel {relabeled} and open {opened}. "
      + "Then {floor.shipping.size} carton"
  )

  floor
}

test "the printed changes keep every garment, and give the saved list" with scenarios {
  var actions = Set<Text>(), actions_on_ranges = Set<Text>()
  with_program(
    () => for seed in 0..world_count {
      world = World(u64(seed))
      write_world(world)
      write_file("revised", "untouched")
      result = run_command("order packing --out revised")
      saved = read_file("revised") else panic("it was just written")
      changes = rows_under("Proposed changes", result.stdout)
      match result.exit_code {
        0 => expect changes.is_empty() and read_list(saved) == read_list(world.packing_text)
        1 => {
          actions.extend(check_by_hand(world, result.stdout, saved).actions.values())
          actions_on_ranges.extend(changes.filter(row => row[0].has('-')).map(row => row[1]))
          expect run_command("order revised --brief").exit_code == 0
        }
        else => expect result.exit_code == 3 and changes.is_empty() and saved == "untouched"
      }
    }
  )

  expect actions.keys().sorted() == ["empty", "hold back", "new carton", "relabel", "repack"]
  expect actions_on_ranges.size >= 3
}

test "a large shipment's printed changes keep every garment, and give the saved list" {
  var new_ranges = 0
  for seed in 0..100 {
    world = mixed_up(u64(seed), is_short: seed % 2 == 0)
    World { order, cartons, .. } = world
    advice = advise(order, cartons, Audit.of(order, cartons), effort: 200_000)
    :change(proposal) = advice else continue
    report = advice_report.text(order, cartons, none, advice, false)
    _ = check_by_hand(world, report, packing_list.format(proposal.outcome.shipped, order))
    new_ranges += rows_under("Proposed changes", report)
      .count(row => row[0].has('-') and row[1] == "new carton")
  }

  expect new_ranges > 10
}

// Returns each carton number that a run prints or saves, as it's written there.
fn numbers_shown(packing_text: Str) -> List<Text> {
  write_file("packing", packing_text)
  write_file("revised", heading)
  report = run_command("order packing --out revised").stdout
  saved = read_file("revised") else panic("it was just written")
  printed = rows_under("Cartons", report) + rows_under("Proposed changes", report)
  printed.flat_map(row => row[0].split('-').map(number => copy number))
    + saved.lines()[1..].map(row => copy row.cut(',').0)
}

test "every carton number is printed and saved with the digits that it was given" with scenarios {
  width = each(3, 18)
  with_program(
    () => for seed in 0..200 {
      world = World(u64(seed))
      write_file("order", world.order_text)
      padded_rows =
        world.packing_text.lines()[1..].map(row => "0".repeat(width - row.find_or_end(',')) + row)
      expect numbers_shown("{heading}\n{padded_rows.join("\n")}")
        == numbers_shown(world.packing_text).map(number => number.pad_start(width, '0'))
    }
  )
}

// Changes one byte, or cuts the text off there.
fn damaged(original: [u8], position: u16, new_byte: u8?) -> Text {
  var bytes = copy original
  at = Int(position) % bytes.size
  if new_byte is some(byte) { bytes[at] = byte } else { bytes.truncate(at) }
  bytes.utf8_lossy()
}

test "a damaged file is refused or reported on, with no panic" (
  is_order: Bool,
  position: u16,
  new_byte: u8?,
) {
  var order_text = example_order.utf8_lossy(), packing_text = example_packing.utf8_lossy()
  if is_order {
    order_text = damaged(example_order, position, new_byte)
  } else {
    packing_text = damaged(example_packing, position, new_byte)
  }

  order = order_file.parse(order_text) catch _ { return }
  cartons = packing_list.parse(packing_text, order) catch _ { return }
  audit = Audit.of(order, cartons)
  expect audit_report.text(order, cartons, audit, false).contains("ACCEPTABLE")
  advice = advise(order, cartons, audit)
  expect advice_report.text(order, cartons, none, advice, false).is_empty() == audit.is_acceptable()
}

const towns: List<Text> = ["Bergen", "Cork", "Ghent", "Leeds", "Lyon", "Oslo", "Porto", "Turin"]

// Writes an order of the same `lines` for eight towns. `packed` returns a town's runs of like
// cartons, as how many there are and their row from the label on.
fn write_towns(start: Str, lines: Str, packed: fn(Str) -> List<(Int, Text)>) {
  var order = "sizes S M L\n{start}\n", rows = List<Text>(), last = 0
  for town in towns {
    order.add("ship {town} {lines}\n")
    for (count, row) in packed(town) {
      rows.push("{last + 1}-{last + count},{town},{row}")
      last += count
    }
  }

  write_shipment(order, rows.map(row => row[..]))
}

fn gets_no_plan(faulty: Int, missing_rows: [Str]) -> Bool {
  result = run_command("order packing --brief")
  result.exit_code == 3 and result.stdout.ends_with("""
    NOT ACCEPTABLE: {faulty} faulty cartons and 0 broken limits.

    Garments that would complete the order
      color  size  ordered  packed  missing
      {missing_rows.join("\n  ")}

    NO PLAN: no way of packing these garments keeps every limit.

    """)
}

fn holds_back_48(shipped: Str) -> Bool {
  result = run_command("order packing --brief")
  result.exit_code == 1
    and result.stdout.ends_with(
      "PLAN: hold back 48, relabel 0 and open 0. Then {shipped} cartons ship, and every limit holds.\n"
    )
}

fn write_navy_short(lacking: Int) {
  write_towns("assortment MIX Navy S=2 M=4 L=4\nlimit color short=3%", "MIX=200", _ => {
    [(200 - lacking, "MIX,Navy,2,4,4"), (lacking, "MIX,Navy,,4,4")]
  })
}

test "a size that's too short for the mixed cartons gets NO PLAN" with scenarios {
  with_program(() => {
    write_navy_short(8)
    expect gets_no_plan(64, ["Navy   S        3200    3072      128"])
    write_navy_short(6)
    expect holds_back_48("1,552")
  })
}

// Each town lacks the S of three cartons in each color, except for Bergen's Navy.
fn write_two_colors_short(in_bergen: Int) {
  start = """
    assortment Navy-MIX Navy S=3 M=5 L=4
    assortment White-MIX White S=3 M=5 L=4
    limit destination short=3%
    """
  write_towns(start, "Navy-MIX=110 White-MIX=110", town => {
    lacking = if town == "Bergen" { in_bergen } else { 3 }
    [
      (110 - lacking, "Navy-MIX,Navy,3,5,4"),
      (lacking, "Navy-MIX,Navy,,5,4"),
      (107, "White-MIX,White,3,5,4"),
      (3, "White-MIX,White,,5,4"),
    ]
  })
}

test "a destination that may be 79 short can do without only six cartons of 12" with scenarios {
  with_program(() => {
    write_two_colors_short(4)
    expect gets_no_plan(49, [
      "Navy   S        2640    2565       75",
      "White  S        2640    2568       72",
    ])
    write_two_colors_short(3)
    expect holds_back_48("1,712")
  })
}

test "a size that's too short for any choice among several mixes gets NO PLAN" with scenarios {
  start = """
    assortment MIX Navy S=2 M=4 L=4
    assortment BIG Navy S=3 M=7 L=6
    assortment SOLID Navy M=24
    limit short=3%
    """
  with_program(() => {
    write_towns(start, "MIX=120 BIG=50 SOLID=5", _ => {
      [
        (109, "MIX,Navy,2,4,4"),
        (11, "MIX,Navy,,4,4"),
        (50, "BIG,Navy,3,7,6"),
        (5, "SOLID,Navy,,24,"),
      ]
    })

    expect gets_no_plan(88, ["Navy   S        3120    2944      176"])
  })
}

// Leeds orders `count` cartons of a mix of 2 S, 4 M and 4 L.
fn mix_order(count: Int, short: Str) -> Text {
  "sizes S M L\nassortment MIX Navy S=2 M=4 L=4\nship Leeds MIX={count}\nlimit short={short}\n"
}

// Nine cartons of the ten have to ship, and the ninth lacks its S.
fn write_nine_of_ten(stock: Str) {
  write_shipment(mix_order(10, "10%"), ["1-8,Leeds,MIX,Navy,2,4,4", "9,Leeds,MIX,Navy,,4,4"])
  write_file("stock", stock)
}

// Returns what comes before the verdict when no option is given.
fn usual_totals() -> Text {
  copy run_command("order packing").stdout.cut_text("NOT ACCEPTABLE").0
}

test "stock goes into a carton, and changes no total" with scenarios {
  with_program(() => {
    write_nine_of_ten("color,S,M\nNavy,1,\nRed,,5\nnavy,2,\n")
    stdout = usual_totals() + """
      NOT ACCEPTABLE: 1 faulty carton and 1 broken limit.

      Proposed changes
        carton  action  ship to  as   garments
        9       repack  Leeds    MIX  put in Navy S=2

      Where the garments end up
        color  size  packed  stock  shipped  held  loose
        Navy   S         16      3       18     0      1
        Navy   M         36      0       36     0      0
        Navy   L         36      0       36     0      0
        Red    M          0      5        0     0      5

      Garments to ship by destination, assortment
        destination  assortment  ordered  packed  short  over
        Leeds        MIX             100      90     10     0

      Garments to ship by destination, color, size
        destination  color  size  ordered  packed  short  over
        Leeds        Navy   S          20      18      2     0
        Leeds        Navy   M          40      36      4     0
        Leeds        Navy   L          40      36      4     0

      PLAN: hold back 0, relabel 0 and open 1. Then 9 cartons ship, and every limit holds.

      """
    expect run_command("order packing --stock stock") == CommandResult { exit_code: 1, stdout }
  })
}

test "stock counts toward what's missing" with scenarios {
  with_program(() => {
    write_nine_of_ten("color,S\nNavy,1\n")
    stdout = """
      Faulty cartons
        carton  destination  assortment  status
        9       Leeds        MIX         lacks Navy S=2

      Broken limits
        where           ordered     found   allowed
        whole shipment      100  12 short  10 (10%)

      NOT ACCEPTABLE: 1 faulty carton and 1 broken limit.

      Shortages that no repacking can mend
        where           missing  allowed
        whole shipment       11       10

      Garments that would complete the order
        color  size  ordered  packed  stock  missing
        Navy   S          20      16      1        3
        Navy   M          40      36      0        4
        Navy   L          40      36      0        4

      NO PLAN: no way of packing these garments keeps every limit.

      """
    expect run_command("order packing --stock stock --brief")
      == CommandResult { exit_code: 3, stdout }
  })
}

test "a wrong stock file is refused with no report, and is never saved over" with scenarios {
  with_program(() => {
    write_nine_of_ten("color,S,XL\nNavy,2,1\n")
    expect run_command("order packing --stock stock --brief")
      == refused("stock: the column \"xl\" isn't one of the order's sizes")
    expect run_command("order packing --stock x") == refused("stock: \"x\": no such file or folder")
    expect run_command("order packing --stock stock --out ./stock")
      == refused("--out would overwrite an input")
  })
}

// Writes a small world's files and its stock, and returns the stock as the packers count it.
fn write_stocked(world: World, stock: Pile) -> Contents {
  var text = "color,S,M\n"
  for garment, count in stock.counts {
    text.add("{garment.color},{if garment.size == "S" { "{count}," } else { ",{count}" }}\n")
  }

  write_world(world)
  write_file("stock", text)
  contents_of(stock)
}

fn contents_of(pile: Pile) -> Contents {
  Map.of_pairs(pile.counts.map((garment, count) => ((garment.color, garment.size), count)))
}

test "with stock, the printed changes keep every garment, and give the saved list" with scenarios {
  var plans = 0
  with_program(
    () => for seed in 0..600 {
      world = World(u64(seed))
      stock = write_stocked(world, small_stock(u64(seed)))
      result = run_command("order packing --stock stock --out revised")
      if result.exit_code != 1 { continue }
      saved = read_file("revised") else panic("a plan is saved")
      _ = check_by_hand(world, result.stdout, saved, [stock])
      expect run_command("order revised --brief") == accepted
      plans += 1
    }
  )

  expect plans > 200
}

test "what the stock lacks is made, and nothing is saved until it has been" with scenarios {
  with_program(() => {
    write_nine_of_ten("color,S\nNavy,1\n")
    stdout = usual_totals() + """
      NOT ACCEPTABLE: 1 faulty carton and 1 broken limit.

      Garments to make
        color  size  make
        Navy   S        1

      Proposed changes
        carton  action  ship to  as   garments
        9       repack  Leeds    MIX  put in Navy S=2

      Where the garments end up
        color  size  packed  stock  made  shipped  held  loose
        Navy   S         16      1     1       18     0      0
        Navy   M         36      0     0       36     0      0
        Navy   L         36      0     0       36     0      0

      Garments to ship by destination, assortment
        destination  assortment  ordered  packed  short  over
        Leeds        MIX             100      90     10     0

      Garments to ship by destination, color, size
        destination  color  size  ordered  packed  short  over
        Leeds        Navy   S          20      18      2     0
        Leeds        Navy   M          40      36      4     0
        Leeds        Navy   L          40      36      4     0

      MAKE: 1 garment, and no fewer would do.
      PLAN: hold back 0, relabel 0 and open 1. Then 9 cartons ship, and every limit holds.

      """
    expect run_command("order packing --stock stock --make --out revised")
      == CommandResult { exit_code: 5, stdout }
    expect read_file("revised") is none
  })
}

test "it makes the size that fills cartons with the fewest garments" with scenarios {
  with_program(() => {
    order = """
      sizes S M L
      assortment NAVY Navy S=1 M=3 L=2
      assortment RED Red S=1 M=3 L=2
      ship Cork NAVY=100 RED=100
      ship Oslo NAVY=100 RED=100
      limit destination short=2%
      """
    write_shipment(order, [
      "1-97,Cork,NAVY,Navy,1,3,2",
      "98-100,Cork,NAVY,Navy,,3,2",
      "101-196,Cork,RED,Red,1,3,2",
      "197-200,Cork,RED,Red,1,,2",
      "201-298,Oslo,NAVY,Navy,1,3,2",
      "299-300,Oslo,NAVY,Navy,,3,2",
      "301-396,Oslo,RED,Red,1,3,2",
      "397-400,Oslo,RED,Red,1,,2",
    ])
    stdout = """
      Faulty cartons
        carton   destination  assortment  status
        98-100   Cork         NAVY        lacks Navy S=1
        197-200  Cork         RED         lacks Red M=3
        299-300  Oslo         NAVY        lacks Navy S=1
        397-400  Oslo         RED         lacks Red M=3

      NOT ACCEPTABLE: 13 faulty cartons and 0 broken limits.

      Garments to make
        color  size  make
        Navy   S        5

      Proposed changes
        carton   action     ship to  as    garments
        98-100   repack     Cork     NAVY  put in Navy S=1
        197-200  hold back
        299-300  repack     Oslo     NAVY  put in Navy S=1
        397-400  hold back

      MAKE: 5 garments, and no fewer would do.
      PLAN: hold back 8, relabel 0 and open 5. Then 392 cartons ship, and every limit holds.

      """
    expect run_command("order packing --make --brief") == CommandResult { exit_code: 5, stdout }
  })
}

test "it opens a good carton if that means making less" with scenarios {
  with_program(() => {
    order = """
      sizes S M L
      assortment MIX Navy S=2 M=4 L=4
      assortment ALL-M Navy M=24
      assortment ALL-L Navy L=24
      ship Leeds MIX=4 ALL-M=2 ALL-L=1
      limit assortment short=10%
      """
    write_shipment(order, [
      "1-3,Leeds,MIX,Navy,2,4,4",
      "4,Leeds,MIX,Navy,2,4,1",
      "5,Leeds,ALL-M,Navy,,24,",
      "6,Leeds,ALL-M,Navy,,15,",
      "7,Leeds,ALL-L,Navy,,,24",
    ])
    stdout = """
      Faulty cartons
        carton  destination  assortment  status
        4       Leeds        MIX         lacks Navy L=3

      Broken limits
        where  ordered    found  allowed
        ALL-M       48  9 short  4 (10%)

      NOT ACCEPTABLE: 1 faulty carton and 1 broken limit.

      Garments to make
        color  size  make
        Navy   M        5
        Navy   L        1

      Proposed changes
        carton  action  ship to  as     garments
        4       repack  Leeds    MIX    put in Navy L=3
        6       repack  Leeds    ALL-M  put in Navy M=5
        7       repack  Leeds    ALL-L  take out Navy L=2

      MAKE: 6 garments, and no fewer would do.
      PLAN: hold back 0, relabel 0 and open 3. Then 7 cartons ship, and every limit holds.

      """
    expect run_command("order packing --make --brief") == CommandResult { exit_code: 5, stdout }
  })
}

test "nothing is made if the stock will do, or if the shipment is acceptable" with scenarios {
  with_program(() => {
    write_shipment(mix_order(4, "0"), ["1-2,Leeds,MIX,Navy,2,4,4"])
    write_file("stock", "color,S,M,L\nNavy,4,9,8\n")
    stdout = """
      Broken limits
        where           ordered     found  allowed
        whole shipment       40  20 short        0

      NOT ACCEPTABLE: 0 faulty cartons and 1 broken limit.

      Proposed changes
        carton  action      ship to  as   garments
        3-4     new carton  Leeds    MIX  put in Navy S=2 M=4 L=4

      PLAN: hold back 0, relabel 0 and open 0. Then 4 cartons ship, and every limit holds.

      """
    expect run_command("order packing --stock stock --make --brief")
      == CommandResult { exit_code: 1, stdout }

    write_shipment(mix_order(10, "10%"), ["1-9,Leeds,MIX,Navy,2,4,4"])
    write_file("stock", "color,S,M,L\nNavy,2,4,4\n")
    expect run_command("order packing --stock stock --make --brief") == accepted
  })
}

test "it makes enough to come within the limits, and not to complete the order" with scenarios {
  with_program(() => {
    write_navy_short(8)
    expect run_command("order packing --brief").exit_code == 3
    result = run_command("order packing --make")
    expect rows_under("Garments to make", result.stdout) == [["Navy", "S", "32"]]
    expect result.stdout.contains("color  size  packed  made  shipped  held  loose")
    expect result.stdout.contains("\nMAKE: 32 garments, and no fewer would do.\nPLAN: ")
  })
}

test "once the printed list is in stock, the next run gives the printed plan" with scenarios {
  var lists = 0
  with_program(
    () => for seed in 0..600 {
      (world, stock) = (World(u64(seed)), small_stock(u64(seed)))
      had = write_stocked(world, stock)
      result = run_command("order packing --stock stock --make")
      expect result.exit_code is 0 | 1 | 5
      if result.exit_code != 5 { continue }

      var made = Pile()
      for row in rows_under("Garments to make", result.stdout) {
        made.add(
          garments.Garment { color: row[0], size: row[1] },
          row[2].to_int() else panic("a count"),
        )
      }

      _ = write_stocked(world, stock.plus(made))
      expect run_command("order packing --stock stock --out revised").exit_code == 1
      saved = read_file("revised") else panic("a plan is saved")
      _ = check_by_hand(world, result.stdout, saved, [had, contents_of(made)])
      lists += 1
    }
  )

  expect lists > 100
}

fn leeds_order(limits: Str) -> Text {
  """
    sizes S M L
    assortment MIX Navy S=2 M=4 L=4
    assortment NAVY-M Navy M=24
    assortment WHITE-L White L=24
    ship Leeds MIX=10 NAVY-M=5 WHITE-L=5
    {limits}
    """
}

// Carton 10 is faulty, and carton 15 has only three garments.
fn write_three_in_15(limits: Str = "limit short=12%") {
  write_shipment(leeds_order(limits), [
    "1-9,Leeds,MIX,Navy,2,4,4", "10,Leeds,MIX,Navy,,4,4", "11-14,Leeds,NAVY-M,Navy,,24,",
    "15,Leeds,NAVY-M,Navy,,3,", "16-20,Leeds,WHITE-L,White,,,24",
  ])
}

test "a thin carton is held back, and changes neither the totals nor the verdict" with scenarios {
  with_program(() => {
    write_three_in_15()
    stdout = usual_totals() + """
      NOT ACCEPTABLE: 1 faulty carton and 0 broken limits.

      Proposed changes
        carton  action     ship to  as  garments
        10      hold back
        15      hold back

      Where the garments end up
        color  size  packed  shipped  held  loose
        Navy   S         18       18     0      0
        Navy   M        139      132     7      0
        Navy   L         40       36     4      0
        White  L        120      120     0      0

      Garments to ship by destination, assortment
        destination  assortment  ordered  packed  short  over
        Leeds        MIX             100      90     10     0
        Leeds        NAVY-M          120      96     24     0
        Leeds        WHITE-L         120     120      0     0

      Garments to ship by destination, color, size
        destination  color  size  ordered  packed  short  over
        Leeds        Navy   S          20      18      2     0
        Leeds        Navy   M         160     132     28     0
        Leeds        Navy   L          40      36      4     0
        Leeds        White  L         120     120      0     0

      PLAN: hold back 2, relabel 0 and open 0. Then 18 cartons ship, and every limit holds.

      """
    expect run_command("order packing --min-fill 4") == CommandResult { exit_code: 1, stdout }
    expect stdout.contains("15      Leeds        NAVY-M      ok, part-filled with 3 of 24\n")
  })
}

test "a carton of exactly the minimum fill ships" with scenarios {
  with_program(() => {
    write_three_in_15()
    stdout = """
      Faulty cartons
        carton  destination  assortment  status
        10      Leeds        MIX         lacks Navy S=2

      NOT ACCEPTABLE: 1 faulty carton and 0 broken limits.

      Proposed changes
        carton  action     ship to  as  garments
        10      hold back

      PLAN: hold back 1, relabel 0 and open 0. Then 19 cartons ship, and every limit holds.

      """
    expect run_command("order packing --brief --min-fill 3")
      == CommandResult { exit_code: 1, stdout }
  })
}

test "a full carton ships, however few garments it holds" with scenarios {
  with_program(() => {
    order = """
      sizes S M L
      assortment DUO Navy S=1 L=1
      assortment SAMPLE Red M=3
      assortment NAVY-M Navy M=24
      ship Leeds DUO=4 SAMPLE=2 NAVY-M=10
      ship Oslo NAVY-M=10
      limit destination short=15%
      """
    write_shipment(order, [
      "1-3,Leeds,DUO,Navy,1,,1",
      "4,Leeds,DUO,Navy,1,,",
      "5-6,Leeds,SAMPLE,Red,,3,",
      "7-15,Leeds,NAVY-M,Navy,,24,",
      "16,Leeds,NAVY-M,Navy,,5,",
      "17-25,Oslo,NAVY-M,Navy,,24,",
      "26,Oslo,,Navy,,1,",
    ])
    stdout = """
      Faulty cartons
        carton  destination  assortment  status
        4       Leeds        DUO         lacks Navy L=1

      NOT ACCEPTABLE: 1 faulty carton and 0 broken limits.

      Proposed changes
        carton  action     ship to  as  garments
        4       hold back
        16      hold back
        26      hold back

      PLAN: hold back 3, relabel 0 and open 0. Then 23 cartons ship, and every limit holds.

      """
    expect run_command("order packing --brief --min-fill 6")
      == CommandResult { exit_code: 1, stdout }
  })
}

test "a thin carton is held back, and not relabeled" with scenarios {
  with_program(() => {
    write_shipment(leeds_order("limit short=12%"), [
      "1-10,Leeds,MIX,Navy,2,4,4", "11-14,Leeds,NAVY-M,Navy,,24,", "15,Leeds,WHITE-L,Navy,,3,",
      "16-20,Leeds,WHITE-L,White,,,24",
    ])
    stdout = """
      Faulty cartons
        carton  destination  assortment  status
        15      Leeds        NAVY-M      wrongly labeled WHITE-L

      NOT ACCEPTABLE: 1 faulty carton and 0 broken limits.

      Proposed changes
        carton  action     ship to  as  garments
        15      hold back

      PLAN: hold back 1, relabel 0 and open 0. Then 19 cartons ship, and every limit holds.

      """
    expect run_command("order packing --brief --min-fill 6")
      == CommandResult { exit_code: 1, stdout }
  })
}

test "a thin carton may be emptied into another" with scenarios {
  with_program(() => {
    write_shipment(leeds_order("limit short=12%\nlimit assortment=MIX short=0"), [
      "1-9,Leeds,MIX,Navy,2,4,4", "10,Leeds,MIX,Navy,2,1,4", "11-14,Leeds,NAVY-M,Navy,,24,",
      "15,Leeds,NAVY-M,Navy,,5,", "16-20,Leeds,WHITE-L,White,,,24",
    ])
    stdout = """
      Faulty cartons
        carton  destination  assortment  status
        10      Leeds        MIX         lacks Navy M=3

      Broken limits
        where  ordered    found  allowed
        MIX        100  3 short        0

      NOT ACCEPTABLE: 1 faulty carton and 1 broken limit.

      Proposed changes
        carton  action  ship to  as   garments
        10      repack  Leeds    MIX  put in Navy M=3
        15      empty                 take out Navy M=5

      PLAN: hold back 0, relabel 0 and open 2. Then 19 cartons ship, and every limit holds.

      """
    expect run_command("order packing --brief --min-fill 6")
      == CommandResult { exit_code: 1, stdout }
  })
}

test "a thin carton is held back from a plan with stock and garments to make" with scenarios {
  with_program(() => {
    write_shipment(leeds_order("limit short=12%\nlimit assortment=MIX short=0"), [
      "1-9,Leeds,MIX,Navy,2,4,4", "10,Leeds,MIX,Navy,,4,4", "11-15,Leeds,NAVY-M,Navy,,24,",
      "16-19,Leeds,WHITE-L,White,,,24", "20,Leeds,WHITE-L,White,,,2",
    ])
    write_file("stock", "color,S\nNavy,1\n")
    stdout = """
      Faulty cartons
        carton  destination  assortment  status
        10      Leeds        MIX         lacks Navy S=2

      Broken limits
        where  ordered    found  allowed
        MIX        100  2 short        0

      NOT ACCEPTABLE: 1 faulty carton and 1 broken limit.

      Garments to make
        color  size  make
        Navy   S        1

      Proposed changes
        carton  action     ship to  as   garments
        10      repack     Leeds    MIX  put in Navy S=2
        20      hold back

      MAKE: 1 garment, and no fewer would do.
      PLAN: hold back 1, relabel 0 and open 1. Then 19 cartons ship, and every limit holds.

      """
    expect run_command("order packing --brief --stock stock --make --min-fill 6")
      == CommandResult { exit_code: 5, stdout }
  })
}

test "a minimum fill is a whole number from 1 to a billion" with scenarios {
  with_program(() => {
    write_three_in_15()
    for wrong in [
      "0", "2.5", "-3", "six", "1e3", "1,000", "1000000001", "99999999999999999999", "",
    ] {
      result = run_command("order packing --min-fill {wrong}")
      expect result.exit_code == 2 and result.stdout == "" and result.stderr.contains("min-fill")
    }

    expect run_command("order packing --min-fill 1") == run_command("order packing")
    expect run_command("order packing --min-fill 1000000000")
      == run_command("order packing --min-fill 4")
  })
}

test "a thin carton is filled up from another's garments, though that's more work" with scenarios {
  with_program(() => {
    // Holding carton 15 back would leave the shipment 34 short.
    write_three_in_15("limit short=31")
    stdout = run_command("order packing --brief --min-fill 6").stdout
    expect rows_under("Proposed changes", stdout) == [
      ["10", "empty", "take out Navy M=4 L=4"],
      ["15", "repack", "Leeds", "NAVY-M", "put in Navy M=4"],
    ]
  })
}

test "a thin carton ships with a warning if the limits need it, unless garments may be made"
    with scenarios {
  with_program(() => {
    write_shipment(polo_order("short=4"), [
      "1-3,Leeds,,Navy,1,2,1", "4,Leeds,,Navy,,6,", "5,Leeds,,Navy,,2,", "6-7,Rome,,Navy,1,2,1",
    ])
    stderr = "cartons: warning: no plan was found that keeps both the limits and --min-fill, "
      + "so this one ships 1 part-filled carton of fewer than 5 garments: 5\n"
    expect run_command("order packing --min-fill 5 --out revised")
      == CommandResult { ..run_command("order packing"), exit_code: 1, stderr }
    expect run_command("order revised --brief") == accepted

    // One more S and L turn those two M into a MIX.
    result = run_command("order packing --min-fill 5 --make")
    expect result.exit_code == 5 and result.stderr == ""
    expect result.stdout.contains("\nMAKE: 2 garments, though as few as 0 might do.\n")
  })
}

test "an acceptable shipment is left alone, thin cartons and all" with scenarios {
  with_program(() => {
    write_shipment(polo_order("short=6"), [
      "1-3,Leeds,,Navy,1,2,1", "4,Leeds,,Navy,,6,", "5,Leeds,,Navy,,2,", "6-7,Oslo,,Navy,1,2,1",
    ])
    expect run_command("order packing --brief --min-fill 5 --out revised") == accepted
    expect read_list(read_file("revised") else panic("it's saved")).size == 7
    expect run_command("order packing --brief --min-fill 5 --make") == accepted
  })
}

test "with a minimum fill, the printed changes give the saved list, and each thin carton is named"
    with scenarios {
  var plans = 0, warnings = 0
  with_program(
    () => for seed in 0..600 {
      world = World(u64(seed))
      stock = write_stocked(world, if seed % 3 == 0 { small_stock(u64(seed)) } else { Pile() })
      result = run_command("order packing --stock stock --min-fill 3 --out revised")
      if result.exit_code != 1 { continue }
      saved = read_file("revised") else panic("a plan is saved")
      _ = check_by_hand(world, result.stdout, saved, [stock])

      // No carton holds more than three, so every part-filled one is thin.
      again = run_command("order revised")
      thin = rows_under("Cartons", again.stdout)
        .filter(row => row[3].contains("part-filled"))
        .map(row => row[0])
      expect again.exit_code == 0
      expect thin.join(", ") == (result.stderr.cut_text("garments: ").1 else "").trim()
      plans += 1
      if not thin.is_empty() { warnings += 1 }
    }
  )

  expect plans > 150 and warnings > 10
}

test "a name with apostrophes is refused, unless it's in quotes" with scenarios {
  with_program(() => {
    order = "sizes M\nassortment A Navy M=24\nship NAME A=5\nlimit short=0\n"
    write_shipment(order.replace("NAME", "L'Isle-d'Abeau"), ["1-5,L'Isle-d'Abeau,A,Navy,24"], "M")
    expect run_command("order packing --brief")
      == refused("order, line 3: put a name that has an apostrophe or a quotation mark in quotes")

    write_file("order", order.replace("NAME", "\"L'Isle-d'Abeau\""))
    expect run_command("order packing --brief") == accepted
  })
}

test "a ship line with no destination is refused" with scenarios {
  with_program(() => {
    order = """
      sizes M L
      assortment A Navy M=24
      assortment B Navy L=24
      assortment C Navy M=12 L=12
      ship Leeds A=100
      ship B=50 C=1
      limit short=2%
      """
    write_shipment(order, ["1-100,Leeds,A,Navy,24"], "M")
    expect run_command("order packing --brief")
      == refused("order, line 6: expected a destination before B=50, or put that name in quotes")
  })
}

test "a destination in quotes may look like cartons, and a comment may have apostrophes"
    with scenarios {
  with_program(() => {
    order = """
      sizes M
      assortment "Men's A" Navy M=24
      ship "L'Isle-d'Abeau" "Men's A"=5   # the buyer's own depot, at L'Isle
      ship "B=50" "Men's A"=1
      ship 'New York' "Men's A"=2
      limit destination="L'Isle-d'Abeau" short=0
      limit short=2%
      """
    write_shipment(
      order,
      [
        "1-5,L'Isle-d'Abeau,Men's A,Navy,24",
        "6,B=50,Men's A,Navy,24",
        "7-8,New York,Men's A,Navy,24",
      ],
      "M",
    )
    expect run_command("order packing --brief") == accepted
  })
}

const turkish_order = "sizes M\nassortment A Kırmızı M=24\nship İzmir A=5\nlimit short=0\n"

test "a Turkish name is the same name in capitals" with scenarios {
  with_program(() => {
    write_shipment(turkish_order, ["1-5,İZMİR,A,KIRMIZI,24"], "M")
    expect run_command("order packing --brief --make") == accepted
  })
}

test "I, i, İ and ı are one letter in the order, the packing list and the stock" with scenarios {
  with_program(() => {
    write_shipment(
      turkish_order,
      [
        "1-2,izmir,A,Kirmizi,24",
        "3-4,IZMIR,A,kırmızı,24",
        "5,İZMİR,A,KIRMIZI,20",
      ],
      "M",
    )
    write_file("stock", "color,M\nKIRMIZI,1\nKİRMİZİ,3\n")
    stdout = """
      Broken limits
        where           ordered    found  allowed
        whole shipment      120  4 short        0

      NOT ACCEPTABLE: 0 faulty cartons and 1 broken limit.

      Proposed changes
        carton  action  ship to  as  garments
        5       repack  İzmir    A   put in Kırmızı M=4

      PLAN: hold back 0, relabel 0 and open 1. Then 5 cartons ship, and every limit holds.

      """
    expect run_command("order packing --brief --stock stock")
      == CommandResult { exit_code: 1, stdout }
  })
}

const five_destinations = embed "../test/cases/five_destinations/"
const three_destinations = embed "../test/cases/three_destinations/"

test "a minimum fill doesn't break up hundreds of rightly packed mixed cartons" with scenarios {
  set_time_limit(120s)
  (files, min_fill) = each((five_destinations, 6), (three_destinations, 24))
  with_program(() => {
    for (name, contents) in files { write_file(name, contents) }

    // This packing of the same garments has no thin carton, and opens or holds back fewer than 70.
    expect run_command("order.txt better.csv --brief") == accepted

    result = run_command("order.txt packing.csv --brief --min-fill {min_fill} --out revised")
    expect result.exit_code == 1 and result.stderr == ""
    expect run_command("order.txt revised --brief") == accepted

    last_line = result.stdout.cut_text("PLAN: ").1 else panic("there's a plan")
    [held, _, opened, _] = last_line.words()
        .filter_map(word => word.trim_chars(".").replace(",", "").to_int())
      else panic("the line has four numbers")
    expect held + opened < 100
  })
}
