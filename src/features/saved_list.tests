// The list that --out saves, and the carton numbers in it.
import server/scenarios { read_file, run_command, write_file }
import /src/main { with_program, write_example }
import /src/packers { rows_under }
import /src/samples { heading }
import /src/small_worlds { small_files }
import ./helpers { accepted, polo_order, refused, write_shipment }

test "the saved packing list is acceptable as it stands" with scenarios {
  with_program(() => {
    write_example()
    expect run_command("order packing --out revised").exit_code == 1
    expect run_command("order revised --out again").exit_code == 0
    expect read_file("again") == read_file("revised")
  })
}

test "nothing is saved over an input, or without a plan" with scenarios {
  with_program(() => {
    write_example()
    for name in ["order", "./packing"] {
      expect run_command("order packing --out {name}") == refused("--out would overwrite an input")
    }

    write_shipment(polo_order("short=0"), [])
    expect run_command("order packing --out revised").exit_code == 3
    expect read_file("revised") is none
  })
}

const coded_order = """
  sizes 08 10
  assortment A1 001 08=2 10=4
  assortment PACK-12 "'70s Brown" 10=12
  assortment RED @Red 08=6
  ship 0042 A1=1 PACK-12=1 RED=1
  limit short=0
  """

test "codes are saved as they are" with scenarios {
  with_program(() => {
    write_shipment(
      coded_order,
      [
        "007,0042,A1,001,2,4",
        "008,0042,RED,@Red,6,",
        "003401234500000017,0042,PACK-12,'70s Brown,,12",
      ],
      "08,10",
    )
    expect run_command("order packing --brief --out revised") == accepted
    expect read_file("revised")
      == "\u{feff}carton,destination,assortment,color,08,10\r\n"
        + "007,0042,A1,001,2,4\r\n"
        + "008,0042,RED,'@Red,6,0\r\n"
        + "003401234500000017,0042,PACK-12,'70s Brown,0,12\r\n"
    expect run_command("order revised --brief") == accepted
  })
}

test "a list that was saved with an apostrophe before every code still opens" with scenarios {
  with_program(() => {
    write_file("order", coded_order)
    write_file(
      "earlier",
      [
        "\u{feff}carton,destination,assortment,color,08,10",
        `"'007","'0042","'A1","'001","2","4"`,
        `"'008","'0042","RED","'@Red","6","0"`,
        `"'003401234500000017","'0042","'PACK-12","''70s Brown","0","12"`,
        "",
      ].join("\r\n"),
    )
    expect run_command("order earlier --brief") == accepted
  })
}

test "new cartons get numbers that a packing list may have" with scenarios {
  (highest, new) = each(
    (999_999_999_999_999_997, "999999999999999998 999999999999999999"),
    (999_999_999_999_999_998, "4 6"),
  )
  with_program(() => {
    write_shipment(polo_order("short=0"), [
      "1-3,Leeds,,Navy,1,2,1",
      "5,Oslo,,Navy,1,2,1",
      "{highest},Leeds,,Navy,1,14,1",
    ])
    rows = rows_under("Proposed changes", run_command("order packing --out revised").stdout)
    expect run_command("order revised").exit_code == 0
    expect rows.filter(row => row[1] == "new carton").map(row => row[0]).join(" ") == new
  })
}

test "a shipping container code keeps the zeros that it starts with" with scenarios {
  with_program(() => {
    write_shipment(polo_order("short=100%"), ["003401234500000017,Leeds,SOLID,Navy,1,2,1"])
    expect run_command("order packing --out revised").stdout.contains("003401234500000017  relabel")
    expect read_file("revised") is some(saved) and saved.contains("003401234500000017")
  })
}

// Returns each carton number that a run prints or saves, as it's written there.
fn numbers_shown(packing_text: Str) -> List<Text> {
  write_file("packing", packing_text)
  write_file("revised", heading)
  report = run_command("order packing --out revised").stdout
  saved = read_file("revised") else panic("it was just written")
  printed = rows_under("Cartons", report) + rows_under("Proposed changes", report)
  printed.flat_map(row => row[0].split('-').map(number => copy number))
    + saved.lines()[1..].map(row => copy row.cut(',').0)
}

test "every carton number is printed and saved with the digits that it was given" with scenarios {
  width = each(3, 18)
  with_program(
    () => for seed in 0..200 {
      files = small_files(seed)
      write_file("order", files.order)
      padded_rows =
        files.packing.lines()[1..].map(row => "0".repeat(width - row.find_or_end(',')) + row)
      expect numbers_shown("{heading}\n{padded_rows.join("\n")}")
        == numbers_shown(files.packing).map(number => number.pad_start(width, '0'))
    }
  )
}
