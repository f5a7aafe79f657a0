// Thin cartons, which --min-fill keeps out of a plan.
import server/scenarios { CommandResult, read_file, run_command, write_file }
import /src/main { with_program }
import /src/packers { read_list, rows_under }
import /src/small_worlds { occasional_stock, small_files }
import ./by_hand { check_by_hand }
import ./helpers {
  accepted, polo_order, single_size_order, usual_totals, write_shipment, write_stocked,
}

fn leeds_order(limits: Str) -> Text {
  """
    sizes S M L
    assortment MIX Navy S=2 M=4 L=4
    assortment NAVY-M Navy M=24
    assortment WHITE-L White L=24
    ship Leeds MIX=10 NAVY-M=5 WHITE-L=5
    {limits}
    """
}

// Carton 10 is faulty, and carton 15 has only three garments.
fn write_three_in_15(limits: Str = "limit short=12%") {
  write_shipment(leeds_order(limits), [
    "1-9,Leeds,MIX,Navy,2,4,4", "10,Leeds,MIX,Navy,,4,4", "11-14,Leeds,NAVY-M,Navy,,24,",
    "15,Leeds,NAVY-M,Navy,,3,", "16-20,Leeds,WHITE-L,White,,,24",
  ])
}

test "a minimum fill is a whole number from 1 to a billion" with scenarios {
  with_program(() => {
    write_three_in_15()
    for wrong in [
      "0", "2.5", "-3", "six", "1e3", "1,000", "1000000001", "99999999999999999999", "",
    ] {
      result = run_command("order packing --min-fill {wrong}")
      expect result.exit_code == 2 and result.stdout == "" and result.stderr.contains("min-fill")
    }

    expect run_command("order packing --min-fill 1") == run_command("order packing")
    expect run_command("order packing --min-fill 1000000000")
      == run_command("order packing --min-fill 4")
  })
}

test "a carton of exactly the minimum fill ships" with scenarios {
  with_program(() => {
    write_three_in_15()
    stdout = """
      Faulty cartons
        carton  destination  assortment  status
        10      Leeds        MIX         lacks Navy S=2

      NOT ACCEPTABLE: 1 faulty carton and 0 broken limits.

      Proposed changes
        carton  action     ship to  as  garments
        10      hold back

      PLAN: hold back 1, relabel 0 and open 0. Then 19 cartons ship, and every limit holds.

      """
    expect run_command("order packing --brief --min-fill 3")
      == CommandResult { exit_code: 1, stdout }
  })
}

test "a full carton ships, however few garments it holds" with scenarios {
  with_program(() => {
    order = """
      sizes S M L
      assortment DUO Navy S=1 L=1
      assortment SAMPLE Red M=3
      assortment NAVY-M Navy M=24
      ship Leeds DUO=4 SAMPLE=2 NAVY-M=10
      ship Oslo NAVY-M=10
      limit destination short=15%
      """
    write_shipment(order, [
      "1-3,Leeds,DUO,Navy,1,,1",
      "4,Leeds,DUO,Navy,1,,",
      "5-6,Leeds,SAMPLE,Red,,3,",
      "7-15,Leeds,NAVY-M,Navy,,24,",
      "16,Leeds,NAVY-M,Navy,,5,",
      "17-25,Oslo,NAVY-M,Navy,,24,",
      "26,Oslo,,Navy,,1,",
    ])
    stdout = """
      Faulty cartons
        carton  destination  assortment  status
        4       Leeds        DUO         lacks Navy L=1

      NOT ACCEPTABLE: 1 faulty carton and 0 broken limits.

      Proposed changes
        carton  action     ship to  as  garments
        4       hold back
        16      hold back
        26      hold back

      PLAN: hold back 3, relabel 0 and open 0. Then 23 cartons ship, and every limit holds.

      """
    expect run_command("order packing --brief --min-fill 6")
      == CommandResult { exit_code: 1, stdout }
  })
}

test "an acceptable shipment is left alone, thin cartons and all" with scenarios {
  with_program(() => {
    write_shipment(polo_order("short=6"), [
      "1-3,Leeds,,Navy,1,2,1", "4,Leeds,,Navy,,6,", "5,Leeds,,Navy,,2,", "6-7,Oslo,,Navy,1,2,1",
    ])
    expect run_command("order packing --brief --min-fill 5 --out revised") == accepted
    expect read_list(read_file("revised") else panic("it's saved")).size == 7
    expect run_command("order packing --brief --min-fill 5 --make") == accepted
  })
}

test "a thin carton is held back, and changes neither the totals nor the verdict" with scenarios {
  with_program(() => {
    write_three_in_15()
    stdout = usual_totals() + """
      NOT ACCEPTABLE: 1 faulty carton and 0 broken limits.

      Proposed changes
        carton  action     ship to  as  garments
        10      hold back
        15      hold back

      Where the garments end up
        color  size  packed  shipped  held  loose
        Navy   S         18       18     0      0
        Navy   M        139      132     7      0
        Navy   L         40       36     4      0
        White  L        120      120     0      0

      Garments to ship by destination, assortment
        destination  assortment  ordered  packed  short  over
        Leeds        MIX             100      90     10     0
        Leeds        NAVY-M          120      96     24     0
        Leeds        WHITE-L         120     120      0     0

      Garments to ship by destination, color, size
        destination  color  size  ordered  packed  short  over
        Leeds        Navy   S          20      18      2     0
        Leeds        Navy   M         160     132     28     0
        Leeds        Navy   L          40      36      4     0
        Leeds        White  L         120     120      0     0

      PLAN: hold back 2, relabel 0 and open 0. Then 18 cartons ship, and every limit holds.

      """
    expect run_command("order packing --min-fill 4") == CommandResult { exit_code: 1, stdout }
    expect stdout.contains("15      Leeds        NAVY-M      ok, part-filled with 3 of 24\n")
  })
}

test "a thin carton is held back, and not relabeled" with scenarios {
  with_program(() => {
    write_shipment(leeds_order("limit short=12%"), [
      "1-10,Leeds,MIX,Navy,2,4,4", "11-14,Leeds,NAVY-M,Navy,,24,", "15,Leeds,WHITE-L,Navy,,3,",
      "16-20,Leeds,WHITE-L,White,,,24",
    ])
    stdout = """
      Faulty cartons
        carton  destination  assortment  status
        15      Leeds        NAVY-M      wrongly labeled WHITE-L

      NOT ACCEPTABLE: 1 faulty carton and 0 broken limits.

      Proposed changes
        carton  action     ship to  as  garments
        15      hold back

      PLAN: hold back 1, relabel 0 and open 0. Then 19 cartons ship, and every limit holds.

      """
    expect run_command("order packing --brief --min-fill 6")
      == CommandResult { exit_code: 1, stdout }
  })
}

test "a thin carton is held back from a plan with stock and garments to make" with scenarios {
  with_program(() => {
    write_shipment(leeds_order("limit short=12%\nlimit assortment=MIX short=0"), [
      "1-9,Leeds,MIX,Navy,2,4,4", "10,Leeds,MIX,Navy,,4,4", "11-15,Leeds,NAVY-M,Navy,,24,",
      "16-19,Leeds,WHITE-L,White,,,24", "20,Leeds,WHITE-L,White,,,2",
    ])
    write_file("stock", "color,S\nNavy,1\n")
    stdout = """
      Faulty cartons
        carton  destination  assortment  status
        10      Leeds        MIX         lacks Navy S=2

      Broken limits
        where  ordered    found  allowed
        MIX        100  2 short        0

      NOT ACCEPTABLE: 1 faulty carton and 1 broken limit.

      Garments to make
        color  size  make
        Navy   S        1

      Proposed changes
        carton  action     ship to  as   garments
        10      repack     Leeds    MIX  put in Navy S=2
        20      hold back

      MAKE: 1 garment, and no fewer would do.
      PLAN: hold back 1, relabel 0 and open 1. Then 19 cartons ship, and every limit holds.

      """
    expect run_command("order packing --brief --stock stock --make --min-fill 6")
      == CommandResult { exit_code: 5, stdout }
  })
}

test "a thin carton may be emptied into another" with scenarios {
  with_program(() => {
    write_shipment(leeds_order("limit short=12%\nlimit assortment=MIX short=0"), [
      "1-9,Leeds,MIX,Navy,2,4,4", "10,Leeds,MIX,Navy,2,1,4", "11-14,Leeds,NAVY-M,Navy,,24,",
      "15,Leeds,NAVY-M,Navy,,5,", "16-20,Leeds,WHITE-L,White,,,24",
    ])
    stdout = """
      Faulty cartons
        carton  destination  assortment  status
        10      Leeds        MIX         lacks Navy M=3

      Broken limits
        where  ordered    found  allowed
        MIX        100  3 short        0

      NOT ACCEPTABLE: 1 faulty carton and 1 broken limit.

      Proposed changes
        carton  action  ship to  as   garments
        10      repack  Leeds    MIX  put in Navy M=3
        15      empty                 take out Navy M=5

      PLAN: hold back 0, relabel 0 and open 2. Then 19 cartons ship, and every limit holds.

      """
    expect run_command("order packing --brief --min-fill 6")
      == CommandResult { exit_code: 1, stdout }
  })
}

test "a thin carton is filled up from another's garments, though that's more work" with scenarios {
  with_program(() => {
    // Holding carton 15 back would leave the shipment 34 short.
    write_three_in_15("limit short=31")
    stdout = run_command("order packing --brief --min-fill 6").stdout
    expect rows_under("Proposed changes", stdout) == [
      ["10", "empty", "take out Navy M=4 L=4"],
      ["15", "repack", "Leeds", "NAVY-M", "put in Navy M=4"],
    ]
  })
}

test "a thin carton ships with a warning if the limits need it, unless garments may be made"
    with scenarios {
  with_program(() => {
    write_shipment(polo_order("short=4"), [
      "1-3,Leeds,,Navy,1,2,1", "4,Leeds,,Navy,,6,", "5,Leeds,,Navy,,2,", "6-7,Rome,,Navy,1,2,1",
    ])
    stderr = "cartons: warning: no plan was found that keeps both the limits and --min-fill, "
      + "so this one ships 1 part-filled carton of fewer than 5 garments: 5\n"
    expect run_command("order packing --min-fill 5 --out revised")
      == CommandResult { ..run_command("order packing"), exit_code: 1, stderr }
    expect run_command("order revised --brief") == accepted

    // One more S and L turn those two M into a MIX.
    result = run_command("order packing --min-fill 5 --make")
    expect result.exit_code == 5 and result.stderr == ""
    expect result.stdout.contains("\nMAKE: 2 garments, though as few as 0 might do.\n")
  })
}

test "a thin carton that the limits need is relabeled, with a warning" with scenarios {
  with_program(() => {
    write_shipment(single_size_order("limit short=22"), [
      "1-3,Leeds,NAVY-M,Navy,,24,", "4,Leeds,WHITE-L,Navy,,2,",
    ])
    stdout = """
      Faulty cartons
        carton  destination  assortment  status
        4       Leeds        NAVY-M      wrongly labeled WHITE-L

      NOT ACCEPTABLE: 1 faulty carton and 0 broken limits.

      Proposed changes
        carton  action   ship to  as      garments
        4       relabel  Leeds    NAVY-M

      PLAN: hold back 0, relabel 1 and open 0. Then 4 cartons ship, and every limit holds.

      """
    stderr = "cartons: warning: no plan was found that keeps both the limits and --min-fill, "
      + "so this one ships 1 part-filled carton of fewer than 6 garments: 4\n"
    expect run_command("order packing --brief --min-fill 6")
      == CommandResult { exit_code: 1, stdout, stderr }
  })
}

test "garments are made to fill up a thin carton, unless the shipment is acceptable"
    with scenarios {
  with_program(() => {
    write_shipment(single_size_order("limit short=22"), [
      "1-3,Leeds,NAVY-M,Navy,,24,", "4,Leeds,WHITE-L,Navy,,2,",
    ])
    stdout = """
      Faulty cartons
        carton  destination  assortment  status
        4       Leeds        NAVY-M      wrongly labeled WHITE-L

      NOT ACCEPTABLE: 1 faulty carton and 0 broken limits.

      Garments to make
        color  size  make
        Navy   M        4

      Proposed changes
        carton  action  ship to  as      garments
        4       repack  Leeds    NAVY-M  put in Navy M=4

      MAKE: 4 garments, though as few as 0 might do.
      PLAN: hold back 0, relabel 0 and open 1. Then 4 cartons ship, and every limit holds.

      """
    expect run_command("order packing --brief --min-fill 6 --make")
      == CommandResult { exit_code: 5, stdout }

    write_shipment(single_size_order("limit short=22"), [
      "1-3,Leeds,NAVY-M,Navy,,24,", "4,Leeds,NAVY-M,Navy,,2,",
    ])
    expect run_command("order packing --brief --min-fill 6 --make") == accepted
  })
}

test "with a minimum fill, the printed changes give the saved list, and each thin carton is named"
    with scenarios {
  var plans = 0, warnings = 0
  with_program(
    () => for seed in 0..600 {
      files = small_files(seed)
      stock = write_stocked(files, occasional_stock(seed, stocked: 1, out_of: 3))
      result = run_command("order packing --stock stock --min-fill 3 --out revised")
      if result.exit_code != 1 { continue }
      saved = read_file("revised") else panic("a plan is saved")
      _ = check_by_hand(files, result.stdout, saved, [stock])

      // No carton holds more than three, so every part-filled one is thin.
      again = run_command("order revised")
      thin = rows_under("Cartons", again.stdout)
        .filter(row => row[3].contains("part-filled"))
        .map(row => row[0])
      expect again.exit_code == 0
      expect thin.join(", ") == (result.stderr.cut_text("garments: ").1 else "").trim()
      plans += 1
      if not thin.is_empty() { warnings += 1 }
    }
  )

  expect plans > 150 and warnings > 10
}

const mixes_stay_packed = embed "../../test/cases/mixes_stay_packed/"
const in_full_cartons = embed "../../test/cases/mixes_stay_packed_in_full_cartons/"

test "a minimum fill doesn't break up hundreds of rightly packed mixed cartons" with scenarios {
  set_time_limit(120s)
  (files, min_fill) = each((mixes_stay_packed, 6), (in_full_cartons, 24))
  with_program(() => {
    for (name, contents) in files { write_file(name, contents) }

    // This packing of the same garments has no thin carton, and opens or holds back fewer than 70.
    expect run_command("order.txt better.csv --brief") == accepted

    result = run_command("order.txt packing.csv --brief --min-fill {min_fill} --out revised")
    expect result.exit_code == 1 and result.stderr == ""
    expect run_command("order.txt revised --brief") == accepted

    last_line = result.stdout.cut_text("PLAN: ").1 else panic("there's a plan")
    [held, _, opened, _] = last_line.words()
        .filter_map(word => word.trim_chars(".").replace(",", "").to_int())
      else panic("the line has four numbers")
    expect held + opened < 100
  })
}
