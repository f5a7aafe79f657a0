// The garments that --make lists.
import server/scenarios { CommandResult, read_file, run_command, write_file }
import /src/garments { Pile }
import /src/main { with_program }
import /src/packers { rows_under }
import /src/small_worlds { small_files, small_stock }
import ./by_hand { check_by_hand }
import ./helpers {
  accepted, contents_of, mix_order, single_size_order, usual_totals, write_navy_short,
  write_nine_of_ten, write_shipment, write_stocked,
}

test "what the stock lacks is made, and nothing is saved until it has been" with scenarios {
  with_program(() => {
    write_nine_of_ten("color,S\nNavy,1\n")
    stdout = usual_totals() + """
      NOT ACCEPTABLE: 1 faulty carton and 1 broken limit.

      Garments to make
        color  size  make
        Navy   S        1

      Proposed changes
        carton  action  ship to  as   garments
        9       repack  Leeds    MIX  put in Navy S=2

      Where the garments end up
        color  size  packed  stock  made  shipped  held  loose
        Navy   S         16      1     1       18     0      0
        Navy   M         36      0     0       36     0      0
        Navy   L         36      0     0       36     0      0

      Garments to ship by destination, assortment
        destination  assortment  ordered  packed  short  over
        Leeds        MIX             100      90     10     0

      Garments to ship by destination, color, size
        destination  color  size  ordered  packed  short  over
        Leeds        Navy   S          20      18      2     0
        Leeds        Navy   M          40      36      4     0
        Leeds        Navy   L          40      36      4     0

      MAKE: 1 garment, and no fewer would do.
      PLAN: hold back 0, relabel 0 and open 1. Then 9 cartons ship, and every limit holds.

      """
    expect run_command("order packing --stock stock --make --out revised")
      == CommandResult { exit_code: 5, stdout }
    expect read_file("revised") is none
  })
}

test "stock of a color that the order lacks is passed over, with no warning" with scenarios {
  with_program(() => {
    write_shipment(single_size_order("limit short=5%\nfull-cartons-only"), [
      "1-3,Leeds,NAVY-M,Navy,,24,", "4,Leeds,NAVY-M,Navy,,22,",
    ])
    write_file("stock", "color,M\nNavy Blue,100\n")
    stdout = """
      Faulty cartons
        carton  destination  assortment  status
        4       Leeds        NAVY-M      lacks Navy M=2

      NOT ACCEPTABLE: 1 faulty carton and 0 broken limits.

      Garments to make
        color  size  make
        Navy   M        2

      Proposed changes
        carton  action  ship to  as      garments
        4       repack  Leeds    NAVY-M  put in Navy M=2

      MAKE: 2 garments, and no fewer would do.
      PLAN: hold back 0, relabel 0 and open 1. Then 4 cartons ship, and every limit holds.

      """
    expect run_command("order packing --brief --stock stock --make")
      == CommandResult { exit_code: 5, stdout }
  })
}

test "it makes the size that fills cartons with the fewest garments" with scenarios {
  with_program(() => {
    order = """
      sizes S M L
      assortment NAVY Navy S=1 M=3 L=2
      assortment RED Red S=1 M=3 L=2
      ship Cork NAVY=100 RED=100
      ship Oslo NAVY=100 RED=100
      limit destination short=2%
      """
    write_shipment(order, [
      "1-97,Cork,NAVY,Navy,1,3,2",
      "98-100,Cork,NAVY,Navy,,3,2",
      "101-196,Cork,RED,Red,1,3,2",
      "197-200,Cork,RED,Red,1,,2",
      "201-298,Oslo,NAVY,Navy,1,3,2",
      "299-300,Oslo,NAVY,Navy,,3,2",
      "301-396,Oslo,RED,Red,1,3,2",
      "397-400,Oslo,RED,Red,1,,2",
    ])
    stdout = """
      Faulty cartons
        carton   destination  assortment  status
        98-100   Cork         NAVY        lacks Navy S=1
        197-200  Cork         RED         lacks Red M=3
        299-300  Oslo         NAVY        lacks Navy S=1
        397-400  Oslo         RED         lacks Red M=3

      NOT ACCEPTABLE: 13 faulty cartons and 0 broken limits.

      Garments to make
        color  size  make
        Navy   S        5

      Proposed changes
        carton   action     ship to  as    garments
        98-100   repack     Cork     NAVY  put in Navy S=1
        197-200  hold back
        299-300  repack     Oslo     NAVY  put in Navy S=1
        397-400  hold back

      MAKE: 5 garments, and no fewer would do.
      PLAN: hold back 8, relabel 0 and open 5. Then 392 cartons ship, and every limit holds.

      """
    expect run_command("order packing --make --brief") == CommandResult { exit_code: 5, stdout }
  })
}

test "it opens a good carton if that means making less" with scenarios {
  with_program(() => {
    order = """
      sizes S M L
      assortment MIX Navy S=2 M=4 L=4
      assortment ALL-M Navy M=24
      assortment ALL-L Navy L=24
      ship Leeds MIX=4 ALL-M=2 ALL-L=1
      limit assortment short=10%
      """
    write_shipment(order, [
      "1-3,Leeds,MIX,Navy,2,4,4",
      "4,Leeds,MIX,Navy,2,4,1",
      "5,Leeds,ALL-M,Navy,,24,",
      "6,Leeds,ALL-M,Navy,,15,",
      "7,Leeds,ALL-L,Navy,,,24",
    ])
    stdout = """
      Faulty cartons
        carton  destination  assortment  status
        4       Leeds        MIX         lacks Navy L=3

      Broken limits
        where  ordered    found  allowed
        ALL-M       48  9 short  4 (10%)

      NOT ACCEPTABLE: 1 faulty carton and 1 broken limit.

      Garments to make
        color  size  make
        Navy   M        5
        Navy   L        1

      Proposed changes
        carton  action  ship to  as     garments
        4       repack  Leeds    MIX    put in Navy L=3
        6       repack  Leeds    ALL-M  put in Navy M=5
        7       repack  Leeds    ALL-L  take out Navy L=2

      MAKE: 6 garments, and no fewer would do.
      PLAN: hold back 0, relabel 0 and open 3. Then 7 cartons ship, and every limit holds.

      """
    expect run_command("order packing --make --brief") == CommandResult { exit_code: 5, stdout }
  })
}

test "nothing is made if the stock will do, or if the shipment is acceptable" with scenarios {
  with_program(() => {
    write_shipment(mix_order(4, "0"), ["1-2,Leeds,MIX,Navy,2,4,4"])
    write_file("stock", "color,S,M,L\nNavy,4,9,8\n")
    stdout = """
      Broken limits
        where           ordered     found  allowed
        whole shipment       40  20 short        0

      NOT ACCEPTABLE: 0 faulty cartons and 1 broken limit.

      Proposed changes
        carton  action      ship to  as   garments
        3-4     new carton  Leeds    MIX  put in Navy S=2 M=4 L=4

      PLAN: hold back 0, relabel 0 and open 0. Then 4 cartons ship, and every limit holds.

      """
    expect run_command("order packing --stock stock --make --brief")
      == CommandResult { exit_code: 1, stdout }

    write_shipment(mix_order(10, "10%"), ["1-9,Leeds,MIX,Navy,2,4,4"])
    write_file("stock", "color,S,M,L\nNavy,2,4,4\n")
    expect run_command("order packing --stock stock --make --brief") == accepted
  })
}

test "it makes enough to come within the limits, and not to complete the order" with scenarios {
  with_program(() => {
    write_navy_short(8)
    expect run_command("order packing --brief").exit_code == 3
    result = run_command("order packing --make")
    expect rows_under("Garments to make", result.stdout) == [["Navy", "S", "32"]]
    expect result.stdout.contains("color  size  packed  made  shipped  held  loose")
    expect result.stdout.contains("\nMAKE: 32 garments, and no fewer would do.\nPLAN: ")
  })
}

test "once the printed list is in stock, the next run gives the printed plan" with scenarios {
  var lists = 0
  with_program(
    () => for seed in 0..600 {
      (files, stock) = (small_files(seed), small_stock(seed))
      had = write_stocked(files, stock)
      result = run_command("order packing --stock stock --make")
      expect result.exit_code is 0 | 1 | 5
      if result.exit_code != 5 { continue }

      var made = Pile()
      for row in rows_under("Garments to make", result.stdout) {
        made.add(
          garments.Garment { color: row[0], size: row[1] },
          row[2].to_int() else panic("a count"),
        )
      }

      _ = write_stocked(files, stock.plus(made))
      expect run_command("order packing --stock stock --out revised").exit_code == 1
      saved = read_file("revised") else panic("a plan is saved")
      _ = check_by_hand(files, result.stdout, saved, [had, contents_of(made)])
      lists += 1
    }
  )

  expect lists > 100
}
