// Loose garments, from --stock.
import server/scenarios { CommandResult, read_file, run_command }
import /src/main { with_program }
import /src/small_worlds { small_files, small_stock }
import ./by_hand { check_by_hand }
import ./helpers { accepted, refused, usual_totals, write_nine_of_ten, write_stocked }

test "stock goes into a carton, and changes no total" with scenarios {
  with_program(() => {
    write_nine_of_ten("color,S,M\nNavy,1,\nRed,,5\nnavy,2,\n")
    stdout = usual_totals() + """
      NOT ACCEPTABLE: 1 faulty carton and 1 broken limit.

      Proposed changes
        carton  action  ship to  as   garments
        9       repack  Leeds    MIX  put in Navy S=2

      Where the garments end up
        color  size  packed  stock  shipped  held  loose
        Navy   S         16      3       18     0      1
        Navy   M         36      0       36     0      0
        Navy   L         36      0       36     0      0
        Red    M          0      5        0     0      5

      Garments to ship by destination, assortment
        destination  assortment  ordered  packed  short  over
        Leeds        MIX             100      90     10     0

      Garments to ship by destination, color, size
        destination  color  size  ordered  packed  short  over
        Leeds        Navy   S          20      18      2     0
        Leeds        Navy   M          40      36      4     0
        Leeds        Navy   L          40      36      4     0

      PLAN: hold back 0, relabel 0 and open 1. Then 9 cartons ship, and every limit holds.

      """
    expect run_command("order packing --stock stock") == CommandResult { exit_code: 1, stdout }
  })
}

test "stock counts toward what's missing" with scenarios {
  with_program(() => {
    write_nine_of_ten("color,S\nNavy,1\n")
    stdout = """
      Faulty cartons
        carton  destination  assortment  status
        9       Leeds        MIX         lacks Navy S=2

      Broken limits
        where           ordered     found   allowed
        whole shipment      100  12 short  10 (10%)

      NOT ACCEPTABLE: 1 faulty carton and 1 broken limit.

      Shortages that no repacking can mend
        where           missing  allowed
        whole shipment       11       10

      Garments that would complete the order
        color  size  ordered  packed  stock  missing
        Navy   S          20      16      1        3
        Navy   M          40      36      0        4
        Navy   L          40      36      0        4

      NO PLAN: no way of packing these garments keeps every limit.

      """
    expect run_command("order packing --stock stock --brief")
      == CommandResult { exit_code: 3, stdout }
  })
}

test "a wrong stock file is refused with no report, and is never saved over" with scenarios {
  with_program(() => {
    write_nine_of_ten("color,S,XL\nNavy,2,1\n")
    expect run_command("order packing --stock stock --brief")
      == refused("stock: the column \"xl\" isn't one of the order's sizes")
    expect run_command("order packing --stock x") == refused("stock: \"x\": no such file or folder")
    expect run_command("order packing --stock stock --out ./stock")
      == refused("--out would overwrite an input")
  })
}

test "with stock, the printed changes keep every garment, and give the saved list" with scenarios {
  var plans = 0
  with_program(
    () => for seed in 0..600 {
      files = small_files(seed)
      stock = write_stocked(files, small_stock(seed))
      result = run_command("order packing --stock stock --out revised")
      if result.exit_code != 1 { continue }
      saved = read_file("revised") else panic("a plan is saved")
      _ = check_by_hand(files, result.stdout, saved, [stock])
      expect run_command("order revised --brief") == accepted
      plans += 1
    }
  )

  expect plans > 200
}
