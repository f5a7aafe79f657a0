// Shipments that are too short for any plan, and those that only just have one.
import server/scenarios { CommandResult, run_command }
import /src/main { with_program }
import ./helpers { polo_order, write_navy_short, write_shipment, write_towns }

test "when nothing can help, it says which garments are missing" with scenarios {
  with_program(() => {
    // With only four S, a MIX carton is lost, and no other assortment can carry its L.
    write_shipment(polo_order("short=1"), [
      "1-3,Leeds,,Navy,1,2,1", "4-5,Leeds,,Navy,,6,", "6,Oslo,,Navy,1,2,1", "7,Oslo,,Navy,0,3,1",
    ])
    stdout = """
      Faulty cartons
        carton  destination  assortment  status
        7       Oslo         MIX         lacks Navy S=1; has extra Navy M=1

      NOT ACCEPTABLE: 1 faulty carton and 0 broken limits.

      Garments that would complete the order
        color  size  ordered  packed  missing
        Navy   S           5       4        1

      NO PLAN: no way of packing these garments keeps every limit.

      """
    expect run_command("order packing --brief") == CommandResult { exit_code: 3, stdout }
  })
}

test "it names a limit that too few garments were made for" with scenarios {
  with_program(() => {
    write_shipment(polo_order("destination color short=10%"), ["1-5,Leeds,,Navy,1,2,1"])
    result = run_command("order packing --brief")
    expect result.exit_code == 3
    expect result.stdout.contains("""
      Shortages that no repacking can mend
        where  missing  allowed
        Navy        12        2
      """)
  })
}

test "a spare carton of one size doesn't make up for a missing one of another" with scenarios {
  with_program(() => {
    order = """
      sizes S M L
      assortment NAVY-S Navy S=24
      assortment NAVY-M Navy M=24
      ship Leeds NAVY-S=5 NAVY-M=5
      limit short=5%
      """
    write_shipment(order, ["1-4,Leeds,NAVY-S,Navy,24,,", "5-10,Leeds,NAVY-M,Navy,,24,"])
    stdout = """
      Broken limits
        where           ordered     found  allowed
        whole shipment      240  24 short  12 (5%)

      NOT ACCEPTABLE: 0 faulty cartons and 1 broken limit.

      Shortages that no repacking can mend
        where           missing  allowed
        whole shipment       24       12

      Garments that would complete the order
        color  size  ordered  packed  missing
        Navy   S         120      96       24

      NO PLAN: no way of packing these garments keeps every limit.

      """
    expect run_command("order packing --brief") == CommandResult { exit_code: 3, stdout }
  })
}

fn gets_no_plan(faulty: Int, missing_rows: [Str]) -> Bool {
  result = run_command("order packing --brief")
  result.exit_code == 3 and result.stdout.ends_with("""
    NOT ACCEPTABLE: {faulty} faulty cartons and 0 broken limits.

    Garments that would complete the order
      color  size  ordered  packed  missing
      {missing_rows.join("\n  ")}

    NO PLAN: no way of packing these garments keeps every limit.

    """)
}

fn holds_back_48(shipped: Str) -> Bool {
  result = run_command("order packing --brief")
  result.exit_code == 1
    and result.stdout.ends_with(
      "PLAN: hold back 48, relabel 0 and open 0. Then {shipped} cartons ship, and every limit holds.\n"
    )
}

test "a size that's too short for the mixed cartons gets NO PLAN" with scenarios {
  with_program(() => {
    write_navy_short(8)
    expect gets_no_plan(64, ["Navy   S        3200    3072      128"])
    write_navy_short(6)
    expect holds_back_48("1,552")
  })
}

// Each town lacks the S of three cartons in each color, except for Bergen's Navy.
fn write_two_colors_short(in_bergen: Int) {
  start = """
    assortment Navy-MIX Navy S=3 M=5 L=4
    assortment White-MIX White S=3 M=5 L=4
    limit destination short=3%
    """
  write_towns(start, "Navy-MIX=110 White-MIX=110", town => {
    lacking = if town == "Bergen" { in_bergen } else { 3 }
    [
      (110 - lacking, "Navy-MIX,Navy,3,5,4"),
      (lacking, "Navy-MIX,Navy,,5,4"),
      (107, "White-MIX,White,3,5,4"),
      (3, "White-MIX,White,,5,4"),
    ]
  })
}

test "a destination that may be 79 short can do without only six cartons of 12" with scenarios {
  with_program(() => {
    write_two_colors_short(4)
    expect gets_no_plan(49, [
      "Navy   S        2640    2565       75",
      "White  S        2640    2568       72",
    ])
    write_two_colors_short(3)
    expect holds_back_48("1,712")
  })
}

test "a size that's too short for any choice among several mixes gets NO PLAN" with scenarios {
  start = """
    assortment MIX Navy S=2 M=4 L=4
    assortment BIG Navy S=3 M=7 L=6
    assortment SOLID Navy M=24
    limit short=3%
    """
  with_program(() => {
    write_towns(start, "MIX=120 BIG=50 SOLID=5", _ => {
      [
        (109, "MIX,Navy,2,4,4"),
        (11, "MIX,Navy,,4,4"),
        (50, "BIG,Navy,3,7,6"),
        (5, "SOLID,Navy,,24,"),
      ]
    })

    expect gets_no_plan(88, ["Navy   S        3120    2944      176"])
  })
}
