// The verdict, and the changes that are proposed.
import server/scenarios { CommandResult, read_file, run_command, write_file }
import /src/advice { advise }
import /src/advice_report
import /src/job { Job }
import /src/large_worlds { large_files }
import /src/main { with_program }
import /src/packers { read_list, rows_under }
import /src/packing_list
import /src/small_worlds { small_files, world_count }
import /src/worlds { World }
import ./by_hand { check_by_hand }
import ./helpers { polo_order, single_size_order, write_files, write_shipment }

test "a shipment within its limits is acceptable" with scenarios {
  with_program(() => {
    write_shipment(polo_order("size short=5%"), [
      "1-3,Leeds,,Navy,1,2,1", "4,Leeds,,Navy,,6,", "5,Leeds,,Navy,,5,", "6-7,Oslo,,Navy,1,2,1",
    ])
    expect run_command("order packing --brief")
      == CommandResult { stdout: "ACCEPTABLE: every carton may ship, and every limit holds.\n" }
  })
}

test "cartons can be emptied, and new ones packed" with scenarios {
  with_program(() => {
    write_shipment(polo_order("short=0"), [
      "1-3,Leeds,,Navy,1,2,1", "4-5,Oslo,,Navy,1,2,1", "6-8,Leeds,,Navy,,4,",
    ])
    expect run_command("order packing --brief").stdout.ends_with("""
      Proposed changes
        carton  action  ship to  as     garments
        6-7     repack  Leeds    SOLID  put in Navy M=2
        8       empty                   take out Navy M=4

      PLAN: hold back 0, relabel 0 and open 3. Then 7 cartons ship, and every limit holds.

      """)

    write_shipment(polo_order("short=0"), [
      "1-3,Leeds,,Navy,1,2,1", "4-5,Oslo,,Navy,1,2,1", "6,Leeds,,Navy,,12,",
    ])
    expect run_command("order packing --brief").stdout.contains("""
      6       repack      Leeds    SOLID  take out Navy M=6
        7       new carton  Leeds    SOLID  put in Navy M=6
      """)
  })
}

test "a carton that its destination didn't order is relabeled for one that did" with scenarios {
  with_program(() => {
    order = """
      sizes S M L
      assortment DUO Navy M=3 White M=3
      assortment MIX Navy S=2 M=4 L=4
      ship Leeds DUO=2 MIX=2
      ship Oslo MIX=3
      limit destination short=0 over=0
      """
    write_shipment(order, [
      "1,Leeds,DUO,Navy,,3,", "1,Leeds,DUO,White,,3,", "2-3,Leeds,MIX,Navy,2,4,4",
      "4-6,Oslo,MIX,Navy,2,4,4", "7,Oslo,DUO,Navy,,3,", "7,Oslo,DUO,White,,3,",
    ])
    stdout = """
      Faulty cartons
        carton  destination  assortment  status
        7       Oslo         DUO         not ordered for this destination

      Broken limits
        where  ordered    found  allowed
        Leeds       32  6 short        0
        Oslo        30   6 over        0

      NOT ACCEPTABLE: 1 faulty carton and 2 broken limits.

      Proposed changes
        carton  action   ship to  as   garments
        7       relabel  Leeds    DUO

      PLAN: hold back 0, relabel 1 and open 0. Then 7 cartons ship, and every limit holds.

      """
    expect run_command("order packing --brief") == CommandResult { exit_code: 1, stdout }
  })
}

test "a line's second part-filled carton is emptied into its first" with scenarios {
  with_program(() => {
    write_shipment(single_size_order("limit short=5%"), [
      "1-3,Leeds,NAVY-M,Navy,,24,", "4,Leeds,NAVY-M,Navy,,14,", "5,Leeds,NAVY-M,Navy,,8,",
    ])
    stdout = """
      Faulty cartons
        carton  destination  assortment  status
        5       Leeds        NAVY-M      one part-filled carton too many, with 8 of 24

      NOT ACCEPTABLE: 1 faulty carton and 0 broken limits.

      Proposed changes
        carton  action  ship to  as      garments
        4       repack  Leeds    NAVY-M  put in Navy M=8
        5       empty                    take out Navy M=8

      PLAN: hold back 0, relabel 0 and open 2. Then 4 cartons ship, and every limit holds.

      """
    expect run_command("order packing --brief") == CommandResult { exit_code: 1, stdout }
  })
}

test "the printed changes keep every garment, and give the saved list" with scenarios {
  var actions = Set<Text>(), actions_on_ranges = Set<Text>()
  with_program(
    () => for seed in 0..world_count {
      files = small_files(seed)
      write_files(files)
      write_file("revised", "untouched")
      result = run_command("order packing --out revised")
      saved = read_file("revised") else panic("it was just written")
      changes = rows_under("Proposed changes", result.stdout)
      match result.exit_code {
        0 => expect changes.is_empty() and read_list(saved) == read_list(files.packing)
        1 => {
          actions.extend(check_by_hand(files, result.stdout, saved).actions.values())
          actions_on_ranges.extend(changes.filter(row => row[0].has('-')).map(row => row[1]))
          expect run_command("order revised --brief").exit_code == 0
        }
        else => expect result.exit_code == 3 and changes.is_empty() and saved == "untouched"
      }
    }
  )

  expect actions.keys().sorted() == ["empty", "hold back", "new carton", "relabel", "repack"]
  expect actions_on_ranges.size >= 3
}

test "a large shipment's printed changes keep every garment, and give the saved list" {
  var new_ranges = 0
  for seed in 0..100 {
    files = large_files(seed, is_short: seed % 2 == 0)
    World { order, cartons, audit } = files.world()
    advice = advise(Job { order, cartons, audit, effort: 200_000 })
    :change(proposal) = advice else continue
    report = advice_report.text(order, cartons, none, advice, false)
    _ = check_by_hand(files, report, packing_list.format(proposal.outcome.shipped, order))
    new_ranges += rows_under("Proposed changes", report)
      .count(row => row[0].has('-') and row[1] == "new carton")
  }

  expect new_ranges > 10
}
