// Checks a printed plan by carrying it out.
import /src/packers { Contents, Floor, count_in, garments_in, read_list, rows_under }
import /src/worlds { Files }

// Has the packers follow a report, and checks what they end up with against the saved list and the
// rest of the report. `unpacked` has the garments of each column between packed and shipped.
pub fn check_by_hand(files: Files, report: Str, saved: Str, unpacked: [Contents] = []) -> Floor {
  floor = packers.follow(report, files.packing, packers.together(unpacked))
  expect floor.shipping == read_list(saved)
  expect floor.loose.all((_, count) => count > 0)

  var balance = List<List<Text>>()
  sources = [garments_in(read_list(files.packing))] + unpacked
  for garment, total in packers.together(sources) {
    (shipped, held) = (count_in(floor.shipping, garment), count_in(floor.held, garment))
    loose = floor.loose.get(garment) else 0
    expect shipped + held + loose == total
    counts = sources.map(source => source.get(garment) else 0) + [shipped, held, loose]
    balance.push([garment.0, garment.1] + counts.map(count => "{count}"))
  }

  expect rows_under("Where the garments end up", report).sorted() == balance.sorted()

  for row in rows_under("Garments to ship by destination, color, size", report) {
    sent = floor.shipping.filter((_, parcel) => parcel.destination == row[0])
    expect row[4] == "{count_in(sent, (row[1], row[2]))}"
  }

  relabeled = floor.actions.count((_, action) => action == "relabel")
  opened = floor.actions.count((_, action) => action is "repack" | "empty")
  expect report.contains(
    "PLAN: hold back {floor.held.size}, relabel {relabeled} and open {opened}. "
      + "Then {floor.shipping.size} carton"
  )

  floor
}
