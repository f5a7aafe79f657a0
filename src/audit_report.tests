import ./model { Boxed }
import ./packers { rows_under }
import ./samples { cartons_of, polos }
import ./small_worlds { small_world }
import ./worlds { World }
import ./totals { Split }

const titles: List<Text> = [
  "Garments by destination, assortment",
  "Garments by destination, color, size",
  "Garments by destination, color",
  "Garments by destination",
  "Garments by assortment",
  "Garments by color, size",
  "Garments by color",
  "Garments by size",
  "Garments in all",
]

fn split_in(title: Str, word: Str) -> Split {
  if title.contains(word) { :apart } else { :together }
}

fn expected_rows(title: Str, order: Order, boxes: [Boxed]) -> List<Row> {
  level = Level {
    destination: split_in(title, "destination"),
    assortment: split_in(title, "assortment"),
    color: split_in(title, "color"),
    size: split_in(title, "size"),
  }

  model.totals(order, level, boxes).map((scope, total) => {
    [scope.destination, scope.assortment, scope.color, scope.size].filter_map(name => name)
      + ["{total.ordered}", "{total.packed}", "{total.short}", "{total.over}"]
  })
}

test "the printed totals are the model's, at every level" {
  for seed in 0..300 {
    World { order, cartons, audit } = small_world(seed)
    boxes = List.filled_by(cartons.size, at => Boxed(audit.findings[at].line, cartons[at].contents))
    report = text(order, cartons, audit, false)
    for title in titles {
      expect rows_under(title, report).sorted() == expected_rows(title, order, boxes).sorted()
    }

    expect rows_under("Broken limits", report).size
      == order.limits.sum(limit => model.breaches(order, limit, boxes).size)
  }
}

test "each kind of faulty carton is described and counted" {
  order = polos("limit short=100%")
  cartons = cartons_of(order, [
    "1-2,Leeds,SOLID,Navy,,5,",
    "3,Leeds,SOLID,Navy,1,2,1",
    "4-5,Oslo,SOLID,Navy,,6,",
    "7,Oslo,SOLID,Navy,,6,",
    "8,Oslo,MIX,Navy,2,,",
    "8,Oslo,MIX,Red,,2,1",
  ])
  expect text(order, cartons, Audit.of(order, cartons), true) == """
    Faulty cartons
      carton  destination  assortment  status
      2       Leeds        SOLID       one part-filled carton too many, with 5 of 6
      3       Leeds        MIX         wrongly labeled SOLID
      4-5     Oslo         SOLID       not ordered for this destination
      7       Oslo         SOLID       not ordered for this destination
      8       Oslo         MIX         lacks Navy M=2 L=1; has extra Navy S=1, Red M=2 L=1

    NOT ACCEPTABLE: 6 faulty cartons and 0 broken limits.

    """
}
