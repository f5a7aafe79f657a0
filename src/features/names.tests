// How names are quoted in the order, and matched between the files.
import server/scenarios { CommandResult, run_command, write_file }
import /src/main { with_program }
import ./helpers { accepted, refused, write_shipment }

test "a name with apostrophes is refused, unless it's in quotes" with scenarios {
  with_program(() => {
    order = "sizes M\nassortment A Navy M=24\nship NAME A=5\nlimit short=0\n"
    write_shipment(order.replace("NAME", "L'Isle-d'Abeau"), ["1-5,L'Isle-d'Abeau,A,Navy,24"], "M")
    expect run_command("order packing --brief")
      == refused("order, line 3: put a name that has an apostrophe or a quotation mark in quotes")

    write_file("order", order.replace("NAME", "\"L'Isle-d'Abeau\""))
    expect run_command("order packing --brief") == accepted
  })
}

test "a ship line with no destination is refused" with scenarios {
  with_program(() => {
    order = """
      sizes M L
      assortment A Navy M=24
      assortment B Navy L=24
      assortment C Navy M=12 L=12
      ship Leeds A=100
      ship B=50 C=1
      limit short=2%
      """
    write_shipment(order, ["1-100,Leeds,A,Navy,24"], "M")
    expect run_command("order packing --brief")
      == refused("order, line 6: expected a destination before B=50, or put that name in quotes")
  })
}

test "a destination in quotes may look like cartons, and a comment may have apostrophes"
    with scenarios {
  with_program(() => {
    order = """
      sizes M
      assortment "Men's A" Navy M=24
      ship "L'Isle-d'Abeau" "Men's A"=5   # the buyer's own depot, at L'Isle
      ship "B=50" "Men's A"=1
      ship 'New York' "Men's A"=2
      limit destination="L'Isle-d'Abeau" short=0
      limit short=2%
      """
    write_shipment(
      order,
      [
        "1-5,L'Isle-d'Abeau,Men's A,Navy,24",
        "6,B=50,Men's A,Navy,24",
        "7-8,New York,Men's A,Navy,24",
      ],
      "M",
    )
    expect run_command("order packing --brief") == accepted
  })
}

const turkish_order = "sizes M\nassortment A Kırmızı M=24\nship İzmir A=5\nlimit short=0\n"

test "a Turkish name is the same name in capitals" with scenarios {
  with_program(() => {
    write_shipment(turkish_order, ["1-5,İZMİR,A,KIRMIZI,24"], "M")
    expect run_command("order packing --brief --make") == accepted
  })
}

test "I, i, İ and ı are one letter in the order, the packing list and the stock" with scenarios {
  with_program(() => {
    write_shipment(
      turkish_order,
      [
        "1-2,izmir,A,Kirmizi,24",
        "3-4,IZMIR,A,kırmızı,24",
        "5,İZMİR,A,KIRMIZI,20",
      ],
      "M",
    )
    write_file("stock", "color,M\nKIRMIZI,1\nKİRMİZİ,3\n")
    stdout = """
      Broken limits
        where           ordered    found  allowed
        whole shipment      120  4 short        0

      NOT ACCEPTABLE: 0 faulty cartons and 1 broken limit.

      Proposed changes
        carton  action  ship to  as  garments
        5       repack  İzmir    A   put in Kırmızı M=4

      PLAN: hold back 0, relabel 0 and open 1. Then 5 cartons ship, and every limit holds.

      """
    expect run_command("order packing --brief --stock stock")
      == CommandResult { exit_code: 1, stdout }
  })
}
