# cartons

Checks a garment packing list against the buyer's order. It identifies each carton's assortment, totals the shipment by destination, assortment, color and size, and lists the limits that are broken. Then it proposes cartons to hold back, relabel, or open and repack.

Build it with `stet build`, which writes tmp/main.

    tmp/main example/order.txt example/packing.csv --brief --out tmp/revised.csv

The report ends with:

    NOT ACCEPTABLE: 1 faulty carton and 11 broken limits.

    Proposed changes
      carton  action  ship to   as        garments
      10      repack  New York  NAVY-MIX  take out Navy M=1; put in Navy L=1
      19      empty                       take out Navy L=24

    PLAN: hold back 0, relabel 0 and open 2. Then 29 cartons ship, and every limit holds.

Without `--brief` you get [every carton and total](example/report.txt), and where each garment ends up. `--out` saves the packing list of the cartons that ship.

A plan's new cartons count on from the highest carton number. Such a number isn't a valid shipping container code, so if you use those, give each new carton a real one.

| Exit code | Meaning |
|-|-|
| 0 | The shipment is acceptable as it's packed. |
| 1 | It isn't, and the proposed changes would make it so. |
| 2 | A file or an option is wrong or too large, or the output couldn't be written. |
| 3 | No carton changes can help. The report lists the garments that are missing. |
| 4 | The search gave up, without finding a plan or ruling one out. |
| 5 | With `--make`, in place of 3 or 4, or of a plan with a thin carton: the proposed changes would work once the listed garments are made. |

## When a size is short

For an order of up to 20 destinations, 10 assortments, 4 colors and 6 sizes, with up to 50,000 cartons, these come within 10 seconds:
- If the limits on shortages couldn't be kept even by shipping fractions of cartons, the answer is NO PLAN, for any assortments and limits.
- A *plain* order is acceptable, gets a plan or gets NO PLAN. In a plain order, each assortment is a fixed mix of one color, no color has two, and all hold the same number of garments. Its limits are counted by nothing, `color`, `destination`, `destination color` or `destination color size`, in any combination.

So an order can only end UNDECIDED if some garment is missing, and then only if:
- it's larger than that, or
- it isn't plain, and fractions of cartons could keep its limits on shortages, though whole cartons or its limits on surpluses may not allow that. This includes fractions that miss by no more than a rounding error, such as a millionth of a garment in 40 million.

## Topping up

`--stock FILE` lists finished garments that aren't in a carton yet. It's read as the packing list is, but has only a `color` column and columns for sizes. Rows of one color add up.

    color,S,M
    Navy,3,
    White,,12

Stock isn't packed, so it changes neither the totals nor the verdict. A plan may put it into old or new cartons, and the rest of it ends up loose.

If there's still no plan, `--make` lists the fewest garments to make that it can find, and the plan for when they're made:

    Garments to make
      color  size  make
      Navy   S        1

    Proposed changes
      carton  action  ship to  as   garments
      9       repack  Leeds    MIX  put in Navy S=2

    MAKE: 1 garment, and no fewer would do.
    PLAN: hold back 0, relabel 0 and open 1. Then 9 cartons ship, and every limit holds.

If a shorter list isn't ruled out, it says `MAKE: 35 garments, though as few as 30 might do.` Making less comes before saving work on cartons. `--out` saves nothing yet, so add the garments to your stock once they're made, and run it again without `--make`.

For an order of the size above, a plain one gets the shortest list within 10 seconds, and is told so. Any other gets a list within 30 seconds. A larger order still gets a list, but its two numbers may be far apart.

This is how far apart they were on the orders that slow/drawn_orders.py draws. Those have 8 to 20 destinations, up to 10 assortments, and one to four limits. Up to five colors and sizes are 4% to 15% short, and one shipment in five lacks whole cartons too.

| Assortments | Stock | Lists | No fewer would do | The others were apart by | Slowest |
|-|-|-:|-:|-|-:|
| Mixed and single-size | none | 138 | 128 | 1 to 77 garments. Eight were within 0.5%, and the worst was 77 of 1,224. | 4 s |
| Mixed and single-size | some | 142 | 132 | 1 to 112 garments. Eight were within 0.5%, and the worst was 112 of 694. | 9 s |
| Ten mixes of every color and size | none | 14 | 5 | 5 to 125 garments, and at most 3%. | 7 s |
| Ten mixes of every color and size | some | 13 | 4 | 4 to 308 garments, and at most 6%. | 12 s |

## Nearly empty cartons

With `--min-fill N`, a part-filled carton of fewer than N garments is *thin*, and is kept out of a plan. One that's already packed is held back, or opened so that it can be emptied or filled up, and none is packed by hand. That comes before saving work on cartons. A full carton may always ship, however few garments it holds. N is a whole number from 1 to a billion, and 1 changes nothing.

A thin carton isn't faulty, so the totals and the verdict stay the same. It can still ship in two cases:
- **The shipment is acceptable as it's packed.** Then there's no plan, and nothing is changed.
- **No plan was found that keeps the limits without one.** You then get a plan with as few thin cartons as the search could manage, and not NO PLAN. The exit code is still 1, and a warning on standard error gives their numbers. On a large order with almost nothing to spare, the search may miss a plan that has none. Before it gives up, it also tries with full cartons only.

With `--make`, no plan has a thin carton, since it lists the garments that it takes to do without one. The least on the MAKE line is still that for any plan, so `MAKE: 2 garments, though as few as 0 might do.` can mean that a thin carton would save making them.

`--min-fill` can make the search take several times as long for an order with single-size cartons. With `--make` and almost nothing to spare, that can be over a minute.

## The order

    sizes S M L XL
    assortment DUO     Navy M=3 L=3  White M=3 L=3   # what one carton holds
    assortment NAVY-M  Navy M=24
    ship "New York"  DUO=5 NAVY-M=4                  # numbers of cartons

    limit destination color size  short=5% over=5%   # each size of each color at each destination
    limit color                   short=2.5%         # each color, across the whole order
    limit destination assortment  short=24           # each assortment at each destination
    limit size=L                  short=0            # only this size
    limit                         over=3%            # the whole shipment

Put a name in quotes if it starts with `#`, or has a space, an apostrophe, a quotation mark or a backslash, as in `"L'Isle-d'Abeau"`. A line is refused if a quote would open straight after a letter or digit. A destination that ends in `=` and a whole number has to be wholly in quotes, since `ship B=50 C=1` is refused for having none. Define a name before you use it. A comment at the end of a line starts with `#` and a space.

Case doesn't matter in names, in the order, the packing list or the stock. Nothing says which language a name is in, so I, i, İ and ı count as one letter in every name. Kırmızı, KIRMIZI and Kirmizi are one color.

A limit is a number of garments, or a percentage of those ordered. Every limit applies, and none overrides another. Shortages are counted for each color and size at each destination, and then added up. Surpluses are added up separately, so 4 too few S and 4 too many M is 4 short and 4 over.

Only a limit that names `assortment` cares which kind of carton a garment ships in. Without one, a plan may make up for missing mixed cartons with single-size ones.

## The packing list

It's a UTF-8 CSV file, with a column for each size and no others but these four. A row gives what's in *each* of its cartons, and a carton of several colors has a row for each. The `assortment` is the carton's label, and may be blank or left out.

    carton,destination,assortment,color,S,M,L,XL
    1-4,New York,NAVY-M,Navy,,24,,
    5-9,New York,DUO,Navy,,3,3,
    5-9,New York,DUO,White,,3,3,

A carton may ship if it holds exactly an assortment that its destination ordered, and isn't labeled as another. Each single-size assortment may also have one part-filled carton at each destination, unless the order has the line `full-cartons-only`.

The list that `--out` saves has each name as the order spells it, and each carton number with just its digits. **A spreadsheet must import those columns as text,** or it drops the zeros of 0042 and rounds an 18-digit number. An apostrophe is added only before a name that a spreadsheet would run as a formula, such as `@Red`, or where the list wouldn't otherwise read back the same, as for `'A1` in an order that has `A1` too. A list that an earlier version saved, with an apostrophe before each code, still opens.

## What's proved, and what isn't

The proofs start from the order, the cartons and the stock as they were read, and cover the runs that don't crash.

Proved:
- What's ordered is each assortment's mix times its number of cartons. An order is refused unless every garment in it comes under some limit on shortages.
- Every total of garments is exact, at any level. Shortages and surpluses are counted for each color and size at each destination, and are added up separately. So a surplus never hides a shortage.
- A shipment is called acceptable exactly when no carton is faulty and those totals are within every limit. That goes for the verdict's first words and exit code 0 too.
- Packing just what was ordered breaks no limit, if each carton is counted as the assortment that it was meant to be. That takes labels where one destination orders two assortments with the same mix.
- Each carton of an acceptable shipment is of an assortment that its destination ordered, and has no other label. It holds exactly that mix, or is the only part-filled carton of a single-size assortment at its destination, if the order allows one.
- A carton that's packed as ordered is never called faulty, with its label or without, unless it's counted as a further part-filled carton of one assortment at one destination.
- Carrying out a plan creates and loses nothing. For each color and size, what's shipped, held and left loose adds up to what was packed, in stock and made. Cartons are filled only from the stock, what's made and the cartons that are opened, and the rest of those garments end up loose.
- No changes are proposed for an acceptable shipment, with or without `--min-fill`.
- No thin carton in a plan is missing from the list that's made for the warning. Printing that list, and keeping thin cartons out in the first place, are only tested.
- `--make` never answers NO PLAN or UNDECIDED. Nothing is saved with either of those answers, or with a list to make.
- Where the search uses fractions of cartons to reach NO PLAN, or the least on the MAKE line, that arithmetic is checked exactly, so a rounding error can't mislead it. The rest of the way to those two answers is only tested.

Checked on every run: before a plan is shown, it's carried out on the numbers, its result is judged like any other shipment, and no two of its cartons may share a number. The program stops if one of those fails. It's proved that no plan skips these checks, and that the only file that's ever written is a packing list made from an acceptable shipment.

Before a list to make is shown, the usual search is run with that list in stock. It has to find a plan with no thin carton, or else another list is tried. With `--make`, the program also stops if the plan that it shows has a thin carton, or would hold back or leave loose any color and size that's made. It's proved that `--make` never skips these checks. They don't show that the garments are needed.

Only tested:
- Reading the files and the options. That includes which spellings are one name, and that a name in the order is read as it was typed or else refused. Also passing the stock and `--min-fill` on to the search, and that `--out` never names an input.
- The text of the revised list. It's read back with awkward names, both by the program and by an ordinary CSV reader.
- That the saved list is the plan's own shipment, and that a plan changes only the cartons that it says it does.
- Which assortment a faulty carton was meant to be, and which of several that fit equally an unlabeled one is counted as.
- The printed report. On 2,000 small shipments and 100 larger ones, a test follows any "Proposed changes" as packers would, and checks that they keep every garment and give the revised list. The printed totals, and which limits are listed as broken, are compared with a plain model.
- That it says no changes can help only when that's true. This is compared with trying every packing on the small shipments, and tried on larger ones that are known to have a plan. Those also test that the search only gives up if a garment is missing.
- That a short size gets a clear answer. Drawn plain orders get a plan with just enough garments, and NO PLAN with one fewer. Other drawn orders are compared with an exact model of fractions of cartons. A script runs orders of the largest size above, though it allows them 30 seconds.
- That a list is the shortest when it says so, and that none is shorter than the least it gives. Small shipments are compared with trying every packing, drawn plain orders with an exact model, and other drawn orders with searches of more and less effort. Those tests also check that a list is never more than would complete the order.
- That a printed list, once it's in the stock file, gets a plan. A script does that for orders of the largest size, though it allows them three times as long.
- That `--min-fill` keeps thin cartons out where it can, and never costs a shipment its plan. Small shipments are compared with trying every packing, for the fewest thin cartons and the shortest list that avoids them. Larger ones have none if no garment is missing, and scripts run orders of thousands of stores. Drawn chains of stores are compared with an exact count of what to make, and drawn factory shipments that have enough for full cartons get no thin one with a smaller N. But if garments are missing, the search isn't sure to find a plan with no thin carton, or the shortest list for one. `--make` may then list garments that aren't needed.
- That plans take little work. The search counts each carton that's changed, and three more for each that's filled by hand. It finds the least on the small shipments, but may not on a large one, and it may open more cartons than the fewest possible. With `--min-fill`, drawn factory shipments of one mix and its single sizes open or hold back at most two cartons for each line of the order. An order of several mixes that share sizes may take far more work with the option than without.
