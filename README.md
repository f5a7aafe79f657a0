# cartons

This program checks a garment packing list against the buyer's order, before the shipment leaves the factory. It's for the merchandiser who has to know whether the cartons may ship, and what to do if they may not.

It identifies each carton's assortment, totals the shipment by destination, assortment, color and size, and lists the buyer's limits that are broken. Then it proposes cartons to hold back, relabel, or open and repack, so that every limit holds.

## Checking a shipment

Build the program, and give it an order and a packing list. From the top of this project, these commands check the [example order](example/order.txt) and its [packing list](example/packing.csv):

    stet build
    tmp/main example/order.txt example/packing.csv --brief --out tmp/revised.csv

The report lists the faulty cartons and the broken limits, and ends like this:

    NOT ACCEPTABLE: 1 faulty carton and 11 broken limits.

    Proposed changes
      carton  action  ship to   as        garments
      10      repack  New York  NAVY-MIX  take out Navy M=1; put in Navy L=1
      19      empty                       take out Navy L=24

    PLAN: hold back 0, relabel 0 and open 2. Then 29 cartons ship, and every limit holds.

Without `--brief` you get [every carton and total](example/report.txt), and where each garment ends up. `--out` saves the packing list of the cartons that ship once those changes are made. You can check that list in turn:

    tmp/main example/order.txt tmp/revised.csv --brief

It prints this:

    ACCEPTABLE: every carton may ship, and every limit holds.

The exit code tells a script which answer you got.

| Exit code | Meaning |
|-|-|
| 0 | The shipment is acceptable as it's packed. |
| 1 | It isn't, and the proposed changes would make it so. |
| 2 | A file or an option is wrong or too large, or the output couldn't be written. |
| 3 | NO PLAN: no carton changes can help. The report lists the garments that are missing. |
| 4 | UNDECIDED: the search gave up, without finding a plan or ruling one out. |
| 5 | The proposed changes would work once the listed garments are made. Only `--make` gives this. |

## The order

The order is a text file. It lists the sizes, what one carton of each assortment holds, how many cartons each destination gets, and the buyer's limits.

    sizes S M L XL
    assortment DUO     Navy M=3 L=3  White M=3 L=3   # what one carton holds
    assortment NAVY-M  Navy M=24
    ship "New York"  DUO=5 NAVY-M=4                  # numbers of cartons

    limit destination color size  short=5% over=5%   # each size of each color at each destination
    limit color                   short=2.5%         # each color, across the whole order
    limit destination assortment  short=24           # each assortment at each destination
    limit size=L                  short=0            # only this size
    limit                         over=3%            # the whole shipment

A limit is a number of garments, or a percentage of those ordered. Every limit applies, and none overrides another. An order is refused unless some limit on shortages covers every garment in it.

Shortages are counted for each color and size at each destination, and then added up. Surpluses are added up separately, so 4 too few S and 4 too many M is 4 short and 4 over.

Only a limit that names `assortment` cares which kind of carton a garment ships in. Without one, a plan may make up for missing mixed cartons with single-size ones.

Put a name in quotes if it starts with `#`, or has a space, an apostrophe, a quotation mark or a backslash, as in `"L'Isle-d'Abeau"`. A line is refused if a quote would open straight after a letter or digit. A destination that ends in `=` and a whole number has to be wholly in quotes, since `ship B=50 C=1` is refused for having none. Define a name before you use it. A comment at the end of a line starts with `#` and a space.

Case doesn't matter in names, in the order, the packing list or the stock. Nothing says which language a name is in, so I, i, İ and ı count as one letter in every name. Kırmızı, KIRMIZI and Kirmizi are one color.

## The packing list

The packing list is a UTF-8 CSV file. It has the first four columns shown below, and then columns for the order's sizes. Any other column is refused. A row gives what's in *each* of its cartons, and a carton of several colors has a row for each. The `assortment` is the carton's label, and may be blank or left out.

    carton,destination,assortment,color,S,M,L,XL
    1-4,New York,NAVY-M,Navy,,24,,
    5-9,New York,DUO,Navy,,3,3,
    5-9,New York,DUO,White,,3,3,

A carton may ship if it holds exactly an assortment that its destination ordered, and isn't labeled as another. Each single-size assortment may also have one part-filled carton at each destination, unless the order has the line `full-cartons-only`.

## The saved list

`--out FILE` saves a list if the shipment is acceptable, or if there's a plan that needs nothing made. It can't name one of the input files. A plan's new cartons count on from the highest carton number.

The saved list has each name as the order spells it, and each carton number with just its digits. **A spreadsheet must import those columns as text,** or it drops the zeros of 0042 and rounds an 18-digit number. An apostrophe is added only before a name that a spreadsheet would run as a formula, such as `@Red`, or where the list wouldn't otherwise read back the same, as for `'A1` in an order that has `A1` too. A list that an earlier version saved, with an apostrophe before each code, still opens.

## Using stock, and making more

`--stock FILE` lists finished garments that aren't in a carton yet. It's read as the packing list is, but has only a `color` column and columns for sizes. Rows of one color add up.

    color,S,M
    Navy,3,
    White,,12

Stock isn't packed, so it changes neither the totals nor the verdict. A plan may put it into old or new cartons, and the rest of it ends up loose.

If there's still no plan, `--make` lists the fewest garments to make that it can find, and the plan for when they're made. It never answers NO PLAN or UNDECIDED. If a carton lacks two S and the stock has one, the report might end like this:

    Garments to make
      color  size  make
      Navy   S        1

    Proposed changes
      carton  action  ship to  as   garments
      9       repack  Leeds    MIX  put in Navy S=2

    MAKE: 1 garment, and no fewer would do.
    PLAN: hold back 0, relabel 0 and open 1. Then 9 cartons ship, and every limit holds.

If a shorter list isn't ruled out, it says `MAKE: 35 garments, though as few as 30 might do.` Making less comes before saving work on cartons. `--out` saves nothing yet, so add the garments to your stock once they're made, and run it again without `--make`.

## Keeping nearly empty cartons out

With `--min-fill N`, a part-filled carton of fewer than N garments is *thin*, and is kept out of a plan. One that's already packed is held back, or opened so that it can be emptied or filled up, and none is packed by hand. That comes before saving work on cartons. A full carton may always ship, however few garments it holds. N is a whole number from 1 to a billion, and 1 changes nothing.

A thin carton isn't faulty, so the totals and the verdict stay the same. It can still ship in two cases:
- **The shipment is acceptable as it's packed.** Then there's no plan, and nothing is changed.
- **No plan was found that keeps the limits without one.** You then get a plan with as few thin cartons as the search could manage, and not NO PLAN. The exit code is still 1, and a warning on standard error gives their numbers.

With `--make`, no plan has a thin carton, since it lists the garments that it takes to do without one. The least on the MAKE line is still that for any plan, so `MAKE: 2 garments, though as few as 0 might do.` can mean that a thin carton would save making them.

## Known limits

### Mistakes that it doesn't catch
- A color in the stock that the order lacks is passed over with no warning. If the order has Navy and the stock has `Navy Blue`, `--make` asks for Navy garments that you may already have.
- A run with no plan, or with garments to make, leaves an earlier `--out` file in place. That old list may break the limits as they are now, so don't send it.
- A second run on a saved list can reuse the number of a carton that was held back, since the saved list doesn't have that carton.
- A new carton's number isn't a valid shipping container code. If you use those, give each new carton a real one.

### When the search gives up
The promises here are for an order of *ordinary size*, which has up to 20 destinations, 10 assortments, 4 colors, 6 sizes and 50,000 cartons. Some are only for a *plain* order, in which each assortment is a fixed mix of one color, no color has two, and all hold the same number of garments. A plain order's limits are counted by nothing, `color`, `destination`, `destination color` or `destination color size`, in any combination.

At ordinary size, a plain order is found acceptable, gets a plan or gets NO PLAN within 10 seconds. Any other order gets NO PLAN in that time if even fractions of cartons couldn't keep its limits on shortages.

So an order can only end UNDECIDED if some garment is missing, and then only in these cases:
- The order is larger than ordinary.
- The order isn't plain, and fractions of cartons could keep its limits on shortages, though whole cartons or its limits on surpluses may not allow that. This includes fractions that miss by no more than a rounding error, such as a millionth of a garment in 40 million.

Making just what `--make` lists always leads to a plan. But making a few spares beyond the list can, rarely, give UNDECIDED.

### When the answer isn't the best one
- A plan for a large shipment may open more cartons than the fewest possible.
- With `--min-fill`, an order of several mixes that share sizes may take far more work than without.
- If garments are missing and almost nothing is spare, the search may miss a plan that has no thin carton, or the shortest list for one. `--make` may then list garments that aren't needed.
- A plain order of ordinary size gets the shortest list to make, and is told so. For any other order a shorter list may exist, and for a larger one the MAKE line's two numbers may be far apart.

The table shows how far apart they were on the orders that slow/drawn_orders.py draws. Those have 8 to 20 destinations, up to 10 assortments, and one to four limits. Up to five colors and sizes are 4% to 15% short, and one shipment in five lacks whole cartons too.

| Assortments | Stock | Lists | No fewer would do | The others were apart by | Slowest |
|-|-|-:|-:|-|-:|
| Mixed and single-size | none | 138 | 128 | 1 to 77 garments. Eight were within 0.5%, and the worst was 77 of 1,224. | 4 s |
| Mixed and single-size | some | 142 | 132 | 1 to 112 garments. Eight were within 0.5%, and the worst was 112 of 694. | 9 s |
| Ten mixes of every color and size | none | 14 | 5 | 5 to 125 garments, and at most 3%. | 7 s |
| Ten mixes of every color and size | some | 13 | 4 | 4 to 308 garments, and at most 6%. | 12 s |

### When it's slow
- At ordinary size, `--make` takes up to 10 seconds for a plain order, and up to 30 for any other.
- `--min-fill` can make the search take several times as long for an order with single-size cartons. With `--make` and almost nothing to spare, that can be over a minute.
- A list without labels is slow if there are thousands of different mixes. One with 40,000 mixes took four minutes, against six seconds with its labels.

## What's proved, and what's only tested

### Proved
The compiler proves these for every input. The proofs start from the order, the cartons and the stock as they were read, and cover the runs that don't crash.

- What's ordered is each assortment's mix times its number of cartons. An order is refused unless every garment in it comes under some limit on shortages.
- Every total of garments is exact, at any level. Shortages and surpluses are counted for each color and size at each destination, and are added up separately. So a surplus never hides a shortage.
- A shipment is called acceptable exactly when no carton is faulty and those totals are within every limit. That goes for the verdict's first words and exit code 0 too.
- Packing just what was ordered breaks no limit, if each carton is counted as the assortment that it was meant to be. That takes labels where one destination orders two assortments with the same mix.
- Each carton of an acceptable shipment is of an assortment that its destination ordered, and has no other label. It holds exactly that mix, or is the only part-filled carton of a single-size assortment at its destination, if the order allows one.
- A carton that's packed as ordered is never called faulty, with its label or without, unless it's counted as a further part-filled carton of one assortment at one destination.
- Carrying out a plan creates and loses nothing. For each color and size, what's shipped, held and left loose adds up to what was packed, in stock and made. Cartons are filled only from the stock, what's made and the cartons that are opened, and the rest of those garments end up loose.
- No changes are proposed for an acceptable shipment, with or without `--min-fill`.
- No thin carton in a plan is missing from the list that's made for the warning. Printing that list, and keeping thin cartons out in the first place, are only tested.
- `--make` never answers NO PLAN or UNDECIDED. Nothing is saved with either of those answers, or with a list to make.
- Where the search uses fractions of cartons to reach NO PLAN, or the least on the MAKE line, that arithmetic is checked exactly, so a rounding error can't mislead it. The rest of the way to those two answers is only tested.

### Checked on every run
Before a plan is shown, it's carried out on the numbers, its result is judged like any other shipment, and no two of its cartons may share a number. The program stops if one of those checks fails. It's proved that no plan skips them, and that the only file that's ever written is a packing list made from an acceptable shipment.

Before a list to make is shown, the usual search is run with that list in stock. It has to find a plan with no thin carton, or else another list is tried. With `--make`, the program also stops if the plan that it shows has a thin carton, or would hold back or leave loose any color and size that's made. It's proved that `--make` never skips these checks. They don't show that the garments are needed.

### Only tested
These are tested on examples, and on thousands of generated shipments. The small ones are compared with trying every possible packing, and larger ones with slow, exact models or with a plan that's known to exist.

- The files and options are read rightly and passed on to the search. That includes which spellings are one name, and that `--out` never names an input.
- A faulty or unlabeled carton is counted as the assortment that it was meant to be, by the rules in [NOTES.md](NOTES.md).
- The report prints the right totals and broken limits, and a plan changes only the cartons that it says it does.
- Packers who follow the printed changes end up with the saved list, and that list reads back as the same shipment.
- NO PLAN is only given when no packing keeps the limits, and UNDECIDED only in the cases above.
- No list to make is shorter than the least on the MAKE line, and none is more than would complete the order.
- `--min-fill` keeps thin cartons out where it can, and never costs a shipment its plan.
- Plans take little work, and the least possible on a small shipment. The search counts each carton that's changed, and three more for each that's filled by hand.
- An order of ordinary size is answered in the times above, though the tests allow three times as long.
