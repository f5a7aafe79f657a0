# Reviews

## 2027-01-08, at d5b27e0

One bug, which takes a very large order. There was no panic, lost garment, false verdict or false NO PLAN.

### What I tried
- About 11,800 small shipments with drawn limits, stock and `--min-fill`, against a separate model that tries every packing. The exit code, the number of thin cartons, the warning and both MAKE numbers all agreed. Following the printed changes gave the saved list, and each list to make led to a plan with no thin carton.
- About 2,000 orders of 2 to 800 destinations, built from a known plan with no thin carton and little or nothing to spare. None got a thin carton.
- 140 orders from slow/drawn_orders.py, with N from 10 to 20. The slowest run took 29 s, with four at once. Chains of up to 30,000 stores and 900,000 cartons took up to 35 s.
- Odd values of N, percentages and names, other separators, files that were empty, cut short or given twice, `--out` through links to an input, and the program piped into itself. Each was read rightly or refused.

### Bug: `--make --min-fill` asks for tens of thousands of garments when none are needed
Each of 5,000 stores orders five cartons of 24, and may be 22 short. It has four full ones, and a fifth of 2 or of 20 by turns. One stray carton makes the shipment unacceptable.

    awk -v n=5000 'BEGIN {
      print "sizes M\nassortment A Navy M=24\nlimit destination short=22" > "order"
      print "carton,destination,assortment,color,M\n" 5*n+1 ",Nowhere,A,Navy,1"
      for (i = 1; i <= n; i++) {
        print "ship D" i " A=5" > "order"
        print 5*i-4 "-" 5*i-1 ",D" i ",A,Navy,24\n" 5*i ",D" i ",A,Navy," (i % 2 ? 2 : 20)
      } }' > packing.csv
    tmp/main order packing.csv --brief --min-fill 6 --make

**Right answer:** a plan with nothing to make, and exit code 1. Hold back the stray carton, and even out each pair of fifth cartons to 11 and 11. The program calls that list ACCEPTABLE. NOTES.md says that `--make` lists garments "where that's the only way to do without a nearly empty carton".

**What it did:** `MAKE: 29,071 garments, though as few as 0 might do.`, with exit code 5.

README.md allows that a large order's two numbers may be far apart. But the same run without `--make` finds a plan with just three thin cartons, of 2 each, and filling those to 6 takes 12 garments and is ACCEPTABLE too. Nor does the "0" warn the user, since README.md explains it as the price of avoiding a thin carton.

With n=10000 it asks for 109,999 garments, which is all that would complete the order. With 2,000 stores and six such sizes, it asks for 66,791. With n=3000 it's right.

### Gaps for the owner to decide
README.md or NOTES.md names each of these.

1. **The search misses plans with no thin carton on factory-sized orders too.** README.md expects that of "a large order", but this one has 9 destinations and about 8,500 cartons. With slow/drawn_orders.py's functions, take `rng = random.Random(104)` and `draw(rng, factory_mixes(rng), rng.random() < 0.5)`. Add the stock row `Navy,1094,0,0,0,0,0`, which is what a plain `--make` lists. Then `--min-fill 18` ships 17 thin cartons with a warning, and with `--make` it asks for 21 more garments. Yet the stricter `--min-fill 1000` finds a plan with only full cartons, and nothing to make.
2. **`--min-fill` can ship more thin cartons than leaving it out.** Draw seed 129 in the same way, and add what a plain `--make` lists to the stock. `--min-fill 18` ships 15 part-filled cartons of fewer than 18, and no option at all ships 13.
3. **A plan with thin cartons looks like any other, except on standard error.** Its exit code is 1, the report doesn't mention the warning, and `--out` saves it. So someone who prints only the report ships them. It's common after topping up without the option: 46 of the 140 drawn orders got the warning then.
4. **An acceptable shipment ships its thin cartons with no warning,** even where the limits would allow holding them back. A carton of 2 is saved under `--min-fill 6`, but is held back as soon as some other carton is faulty. So the owner still has to pick these out by hand.

## 2027-01-08, at c0d16de

Three bugs: one with Turkish names, one with a mistyped order, and one of speed. The review above was mostly about `--min-fill`, so this one left that option out. There was no panic or lost garment, and the search gave no false NO PLAN.

### What I tried
- About 10,000 orders of up to 20 destinations, with limits at any level and cartons of one garment to millions. About 4,200 were built around a known plan, with each limit set just to it. A separate model checked the saved lists against the limits and the garments on hand. Every list to make led to a plan, and no least was above a list that was known to work. The slowest run took 18 s.
- 3,200 plain orders. None ended UNDECIDED, and each list was called the shortest. For about 900 lists I left one garment out, and got NO PLAN.
- 1,500 acceptable shipments with up to three slips put in. Up to 20 destinations, no plan changed many more cartons than undoing the slips would. Four larger ones did, such as 25 relabeled where 3 would do, which README.md allows.
- About 150 larger orders, with up to 20,000 stores, thousands of assortments or mixes of 120 colors and sizes. Also making more than a list asks for, names in other alphabets, slips in typing an order, and a second run on a saved list.

### Bug 1: a Turkish name in capitals is taken for another name

    printf 'sizes M\nassortment A Kırmızı M=24\nship İzmir A=5\nlimit short=0\n' > order
    printf 'carton,destination,assortment,color,M\n1-5,İZMİR,A,KIRMIZI,24\n' > packing.csv
    tmp/main order packing.csv --brief --make

**Right answer:** ACCEPTABLE, with exit code 0. README.md says "Case doesn't matter in names", and those are the capitals of Kırmızı (red) and İzmir. Weiß and Köln do match WEISS and KÖLN.

**What it did:** it holds back all five cartons, and says `MAKE: 120 garments, and no fewer would do.` Without `--make` it says NO PLAN. If only İZMİR is in capitals, it has every carton relabeled.

### Bug 2: a `ship` line with no destination loses its first assortment, and a short shipment is accepted
The second `ship` line was meant to go on with Leeds's order.

    printf '%s\n' 'sizes M L' 'assortment A Navy M=24' 'assortment B Navy L=24' \
      'assortment C Navy M=12 L=12' 'ship Leeds A=100' 'ship B=50 C=1' 'limit short=2%' > order
    printf 'carton,destination,assortment,color,M\n1-100,Leeds,A,Navy,24\n' > packing.csv
    tmp/main order packing.csv --brief

**Right answer:** refuse line 6, with exit code 2, as it does for `ship B=50` alone. The order lists 151 cartons, and only 100 are packed.

**What it did:** it prints only `ACCEPTABLE: every carton may ship, and every limit holds.`, with exit code 0. The full report shows a destination named `B=50`. The false verdict needs the rest of that line to be within the limits. Otherwise a plan may send cartons to `B=50`.

### Bug 3: four minutes for a list with no labels, when each carton has a mix of its own
Each of 10,000 stores orders four cartons, and no two mixes are alike. One carton in 100 is short of S.

    awk -v n=40000 -v label=0 'BEGIN {
      print "sizes S M L XL XXL\nlimit short=5%" > "order"
      print "carton,destination,assortment,color,S,M,L,XL,XXL"
      for (i = 1; i <= n; i++) {
        split(sprintf("%05d", i), q, ""); for (k in q) q[k] += 2; d = "D" int((i + 3) / 4)
        print "assortment P" i " Navy S=" q[1] " M=" q[2] " L=" q[3] " XL=" q[4] " XXL=" q[5] > "order"
        print "ship " d " P" i "=1" > "order"
        print i "," d "," (label ? "P" i : "") ",Navy," (i % 100 ? q[1] : 1) "," q[2] "," q[3] "," q[4] "," q[5]
      } }' > packing.csv
    tmp/main order packing.csv --brief

**Right answer:** a plan within seconds. README.md lets the labels be left out, and with label=1 the same cartons take 6 s.

**What it did:** it took 240 s on an idle machine, to hold back 400 cartons as it does with labels. It takes 18 s with n=10000, and 58 s with n=20000. Another order, of 20,000 mixes with 12 colors and sizes each, had no answer when I stopped it at 200 s. README.md gives no time for orders this large.

### Gaps for the owner to decide
README.md or NOTES.md allows each of these.

1. **Making a few spares can cost the plan.** With slow/drawn_orders.py's functions, take `rng = random.Random(177)` and `draw(rng, mixes_of_everything(rng), True)`, which has 8 destinations and one limit. `--make` lists 8,169 garments of five colors and sizes, and adding those to the stock gets a plan. Adding one more of each gets UNDECIDED, and `--make` then asks for 2 more. It happened to one of 193 lists.
2. **A misspelled color in the stock is passed over without a word.** If the order has Navy and the stock has 100 `Navy Blue` M, then `--make --brief` asks for a Navy M, "and no fewer would do". That report never mentions Navy Blue. The same slip in the packing list shows as a faulty carton.
3. **A name with two apostrophes loses both, unless it's in quotes.** `ship L'Isle-d'Abeau A=5` is read as `LIsle-dAbeau`. Five right cartons are then called faulty and relabeled, and `--out` saves that spelling for the buyer. README.md asks for the quotes, but a name with one apostrophe is refused, which is safer.
4. **A run with no plan leaves an earlier `--out` file in place, and doesn't say so.** After a limit is tightened, the old list is still there to be sent, though it now breaks the limit.
5. **A second run can give a new carton the number of one that was held back.** If the first plan holds back carton 5 of 5, the saved list ends at 4. A later plan from that list packs a "new carton" 5, so two boxes in the factory have that number.
