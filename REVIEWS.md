# Reviews

## 2027-01-08, at d5b27e0

One bug, which takes a very large order. There was no panic, lost garment, false verdict or false NO PLAN.

### What I tried
- About 11,800 small shipments with drawn limits, stock and `--min-fill`, against a separate model that tries every packing. The exit code, the number of thin cartons, the warning and both MAKE numbers all agreed. Following the printed changes gave the saved list, and each list to make led to a plan with no thin carton.
- About 2,000 orders of 2 to 800 destinations, built from a known plan with no thin carton and little or nothing to spare. None got a thin carton.
- 140 orders from slow/drawn_orders.py, with N from 10 to 20. The slowest run took 29 s, with four at once. Chains of up to 30,000 stores and 900,000 cartons took up to 35 s.
- Odd values of N, percentages and names, other separators, files that were empty, cut short or given twice, `--out` through links to an input, and the program piped into itself. Each was read rightly or refused.

### Bug: `--make --min-fill` asks for tens of thousands of garments when none are needed
Each of 5,000 stores orders five cartons of 24, and may be 22 short. It has four full ones, and a fifth of 2 or of 20 by turns. One stray carton makes the shipment unacceptable.

    awk -v n=5000 'BEGIN {
      print "sizes M\nassortment A Navy M=24\nlimit destination short=22" > "order"
      print "carton,destination,assortment,color,M\n" 5*n+1 ",Nowhere,A,Navy,1"
      for (i = 1; i <= n; i++) {
        print "ship D" i " A=5" > "order"
        print 5*i-4 "-" 5*i-1 ",D" i ",A,Navy,24\n" 5*i ",D" i ",A,Navy," (i % 2 ? 2 : 20)
      } }' > packing.csv
    tmp/main order packing.csv --brief --min-fill 6 --make

**Right answer:** a plan with nothing to make, and exit code 1. Hold back the stray carton, and even out each pair of fifth cartons to 11 and 11. The program calls that list ACCEPTABLE. NOTES.md says that `--make` lists garments "where that's the only way to do without a nearly empty carton".

**What it did:** `MAKE: 29,071 garments, though as few as 0 might do.`, with exit code 5.

README.md allows that a large order's two numbers may be far apart. But the same run without `--make` finds a plan with just three thin cartons, of 2 each, and filling those to 6 takes 12 garments and is ACCEPTABLE too. Nor does the "0" warn the user, since README.md explains it as the price of avoiding a thin carton.

With n=10000 it asks for 109,999 garments, which is all that would complete the order. With 2,000 stores and six such sizes, it asks for 66,791. With n=3000 it's right.

### Gaps for the owner to decide
README.md or NOTES.md names each of these.

1. **The search misses plans with no thin carton on factory-sized orders too.** README.md expects that of "a large order", but this one has 9 destinations and about 8,500 cartons. With slow/drawn_orders.py's functions, take `rng = random.Random(104)` and `draw(rng, factory_mixes(rng), rng.random() < 0.5)`. Add the stock row `Navy,1094,0,0,0,0,0`, which is what a plain `--make` lists. Then `--min-fill 18` ships 17 thin cartons with a warning, and with `--make` it asks for 21 more garments. Yet the stricter `--min-fill 1000` finds a plan with only full cartons, and nothing to make.
2. **`--min-fill` can ship more thin cartons than leaving it out.** Draw seed 129 in the same way, and add what a plain `--make` lists to the stock. `--min-fill 18` ships 15 part-filled cartons of fewer than 18, and no option at all ships 13.
3. **A plan with thin cartons looks like any other, except on standard error.** Its exit code is 1, the report doesn't mention the warning, and `--out` saves it. So someone who prints only the report ships them. It's common after topping up without the option: 46 of the 140 drawn orders got the warning then.
4. **An acceptable shipment ships its thin cartons with no warning,** even where the limits would allow holding them back. A carton of 2 is saved under `--min-fill 6`, but is held back as soon as some other carton is faulty. So the owner still has to pick these out by hand.
