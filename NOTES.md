# Notes

## Open questions
None.

## Rules that always hold
1. Repacking never creates or loses a garment. For each color and size, what's packed, in stock and made adds up to what's shipped, held and loose.
2. A surplus in one size never hides a shortage in another, at any level of the totals.
3. A shipment is called acceptable only when every limit holds at the same time, and every carton holds what its label says and what its destination ordered.
4. If I carry out a proposal, the shipment is acceptable.
5. I'm never told NO PLAN when some packing keeps every limit, however narrowly.
6. I'm never asked to change a shipment that's already acceptable.
7. The saved list reads back as the same shipment.
8. If I make what's listed and add it to my stock, the next run gets a plan without `--make`, and with the same `--min-fill` that plan has no thin carton.
9. No list works that's shorter than the least that the MAKE line gives.
10. Nothing is made while a garment of the same color and size ends up held or loose, and the total is never more than would complete the order.
11. The same files and options always get the same plan and the same garments to make, on any machine.
12. A name in the order is read as I typed it, apart from its quoting, or its line is refused.

## Other rules

### The order
- A limit names what it's counted by, so one "by size" is about that size across the whole order, unless it names destination or color too.
- Surpluses are limited only if the order says so. Otherwise any surplus of an ordered assortment may ship.
- A percentage is rounded down to whole garments, so it allows nothing in a total where nothing was ordered.
- By rule 12, a line is refused if a name runs on after a closing apostrophe, as `Rock-'n'-Roll` does, or if one opens straight after `$`. Other quotes round a part of a name are taken for quoting, so `Saint-"Jean de Luz"` is Saint-Jean de Luz.
- Two spellings of one name, such as Kır and Kir, can't both be sizes or assortments, and as destinations or colors they add up. A dot above an i never counts, but other accents do.
- No size may be named carton, destination, assortment or color.

### The packed cartons
- A destination, label or color that the order lacks makes a faulty carton. A faulty carton counts in the totals of the shipment as it's packed, at the destination that it's marked for.
- A carton's label names its intended assortment, unless the contents don't fit it and do fit another. With no usable label, it's the assortment that fits, preferring one that its destination ordered, or else the nearest.
- Each carton is identified by itself, and not as whichever assortment would make the shipment acceptable. So if A and B have the same mix, and Leeds orders two of each under `limit assortment short=0`, four right but unlabeled cartons are NOT ACCEPTABLE until the plan relabels two. And an unlabeled part-filled carton can take the place of a later one that's rightly labeled, which is then called faulty.
- Carton numbers have at most 18 digits, and run across the whole shipment, not for each destination. Leading zeros are kept, though 7 and 007 are one carton. New cartons take the lowest free numbers if counting on from the highest would need more digits.
- Each file or plan may have up to a billion garments, and a packing list or a plan up to a million cartons. A list to make is given even if it would take the stock past a billion, and the next run then refuses the stock file until some of it is left out.

### Plans
- Of two plans that take the same work, the one nearer to the order is preferred. So a faulty carton is held back, and not repacked, if the limits allow that.
- A carton that's listed with nothing in it is held back, even if the plan takes a new carton.
- Stock is used before a carton is opened for its garments. So if the stock can fill a whole carton, a faulty one may be held back and a new one packed.
- A search that would end UNDECIDED tries harder with `--make`, or with some stock. So either may find a plan that needs nothing made and no stock.
- Under `--min-fill`, a thin carton may be filled up in its own box, or relabeled as an assortment that it's a full carton of. An acceptable shipment's thin cartons are saved with no warning.
- By rule 8, a list to make can be longer than the best one that the search found, if the next run couldn't fit that one. The plan under it is the one that the next run gives, unless that would leave some of the list over (rule 10). That's rare, and never happens when no fewer would do.

### The saved list
- A saved name counts as a formula if it starts with = or @, or with + or - and isn't written like a number. So -A1 gets an apostrophe, and -5 doesn't. Nor does `Navy;=A1`, though a spreadsheet that splits the list at semicolons would take its end for a formula.
