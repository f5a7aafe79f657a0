# Notes

## Open questions
- Is a limit "by size" about one size of one color at one destination, or that size across the whole order? The spec doesn't say, so each limit in the order names what it's counted by.
- May a single-size carton ship part-filled? We assume that one may, for each assortment at each destination, unless the order says `full-cartons-only`. A fixed mix always has to be exact.
- The spec only mentions limits on shortages. An order may limit surpluses too, and if it doesn't, any surplus of an ordered assortment may ship.

## Rules that always hold
1. Repacking never creates or loses a garment of any color or size.
2. A surplus in one size never hides a shortage in another, at any level of the totals.
3. A shipment is called acceptable only when every limit holds at the same time, and every carton holds what its label says and what its destination ordered.
4. If I carry out a proposal, the shipment is acceptable.
5. I'm never told that no carton changes can help when some would.
6. I'm never asked to change a shipment that's already acceptable.
