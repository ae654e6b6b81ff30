# Notes

## Open questions
None.

## Rules that must always hold
1. A lot is divided in whole bags, and never into more bags than it has.
2. A division sends no bag where it would come after planting or isn't needed, and holds none back while someone could use it. Nobody gets a bag while a cooperative that could use it in time, and is less covered counting expected bags, goes without. Once all in time are covered that way, real bags alone decide. So an announcement changes who gets the bags, and never how many are sent.
3. A bag on the road counts toward its receiver's coverage, and can't be sold or sent to anyone else. That goes for a late bag too, and every late bag shows in `late_kg`.
4. A cooperative's stock is what its records add up to, and is never below zero.
5. A cooperative that has yet to plant never gives up bags that it needs, and gives up none before an area is entered for it. Expected bags never make a bag spare.
6. A clerk sees and changes only their own cooperative's records, and only the office moves bags.
7. A token that has been ended or replaced can start no write, even in a request that was already on its way.
8. A sale counts only in its own season. It follows its cooperative to another valley, or a valley that has planted to a new planting, only if the officer said so.
9. Bags are divided by the nutrient that was asked for, or the request is refused and changes nothing. A preview shows just what entering that lot would send.
10. No more bags are expected than are outstanding, and none where it would come after planting or isn't needed. An expected bag can't be received, sold or sent.
11. A restore puts all of a shipment's recalled bags back on the road, to the same receiver and with the same dates, and changes no other shipment or entry. Or else it's refused and changes nothing. So one that goes ahead straight after a shipment's first recall leaves every list and figure as it was before that recall.
12. `/spare-bags` lists every lot that a divide by its main nutrient would send bags from, and shows just what it would send.

## Other rules
These are the ones that neither SPEC.md nor README.md gives.

- A crop has one recommendation for the whole district.
- One area of any crop is enough for rule 5. Any crop that has none then counts as not grown.
- Valleys, products, crops and a valley's cooperatives each need a name of their own, but names are compared exactly, so "Ridge" and "ridge" are two.
- A corrected label, recommendation, area or date changes coverage at once, but no shipment that has been sent.
- The planting date only decides who's in time, and breaks ties. No bag is sent to arrive later, even as a top dressing.
- A cooperative's last bag may take it past its need, by less than a bag.
- The two steps of rule 2 make one shipment for each cooperative. The first goes by the bags that were expected just before the division, and the second counts those that the first gave.
- A lot's reference can be used only once. Capitals, and spaces at either end, don't make it a new one. The same goes for an announcement's, but a lot may share one with an announcement.
- A lot's announcement can't be changed. To undo a wrong one, correct the announcement's bags, or recall the lot, correct it to 0 and enter it under a new reference.
- An announcement's `bags` is its whole count, with what has already come. Its lots come off in full, whether their bags were sent, recalled or left at the depot.
- A cancelled or complete announcement keeps its reference, and is expected again if it's given more bags. An overdue one also needs a new date.
- An announcement's bags that nobody could use in time are expected by nobody.
- A null `nutrient`, `announcement_id` or `season` counts as left out, and so does an empty one in a query, or a null in an announcement's `PATCH`.
- Suggested transfers start from the valley that plants first, and then go by the oldest cooperative and product. `/spare-bags` goes by each product's main nutrient, so it leaves out bags that would help only by the other.
- A restore needs as many bags as were recalled, though not the same ones. It has no time limit.
- An entry can be voided once, and only if that leaves the stock at zero or more. It stays in the list.
- An entry is in the season in which it's recorded, unless it's a sale that gives another.
- After a sale is voided late, one sale that's made with `season` ends the asking, however many were voided. A refused sale or a new season doesn't. `season_unclear` comes before `not_on_hand`.
- A void that was made by a build without `season` asks for nothing, since its time wasn't kept.
- A giver's clerk sees its transfers, and so how many of their bags are still on the road.
- Entries, shipments and lots are numbered across the district, so the gaps show a clerk how many others there have been.
