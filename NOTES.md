# Notes

## Open questions
None.

## Rules that must always hold
1. A lot is divided in whole bags, and never into more bags than it has.
2. A division sends no bag where it would come after planting or isn't needed, and holds none back while someone could use it. Nobody gets a bag while a cooperative that could use it in time, and is less covered counting expected bags, goes without. Once all in time are covered that way, real bags alone decide. So an announcement changes who gets the bags, and never how many are sent.
3. A bag on the road counts toward its receiver's coverage, and can't be sold or sent to anyone else. That goes for a late bag too, and every late bag shows in `late_kg`.
4. A cooperative's stock is what its records add up to, and is never below zero.
5. A cooperative that has yet to plant never gives up bags that it needs, and gives up none before an area is entered for it. Expected bags never make a bag spare.
6. A clerk sees and changes only their own cooperative's records, and only the office moves bags.
7. A token that has been ended or replaced can start no write, even in a request that was already on its way.
8. A sale counts only in its own season. It follows its cooperative to another valley, or a valley that has planted to a new planting, only if the officer said so.
9. Bags are divided by the nutrient that was asked for, or the request is refused and changes nothing. A preview shows just what entering that lot would send.
10. No more bags are expected than are outstanding, and none where it would come after planting or isn't needed. An expected bag can't be received, sold or sent.
11. A restore puts all of a shipment's recalled bags back on the road, to the same receiver and with the same dates, and changes no other shipment or entry. Or else it's refused and changes nothing. So one that goes ahead straight after a shipment's first recall leaves every list and figure as it was before that recall.
12. `/spare-bags` lists every lot that a divide by its main nutrient would send bags from, and shows just what it would send.

## Other rules
- Phosphorus is P2O5, on labels and in recommendations alike. A crop has one recommendation for the whole district.
- Bags sold this season count toward coverage, since farmers have them. Damaged and lost bags don't.
- Bags are given one at a time, each to whoever is least covered at that moment, so a short lot levels the cooperatives up.
- Real bags are divided in two steps. The first counts as supply the bags that were expected just before the division. The second divides any that are left, counting those just given and no expected ones. A cooperative gets one shipment for both.
- Expected bags are worked out afresh each time, from the announcements that aren't overdue: latest date first, and on a tie oldest first. Each is divided by its product's main nutrient as if it left the depot on its date, counting both nutrients of those before it. Bags that nobody could use then go to nobody.
- An announcement's `bags` is its whole count, with what has already come. Its lots come off in full, whether their bags were sent, recalled or left at the depot.
- A cancelled or complete announcement keeps its reference, and is expected again if it's given more bags. An overdue one also needs a new date.
- A lot's announcement can't be changed. To undo a wrong one, correct the announcement's bags, or recall the lot, correct it to 0 and enter it under a new reference.
- The planting date only decides who's in time, and breaks ties. A tie in coverage goes to the earlier planting, and then to the cooperative that was added first.
- A bag is in time if it arrives on or before the valley's planting date. None is sent to arrive later, even as a top dressing.
- A product is divided by its main nutrient unless the officer chooses the other, and nothing prompts them to. The main one is the one that it has more of, and phosphorus if they're equal. Both count once it's sent.
- A `nutrient` that's null, or empty in a query, chooses nothing, and such an `announcement_id` names nothing. A null in an announcement's `PATCH` counts as left out.
- A cooperative's last bag may take it past its need, by less than a bag.
- One area of any crop, even of 0 hectares, is enough for rule 5. Any crop that has none then counts as not grown.
- A valley's coverage counts each cooperative only up to its own need. It's rounded down, and is null if nothing is needed.
- From the day after planting, all of a cooperative's unsold bags are spare. Until then, only those beyond its need of each nutrient in them are, not counting what's on the road to it.
- Spare bags go to anyone that they can reach in time, by the same rules as a lot. The officer chooses the giver and not the receivers, and bags that nobody can use stay with the giver.
- A transfer travels by way of the depot, so it takes both cooperatives' travel days. Its bags leave the giver's stock as soon as it's ordered.
- Suggested transfers start from the valley that plants first, and then go by the oldest cooperative and product. Each is divided by its product's main nutrient, and supposes that those above it are made, with the expected bags worked out again after them.
- Bags left at the depot wait until the officer divides them. A new lot doesn't include them. A lot that would help only by its other nutrient isn't in `/spare-bags`.
- A recalled bag is back at once, so it can be sold or sent again that day.
- A restore needs as many bags as were recalled, though not the same ones: at the depot in the shipment's own lot, or spare at its giver as things now stand. So it never takes bags that their giver needs, even straight after a mistaken recall. It has no time limit, and covers all of that shipment's recalls.
- `brought_in` is for opening stock and other bags that the service didn't send.
- Each cooperative numbers its own seasons, from 1. An entry is in the season in which it's recorded, unless it's a sale that gives another. A `season` that's null counts as left out, on any kind.
- After a sale is voided late, one sale that's made with `season` ends the asking, however many were voided. A refused sale or a new season doesn't. `season_unclear` comes before `not_on_hand`.
- A void that was made by a build without `season` asks for nothing, since its time wasn't kept.
- An entry can be voided once, and only if that leaves the stock at zero or more. It stays in the list.
- A valley's next season can start only after its planting date. Stock and crop areas carry over, and earlier sales stop counting.
- A corrected label, recommendation, area or date changes coverage at once, but no shipment that has been sent.
- A giver's clerk sees its transfers, and so how many of their bags are still on the road.
- Entries, shipments and lots are numbered across the district, so the gaps show a clerk how many others there have been.
- A lot's reference can be used only once. Capitals, and spaces at either end, don't make it a new one. The same goes for an announcement's, but a lot may share one with an announcement.
- Valleys, products, crops and a valley's cooperatives each need a name of their own, but names are compared exactly, so "Ridge" and "ridge" are two.
- A lot, an announcement, an entry or a transfer has at most 1,000,000 bags, and a bag weighs 1 to 100 whole kilograms. A crop has at most 100,000 hectares in a cooperative and 1,000 kg of a nutrient to the hectare. Travel takes at most 365 days.
