# Notes

## Open questions
- **Should an early planting date outrank a lower coverage?** The spec divides "by how soon each valley plants", but also serves the least covered first. So the date decides who is still in time, and breaks ties, and nothing more.
- **Does "served first" mean served in full?** Here it means one bag at a time: each bag goes to whoever is least covered at that moment, so a short lot levels the cooperatives up.
- **Which nutrient counts for a product that has both?** The one that it has more of, and phosphorus if they're equal. So DAP isn't piled on a cooperative that only lacks nitrogen, though its nitrogen counts once it's sent. The officer can divide what's left of a lot by the other nutrient, or transfer spare bags by it. But nothing prompts them to: DAP waits at the depot, and spare DAP isn't suggested, even while a cooperative is short of nitrogen.
- **Is a bag of any use after planting, as a top dressing?** Taken as no. A bag is in time if it arrives on or before the valley's planting date.
- **Should a cooperative's sales follow it to another valley?** They do, since a move is taken to be a correction. But if that valley has begun its next season, last season's sales count in it, so the cooperative can look covered and get no bags until the season after. The other choice is to let the officer start a season for one cooperative.
- **Should a bag that can no longer come in time still count?** It does, as the spec says of bags in transit, even if it's overdue, due after a planting date that was moved, or from last season. Its receiver gets no other until it's recorded as lost or recalled, and the coverage doesn't flag it.
- **Is a recalled bag back at once?** Taken as yes, so it can be sold or sent again that day, with no time for the road back. The other choice is to have its return recorded.
- **Which season is a late entry in?** The one in which it's recorded, since an entry has no date of its own. So a sale for the last crop that's entered after the next season has begun counts toward the new one.
- **May a clerk tell how busy the others are?** Entries, shipments and lots are numbered across the district, so the gaps show how many others there have been, but not what they say. The other choice is random ids, which are harder to read out.

## Rules that must always hold
1. A lot is divided in whole bags, and never into more bags than it has.
2. Nobody gets a bag while a less covered cooperative that could use it in time goes without.
3. No bag is sent where it would come after planting or isn't needed, and none is held back while someone could use it.
4. A bag on the road counts toward its receiver's coverage, and can't be sold or sent to anyone else.
5. A cooperative's stock is what its records add up to, and is never below zero.
6. A cooperative that has yet to plant never loses bags that it needs to another.
7. A clerk sees and changes only their own cooperative's records, and only the office moves bags.
8. A token that has been ended or replaced can start no write, even in a request that was already on its way.

## Other rules
- Phosphorus is P2O5, on labels and in recommendations alike. A crop has one recommendation for the whole district.
- Bags sold this season count toward coverage, since farmers have them. Damaged and lost bags don't.
- A tie in coverage goes to the earlier planting, and then to the cooperative that was added first.
- A cooperative's last bag may take it past its need, by less than a bag.
- A cooperative with no crop areas needs nothing, so it gets no bags and all of its own are spare.
- A valley's coverage counts each cooperative only up to its own need. It's rounded down, and is null if nothing is needed.
- From the day after planting, all of a cooperative's unsold bags are spare. Until then, only those beyond its need of each nutrient in them are, not counting what's on the road to it.
- Spare bags go to anyone that they can reach in time, by the same rules as a lot. The officer chooses the giver and not the receivers, and bags that nobody can use stay with the giver.
- A transfer travels by way of the depot, so it takes both cooperatives' travel days. Its bags leave the giver's stock as soon as it's ordered.
- Suggested transfers start from the valley that plants first, and then go by the oldest cooperative and product. Each is divided by its product's main nutrient, and supposes that those above it are made.
- Bags left at the depot wait until the officer divides them. A new lot doesn't include them.
- `brought_in` is for opening stock and other bags that the service didn't send.
- An entry can be voided once, and only if that leaves the stock at zero or more. It stays in the list.
- A valley's next season can start only after its planting date. Stock and crop areas carry over, and earlier sales stop counting. Moving the date with `PUT` starts no season.
- A corrected label, recommendation, area or date changes coverage at once, but no shipment that has been sent.
- A giver's clerk sees its transfers, and so how many of their bags are still on the road.
- A lot's reference can be used only once. Capitals, and spaces at either end, don't make it a new one.
- Valleys, products, crops and a valley's cooperatives each need a name of their own, but names are compared exactly, so "Ridge" and "ridge" are two.
- A lot, an entry or a transfer has at most 1,000,000 bags, and a bag weighs 1 to 100 whole kilograms. A crop has at most 100,000 hectares in a cooperative and 1,000 kg of a nutrient to the hectare. Travel takes at most 365 days.
