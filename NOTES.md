# Notes

## Open questions
- **Should an early planting date outrank a lower coverage?** The spec divides "by how soon each valley plants", but also serves the least covered first. So the date decides who is still in time, and breaks ties, and nothing more.
- **Does "served first" mean served in full?** Here it means one bag at a time: each bag goes to whoever is least covered at that moment, so a short lot levels the cooperatives up.
- **Which nutrient counts for a product that has both?** The one that it has more of, and phosphorus if they're equal. So DAP isn't piled on a cooperative that only lacks nitrogen, though its nitrogen counts once it's sent. The officer can divide what's left of a lot by the other nutrient.
- **Is a bag of any use after planting, as a top dressing?** Taken as no. A bag is in time if it arrives on or before the valley's planting date.

## Rules that must always hold
1. A lot is divided in whole bags, and never into more bags than it has.
2. Nobody gets a bag while a less covered cooperative that could use it in time goes without.
3. No bag is sent where it would come after planting or isn't needed, and none is held back while someone could use it.
4. A bag on the road counts toward its receiver's coverage, and can't be sold or sent to anyone else.
5. A cooperative's stock is what its records add up to, and is never below zero.
6. A cooperative that has yet to plant never loses bags that it needs to another.
7. A clerk sees and changes only their own cooperative's records, and only the office moves bags.
