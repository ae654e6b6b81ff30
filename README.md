# Fertilizer Before Planting

An HTTP service on Postgres that divides late, partial fertilizer lots among a district's cooperatives. It turns crop areas and bags into nitrogen and phosphorus, and gives each bag to the least covered cooperative that it can still reach by planting. The officer sees each valley's coverage, and the unsold bags that could help a later valley. NOTES.md has the rules.

## Running it
`stet build` writes tmp/main. It needs Postgres 14 or later, and creates its own tables.

    export ADMIN_TOKEN=$(openssl rand -hex 16)   # the first officer's token
    export TZ=Asia/Kathmandu                     # the district's time zone
    kit/bin/with-database tmp/main &

That uses a development database, unless DATABASE_URL names yours. It listens on 127.0.0.1:8080, unless you set HOST or PORT. Once it's up:

    office() { path=$1; shift; curl -s "127.0.0.1:8080$path" -H "Authorization: Bearer $ADMIN_TOKEN" "$@"; echo; }
    office /products --json '{"name": "Urea", "bag_kg": 50, "nitrogen_percent": 46, "phosphorus_percent": 0}'
    office /crops --json '{"name": "Maize", "nitrogen_kg_per_ha": 92, "phosphorus_kg_per_ha": 46}'
    office /valleys --json '{"name": "Upper", "plants_on": "2035-04-01"}'
    office /cooperatives --json '{"name": "Ridge", "valley_id": 1, "travel_days": 3}'
    office /cooperatives/1/areas/1 -X PUT --json '{"hectares": 5}'
    office /lots --json '{"reference": "truck 17", "product_id": 1, "bags": 25}'   # 20 are sent, and 5 stay
    office /cooperatives/1/entries --json '{"kind": "received", "shipment_id": 1, "bags": 12}'
    office /coverage

## Routes
An officer may use them all. A clerk may list valleys, cooperatives, products and crops, and use the second table for their own cooperative.

| For officers | |
|-|-|
| `GET`, `POST /valleys`, `/cooperatives`, `/products`, `/crops` | List or add, as above. `PUT …/:id` corrects one, with the same fields |
| `PUT /cooperatives/:id` | With another `valley_id`, move it. See `new_season`, below |
| `PUT /cooperatives/:id/areas/:crop` | Set a crop's `hectares` |
| `GET`, `POST /accounts` | List or add: `name`, `role` (`officer` or `clerk`), and a clerk's `cooperative_id` |
| `POST`, `DELETE /accounts/:id/token` | Issue a token in place of the last, or end it. For account 1, change ADMIN_TOKEN and restart instead |
| `GET /lots/preview?product_id=&bags=` | See how a lot would be divided, by another `&nutrient=` if you like |
| `GET`, `POST /lots` | List lots, or enter one, which divides and sends it, by another `nutrient` if you like |
| `POST /lots/:id/divide` | Divide what's still at the depot, by another `?nutrient=` if you like |
| `PATCH /lots/:id` | Correct its `bags` |
| `GET /shipments` | List, by any of `?lot_id=`, `?is_in_transit=` and `?is_late=` if you like |
| `POST /shipments/:id/recall` | Return what's still on the road to its lot or its giver |
| `GET /coverage` | Each valley's and cooperative's need, supply, shortfall and late bags |
| `GET /spare-bags` | Transfers of unsold bags that would help |
| `POST /transfers` | Send on a giver's bags: `cooperative_id`, `product_id`, `bags`, and `nutrient` if you like |
| `POST /valleys/:id/next-season` | Start again with a new `plants_on` |

| Under `/cooperatives/:id` | |
|-|-|
| `GET /areas`, `/stock`, `/shipments`, `/entries` | Its records. Shipments take the same filters |
| `POST /entries` | Record `bags` of a `kind`: `received` or `lost`, with a `shipment_id`, or `sold`, `damaged` or `brought_in`, with a `product_id` |
| `POST /entries/:id/void` | Undo a mistake |

When a cooperative moves to another valley, `"new_season": true` starts a season for it alone: its stock and areas carry over, and its earlier sales stop counting. `false` keeps its sales. If it has sales that count and you say neither, the answer is 409 `season_unclear`. `true` without a change of valley gets 400. A move keeps all of the season's sales or none.

A choice of `nutrient` is for that one division, and gets 400 if the product has none of it. The preview, a new lot, a divide, a transfer, a recall and a void answer 400 to a query parameter that they don't take. The preview, a divide, a recall and a void also answer 400 to any body but an empty one or `{}`.

A bag on the road is late if its due date is before today, or after its receiver's planting date as that now stands. It goes on counting toward coverage unless it's recorded as lost or recalled. In `/coverage`, `late_kg` is the late part of `in_transit_kg`. `?is_late=true` lists the shipments with a late bag, and `false` the rest.

A list has up to 200 `items`. Pass its `next` as `?after=` for more. Send an `Idempotency-Key` header with a write, and a retry within a day won't repeat it, though a request for a token always gets a new one.

## How sure it is
**Proved,** for every input. src/rules.stet states these in terms of each cooperative's areas, bags and dates, and calls none of the code that it judges. The numbers are those of the rules in NOTES.md.
- A cooperative's need is its areas times what's recommended. Its supply is the nutrient in its bags on hand, sold and on the road to it (4), late or not. So being late changes no percent and no division (11).
- A division is in whole bags, and never totals more than was offered (1). It goes by one nutrient: the product's main one, unless the officer chose the other. Every bag goes to a cooperative that lacks that nutrient, and is due on the day that it would arrive, which is no later than planting. Bags are left over only if nobody who lacks it can be reached in time (3).
- Nobody gets a bag ahead of a cooperative that could use it in time and is less covered in that nutrient. A tie goes to the earlier planting, and then to the one that was added first (2).
- A transfer's bags count as spare exactly when its giver has them on hand, and has either planted or would still meet its need of each nutrient in them, without counting what's on the road (4, 6). They're then divided in the same way, with both cooperatives' travel days.
- Whichever route adds shipments, what it passes to be saved is such a division, of the district as it was read in the same transaction. Only recalls and entries have any other way to write to shipments.
- A new lot, a divide and a transfer go by the nutrient that their handler was given, if any. A preview shows such a division too, of the bags and by the nutrient that it was given (10).
- Each suggested transfer offers all of a holding's spare bags and divides them in the same way, supposing that those above it are made. Together they take no bag that isn't on hand, and none that's needed by a cooperative that has yet to plant. The list is empty only if no spare bag could reach anyone in time who lacks its main nutrient.
- Given a valley's cooperatives and how many of their bags are late, each figure of its coverage is exact, and the percent is rounded down to a tenth. It's 100 only if none of them is short.

**Where the proofs stop.** They're about calls that return, and they can't see what a SQL statement does. So they take the district, the product's label and today's date as they were read, and end at the values that are handed to the statements or the reply. They don't say how a request is read, or that a route sends any bags. Nor would they notice a new route that changed the district between reading it and sending.

**Checked at run time:** the database checks at every commit that a lot's shipments never total more than the lot (1), that each bag of a shipment is on the road, received, lost or recalled (4), and that a cooperative's stock is what its entries and transfers add up to, and never negative (5). Each division checks that its cooperatives are listed once each, oldest first.

**Only tested:**
- Reading the district, saving a division and writing the replies, and entries, voids, recalls, corrections and seasons. The server is compared with a plain model (src/model.tests), on generated districts and actions. The preview, coverage and suggestions have to agree at each step, and the lots, shipments and stock at the end.
- That sales follow a moved cooperative only if the officer said so (9), against the same model.
- That a request is refused, and changes nothing, if it has a query parameter or a body that its route doesn't take (10), on the six routes that promise it.
- Which bags are late (11), in the coverage and in both lists, against the model too.
- The order of the suggestions, and that none is left out of a list that has some.
- Who may do what (7). One test tries every route as another cooperative's clerk, and another that a clerk's replies and refusals don't give away a neighbor's entry.
- That an ended token can't write (8), on every route.
- Requests that race, and retries.
- Two copies of the server, for 1,000 cooperatives. There a lot of a million bags is divided and saved in about half a second. `/spare-bags` takes about a second for each ten million bags that it would move.
