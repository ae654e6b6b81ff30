# Fertilizer Before Planting

An HTTP service on Postgres that divides late, partial fertilizer lots among a district's cooperatives. It turns crop areas and bags into nitrogen and phosphorus, and gives each bag to the least covered cooperative that it can still reach by planting. The officer sees each valley's coverage, and the unsold bags that could help a later valley. NOTES.md has the rules, and the questions that the spec leaves open.

## Running it
`stet build` writes tmp/main. It needs Postgres 14 or later, and creates its own tables.

    export ADMIN_TOKEN=$(openssl rand -hex 16)   # the first officer's token
    export TZ=Asia/Kathmandu                     # the district's time zone
    kit/bin/with-database tmp/main &

That uses a development database, unless DATABASE_URL names yours. It listens on 127.0.0.1:8080, unless you set HOST or PORT. Once it's up:

    office() { path=$1; shift; curl -s "127.0.0.1:8080$path" -H "Authorization: Bearer $ADMIN_TOKEN" "$@"; echo; }
    office /products --json '{"name": "Urea", "bag_kg": 50, "nitrogen_percent": 46, "phosphorus_percent": 0}'
    office /crops --json '{"name": "Maize", "nitrogen_kg_per_ha": 92, "phosphorus_kg_per_ha": 46}'
    office /valleys --json '{"name": "Upper", "plants_on": "2035-04-01"}'
    office /cooperatives --json '{"name": "Ridge", "valley_id": 1, "travel_days": 3}'
    office /cooperatives/1/areas/1 -X PUT --json '{"hectares": 5}'
    office /lots --json '{"reference": "truck 17", "product_id": 1, "bags": 25}'   # 20 are sent, and 5 stay
    office /cooperatives/1/entries --json '{"kind": "received", "shipment_id": 1, "bags": 12}'
    office /coverage

## Routes
An officer may use them all. A clerk may list valleys, cooperatives, products and crops, and use the second table for their own cooperative.

| For officers | |
|-|-|
| `GET`, `POST /valleys`, `/cooperatives`, `/products`, `/crops` | List or add, as above. `PUT …/:id` corrects one, with the same fields |
| `PUT /cooperatives/:id/areas/:crop` | Set a crop's `hectares` |
| `GET`, `POST /accounts` | List or add: `name`, `role` (`officer` or `clerk`), and a clerk's `cooperative_id` |
| `POST`, `DELETE /accounts/:id/token` | Issue a token in place of the last, or end it |
| `GET /lots/preview?product_id=&bags=` | See how a lot would be divided |
| `GET`, `POST /lots` | List lots, or enter one, which divides and sends it |
| `POST /lots/:id/divide` | Divide what's still at the depot, by another `?nutrient=` if you like |
| `PATCH /lots/:id` | Correct its `bags` |
| `GET /shipments` | List, by `?lot_id=` or `?is_in_transit=` if you like |
| `POST /shipments/:id/recall` | Return what's still on the road to its lot or its giver |
| `GET /coverage` | Each valley's and cooperative's need, supply and shortfall |
| `GET /spare-bags` | Transfers of unsold bags that would help |
| `POST /transfers` | Send on a giver's bags: `cooperative_id`, `product_id`, `bags`, and `nutrient` if you like |
| `POST /valleys/:id/next-season` | Start again with a new `plants_on` |

| Under `/cooperatives/:id` | |
|-|-|
| `GET /areas`, `/stock`, `/shipments`, `/entries` | Its records |
| `POST /entries` | Record `bags` of a `kind`: `received` or `lost`, with a `shipment_id`, or `sold`, `damaged` or `brought_in`, with a `product_id` |
| `POST /entries/:id/void` | Undo a mistake |

A list has up to 200 `items`. Pass its `next` as `?after=` for more. Send an `Idempotency-Key` header with a write, and a retry won't repeat it.

## How sure it is
**Proved,** for every input:
- Given each cooperative's need, supply, days of travel and days to planting, a division is in whole bags and never totals more than was offered. Every bag is needed and in time. Nobody gets a bag ahead of someone who could use it and is less covered, or as covered and planting sooner. Bags are left over only if nobody can use one.
- The allocations that are made from a division never total more than was offered, and none is due after its receiver plants.
- A cooperative's supply is the nutrient in its bags on hand, sold and on the road.
- Only bags on hand are counted as spare. Before planting, they're exactly those whose nutrients the cooperative could lose and still meet its need.
- Coverage shows as 100% only if the shortfall is zero.

**Checked by the database** at every commit: a lot's shipments never total more than the lot, each bag of a shipment is on the road, received, lost or recalled, and a cooperative's stock is what its entries and transfers add up to, and never negative.

**Only tested:** working out the nutrient in a bag, needs, shortfalls and what has been delivered; reading the district from the database, passing it to the division and saving the result; that a transfer takes only spare bags; the suggested transfers; seasons; who may do what; and requests that race. The tests compare the server with a plain model on generated actions, and run two copies of it for 1,000 cooperatives. There a lot of a million bags is divided and saved in under half a second. `/spare-bags` takes about a second for each ten million bags that it would move.
