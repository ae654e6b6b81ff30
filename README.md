# Fertilizer Before Planting

Subsidized fertilizer reaches a hill district late and in small lots, and its valleys plant on different dates. This service helps the agriculture office to divide each lot fairly among the district's cooperatives, while the bags can still arrive in time.

An officer enters the crop areas, the planting dates and each lot as it comes. Each cooperative's clerk records the bags that it receives, sells or finds damaged. The service turns areas and bags into nitrogen and phosphorus, and gives each bag to the cooperative whose need is least covered. It also shows each valley's coverage, and the unsold bags that could still help a later valley.

It's an HTTP service that takes and returns JSON, and keeps its data in Postgres.

## Dividing your first lot
You need Stet, curl and Postgres 14 or later. From the top of the project, build the server and start it:

    stet build
    export ADMIN_TOKEN=$(openssl rand -hex 16)   # the first officer's token
    export TZ=Asia/Kathmandu                     # the district's time zone
    kit/bin/with-database tmp/main > server.log 2>&1 &
    curl -s --retry 30 --retry-connrefused --retry-delay 1 127.0.0.1:8080/healthz

That uses a development database, which is empty the first time. Describe a district of two valleys, with a cooperative in each. A bag of urea has 23 kg of nitrogen, so Ford's 5 hectares of maize need 20 bags, and Ridge's 10 need 40. Ford already has 5.

    office() { route=$1; shift; curl -s "127.0.0.1:8080$route" -H "Authorization: Bearer $ADMIN_TOKEN" -H "Content-Type: application/json" "$@"; echo; }
    office /products -d '{"name": "Urea", "bag_kg": 50, "nitrogen_percent": 46, "phosphorus_percent": 0}'
    office /crops -d '{"name": "Maize", "nitrogen_kg_per_ha": 92, "phosphorus_kg_per_ha": 46}'
    office /valleys -d '{"name": "Low", "plants_on": "2035-03-10"}'
    office /valleys -d '{"name": "High", "plants_on": "2035-04-20"}'
    office /cooperatives -d '{"name": "Ford", "valley_id": 1, "travel_days": 1}'
    office /cooperatives -d '{"name": "Ridge", "valley_id": 2, "travel_days": 3}'
    office /cooperatives/1/areas/1 -X PUT -d '{"hectares": 5}'
    office /cooperatives/2/areas/1 -X PUT -d '{"hectares": 10}'
    office /cooperatives/1/entries -d '{"kind": "brought_in", "product_id": 1, "bags": 5}'

The district lacks 55 bags, and a truck brings only 25. Enter them as a lot:

    office /lots -d '{"reference": "truck 17", "product_id": 1, "bags": 25}'

The reply has the lot and a shipment for each cooperative. It's spread over several lines here, and your dates will count from today.

```json
{"lot": {"id": 1, "reference": "truck 17", "product_id": 1, "bags": 25, "at_depot": 0},
 "shipments": [
  {"id": 1, "lot_id": 1, "cooperative_id": 1, "product_id": 1, "bags": 5, "in_transit": 5,
   "recalled": 0, "sent_on": "2027-01-09", "due_on": "2027-01-10"},
  {"id": 2, "lot_id": 1, "cooperative_id": 2, "product_id": 1, "bags": 20, "in_transit": 20,
   "recalled": 0, "sent_on": "2027-01-09", "due_on": "2027-01-12"}]}
```

Ford gets 5 bags and Ridge gets 20, which leaves each with half of its need. Record that Ford's have arrived, and look at the coverage. Each valley's `nitrogen` has a `percent` of 50.0, since bags on the road count too.

    office /cooperatives/1/entries -d '{"kind": "received", "shipment_id": 1, "bags": 5}'
    office /coverage

`kill $!` stops the server.

## Running it for a district
Set DATABASE_URL to your own database, and run tmp/main. It creates its own tables, and several copies can share them. It listens on 127.0.0.1:8080, unless you set HOST or PORT. ADMIN_TOKEN needs at least 16 bytes. TZ decides which day it is, and the server won't start if it's misspelled.

**`/healthz` doesn't check the database,** so it answers 200 even while that's down.

## Routes
An officer may use them all. A clerk may list valleys, cooperatives, products and crops, and use the second table for their own cooperative. Each sends their token as a bearer token, as above.

| For officers | |
|-|-|
| `GET`, `POST /valleys`, `/cooperatives`, `/products`, `/crops` | List them, or add one as above. `PUT …/:id` corrects one, with the same fields. |
| `PUT /valleys/:id` | Change its `plants_on`, which may start its next season (see Seasons). |
| `POST /valleys/:id/next-season` | Start its next season, with a new `plants_on`. |
| `PUT /cooperatives/:id` | Give it another `valley_id` to move it (see Seasons). |
| `PUT /cooperatives/:id/areas/:crop` | Set a crop's `hectares`. |
| `GET`, `POST /accounts` | List them, or add one with a `name`, a `role` (`officer` or `clerk`) and a clerk's `cooperative_id`. |
| `POST`, `DELETE /accounts/:id/token` | Issue a token in place of the last, or end it. For account 1, change ADMIN_TOKEN and restart instead. |
| `GET /lots/preview?product_id=&bags=` | See how a lot would be divided. It may also have a `nutrient` and an `announcement_id`. |
| `GET`, `POST /lots` | List lots, or enter one, which divides and sends it. It may also have a `nutrient` and an `announcement_id`. |
| `POST /lots/:id/divide` | Divide what's still at the depot, by another `?nutrient=` if you like. |
| `PATCH /lots/:id` | Correct its `bags`, to no fewer than were sent. |
| `GET`, `POST /announcements` | List announced lots, newest first, or add one with a `reference`, a `product_id`, `bags` and `expected_on`. |
| `PATCH /announcements/:id` | Change its `bags`, its `expected_on` or both. Giving it 0 bags cancels it. |
| `GET /shipments` | List them, by any of `?lot_id=`, `?is_in_transit=` and `?is_late=` if you like. |
| `POST /shipments/:id/recall` | Return what's still on the road to its lot or its giver. |
| `POST /shipments/:id/restore` | Put all of its recalled bags back on the road. |
| `GET /coverage` | See how much of each valley's and each cooperative's need is met. |
| `GET /spare-bags` | See the unsold bags, and the lots at the depot, that could help. |
| `POST /transfers` | Send on a giver's bags, with its `cooperative_id`, a `product_id`, `bags` and a `nutrient` if you like. |

| Under `/cooperatives/:id` | |
|-|-|
| `GET /areas`, `/stock`, `/shipments`, `/entries` | List its records. Shipments take the same filters as above. |
| `POST /entries` | Record `bags` of a `kind`: `received` or `lost`, with a `shipment_id`, or `sold`, `damaged` or `brought_in`, with a `product_id`. A sale may give its `season`. `brought_in` is for opening stock and other bags that the service didn't send. |
| `POST /entries/:id/void` | Undo an entry that was a mistake. |

A list has up to 200 `items`. Pass its `next` as `?after=` for more. Send an `Idempotency-Key` header with a write, and a retry within a day won't repeat it, though a request for a token always gets a new one. **Without one, a write whose reply was lost may have been saved,** and a retry can then repeat it.

The preview, a new lot, a divide, a transfer, a recall, a restore, a void, a new or changed announcement and `/spare-bags` answer 400 to a query parameter that they don't take. The preview, a divide, a recall, a restore and a void also answer 400 to any body but an empty one or `{}`.

## Lots
A lot is divided a bag at a time. Each goes to the least covered of the cooperatives that still need it, and that it can reach on or before their planting date. So a short lot levels them up. A tie goes to the earlier planting, and then to the cooperative that was added first.

A product is divided by its main nutrient, which is the one that it has more of, or phosphorus if they're equal. Both count once it's sent. You can choose the other `nutrient` for one division, though nothing prompts you to. That gets 400 if the product has none of it. Phosphorus means P2O5, on labels and in recommendations alike.

Bags that nobody can use stay at the depot until you divide their lot again. A new lot doesn't include them.

## Announced lots
Announce a lot that you know is coming, with the day that it should reach the depot, from today to 365 days ahead. Its `outstanding` bags are its own less those of the lots that name it. At every request, the service works out afresh which cooperatives they could help in time, and shows that as its `allocations`. It takes the latest date first, and on a tie the oldest announcement, and divides each by its main nutrient as if it left the depot on its date, counting both nutrients of those before it. The bags in those allocations are the cooperatives' *expected* bags.

Real bags then go first to whoever is least covered counting expected ones. Any that are left go by real bags alone, so none is held back because of an announcement.

When the lot comes, enter it with its `announcement_id`, which has to be of the same product. It's divided afresh, and the rest of a short delivery stays expected on the same date.

An announcement `is_overdue` if bags are outstanding and its date is before today. It then counts for nothing until it gets a new date.

There are two limits:
- **A lot entered without `announcement_id` takes nothing off any announcement,** even one with the same reference. Its bags are then both sent and still expected, until you correct the announcement.
- **If an announced lot never comes, the late valleys bear the loss,** since earlier lots will have passed them over. So announce only what's likely.

## Coverage
A cooperative's need is its areas times what's recommended for each crop. Its supply is the nutrient in its bags on hand, on the road to it and sold this season, since farmers have those. Damaged and lost bags don't count. `/coverage` shows both nutrients for each cooperative and each valley. A valley counts each of its cooperatives only up to its own need. A `percent` is rounded down, and is null if nothing is needed.

`expected_kg` is the nutrient in the expected bags, and `expected_percent` is `percent` counting them. The other figures count real bags only.

**A cooperative with no area entered gets no bags,** and has no part in its valley's percents. Each valley's `without_areas` has the ids of such cooperatives, oldest first. An area of 0 hectares counts as entered.

## Late bags
A bag on the road is late if its due date is before today, or after its receiver's planting date as that now stands. **It goes on counting toward coverage** unless it's recorded as lost or recalled. In `/coverage`, `late_kg` is the late part of `in_transit_kg`. `?is_late=true` lists the shipments with a late bag, and `false` the rest.

## Spare bags and transfers
From the day after planting, all of a cooperative's unsold bags are spare. Until then, only those beyond its need of each nutrient in them are, not counting bags that are on the road to it or expected. If it has no area entered, none are spare until then.

For a transfer, you choose the giver and not the receivers. Its spare bags are divided as a lot is, and leave its stock at once. Any that nobody can use stay with it. A transfer travels by way of the depot, so it takes both cooperatives' travel days. **So neighbors in a far valley may be unable to help each other.** `/spare-bags` then doesn't show their bags, and a transfer that can reach nobody gets 409 `no_receiver`.

In `/spare-bags`, `transfers` has the transfers that would help, and each supposes that those above it are made. `lots` has each lot of which a divide by its main nutrient would send something now, oldest first. Each shows its `lot_id`, `product_id` and `at_depot`, the `bags` that would go, and their `allocations`. Each is worked out alone, and `transfers` takes no account of them. So **they may meet the same need: look again after each divide.**

## Recalls and restores
A recall takes a shipment's bags off the road. They're back at the depot or in their giver's stock at once, so they can be sold or sent again that day.

A restore undoes a mistaken recall. It isn't a new division. The shipment keeps its id, its receiver and its dates, whatever the receiver's coverage or planting date now is. The bags come back out of the lot's `at_depot` or the giver's stock, all of them or none, so it may get 409:

| `code` | Why |
|-|-|
| `not_recalled` | The shipment has no recalled bags. |
| `not_at_depot` | Its lot has too few at the depot, since they've been divided again or its count was corrected. |
| `not_on_hand` | Its giver has too few on hand. |
| `not_spare` | Its giver has yet to plant, and now needs some of them or has no area entered. This can happen even straight after the recall. |

A restore covers all of a shipment's recalls together. **So a mistaken second recall can't be undone while the first one's bags are gone.**

## Seasons
Each cooperative numbers its own seasons, from 1, and only the sales in its current one count toward coverage. When a season starts, its stock and areas carry over, and its earlier sales stop counting. That can't be undone.

### A valley's next season
Once a valley's planting date has passed, `next-season` starts a season for all of its cooperatives.

`PUT /valleys/:id` takes `new_season`, for when the valley's date is before today and the new one isn't. `true` starts its next season, as `next-season` does. `false` keeps the sales, as for a postponed planting. If any of its cooperatives has sales that count and you say neither, the answer is 409 `season_unclear`. With no such sales, it just changes the date. For any other change, `true` gets 400 and `false` does nothing. So **changing a date that hasn't passed starts no season, and nothing asks.**

**A valley competes for bags as soon as its next season starts,** however distant its planting. It then takes a share of each lot, and the unsold bags that it needs stop being spare. So while other valleys still need bags, wait to start it.

### Moving a cooperative
When a cooperative moves to another valley, `"new_season": true` starts a season for it alone, and `false` keeps its sales. If it has sales that count and you say neither, the answer is 409 `season_unclear`. `true` without a change of valley gets 400. A move keeps all of the season's sales or none.

**Moving it back doesn't undo `"new_season": true`.** Its earlier sales still don't count, so it may be sent bags that it doesn't need. To make such a sale count again, void it and enter it with the current `season`.

### A sale's season
A sale's `season` is the number that entries show, from 1 to the cooperative's current one. Any other number gets 400, as does `season` on another kind of entry. A sale in an earlier season takes its bags from stock, but counts toward neither `sold` nor coverage. Left out, it's the current season, with one exception. Once a sale is voided after its season has ended, that cooperative's next sale of that product has to give `season`, and until one does the answer is 409 `season_unclear`. **Nothing asks about any other late sale,** so one for the last crop counts for the next unless the clerk gives its season.

## Limits
A lot, an announcement, an entry or a transfer has at most 1,000,000 bags, and a bag weighs 1 to 100 whole kilograms. A crop has at most 100,000 hectares in a cooperative, and 1,000 kg of a nutrient to the hectare. Travel takes at most 365 days, and a name or a reference has at most 100 characters.

These times are for a district of 1,000 cooperatives:
- A lot of a million bags is divided and saved in about 0.1 s, and a restore takes about 0.02 s.
- **`/spare-bags` can run out of time,** since it divides every outstanding announcement again for each spare holding, which is one cooperative's bags of one product. For 500 holdings it takes about 0.2 s, and 0.05 s more for each such announcement, so several hundred would take it past the 30 s that a request may have. With 3,000 holdings, 40 announcements are enough to do that, and it gets 504.
- **Its `lots` aren't paged.** 2,000 that could each reach every cooperative take 0.3 s, and make a reply of about 110 MB. With 3,000 it runs out of memory, and gets 507.

When 100 clerks wrote at once without a pause, none was refused, but the slowest write took 15 s.

## How sure it is
**These are proved,** for every input. src/rules.stet states them in terms of each cooperative's areas, bags and dates, and calls none of the code that it judges. The numbers are those of the rules in NOTES.md.
- A cooperative's need is its areas times what's recommended. Its supply is the nutrient in its bags on hand, sold this season and on the road to it. How many of those are marked late changes no percent and no division (3).
- A division is in whole bags, and never totals more than it was given to divide (1). It goes by one nutrient: the product's main one, unless the officer chose the other. Every bag goes to a cooperative that lacks that nutrient, and is due on the day that it would arrive, which is no later than planting. Bags are left over only if nobody who lacks it can be reached in time (2).
- In a division, nobody gets a bag ahead of a cooperative that could use it in time and is less covered in that nutrient, counting expected bags. Once all in time are covered that way, real bags alone decide. A tie goes to the earlier planting, and then to the one that was added first (2).
- A division sends all of its bags, or enough to cover everyone in time if that's fewer. Expected bags don't change that number. With nothing expected, it goes by real bags alone (2).
- Expected bags come from the outstanding bags of every announcement that isn't overdue, taken latest date first and then oldest first. Each announcement is divided by its main nutrient as if it left on its date, counting both nutrients of those before it. So no more are expected than are outstanding, and none where it would come after planting or isn't needed (10).
- A transfer's bags count as spare exactly when its giver has them on hand, and either has planted, or has an area entered and would still meet its need of each nutrient in them, without counting what's on the road or expected (3, 5). They're then divided in the same way, with both cooperatives' travel days.
- Every new shipment, from any route, comes from a division that follows these rules, using the district and the announcements as read in the same transaction. Only recalls, restores and entries can change a shipment afterwards.
- A restore goes ahead only if the shipment's lot has at least its recalled bags at the depot (1), or its giver can spare them as for a transfer (4, 5), as read in the same transaction.
- A new lot, a divide, a transfer and a preview go by the nutrient that was asked for, if any (9). A preview follows the same rules as a lot, with its bags first taken off the announcement that it names.
- Each suggested transfer offers all of a holding's spare bags and divides them in the same way, supposing that those above it are made, and counting the bags that would then be expected. Together they take no bag that isn't on hand, and none from a cooperative that has yet to plant and either needs it or has no area entered. The list is empty only if no spare bag could reach anyone in time who lacks its main nutrient.
- Of the lots that were read, just those are listed that have a bag at the depot that could reach someone in time who lacks its main nutrient, and they keep their order. Each shows a division of all of its bags there by that nutrient, by the same rules as a divide, and as if there were no other lots (12).
- Each figure of a valley's coverage is worked out exactly from its cooperatives' areas and bags, and both percents are rounded down to a tenth. `percent` is 100 only if none of them is short.

**Where the proofs stop.** They cover the calculations, in requests that finish. They don't cover:
- **Reading a request, or anything that SQL reads or saves.** They take on trust today's date, the labels, and every count of bags: on hand, sold, on the road, late, outstanding and at the depot.
- **Which bags a route divides.** That a divide takes all of its lot's bags at the depot, that a transfer takes from the cooperative that was named, and that a route sends anything at all, are only tested.
- **What `/coverage`, `/spare-bags` and `/announcements` show.** Their calculations are proved. That they're given the right cooperatives, announcements and lots, and that each answer goes in the right field, are only tested.
- **A new route that changed the district between reading it and sending.**

**These are checked at run time.** The database checks at every commit that a lot's shipments never total more than the lot (1), that each bag of a shipment is on the road, received, lost or recalled (3), and that a cooperative's stock is what its entries and transfers add up to, and never negative (4). It checks too that the sold bags that count are just those of the sales in its current season (8). It also refuses a lot that names an announcement of another product. Each division checks that its cooperatives are listed once each, oldest first.

**These are only tested:**
- Reading the district, saving a division and writing the replies, and entries, voids, recalls, restores, corrections and seasons. The server is compared with a plain model (src/model.tests), on generated districts and actions. The preview, coverage, suggestions and announcements have to agree at each step, and the lots, shipments and stock at the end.
- An announcement's `outstanding` and `is_overdue`, that a new lot comes off it before it's divided, and that each announcement's `allocations` and the coverage show the bags that are expected, against the same model.
- That a restore isn't refused without cause, what it changes (11), and that one that goes ahead undoes a first recall exactly (11).
- That an expected bag can't be received or sold (10).
- That sales follow a moved cooperative, or go to a valley's new planting, only if the officer said so (8), against the same model.
- Which season a sale is put in, and when it has to give one (8), against the same model.
- Who is in `without_areas`, against the same model.
- That a request is refused, and changes nothing, if it has a query parameter or a body that its route doesn't take (9), on the routes that promise it.
- Which bags are late, in the coverage and in both lists, and that they still count as on the road (3), against the model too.
- The order of the suggestions, and that none is left out of a list that has some.
- That `/spare-bags` reads every lot, oldest first, and that a divide then sends what it showed (12).
- Who may do what (6). One test tries every route as another cooperative's clerk, and another that a clerk's replies and refusals don't give away a neighbor's entry.
- That an ended token can't write (7), on every route.
- Requests that race, and retries.
- Two copies of the server on one database, for 1,000 cooperatives (test/large_district.py).

Nobody has tried it through a failover to a standby, behind a connection pooler or on a full disk.

## Finding your way in the code
| In src/ | |
|-|-|
| main.stet | It starts the server, and has the claims that hold for every route. |
| division, district, forecast, spare, depot, suggestions, coverage and nutrients | These calculate, and read neither the database nor the clock. The top of forecast.stet explains the words for announced bags. |
| survey, dispatch and seasons | These are the steps that routes share: reading the district, sending bags, and the rules for seasons. |
| access and database | These have who may reach which rows, and the tables. |
| rules.stet and model.tests | These say the rules again, for the proofs and the tests. They're kept apart from the code on purpose. |
| scenes/ | These test the whole server, with a file for each subject. |

Most other files have one subject's routes. `stet test` runs the tests, and .ci/run has all that a change has to pass.
