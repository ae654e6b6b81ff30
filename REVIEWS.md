# Reviews

## 2027-01-09, at c0992da
**No bug found.** Of the gaps that README.md and NOTES.md name, these can hurt a user.

### For the owner to decide
Worst first. All but the last start from the restore ticket's district, on day 0: Ford, Mill and Ridge plant on days 5, 20 and 40. Each needs 20 bags of urea, and is 3 days from the depot.

1. **A mistaken recall of a transfer can't always be undone, even at once.** Ford has planted, and has 12 bags. Transfer them, 6 to Mill and 6 to Ridge, and start Ford's next season, 364 days ahead. Recall Ridge's shipment, and restore it with nothing in between.
   - The ticket and rule 15 would have everything as it was, since the truck never turned round. Rule 6 says that Ford keeps the bags.
   - The restore gets 409 `not_spare`. Ford shows 6 bags that aren't in its store, and 30.0% for next year. Ridge shows 0.0%, and recording their arrival gets 409 `not_in_transit`, as in the ticket's complaint.
   - This is the open question in NOTES.md, but the giver's need doesn't have to grow. Ford, yet to plant, has 26 bags, transfers 6 and records 1 as damaged. Recalling Mill's 3 and restoring them gets the same 409.
2. **A valley that starts its next season early competes with those that have yet to plant.** Ford has planted, and starts a season 364 days ahead. A lot of 30 would then send 10 to each, though Mill plants in 20 days and gets only half of its need. If Ford has 20 unsold bags, `/spare-bags` stops suggesting them for Mill and Ridge. Both follow the rules, but nothing warns the officer. Should a bag go to a planting that's a year away?
3. **Next year's date, entered by `PUT`, keeps last season's sales.** Ford sold 20 bags and has planted. `PUT` its valley's date 100 days ahead. With no bags it shows 100.0%, and a lot of 30 would send it none. `next-season` then gets 409 `not_planted`. NOTES.md gives the rule, but nothing warns the officer.
4. **A lot that lacks its `announcement_id` is counted twice,** as README.md says. Announce 20 bags as "A" for day 10, and enter 20 as "A" without the id. It sends 14, 3 and 3, where 20 with nothing more to come would be 7, 7 and 6. Mill and Ridge have 15.0%, and are shown to expect 65.0%.
5. **`/spare-bags` can run out of time with far fewer announcements than README.md's "several hundred".** With 1,000 cooperatives and 6 products, so 3,000 spare holdings, it took 1 s with none outstanding, 9 s with 10 and 19 s with 20. With 40 it got 504 after 30 s. Its reply is 18 MB. That's a very large district.

### What was tried
All by HTTP, on the committed program and Postgres.
- 450 lots in 150 random districts, against a separately written division, with ties, both nutrients, announcements and planting on the day of arrival. 84 suggestions, made in order, each sent what it had shown. 547 recalls and restores each left every list and figure as it was.
- Voids and restores after bags were sold, divided again or replaced, or a season had ended. Late bags after a moved planting date.
- Dates from year 0 to 10000, NUL, invisible and long names, odd decimals, repeated fields and parameters, bodies that a route doesn't take, and bad page cursors.
- A stranger, and a clerk on the office's routes and on another cooperative's.
- Retries under one `Idempotency-Key`, also across a restart, which lost nothing.
- 12 callers at once, making 2,400 mixed requests. None got a 5xx, and every bag was accounted for.
- 1,000 cooperatives with 120,000 shipments. A lot took at most 0.5 s while 8 callers recorded 30,000 receipts, and none was refused.

Not tried: a database outage, or the date changing while the server runs.

## 2027-01-09, at 7fe7d7b
**No bug found.** This review looked where the one above didn't. The code is the same, so those five gaps still stand.

### For the owner to decide
These follow the rules in NOTES.md, but can hurt a user. Worst first. All but 3 start from the same district as above.

1. **Correcting last season's sale makes it count for this season.** Ford sold 20 bags, has planted, and starts a season 30 days ahead, at 0.0%. Its clerk finds that the sale was of 19, voids it and enters 19. With 1 bag on hand, Ford now shows 100.0%, and a lot of 30 would send it none, where it would have had 10. You settled that an entry is in the season in which it's recorded. But a void and a new entry are how a clerk corrects a mistake, and nothing warns anyone.
2. **A cooperative whose areas haven't been entered yet looks as if it needs nothing.** Add New to Ford's valley, with 20 bags brought in and no areas. `/spare-bags` suggests sending all 20 away, and that transfer gets 201, five days before New plants. A lot of 60 sends it none, and its valley then shows 100.0%. The only sign is New's own `percent`, which is null. Should "not entered" differ from 0 hectares?
3. **Neighbors in a far valley can't help each other.** Upper and Lower share a valley that plants on day 9. Each needs 20 bags, and is 5 days from the depot. Upper has 40 and Lower none. By way of the depot takes 10 days, so `/spare-bags` is empty, and a transfer gets 409 `no_receiver`. The officer isn't shown that 20 spare bags are in the same valley as a cooperative at 0.0%.
4. **Bags at the depot are in neither report.** A lot of 100 sends 20 to each, and 40 stay. Mill records its 20 as lost. `/coverage` shows Mill at 0.0% with nothing expected, and `/spare-bags` is empty. Only `GET /lots` shows the 40 that could still reach it, and they wait until the officer thinks to divide them.
5. **Moving a cooperative back doesn't undo `"new_season": true`.** Mill has sold its 20 bags. Move it by mistake with `true`, and back with `false`. It shows 0.0%, and a lot of 30 would send it 10 that it doesn't need.
6. **A mistaken second recall can't be undone once the first one's bags have gone.** After a lot of 30, Mill receives 4. Recall its other 6, and divide them. Void the receipt, and recall those 4 by mistake. A restore asks for all 10, so it gets 409 `not_at_depot`, and entering the receipt again gets 409 `not_in_transit`.

### What was tried
All by HTTP, on the committed program and Postgres. The largest districts and most of the long histories were loaded by SQL.
- **Database outages:** about 1,800 cut connections, 218 of them at the reply to a commit, two 6 s outages and four `kill -9`s, during sales, lots and transfers. With an `Idempotency-Key`, each of 4,953 writes was saved exactly once. Without one, the extra writes that were saved were fewer than the replies that said "it may have been done". `/healthz` stays 200 while the database is down.
- **Midnight while the server runs:** who's in time, and what's spare, late or overdue, all changed with the district's date, and so did `next-season`. A misspelled `TZ` stops the server at startup.
- **Upgrades** from the builds at 98fa418 and ea9efe8, with the old copy still running, then `pg_dump` and `pg_restore`, and a new ADMIN_TOKEN. Nothing was lost, and recalls from before the upgrade could be restored.
- **100 clerks and 2 officers at once,** on two copies. None of 13,582 writes was refused. The slowest took 0.2 s with pauses of about a second, and 15 s with none. Eight `/spare-bags` that ran out of time didn't hold up an entry.
- **Long histories:** up to 360,000 sales, and up to three seasons. `next-season` took about 0.1 s at most, once Postgres had analyzed the tables. In a database less than a minute old it took 0.6, 2.5 and 9 s for one cooperative's 1,000, 2,000 and 4,000 sales. I couldn't make that happen in a database that had been analyzed, so I don't count it.
- One key used for another shipment, route, query or account, and after a token was replaced.
- Escaped and malformed query names, chunked, compressed and form bodies, references in other scripts, and a move onto a name that's taken.
- Paging through 24,200 shipments while lots were entered, and through 230 announcements. A million bags among 7,000 cooperatives, with a retry. The smallest and largest bags, with 300 crops of the largest area. README.md's sample requests.

Not tried: a failover to a standby, a connection pooler, or a full disk.
