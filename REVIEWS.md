# Reviews

## 2027-01-09, at c0992da
**No bug found.** Of the gaps that README.md and NOTES.md name, these can hurt a user.

### For the owner to decide
Worst first. All but the last start from the restore ticket's district, on day 0: Ford, Mill and Ridge plant on days 5, 20 and 40. Each needs 20 bags of urea, and is 3 days from the depot.

1. **A mistaken recall of a transfer can't always be undone, even at once.** Ford has planted, and has 12 bags. Transfer them, 6 to Mill and 6 to Ridge, and start Ford's next season, 364 days ahead. Recall Ridge's shipment, and restore it with nothing in between.
   - The ticket and rule 15 would have everything as it was, since the truck never turned round. Rule 6 says that Ford keeps the bags.
   - The restore gets 409 `not_spare`. Ford shows 6 bags that aren't in its store, and 30.0% for next year. Ridge shows 0.0%, and recording their arrival gets 409 `not_in_transit`, as in the ticket's complaint.
   - This is the open question in NOTES.md, but the giver's need doesn't have to grow. Ford, yet to plant, has 26 bags, transfers 6 and records 1 as damaged. Recalling Mill's 3 and restoring them gets the same 409.
2. **A valley that starts its next season early competes with those that have yet to plant.** Ford has planted, and starts a season 364 days ahead. A lot of 30 would then send 10 to each, though Mill plants in 20 days and gets only half of its need. If Ford has 20 unsold bags, `/spare-bags` stops suggesting them for Mill and Ridge. Both follow the rules, but nothing warns the officer. Should a bag go to a planting that's a year away?
3. **Next year's date, entered by `PUT`, keeps last season's sales.** Ford sold 20 bags and has planted. `PUT` its valley's date 100 days ahead. With no bags it shows 100.0%, and a lot of 30 would send it none. `next-season` then gets 409 `not_planted`. NOTES.md gives the rule, but nothing warns the officer.
4. **A lot that lacks its `announcement_id` is counted twice,** as README.md says. Announce 20 bags as "A" for day 10, and enter 20 as "A" without the id. It sends 14, 3 and 3, where 20 with nothing more to come would be 7, 7 and 6. Mill and Ridge have 15.0%, and are shown to expect 65.0%.
5. **`/spare-bags` can run out of time with far fewer announcements than README.md's "several hundred".** With 1,000 cooperatives and 6 products, so 3,000 spare holdings, it took 1 s with none outstanding, 9 s with 10 and 19 s with 20. With 40 it got 504 after 30 s. Its reply is 18 MB. That's a very large district.

### What was tried
All by HTTP, on the committed program and Postgres.
- 450 lots in 150 random districts, against a separately written division, with ties, both nutrients, announcements and planting on the day of arrival. 84 suggestions, made in order, each sent what it had shown. 547 recalls and restores each left every list and figure as it was.
- Voids and restores after bags were sold, divided again or replaced, or a season had ended. Late bags after a moved planting date.
- Dates from year 0 to 10000, NUL, invisible and long names, odd decimals, repeated fields and parameters, bodies that a route doesn't take, and bad page cursors.
- A stranger, and a clerk on the office's routes and on another cooperative's.
- Retries under one `Idempotency-Key`, also across a restart, which lost nothing.
- 12 callers at once, making 2,400 mixed requests. None got a 5xx, and every bag was accounted for.
- 1,000 cooperatives with 120,000 shipments. A lot took at most 0.5 s while 8 callers recorded 30,000 receipts, and none was refused.

Not tried: a database outage, or the date changing while the server runs.
