# Reviews

## 2027-01-07, at 9c24588: no bug found

### Tried
All of it was over HTTP, on Postgres.
- 300 drawn histories of 60 steps, against a new model written from NOTES.md, with a search for the
  cheapest mix. They had late and voided tickets, many on one day, clearings, short and long counts,
  odd prices, renamings and invoices at odd dates. The tallies, the collection list and the amounts
  all agreed, and no issued invoice changed.
- Odd names, prices, dates, ids and pages; the reads as each role, another contractor and a stranger;
  and one `Idempotency-Key` on other sites, routes and accounts.
- 40 callers at once, and a site of 1,000 tickets that was billed while others were busy. Six callers
  retried through six `kill -9`s, with the yard a day behind UTC. Nothing was lost or doubled.
- Two sites at their ceiling, each with about 50,000 batches and 9,800 uncounted clearings. The
  built program took about 10 s over each for the collection list.

### For the owner to decide
Each follows NOTES.md, but could cost someone money. The likeliest come first. Dates are in 2026, and
the part costs 1.00 a day, 4.00 a week, 12.00 a month and 50.00 to replace.

1. **Should missing pieces drop off the lost list when a later load comes back?** Deliver 100 on
   1 June, and clear the site on 15 June with 90 counted, so 10 are due as lost (500.00). Deliver 50 on
   1 July, give notice on 50 on 8 July, and pick up and count 50 on 10 July, without `clears_site`. Now
   nothing is due as lost or to be collected, and 10 of July's load stay on rent until someone notices.
   If the missing 10 had notice, and just 20 of the new load get notice and come back, the collection
   list sends a driver for 10 more.
2. **Should a return undo the write-off of pieces that really were lost?** README.md names this.
   Deliver 100 on 1 June, give notice on 40 on 8 June, write them off on 10 July, and pick up and count
   the other 60 on 3 August. The 2,000.00 is no longer owed, and 40 are on rent and not due as lost.
   Nothing tells the office to write them off again.
3. **Should a short count be flagged?** Deliver 100 with no notice, pick up 100 without `clears_site`,
   and count 90. The other 10 stay on rent, and are never due as lost or to be collected.
4. **Should a notice lapse?** Deliver 100 on 1 June, give notice that day, and pick up and count them
   on 1 December. Six months' use costs 100.00, where it would be 8,100.00, unless a driver records a
   failed collection. So it does if they're written off on 2 June and come back in December.
5. **Should a write-off wait for the yard's count?** Deliver 100 on 1 June, give notice on 40 on 8 June,
   and pick up 40 on 3 August. Before the count, a write-off of 40 dated 31 July is taken, and 2,000.00
   is owed for pieces that are in the yard. The count then undoes it. After the count, the same
   write-off gets 409. A write-off while a count is awaited can also leave too many pieces due as
   lost, where NOTES.md warns only of too few.
6. **Should a notice that's entered late go ahead of that day's pickup?** Deliver 100 on 1 June, and
   pick up and count 40 on 8 June. The office then enters that morning's phone call, as a notice on 40
   dated 8 June. It falls on 40 that are still in use, which are listed for collection and, 28 days on,
   as lost.
7. **Should an old invoice show a part's new name?** It keeps the old one, as NOTES.md asks about. A
   freed name can go to another part, so one name may mean two parts on a site's invoices. A name of
   just a space or a line break is taken too.
8. **Is it all right that one contractor can affect others?** README.md names both ways: the gaps in
   ids show how busy others are, and a very large site holds up a core for seconds.
