# Reviews

## 2027-01-07, at 9c24588: no bug found

### Tried
All of it was over HTTP, on Postgres.
- 300 drawn histories of 60 steps, against a new model written from NOTES.md, with a search for the
  cheapest mix. They had late and voided tickets, many on one day, clearings, short and long counts,
  odd prices, renamings and invoices at odd dates. The tallies, the collection list and the amounts
  all agreed, and no issued invoice changed.
- Odd names, prices, dates, ids and pages; the reads as each role, another contractor and a stranger;
  and one `Idempotency-Key` on other sites, routes and accounts.
- 40 callers at once, and a site of 1,000 tickets that was billed while others were busy. Six callers
  retried through six `kill -9`s, with the yard a day behind UTC. Nothing was lost or doubled.
- Two sites at their ceiling, each with about 50,000 batches and 9,800 uncounted clearings. The
  built program took about 10 s over each for the collection list.

### For the owner to decide
Each follows NOTES.md, but could cost someone money. The likeliest come first. Dates are in 2026, and
the part costs 1.00 a day, 4.00 a week, 12.00 a month and 50.00 to replace.

1. **Should missing pieces drop off the lost list when a later load comes back?** Deliver 100 on
   1 June, and clear the site on 15 June with 90 counted, so 10 are due as lost (500.00). Deliver 50 on
   1 July, give notice on 50 on 8 July, and pick up and count 50 on 10 July, without `clears_site`. Now
   nothing is due as lost or to be collected, and 10 of July's load stay on rent until someone notices.
   If the missing 10 had notice, and just 20 of the new load get notice and come back, the collection
   list sends a driver for 10 more.
2. **Should a return undo the write-off of pieces that really were lost?** README.md names this.
   Deliver 100 on 1 June, give notice on 40 on 8 June, write them off on 10 July, and pick up and count
   the other 60 on 3 August. The 2,000.00 is no longer owed, and 40 are on rent and not due as lost.
   Nothing tells the office to write them off again.
3. **Should a short count be flagged?** Deliver 100 with no notice, pick up 100 without `clears_site`,
   and count 90. The other 10 stay on rent, and are never due as lost or to be collected.
4. **Should a notice lapse?** Deliver 100 on 1 June, give notice that day, and pick up and count them
   on 1 December. Six months' use costs 100.00, where it would be 8,100.00, unless a driver records a
   failed collection. So it does if they're written off on 2 June and come back in December.
5. **Should a write-off wait for the yard's count?** Deliver 100 on 1 June, give notice on 40 on 8 June,
   and pick up 40 on 3 August. Before the count, a write-off of 40 dated 31 July is taken, and 2,000.00
   is owed for pieces that are in the yard. The count then undoes it. After the count, the same
   write-off gets 409. A write-off while a count is awaited can also leave too many pieces due as
   lost, where NOTES.md warns only of too few.
6. **Should a notice that's entered late go ahead of that day's pickup?** Deliver 100 on 1 June, and
   pick up and count 40 on 8 June. The office then enters that morning's phone call, as a notice on 40
   dated 8 June. It falls on 40 that are still in use, which are listed for collection and, 28 days on,
   as lost.
7. **Should an old invoice show a part's new name?** It keeps the old one, as NOTES.md asks about. A
   freed name can go to another part, so one name may mean two parts on a site's invoices. A name of
   just a space or a line break is taken too.
8. **Is it all right that one contractor can affect others?** README.md names both ways: the gaps in
   ids show how busy others are, and a very large site holds up a core for seconds.

## 2027-01-07, at b15479b: one small bug

Dates are in 2026, and the part costs 1.00 a day, 4.00 a week, 12.00 a month and 50.00 to replace.

### Bug: a backdated write-off takes pieces that are waiting at the yard, if another load came later
- **Input.** Deliver 100 on 1 June. Pick up 100 on 29 June, and leave them uncounted. Deliver 100 more
  on 1 July. Then write off 100, dated 30 June, and issue an invoice through 30 June.
- **The right answer** is 409 `too_many` for the write-off, and an invoice of 1,400.00. NOTES.md says
  that pieces which a driver has listed and the yard hasn't counted can't be written off, and that a
  late write-off needs its pieces on its own date. Even by number, there were none on 30 June: 100 were
  out, and the driver had listed all 100. The write-off does get 409 without July's load, or with the
  pickup counted.
- **The program** answered 201, and issued an invoice of 6,300.00, of which 5,000.00 is for pieces that
  are in the yard. The stock shows 100 lost. After the count, the next invoice credits that, but the
  first can't be changed, and the write-off stays on record with no pieces.

Question 5 above is a different case. There the pickup came after the write-off's date, and enough
other pieces were on the site.

### Tried
All of it was over HTTP, on Postgres, though psql entered the bulk of the largest histories. But for the
bug and the questions below, all was as it should be.
- Putting mistakes right by voiding, a count of the wrong part, a pickup dated before its delivery, two
  trucks on a clearing's day, and misspelled, repeated or misplaced fields.
- An upgrade from 115e988 while the old copy was issuing invoices, and then a dump and a restore. Every
  report and invoice was the same afterward.
- Two copies, with four callers retrying while the database's connections were cut 21 times. Nothing was
  lost or doubled. A token that's revoked on one copy fails at once on the other.
- An invoice of 200,000 lines with names of 100 emoji (9 s). Two years of weekly invoices on a full site,
  which made 7 million lines (about 6 s each by the end). A site with 49,000 parts and 4,800 clearings
  (13 s for a write-off). The collection list's pages over 10,000 sites.
- Writes to a very large site while other sites were busy. See question 14.

### For the owner to decide
These go on from the list above. The likeliest come first.

9. **Should correcting a delivery change its prices?** The only way to correct one is to void it and
   enter it again, and the new ticket takes today's prices. Deliver 100 on 1 June, get them back on
   29 June, and bill 1,200.00. Double the rates, and then enter that delivery again unchanged. The next
   invoice charges 1,200.00 more for the finished hire, with no warning.
10. **Should lost pieces pay rent until the office gets round to them?** Deliver 100 on 1 June, give
    notice on 8 June, and clear the site on 10 June with 90 counted. A write-off with no `date`, made on
    7 January 2027, leaves the missing 10 costing 960.00 in rent as well as 500.00 to replace. The stock
    doesn't say since when they've been due as lost.
11. **Should voiding a withdrawn notice cancel a good one?** Deliver 100 on 1 June, and give notice on 40
    on 8 June. On 10 June that notice is sent again by mistake, and 40 are withdrawn. All come back on
    27 July, for 1,600.00. If the office tidies up by voiding the repeat alone, the withdrawal falls on
    the real notice, and 800.00 more is billed.
12. **Should a clearing that found nothing wait for the yard?** Deliver 100, get 90 back, and record a
    clearing with no lines. The missing 10 stay on rent, and aren't due as lost until the yard counts a
    truck that was empty. Only `GET /uncounted-pickups` shows it.
13. **Should a date in the query be refused?** A misspelled field in the body is, but
    `POST …/invoices?through=2026-06-01` with `{}` bills through today. That invoice is final, and no
    later one can end before it. `?date=` on a delivery is ignored too.
14. **Must a very large site be billed by itself?** With about 100 invoices in the database, another site
    was billed every 2 s. A site of 40,000 batches got 503 three times running, after 10 to 18 s each,
    and was billed in 5 s once the others stopped. One of 20,000 failed once, and one of 10,000 didn't.
    A notice that takes 4 s failed likewise beside one delivery a second elsewhere. And some 400
    deliveries during one such invoice used up Postgres's default room for locks, so it and the rest got
    503. README.md gives only the times for a site on its own.
15. **Should cancelling a notice move a write-off?** Deliver 40 on 1 June, and 60 on 2 June at 80.00 to
    replace. Give notice on 40 on 8 June, write off 10 on 9 June, and withdraw all 40 on 10 June. June
    costs 2,050.00, and would cost 1,750.00 had there been no notice, since the write-off passed over the
    cheaper pieces. Rule 9 can be read either way.
