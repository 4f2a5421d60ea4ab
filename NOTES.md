# Notes
README.md explains the terms, and has the routes and the known limits.

## Rules that must always hold
1. Every piece that was delivered is returned, lost or still out, and only one of those.
2. What comes back is taken off my oldest deliveries first.
3. I pay no rent past my notice date for pieces that come back, unless a ticket on record cancelled
   that notice, and then they're billed as if they'd never had it. No such ticket cancels more pieces
   than it lists, or an earlier notice while a piece is out under a later one. It returns no piece and
   loses none, and doesn't change which pieces an earlier count or write-off took.
4. No mix of days, weeks and months would cover my time for less than I'm charged.
5. My invoices add up to what I owe, however often I'm billed. Nothing is charged twice, and an
   invoice never changes once it's issued.
6. No other contractor sees my sites, or gives or withdraws notice on them, and only the office bills me.
7. Unless a pickup clears my site, no piece without notice is counted as back while one whose notice
   stands is still out or billed as lost.
8. Only the office can enter a delivery or a pickup that's more than 28 days old.
9. No two parts have the same name at once. Only the office renames one, and that changes no count of
   pieces and no amount that I owe.
10. While pickups wait to be counted, the office can write off just what it could if they'd been
    counted as listed.
11. A batch keeps the prices that its part had when the delivery was entered, however the price list
    changes. A corrected delivery that names the old one keeps the old one's.
12. Simultaneous requests act as if they came one at a time, and every site within the limits can be
    read and billed, even while others are.

## Other rules

### Rent and invoices
- A month is 28 days, and not a calendar month.
- The delivery day is charged and the day that rent stops isn't, so Monday to Monday is one week.
  Every piece is charged for at least one day.
- If two mixes cost the same, the one with shorter periods is billed.
- Rent goes on between a notice and the return. Once the yard has counted the pieces, however late, the
  next invoice credits it back to the notice date. With no notice, it stops on the pickup's date.
- A lost piece costs its replacement price, and rent up to the write-off, even if it was under notice.
  If it comes back, that price is credited, and its rent stops at its notice, or else at the write-off.
- A write-off that's billed while a pickup waits for its count may get an older batch's prices than the
  stock showed. The count puts that right, and the next invoice has the difference.
- An invoice can't end before the site's last one did, and isn't issued if it would have no lines.
  Invoices are numbered within each site, and none is issued on a schedule.
- There's one currency, and there's no tax and no record of payments. A price is in whole cents, and is
  at most 100,000.00. A replacement price may be 0.

### Tickets
- Nothing is recorded or billed for a future date. Dates run from 2000 to 2099.
- A ticket has at most 500 lines, of up to 1,000,000 pieces each.
- On one day, deliveries come first, and other tickets follow in the order they were entered. A count
  takes its pickup's date and place, and a clearing says nothing about loads that came on its own day.
- A ticket that's entered late or voided is treated as if the record had always been so. So voiding a
  delivery moves its returns, notices and write-offs on to the part's other batches, unless those
  tickets are voided too.
- A pickup can't be voided until its count has been.
- A delivery's ticket doesn't record which other one it named in `prices_from`.
- A write's query is refused before its token or role is judged. A `?` with nothing after it is no query.

### Which pieces a ticket takes
- A notice covers the oldest pieces that are out and not under notice, even if an earlier notice on them
  was cancelled.
- A count takes pieces in this order, each oldest first: those that are out and under notice, those
  that were under notice and have been written off, those that are out with no notice, and other
  written-off pieces. If its pickup clears the site, it takes all that are out and then all that were
  written off. The rest is shown as surplus, and isn't billed or credited. If the count is short of the
  driver's list, the difference stays out.
- A write-off takes the pieces that are due as lost, then those with no notice, and then the rest,
  each oldest first.

### When a ticket has too few pieces
- A notice or a write-off is refused unless it has its pieces on its own date, and leaves at least that
  many more under notice, or lost. So pieces that have since come back can't be written off. Pieces
  whose notice a later ticket cancels still count as under notice for this, so a late notice can't take
  another's pieces even if they've since been withdrawn.
- A withdrawal or a failed collection is refused unless it has its pieces at its date and place in the
  day, taking each uncounted pickup as counted just as listed. Later tickets don't matter.

### What's to be collected
- A piece is to be collected if it's out and under notice, even if it's overdue, taking uncounted
  pickups as listed. One that a clearing left behind isn't, unless its notice is dated after the site's
  last clearing, counted or not. A notice on the clearing's own day isn't after it.

### Names
- A part's name has 1 to 100 characters, and is compared exactly, so "Tube" and "tube" are two names.
  A new name is used at once, and the old one is free. An invoice gives the name that the part had when
  it was issued, even on a credit for an earlier one.
