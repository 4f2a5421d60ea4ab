# Notes

## Rules that must always hold
1. Every piece that was delivered is returned, lost or still out, and only one of those.
2. What comes back is taken off my oldest deliveries first.
3. I pay no rent past my notice date for pieces that come back, unless a ticket on record cancelled
   it. No such ticket cancels more pieces than it lists, or an earlier notice while a piece is out
   under a later one.
4. No mix of days, weeks and months would cover my time for less than I'm charged.
5. My invoices add up to what I owe, however often I'm billed. Nothing is charged twice, and an
   invoice never changes once it's issued.
6. No other contractor sees my sites, or gives or withdraws notice on them, and only the office bills me.
7. Unless a pickup clears my site, no piece without notice is counted as back while one whose notice
   stands is still out or billed as lost.
8. Only the office can enter a delivery or a pickup that's more than 28 days old.
9. A piece whose notice is cancelled is billed as if it had never had that notice. Cancelling returns
   no piece and loses none, and doesn't change which pieces an earlier count or write-off took.
10. Renaming a part changes no count of pieces, and no amount that I owe.
11. No two parts have the same name at once, and only the office renames one.
12. While pickups wait to be counted, the office can write off just what it could if they'd been
    counted as listed.
13. A corrected delivery that names the old one keeps my prices, however the price list has changed.
14. Simultaneous requests act as if they came one at a time, and every site within the limits can be
    read and billed, even while others are.

## Other rules
- A month is 28 days, and not a calendar month.
- The delivery day is charged and the day that rent stops isn't, so Monday to Monday is one week.
  Every piece is charged for at least one day.
- Rent goes on between a notice and the return. Once the yard has counted the pieces, the next invoice
  credits it back to the notice date. A notice never lapses by itself, however late the pieces come.
- A piece is due as lost when it's still out 28 days after its notice, or after a pickup that the
  driver says cleared the site. The service only lists such pieces. They're billed when the office
  writes them off.
- What's due as lost takes each uncounted pickup as counted just as listed, except that a clearing
  leaves nothing behind until it really is counted. The stock's other figures wait for the count.
- A lost piece costs its replacement price, and rent up to the write-off, even if it was under notice.
- Invoices are issued when the office asks for one, and not on a schedule. There's one currency, prices
  are in whole cents, and there's no tax and no record of payments.
- Nothing is recorded or billed for a future date. Dates run from 2000 to 2099.
- A ticket that's entered late or voided is treated as if the record had always been so, and the next
  invoice has the difference. So voiding a delivery moves its returns, notices and write-offs on to
  the part's other batches, unless those tickets are voided too.
- On one day, deliveries come first, and other tickets follow in the order they were entered. A count
  takes its pickup's date and place.
- A ticket and its lines never change, and are never deleted. It can only be voided, once. A site
  keeps its contractor.
- A batch keeps the prices that its part had when the delivery was entered, unless that took them from
  another by `prices_from`. The ticket doesn't record which one it named.
- A part's name has 1 to 100 characters, and is compared exactly, so "Tube" and "tube" are two names.
  A renamed part's old name is free at once.
- The price list, the stock, the collection list and what's unbilled give a part's present name. An
  invoice gives the name that it had when the invoice was issued, even on a credit for an earlier one.
  The part's id is the same on both.
- New prices are refused if one or two of the daily, weekly and monthly rates are 0. To leave a period
  out, give it the highest price. All three at 0 is a free part, and a replacement price may be 0.
  Parts and batches that already have a rate of 0 keep it, and their hire is free.
- If two mixes cost the same, the one with shorter periods is billed.
- The yard may count a pickup however old it is.
- A contractor's notice or withdrawal, and a driver's failed collection, are dated today. Only the
  office can backdate one, as for a phone call.
- A notice covers the oldest pieces that are out and not yet under notice, and is refused if there
  aren't enough. Pieces that come back with no notice stop their rent on the pickup's date.
- A withdrawal or a failed collection cancels the notice on pieces that are out: the latest notice
  first, and within it the newest delivery first. Written-off pieces keep theirs. The pieces are in use
  again, so a new notice can cover them, and they're due as lost only if a clearing left them behind.
- Either is refused unless its pieces are out and under notice at its date and place in the day, taking
  each uncounted pickup as counted just as listed. Later tickets don't matter. If a void, a count or a
  late ticket afterwards leaves it fewer pieces, it takes those that there are.
- A piece is to be collected if it's out and under notice, even if it's overdue, again taking uncounted
  pickups as listed. One that a clearing left behind isn't, unless its notice is dated after the site's
  last clearing, counted or not. A notice on the clearing's own day isn't after it.
- Only the yard's count returns pieces. If it's short of the driver's, the difference stays out.
- A count takes pieces in this order, each oldest first: those that are out and under notice, those
  that were under notice and have been written off, those that are out with no notice, and other
  written-off pieces. If its pickup clears the site, it takes all that are out and then all that were
  written off. The rest is shown as surplus, and isn't billed or credited.
- A written-off piece that comes back has its replacement price credited, and its rent stops at its
  notice, or else at the write-off.
- A write-off takes the pieces that are due as lost, then those with no notice, and then the rest,
  each oldest first.
- A write-off doesn't wait for the yard's count, but the billing does. So a write-off may be billed at
  an older batch's prices than the report showed. The count puts that right, and the next invoice has
  the difference.
- A notice or a write-off that's entered late is refused unless it has its pieces on its own date, and
  leaves at least that many more under notice, or lost. So pieces that have since come back can't be
  written off. Pieces whose notice a later ticket cancels still count as under notice for this, so a
  late notice can't take another's pieces even if they've since been withdrawn.
- A pickup that clears a site says nothing about loads that came on the same day.
- A pickup can't be voided until its count has been.
- An invoice can't end before the site's last one did, and isn't issued if it would have no lines.
  Invoices are numbered within each site.
- A write's query is refused before its token or role is judged. A `?` with nothing after it is no query.
- A price is at most 100,000.00. A ticket has at most 500 lines, of up to 1,000,000 pieces each.
- A site's quota is 5,000 tickets, 50,000 lines and 10,000,000 pieces delivered, counting voided ones.
  A contractor's own notices count too. A full site takes no more deliveries, and notices and
  withdrawals only from the office. It still takes a driver's failed collection.
- No site takes a ticket of any kind that would give it more than 10,000 tickets or 100,000 lines.
  Voided ones don't count toward this ceiling, so voiding makes room. A site at its ceiling can't be
  wound up until the office has voided some tickets, or replaced several by one.
- All sites share the counters for sites, tickets and batches, so the gaps in a contractor's ids show
  how many others have entered, though not whose or what.
