# Scaffold rental billing

This is an HTTP service for a firm that hires out scaffolding, and it keeps its data in Postgres.
Scaffolding goes out to a building site in several loads, and comes back a little at a time. The service
matches what comes back to the oldest deliveries, and charges each piece the cheapest mix of daily,
weekly and monthly rates that covers its time out. It also shows what's still on each site, what's ready
to be collected, and what should be billed as lost.

## How a hire works
A **part** is one kind of scaffolding on the price list, such as a tube, and it's counted in **pieces**.
Each thing that happens on a site is recorded as a **ticket**, which has a date, and a line for each part.

1. A driver records a **delivery**. Each of its lines is a **batch**, which keeps its own prices.
2. The contractor gives **notice** on the pieces that they've finished with, which stops their rent if
   they do come back. The notice is cancelled if the contractor **withdraws** it, or if a driver finds
   that the pieces aren't ready and records a **failed collection**.
3. A driver records a **pickup**. It's a **clearing** if the driver says that nothing is left on the site.
4. The yard **counts** what really came back. Only that count returns any pieces.
5. Pieces that are still out 28 days after their notice, or that a clearing left behind, are listed as
   **due as lost**. They're only billed as lost once the office **writes them off**.

The office can issue an **invoice** at any point. It bills the difference between what the site owes to
date and what it has been billed. So earlier charges are credited when a longer rate becomes cheaper, a
notice takes effect or a mistake is put right. To put a mistake right, the office **voids** its ticket,
which then has no effect, and enters another. NOTES.md has the finer rules.

## Billing a first job
You need `stet`, Postgres 14 or later, curl 7.82 or later and openssl. Paste this into a shell in the
project's folder. It builds the service, starts it on a new development database, bills one hire of 100
tubes, and stops it again.

```sh
stet build
export ADMIN_TOKEN=$(openssl rand -hex 16)
DATA=$(mktemp -d) kit/bin/with-database tmp/main &
curl -fs -o /dev/null --retry 60 --retry-delay 1 --retry-all-errors 127.0.0.1:8080/healthz

post() { curl -s "127.0.0.1:8080$1" -H "Authorization: Bearer $ADMIN_TOKEN" --json "$2"; echo; }
post /accounts '{"name": "Ann Builds", "role": "contractor"}'
post /sites '{"name": "Mill Lane", "contractor_id": 2}'
post /parts '{"name": "Tube", "prices": {"daily": 1, "weekly": 4, "monthly": 12, "replacement": 50}}'
post /sites/1/deliveries '{"date": "2026-06-01", "lines": [{"part_id": 1, "pieces": 100}]}'
post /sites/1/invoices '{"through": "2026-06-03"}'
post /sites/1/notices '{"date": "2026-06-08", "lines": [{"part_id": 1, "pieces": 100}]}'
post /sites/1/pickups '{"date": "2026-06-12", "lines": [{"part_id": 1, "pieces": 100}]}'
post /sites/1/pickups/3/count '{"lines": [{"part_id": 1, "pieces": 100}]}'
post /sites/1/invoices '{}'

kill $!
```

The first `curl` waits for the service to start, and each `post` prints its reply. The first invoice is
300.00, for three days. The second credits those days and bills the one week up to the notice, which
comes to 100.00 more.

To run it on a database of your own, set `DATABASE_URL` and start the program directly. `ADMIN_TOKEN`
signs in the first office account, and `TIME_ZONE` (UTC unless set, as in `Europe/London`) says when
the yard's day changes. `HOST`, `PORT` and `HOSTS` set its address and the names that it answers to.
Several copies can share one database.

## Before you upgrade or restore
- **If the old version has no `prices_from`, stop its copies before this one takes a write.** They don't
  lock a site as this one does, so the two could both take the same pieces.
- **If the old version couldn't rename parts, stop its copies before you rename one,** or they will show
  the new name on old invoices. Once this version has started, they can't issue an invoice or start again.
- **Restart every copy if you restore the database from a backup.** Each remembers what's to be collected
  from a site until a ticket is entered or voided there.

## Known limits

### Pieces that look alike
The service can't tell one piece from another, so it has to guess which ones came back or were lost.
- **A count can bring back pieces that really were lost.** Unless the pickup clears the site, written-off
  pieces that had notice are taken to be back before any that are in use. If they really were lost, and
  others come back with neither a notice nor a clearing, that many stay out and on rent. The office should
  write them off again, with a date on or after the pickup.
- **Pieces that a clearing left behind stop being due as lost when a later load comes back,** unless they
  were written off first or that pickup clears the site too.

### Pickups that are waiting for their count
- **An uncounted clearing leaves nothing behind for a write-off to take.** Until the count, a write-off
  can fall on a newer load, so the missing pieces still fall due and could be written off a second time.
  The office should have a clearing counted before writing off after it.
- **A notice can be given on pieces that are waiting for the yard's count,** since they're still out
  until then.

### The size of a site
- **A site's quota** is 5,000 tickets, 50,000 lines and 10,000,000 pieces delivered, counting voided
  tickets. A site that has used it is **full**, and takes only what's needed to wind it up. It refuses
  deliveries, and takes notices and withdrawals only from the office.
- **A site's ceiling** is 10,000 tickets and 100,000 lines, and no ticket of any kind takes it past that.
  Voided tickets don't count toward the ceiling. A site that has reached it can't be wound up until the
  office has voided some tickets, or replaced several by one.
- **A very large site is slow.** At the quota, a report takes about a second, and an invoice of 150,000
  lines about seven. At the ceiling, a report takes up to 3 s, or the stock twice that while pickups wait
  for their count. A notice, a cancellation, a write-off or an invoice takes up to 8 s, during which one
  core serves nobody else. On a busy machine we've seen four times as long.
- **A request may take 30 s.** So `GET /stock` needs a lower `limit` if a page has several such sites. If
  several have changed, `GET /collections` may need a retry, which goes on from where it stopped.

### Correcting a delivery
- **A delivery that's entered again goes after that day's other deliveries.** Returns may then be matched
  differently, so the total can move if those deliveries' prices differ.
- **A full site can't take a corrected delivery,** since the voided one still counts toward its quota.

### What one site does to others
- **A busy site can slow the others down.** If a dozen or more writes queue for one site, they hold a
  copy's connections to the database, so other sites' requests wait too. That counts toward their 30 s.
- **Ids show how busy others are.** All sites take their site, ticket and batch ids from the same counters.
  From the gaps in their own ids, a contractor can tell how many sites, tickets and lines others have
  entered, and roughly when, but not whose or what. Accounts are numbered in one run too.

## Routes
Every call but `GET /healthz` takes a bearer token. The office may call every route, and a contractor
reaches only their own sites. A `date` or a `through` is today if it's left out. Send an
`Idempotency-Key` header to make a retry within a day safe. If the first reply was over 1 MiB, as a
very large invoice is, the retry gets 409 in its place. Lists with `items` take `limit` and `after`.
Outside the office, a delivery or a pickup may be dated at most 28 days before today, and a notice, a
withdrawal or a failed collection only today. An earlier date gets 403 `backdated`.
A write with a query in its address gets 400 `query_on_write`, and changes nothing.

| Route | Who besides the office | What it does |
|-|-|-|
| `GET`, `POST /accounts` | | Lists or adds accounts. The roles are `contractor`, `driver`, `yard` and `office` |
| `POST`, `DELETE /accounts/:id/token` | | Issues a token in place of the last, or revokes it. The first account's is `ADMIN_TOKEN`, so change that setting instead |
| `POST /parts`, `PUT /parts/:id/prices`, `POST /sites` | | Sets up the price list and the sites. A new rate can be 0 only if all three are, which makes the part free to hire. To leave a period out, give it the highest price, 100000 |
| `PUT /parts/:id/name` | | Gives a part a `name` that no other has |
| `GET /parts`, `/sites`, `/sites/:site` | Everyone | Shows the price list and the sites |
| `POST /sites/:site/deliveries` | Driver | Records a delivery, from its `date` and `lines`. The office may add `prices_from`, the id of one of the site's deliveries, voided or not. Parts that were on that one take its prices, and others today's. It voids nothing, and any other id gets 422 |
| `POST /sites/:site/notices` | Contractor | Gives notice on the pieces in its `lines`, as of its `date` |
| `POST /sites/:site/withdrawals` | Contractor | Takes the same, and cancels the notice on pieces that are being kept after all |
| `GET /collections` | Driver, yard | Lists the sites that have something to collect, with each part's `pieces` and `since`, their earliest notice |
| `POST /sites/:site/failed-collections` | Driver | Works like a withdrawal, for pieces that weren't ready |
| `POST /sites/:site/pickups` | Driver | Records a pickup, from its `date` and `lines`. Set `clears_site` if nothing is left there |
| `GET /uncounted-pickups` | Driver, yard | Lists what the yard has still to count |
| `POST /sites/:site/pickups/:id/count` | Yard | Records the `lines` that really came back |
| `POST /sites/:site/write-offs` | | Writes off the pieces in its `lines`, as of its `date` |
| `GET /sites/:site/tickets`, `…/tickets/:id` | Everyone | Shows the site's tickets |
| `POST /sites/:site/tickets/:id/void` | | Voids a ticket that was a mistake |
| `GET /sites/:site/stock` | Everyone | Shows each part's pieces delivered, returned, lost and out, and what's `due_as_lost` |
| `GET /stock` | | Shows the same for every site, without the parts that are settled |
| `GET /sites/:site/batches` | Everyone | Shows what became of each batch, and when its rent stopped |
| `POST /sites/:site/invoices` | | Bills the site up to and including `through` |
| `GET /sites/:site/invoices`, `…/invoices/:number`, `…/unbilled` | Contractor | Shows the invoices, and what one through today would say |

## What's proved, and what isn't
What's proved has been shown by the compiler to hold for every input. What's only tested has been tried on
examples, and on histories that are drawn at random. The numbers are those of the rules in NOTES.md.

### Proved
The service works out each part's stock afresh from a site's tickets, in order of date. These rules hold
for any such history. "Later" means later in that order, so entering a ticket late, or voiding one, can
change which pieces the others took. A piece that's waiting for the yard's count is taken as still out.
- **Pieces (1).** Every piece of every batch is returned, lost or still out, and only one of those.
- **Returns (2, 7).** A count takes as many pieces as it can, up to its own number, in the order that
  NOTES.md gives. Those that were out are returned as of the count's date. No piece is returned while
  one from an older delivery is still out. Nothing is surplus while a piece that had come by then is out
  or written off. Unless the pickup clears the site, no piece without notice is counted as back while
  one with notice is out or written off.
- **Notices (3).** A notice for N pieces gives its date to N that are out and not yet under notice, or
  to all of them if there are fewer. No later ticket changes that date, except by cancelling it. Of the
  pieces that are out, those under notice come back first, earliest notice first. Once back, even after
  a write-off, they're charged for no day from their notice on, apart from the one-day minimum.
- **Cancelled notices (3).** A withdrawal or a failed collection for N pieces takes the notice off N
  that are out and under notice, or off all of them if there are fewer. It takes the latest notice and
  the newest delivery first. Those pieces' rent takes no account of that notice. Nothing else
  changes, so no piece is returned or lost.
- **Write-offs.** A write-off for N pieces loses N that are out, or all of them if there are fewer, on
  its own date. It takes overdue pieces first, and pieces under a recent notice last. A piece is overdue
  if it's still out 28 days after its notice, or a clearing left it behind.
- **Due as lost.** The number and value are those of the overdue pieces, and writing that number off
  today loses just those. While a pickup waits for its count, that's of the history in which it was
  counted as listed, except that a clearing leaves nothing behind. Making that history is only tested.
- **Rent (4).** A piece's rent is the price of a mix of periods that covers its time out, and no other
  mix that covers it is cheaper. That an invoice's lines name those periods is only tested.
- **Invoices (5).** A new invoice's lines and those billed before add up to exactly the rent up to its
  date, plus the price of the pieces that were written off by then and haven't come back. That's true of
  the whole site, and of each batch.

src/pieces.stet states the matching rules for one piece at a time, the code is proved to follow them,
and src/guarantees.stet proves what that means for a contractor.

What comes before and after that working is only tested. That includes leaving out voided tickets and
clearings that can change nothing, giving a count its pickup's date and a batch its prices, reading what
was billed before, refusing a ticket that has too few pieces, and storing and showing the answers. The
proofs also assume that no total is too large to hold.

It's also proved, for every route, that:
- Only the office issues an invoice or enters a write-off.
- A contractor can enter no ticket but a notice or a withdrawal (6).
- Only the office enters a delivery or a pickup that's more than 28 days old (8).
- Only the office backdates a notice, a withdrawal or a failed collection.

Those four take the caller's role and the yard's date on trust. They cover tickets that are entered
through `recording.record`, which every route uses. They don't cover voiding a ticket or whose site it
is, which are only tested.

### Checked by the database at each write
- An invoice's total equals its lines. Neither is updated or deleted, and no line is added later. Nor
  are the part names that it was issued with changed or deleted.
- No two parts have the same name (9).
- A ticket is never deleted, and changes only by being voided, once. Its lines are never updated,
  deleted or added to later.
- Each line of a delivery has a batch, which keeps its prices and is never deleted (11).
- A pickup has only one count that stands, and a site keeps its contractor.

### Only tested
- **From stored tickets to the proved code, and from its answers to replies.** One test draws histories
  of 40 steps through the routes, with late and voided tickets, clearings, price changes, deliveries that
  take another's prices (11), renamed parts and invoices at odd times. After each step it compares the
  stock, the batches, the collection list, and the invoices plus what's unbilled with a model that
  follows each piece. It also checks that a notice, a cancellation or a write-off is refused just when
  there are too few pieces for it. Telling which counts are of a clearing (7) is part of this.
- **Pickups that wait for their count (10).** Another drawn test has the yard agree with each driver, and
  checks that the same write-offs are taken before and after. The same amount is due as lost too, unless
  the pickup cleared the site.
- **Renaming (5, 9).** The first drawn test shows that a new name changes no count, no amount and
  no issued invoice, and appears everywhere else. Others check that only the office renames a part, and
  that the invoices from before an upgrade keep their names.
- **The collection list.** Tests check its pages, and that it's never out of date, though each copy of the
  server keeps every site's answer in memory. Behind 2,000 finished jobs of 20 tickets each, the first
  read after a start takes about a second. Later ones only count the tickets, in about 40 ms.
- **Keeping contractors apart (6).** One test tries each route on another contractor's data. Another
  runs the service with and without a second contractor's busy site, and compares the first one's
  replies byte for byte. It evens out the gaps in ids, and doesn't compare how long a reply takes.
- **Simultaneous requests (12).** A site's writes take turns on a lock, and tests race them on one copy
  and on two. A script bills a large site and enters each kind of ticket there while a hundred others
  are billed.
- **That any site can be read and billed (12).** A test tries every kind of ticket at a site's ceiling,
  and scripts wind up the slowest histories that we know of. Another test shows that totals fit at the
  limits.
- **The rest.** Tests also cover the other refusals, such as of a rate of 0 or of a write with a query,
  and that the dates which are allowed are taken. They cover sign-in, who may read what, and who may void
  a ticket or send `prices_from`. Others try retries and crashes.
