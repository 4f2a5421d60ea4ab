# Scaffold rental billing

An HTTP service on Postgres that matches piecemeal returns of scaffolding to earlier deliveries, and
bills each batch at the best mix of daily, weekly and monthly rates. Each invoice bills the difference
between what a site owes to date and what it has been billed, so earlier charges are credited when a
longer rate becomes cheaper, a notice takes effect or a mistake is put right. NOTES.md has the
billing rules that the spec left open.

## Running it

    stet build
    export ADMIN_TOKEN=$(openssl rand -hex 16)
    kit/bin/with-database tmp/main &

That serves http://127.0.0.1:8080 on a development database, and needs Postgres 14 or later to be
installed. For a database of your own, set `DATABASE_URL` and run the program directly. `ADMIN_TOKEN`
signs in the first office account, and `TIME_ZONE` (UTC unless set, as in `Europe/London`) says when
the yard's day changes. `HOST`, `PORT` and `HOSTS` set its address and the names that it answers to.

    post() { curl -s "127.0.0.1:8080$1" -H "Authorization: Bearer $ADMIN_TOKEN" --json "$2"; echo; }
    post /accounts '{"name": "Ann Builds", "role": "contractor"}'
    post /sites '{"name": "Mill Lane", "contractor_id": 2}'
    post /parts '{"name": "Tube", "prices": {"daily": 1, "weekly": 4, "monthly": 12, "replacement": 50}}'
    post /sites/1/deliveries '{"date": "2026-06-01", "lines": [{"part_id": 1, "pieces": 100}]}'
    post /sites/1/invoices '{"through": "2026-06-03"}'
    post /sites/1/notices '{"date": "2026-06-08", "lines": [{"part_id": 1, "pieces": 100}]}'
    post /sites/1/pickups '{"date": "2026-06-12", "lines": [{"part_id": 1, "pieces": 100}]}'
    post /sites/1/pickups/3/count '{"lines": [{"part_id": 1, "pieces": 100}]}'
    post /sites/1/invoices '{}'

The first invoice is 300.00, for three days. The second credits those and bills the one week up to
the notice, which comes to 100.00 more.

## Routes
Every call but `GET /healthz` takes a bearer token. The office may call every route, and a contractor
reaches only their own sites. A `date` or a `through` is today if it's left out. Send an
`Idempotency-Key` header to make a retry safe. Lists with `items` take `limit` and `after`.

| Route | Who else | What it does |
|-|-|-|
| `GET`, `POST /accounts` | | The roles are `contractor`, `driver`, `yard` and `office` |
| `POST`, `DELETE /accounts/:id/token` | | Issues a token in place of the last, or revokes it |
| `POST /parts`, `PUT /parts/:id/prices`, `POST /sites` | | Sets up the price list and the sites |
| `GET /parts`, `/sites`, `/sites/:site` | Everyone | |
| `POST /sites/:site/deliveries` | Driver | `date` and `lines`. Each line becomes a batch |
| `POST /sites/:site/notices` | Contractor | `lines`, and from the office a `date` |
| `POST /sites/:site/pickups` | Driver | `date`, `lines`, and `clears_site` if nothing is left there |
| `GET /uncounted-pickups` | Driver, yard | What the yard has still to count |
| `POST /sites/:site/pickups/:id/count` | Yard | The `lines` that really came back |
| `POST /sites/:site/write-offs` | | `date`, and the `lines` to bill as lost |
| `GET /sites/:site/tickets`, `…/tickets/:id` | Everyone | The record of each of those writes |
| `POST /sites/:site/tickets/:id/void` | | Cancels one that was a mistake |
| `GET /sites/:site/stock` | Everyone | Each part's pieces delivered, returned, lost and out, and what's `due_as_lost` |
| `GET /stock` | | The same for every site, without the parts that are settled |
| `GET /sites/:site/batches` | Everyone | What became of each batch, and when its rent stopped |
| `POST /sites/:site/invoices` | | Bills the site up to and including `through` |
| `GET /sites/:site/invoices`, `…/invoices/:number`, `…/unbilled` | Contractor | Invoices, and what one through today would say |

## What's proved, and what isn't
Proved, for any history of a part:
- Every piece of every batch is returned, lost or still out, and only one of those.
- Every piece that the yard counted is either returned or reported as surplus, and no piece is
  returned while one from an older delivery is still out.
- A returned piece that was under notice is charged for no day from its notice on, apart from the
  one-day minimum. Choosing which pieces a notice or a write-off covers is only tested, against a
  model that follows each piece.
- The periods that are charged cover a piece's time out, and no other mix that covers it is cheaper.
- A new invoice's lines and those billed before add up to exactly that rent, plus the price of what's
  been written off.

Checked by the database at each write: an invoice's total equals its lines, neither is updated or
deleted, a batch keeps its prices, and a pickup has only one count that stands.

Only tested: turning stored tickets and invoices into the inputs of the proved code, and its answers
into replies; what's due as lost; the refusals; who may do what; retries, crashes and simultaneous
requests; and that totals fit at the limits. At a site's quota, reports take about a second, and an
invoice of 150,000 lines about six.
