#!/usr/bin/env python3
"""Takes a site to its ceiling with counts that each take a piece with notice and one without, and
then winds it up. Each notice would replay the history twice, so psql enters them."""
from service import cheapest, days_ago, psql, serve, ticket

ROUNDS = 3_300

with serve() as server:
    site, _ = server.add_site()
    parts = [server.add_part(f"Part {n}") for n in range(15)]
    server.ok(f"{site}/deliveries", ticket(ROUNDS + 1, [(part, 2 * ROUNDS + 1) for part in parts]))

    # Each day has a notice on one piece of each part, a pickup, and a count of two.
    psql(f"""
        insert into ticket (id, site_id, kind, date, recorded_by, pickup_id)
        select 1000 + n, 1, (array['notice', 'pickup', 'count'])[n % 3 + 1],
          date '{days_ago(ROUNDS)}' + n / 3, 1, case when n % 3 = 2 then 999 + n end
        from generate_series(0, {3 * ROUNDS - 1}) n;
        insert into ticket_line (site_id, ticket_id, part_id, pieces)
        select 1, ticket.id, part.id, case when kind = 'count' then 2 else 1 end
        from ticket, part where kind in ('notice', 'count')
        """)

    last = ticket(0, [(part, 1) for part in parts])
    server.timed(f"{site}/notices", last)
    server.timed(f"{site}/write-offs", last)
    assert all(part["out"] == 0 for part in server.timed(f"{site}/stock")["parts"])
    rent = 2 * sum(cheapest(days) for days in range(1, ROUNDS + 1)) + cheapest(ROUNDS + 1)
    assert server.timed(f"{site}/invoices", {"through": days_ago(0)})["total"] == len(parts) * (rent + 50)
