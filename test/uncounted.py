#!/usr/bin/env python3
"""Takes a site that's full of deliveries to its ceiling with clearings that the yard hasn't counted.
The stock and a write-off take each of those as listed. psql enters them, which is quicker."""
import time

from service import cheapest, days_ago, psql, serve, ticket

CLEARINGS = 9_800

with serve() as server:
    site, _ = server.add_site()
    parts = [server.add_part(f"Part {n}") for n in range(500)]
    for _ in range(99):
        server.ok(f"{site}/deliveries", ticket(38, [(part, 200) for part in parts]))

    server.ok(f"{site}/notices", ticket(30, [(part, 100) for part in parts]))

    # Each lists one piece of five parts, so 98 of each part are at the yard.
    psql(f"""
        with added as (
          insert into ticket (site_id, kind, date, recorded_by, clears_site)
          select 1, 'pickup', '{days_ago(1)}', 1, true from generate_series(1, {CLEARINGS}) returning id)
        insert into ticket_line (site_id, ticket_id, part_id, pieces)
        select 1, added.id, part.id, 1 from added join part on (part.id - 1) / 5 = added.id % 100
        """)

    def due_as_lost():
        return [part["due_as_lost"]["pieces"] for part in server.timed(f"{site}/stock")["parts"]]

    assert due_as_lost() == [2] * len(parts)
    began = time.monotonic()
    server.timed(f"{site}/write-offs", ticket(0, [(part, 2) for part in parts]))
    assert time.monotonic() - began < 10
    assert due_as_lost() == [0] * len(parts)

    owed = len(parts) * ((99 * 200 - 2) * cheapest(39) + 2 * (cheapest(38) + 50))
    assert server.timed(f"{site}/invoices", {"through": days_ago(0)})["total"] == owed
