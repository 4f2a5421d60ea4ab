#!/usr/bin/env python3
"""Takes a site to its ceiling with notices and withdrawals that each reach all of its batches, and
then lists and bills it. That's the slowest history to replay that we know of. Each of those tickets
would replay it, so psql enters them."""
from service import cheapest, days_ago, psql, serve, ticket

LOADS, ROUNDS = 4_990, 2_500

with serve() as server:
    site, _ = server.add_site()
    parts = [server.add_part(f"Part {n}") for n in range(10)]

    # Each load has one piece of each part.
    psql(f"""
        insert into ticket (site_id, kind, date, recorded_by)
        select 1, case when n < 0 then 'delivery' when n % 2 = 0 then 'notice' else 'withdrawal' end,
          '{days_ago(9)}', 1
        from generate_series({-LOADS}, {2 * ROUNDS - 1}) n;
        insert into ticket_line (site_id, ticket_id, part_id, pieces)
        select 1, ticket.id, part.id, case when kind = 'delivery' then 1 else {LOADS} end from ticket, part;
        insert into batch select id, 1, 1, 4, 12, 50 from ticket_line where pieces = 1
        """)

    everything = ticket(0, [(part, LOADS) for part in parts])
    server.timed(f"{site}/notices", everything)
    for _ in range(2):
        [listed] = server.timed("/collections")["items"]
        assert [part["pieces"] for part in listed["parts"]] == [LOADS] * len(parts)

    server.timed(f"{site}/failed-collections", everything)
    assert all(part["under_notice"] == 0 for part in server.timed(f"{site}/stock")["parts"])

    # With pieces of each part at the yard, the stock replays the history twice.
    server.ok(f"{site}/pickups", ticket(0, [(part, 1) for part in parts]))
    assert all(part["awaiting_count"] == 1 for part in server.timed(f"{site}/stock")["parts"])

    owed = len(parts) * LOADS * cheapest(10)
    assert server.timed(f"{site}/invoices", {"through": days_ago(0)})["total"] == owed
