#!/usr/bin/env python3
"""Puts 2,000 finished jobs ahead of the one site that has something to collect. psql enters them,
so the server meets them as it would after a restart."""
import time

from service import days_ago, psql, serve, ticket

JOBS, PARTS, STAGES = 2_000, 10, 4

with serve() as server:
    server.add_site()
    parts = [server.add_part(f"Part {n}") for n in range(PARTS)]

    # In each stage of a job, 100 of each part go out and get notice, 95 come back and 5 are lost.
    psql(f"""
        insert into site (name, contractor_id) select 'Finished', 2 from generate_series(2, {JOBS});
        insert into ticket (id, site_id, kind, date, recorded_by, pickup_id)
        select site.id * 100 + n, site.id,
          (array['delivery', 'notice', 'pickup', 'count', 'write_off'])[n % 5 + 1],
          date '{days_ago(100)}' + n / 5, 1, case when n % 5 = 3 then site.id * 100 + n - 1 end
        from site, generate_series(0, {5 * STAGES - 1}) n;
        analyze ticket;
        insert into ticket_line (site_id, ticket_id, part_id, pieces)
        select site_id, ticket.id, part.id, (array[100, 100, 95, 95, 5])[ticket.id % 5 + 1] from ticket, part;
        insert into batch select id, site_id, 1, 4, 12, 50 from ticket_line where ticket_id % 5 = 0;
        analyze ticket_line, batch
        """)

    site, _ = server.add_site()
    server.ok(f"{site}/deliveries", ticket(9, [(parts[0], 100)]))
    assert server.timed("/collections") == {"items": []}

    times = []
    for pieces in range(1, 10):
        server.ok(f"{site}/notices", ticket(0, [(parts[0], 1)]))
        began = time.monotonic()
        [listed] = server.timed("/collections")["items"]
        times.append(time.monotonic() - began)
        assert (listed["site_id"], listed["parts"][0]["pieces"]) == (JOBS + 1, pieces)

    assert sorted(times)[len(times) // 2] < 0.25, times
