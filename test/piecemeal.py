#!/usr/bin/env python3
"""Fills a site to its quota of tickets, with a few large batches that come back one piece at a time."""
from service import cheapest, serve, ticket, undated

with serve() as server:
    site, _ = server.add_site()
    parts = [server.add_part(f"Part {n}") for n in range(19)]
    server.hire_piecemeal(site, parts, days=2500)
    pickup = server.ok(f"{site}/pickups", ticket(0, [(parts[0], 1)]))["id"]  # The 5,000th ticket.

    one_of_each = undated((part, 1) for part in parts)
    assert server.call(f"{site}/deliveries", one_of_each)[1]["code"] == "site_full"
    server.timed(f"{site}/notices", one_of_each)
    server.ok(f"{site}/pickups/{pickup}/count", one_of_each)

    assert all(part["returned"] == 2500 for part in server.timed(f"{site}/stock")["parts"])
    assert len(server.timed(f"{site}/batches")["batches"][0]["lots"]) == 2500
    server.timed("/stock")
    owed = 19 * sum(cheapest(days) for days in range(1, 2501))
    assert server.timed(f"{site}/invoices", {})["total"] == owed
