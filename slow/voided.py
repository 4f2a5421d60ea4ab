#!/usr/bin/env python3
"""Enters and voids ten times as many lines as a site can hold. It's then read and billed as if
they had never been there."""
from service import cheapest, days_ago, serve, ticket

with serve() as server:
    site, _ = server.add_site()
    parts = [server.add_part(f"Part {n}") for n in range(500)]
    server.ok(f"{site}/deliveries", ticket(9, [(parts[0], 100)]))
    before = server.ok(f"{site}/stock")

    pickup = ticket(1, [(part, 1) for part in parts])
    for _ in range(3000):
        entered = server.ok(f"{site}/pickups", pickup)["id"]
        server.ok(f"{site}/tickets/{entered}/void", {})

    assert server.timed(f"{site}/stock") == before
    assert server.timed(f"{site}/invoices", {"through": days_ago(0)})["total"] == 100 * cheapest(10)
