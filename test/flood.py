#!/usr/bin/env python3
"""A driver's app sends the same large pickup over and over. The site can still be read and billed."""
from service import cheapest, days_ago, serve, ticket

with serve() as server:
    site, _ = server.add_site()
    driver = server.ok("/accounts", {"name": "Dev", "role": "driver"})["id"]
    token = server.ok(f"/accounts/{driver}/token", {})["token"]
    parts = [server.add_part(f"Part {n}") for n in range(500)]
    server.ok(f"{site}/deliveries", ticket(9, [(parts[0], 100)]))

    pickup = ticket(1, [(part, 1) for part in parts])
    for _ in range(3000):
        status, reply = server.call(f"{site}/pickups", pickup, token)
        if status != 201:
            assert reply["code"] == "site_full", reply
            break

    assert server.timed(f"{site}/stock")["parts"][0]["out"] == 100
    server.timed("/stock")
    assert server.timed(f"{site}/invoices", {"through": days_ago(0)})["total"] == 100 * cheapest(10)
