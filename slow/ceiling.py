#!/usr/bin/env python3
"""Takes two sites to their ceiling with pickups and counts, and then winds them up and bills them."""
from service import cheapest, days_ago, serve, ticket, undated

RETURNS = 4_900


def wind_up(server, site, parts, rent):
    """One piece of each part is still out, under notice since yesterday and written off today."""
    server.timed(f"{site}/notices", ticket(1, [(part, 1) for part in parts]))
    server.timed("/collections")
    withdrawal = server.timed(f"{site}/withdrawals", ticket(0, [(part, 1) for part in parts]))
    server.ok(f"{site}/tickets/{withdrawal['id']}/void", {})  # The write-off needs the room.
    server.timed(f"{site}/write-offs", ticket(0, [(part, 1) for part in parts]))
    assert all(part["out"] == 0 for part in server.timed(f"{site}/stock")["parts"])
    server.timed(f"{site}/batches")
    owed = rent + 50 * len(parts)
    assert server.timed(f"{site}/unbilled")["total"] == owed
    assert server.timed(f"{site}/invoices", {"through": days_ago(0)})["total"] == owed


with serve() as server:
    parts = [server.add_part(f"{n:3} " + "x" * 96) for n in range(500)]

    # A few large batches come back one piece at a time.
    site, _ = server.add_site()
    few, age = parts[:19], RETURNS + 1
    server.hire_piecemeal(site, few, days=age)
    wind_up(server, site, few, len(few) * sum(cheapest(days) for days in range(1, age + 1)))

    # A site that's full of deliveries is cleared again and again.
    site, _ = server.add_site()
    for _ in range(100):
        server.ok(f"{site}/deliveries", ticket(38, [(part, 200) for part in parts]))

    left = {part: 20_000 - 1 for part in parts}
    for turn in range(RETURNS):
        is_last = turn >= RETURNS - 50
        lines = [(part, left[part] if is_last else 200) for part in parts[turn % 50 * 10:][:10]]
        left.update({part: left[part] - pieces for part, pieces in lines})
        pickup = server.ok(f"{site}/pickups", {**ticket(1, []), "clears_site": True})["id"]
        server.ok(f"{site}/pickups/{pickup}/count", undated(lines))

    wind_up(server, site, parts, (10_000_000 - 500) * cheapest(37) + 500 * cheapest(38))
    server.timed("/stock")
