#!/usr/bin/env python3
"""Fills a site to its quota of lines, and calls each route that reads all of them."""
from service import cheapest, days_ago, serve, ticket, undated

with serve() as server:
    timed = server.timed
    site, contractor = server.add_site()
    parts = [server.add_part(f"{n:3} " + "x" * 96) for n in range(500)]
    load = ticket(99, [(part, 200) for part in parts])
    for _ in range(99):
        last = server.ok(f"{site}/deliveries", load)["id"]

    timed(f"{site}/deliveries", {**load, "prices_from": last})

    one = undated([(parts[0], 1)])
    assert server.call(f"{site}/deliveries", one)[1]["code"] == "site_full"
    assert server.call(f"{site}/notices", one, contractor)[1]["code"] == "site_full"

    # After 37 days each batch has a month, a week and two days.
    invoice = timed(f"{site}/invoices", {"through": days_ago(99 - 36)})
    assert len(invoice["lines"]) == 150_000 and invoice["total"] == 10_000_000 * cheapest(37)
    for part in parts:
        assert server.rename(part, f"{part:3} " + "y" * 96)[0] == 200

    assert timed(f"{site}/invoices/1") == invoice

    # A full site can still be wound up.
    timed(f"{site}/notices", ticket(99 - 40, [(part, 20_000) for part in parts]))
    server.bring_back(site, 1, [(part, 19_999) for part in parts])
    timed(f"{site}/write-offs", ticket(0, [(part, 1) for part in parts]))
    assert all(part["out"] == 0 for part in timed(f"{site}/stock")["parts"])
    assert len(timed(f"{site}/batches")["batches"]) == 50_000
    assert timed("/stock")["items"][0]["parts"] == []
    unbilled = timed(f"{site}/unbilled")["total"]
    assert unbilled == timed(f"{site}/invoices", {})["total"]
    assert invoice["total"] + unbilled == (10_000_000 - 500) * cheapest(40) + 500 * (cheapest(99) + 50)
