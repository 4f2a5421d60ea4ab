#!/usr/bin/env python3
"""Bills and winds up a large site while a hundred small ones are billed in turn, on both copies of the
server. Every write succeeds at the first try."""
import contextlib
import itertools
import threading
from concurrent.futures import ThreadPoolExecutor

from service import cheapest, days_ago, psql, serve, ticket

LOADS = 80

with serve(0) as first, serve(1) as second:
    parts = [first.add_part(f"Part {n}") for n in range(500)]
    small = [first.add_site()[0] for _ in range(100)]
    few = ticket(200, [(part, 10) for part in parts[:10]])
    for site in small:
        first.ok(f"{site}/deliveries", few)
        first.ok(f"{site}/invoices", {"through": days_ago(200)})

    large, _ = first.add_site()
    ages = range(100, 100 - LOADS, -1)
    for age in ages:
        first.ok(f"{large}/deliveries", ticket(age, [(part, 200) for part in parts]))

    # As autovacuum soon would. Postgres then scans the tables that are small, such as the invoices.
    psql("analyze site, ticket, ticket_line, batch, invoice, invoice_line, invoice_part")

    turns = zip(itertools.cycle(small), itertools.cycle([first, second]))

    @contextlib.contextmanager
    def others_billed(pause):
        is_over = threading.Event()

        def bill():
            while not is_over.wait(pause):
                site, server = next(turns)
                server.ok(f"{site}/deliveries", few)  # Something to bill.
                server.ok(f"{site}/invoices", {"through": days_ago(200)})

        with ThreadPoolExecutor(1) as pool:
            billing = pool.submit(bill)
            try:
                yield
            finally:
                is_over.set()
            billing.result()

    def owed(days_since):
        return sum(200 * len(parts) * cheapest(age + 1 - days_since) for age in ages)

    with others_billed(pause=2):
        assert first.timed(f"{large}/invoices", {"through": days_ago(10)})["total"] == owed(10)

    with others_billed(pause=0):
        assert first.timed(f"{large}/invoices", {"through": days_ago(0)})["total"] == owed(0) - owed(10)

        one_of_each = ticket(0, [(part, 1) for part in parts])
        for route in ["deliveries", "notices", "withdrawals", "notices", "failed-collections", "write-offs"]:
            last = first.timed(f"{large}/{route}", one_of_each)["id"]

        first.bring_back(large, 0, [(part, 1) for part in parts])
        first.timed(f"{large}/tickets/{last}/void", {})
