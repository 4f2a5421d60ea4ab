#!/usr/bin/env python3
"""Two copies of the server rename parts, add others and issue invoices, all at once. No name goes to
two parts, and each invoice still reads as it was first sent."""
from concurrent.futures import ThreadPoolExecutor

from service import PRICES, days_ago, serve, ticket

ROUNDS = 30

with serve(0) as first, serve(1) as second, ThreadPoolExecutor(4) as pool:
    site, _ = first.add_site()
    tube, board = first.add_part("Tueb"), first.add_part("Board")
    names = {tube: "Tueb", board: "Board"}
    first.ok(f"{site}/deliveries", ticket(ROUNDS, [(tube, 10), (board, 10)]))
    first.ok(f"{site}/notices", ticket(0, [(tube, 1), (board, 1)]))

    invoices = []
    for turn in range(ROUNDS):
        first.ok(f"{site}/deliveries", ticket(ROUNDS, [(tube, 1), (board, 1)]))  # Something to bill.
        name = f"Pole {turn}"
        billing = pool.submit(second.ok, f"{site}/invoices", {"through": days_ago(0)})
        rivals = [
            pool.submit(first.rename, tube, name),
            pool.submit(second.rename, board, name),
            pool.submit([first, second][turn % 2].call, "/parts", {"name": name, "prices": PRICES}),
        ]

        replies = [rival.result() for rival in rivals]
        assert sum(status == 409 and reply["code"] == "name_taken" for status, reply in replies) == 2, replies
        [winner] = [reply for status, reply in replies if status in (200, 201)]
        names[winner["id"]] = name
        invoices.append(billing.result())

    # Each copy remembers what's to be collected, and has to see a new name though no ticket changed.
    for server, name in [(first, "Tube"), (second, "Tube 6ft"), (first, "Tube 8ft")]:
        assert server.rename(tube, name)[0] == 200
        names[tube] = name
        for reader in (first, second):
            [listed] = reader.ok("/collections")["items"]
            assert [part["name"] for part in listed["parts"]] == [name, names[board]]

    assert {part["id"]: part["name"] for part in second.ok("/parts?limit=500")["items"]} == names
    for invoice in invoices:
        assert first.ok(f"{site}/invoices/{invoice['number']}") == invoice
