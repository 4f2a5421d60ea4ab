#!/usr/bin/env python3
"""Races callers on two copies of the server that share a database. They bill a site while its pieces
come back, contend for what only one can have, and cancel notices while the collection list is read."""
from concurrent.futures import ThreadPoolExecutor

from service import cheapest, days_ago, serve, ticket


def bill_while_pieces_come_back(first, second, tube):
    """The invoices still add up to what a search through every mix of periods says is owed."""
    site, _ = first.add_site()
    loads = [90, 80, 75]  # Days ago, with 50 pieces in each.
    returns = list(range(60, 0, -2))  # Days ago, with 5 pieces in each.
    for days in loads:
        first.ok(f"{site}/deliveries", ticket(days, [(tube, 50)]))

    def bill(server):
        status, reply = server.call(f"{site}/invoices", {"through": days_ago(0)})
        assert status == 201 or reply["code"] == "nothing_to_bill", (status, reply)

    def work(turn):
        server = [first, second][turn % 2]
        server.bring_back(site, returns[turn * 7 % len(returns)], [(tube, 5)])
        bill(server)

    with ThreadPoolExecutor(6) as pool:
        list(pool.map(work, range(len(returns))))

    came = [days for days in loads for _ in range(50)]
    went = [days for days in returns for _ in range(5)]
    owed = sum(cheapest(out - back) for out, back in zip(came, went))
    invoices = second.ok(f"{site}/invoices")["items"]
    assert [each["number"] for each in invoices] == list(range(1, len(invoices) + 1))
    assert sum(each["total"] for each in invoices) == owed, (invoices, owed)
    assert first.ok(f"{site}/unbilled")["lines"] == []


def contend_for_the_last(first, second, tube):
    """Eight callers want the last of a site's quota, the same pieces or the same invoice, and just one
    gets it."""
    def only_one(path, body, refusal):
        with ThreadPoolExecutor(8) as pool:
            replies = list(pool.map(lambda server: server.call(path, body), [first, second] * 4))
        outcomes = sorted((status, reply.get("code")) for status, reply in replies)
        assert outcomes == [(201, None)] + [(409, refusal)] * 7, (path, outcomes)

    million = ticket(0, [(tube, 1_000_000)])
    for _ in range(5):
        contested, _ = first.add_site()
        for _ in range(9):
            first.ok(f"{contested}/deliveries", million)

        only_one(f"{contested}/deliveries", million, "site_full")
        for _ in range(9):
            first.ok(f"{contested}/write-offs", million)

        for route in ["notices", "withdrawals", "write-offs"]:
            only_one(f"{contested}/{route}", million, "too_many")

        only_one(f"{contested}/invoices", {"through": days_ago(0)}, "nothing_to_bill")


def cancel_while_the_list_is_read(first, second, tube):
    """Each copy remembers what's to be collected, and has to see what the other has entered."""
    site, _ = first.add_site()

    def listed():
        lists = [server.ok("/collections")["items"] for server in (first, second)]
        return [sum(item["parts"][0]["pieces"] for item in items) for items in lists]

    def cancel(turn):
        server, route = [(first, "withdrawals"), (second, "failed-collections")][turn % 2]
        status, reply = server.call(f"{site}/{route}", ticket(0, [(tube, 3)]))
        assert status == 201 or reply["code"] == "too_many", (status, reply)
        listed()
        return reply.get("id")

    first.ok(f"{site}/deliveries", ticket(1, [(tube, 10)]))
    first.ok(f"{site}/notices", ticket(1, [(tube, 10)]))
    assert listed() == [10, 10]
    with ThreadPoolExecutor(6) as pool:
        entered = [id for id in pool.map(cancel, range(6)) if id]

    assert len(entered) == 3 and listed() == [1, 1]
    second.ok(f"{site}/tickets/{entered[0]}/void", {})
    assert listed() == [4, 4]


with serve(0) as first, serve(1) as second:
    tube = first.add_part("Tube")
    bill_while_pieces_come_back(first, second, tube)
    contend_for_the_last(first, second, tube)
    cancel_while_the_list_is_read(first, second, tube)
