#!/usr/bin/env python3
"""Races two copies of the server on one database, and then reads the results from a third."""
from concurrent.futures import ThreadPoolExecutor

from service import PORT, TODAY, call, ok, open_deal, server

RECEIPT = {
    "contractor": "Bright Electric",
    "trade": "electrical",
    "license": "E-1",
    "invoice": "1",
    "completed_on": TODAY,
    "lines": [1],
}


def at_once(requests, method="POST"):
    """Sends each (token, path, body) to the copies in turn, and returns their replies."""
    with ThreadPoolExecutor(len(requests)) as pool:
        sent = [
            pool.submit(call, token, method, path, body, PORT + at % 2)
            for at, (token, path, body) in enumerate(requests)
        ]
        return [each.result() for each in sent]


def agree_on_repair(**more):
    deal, buyer, seller, coordinator = open_deal()
    ok(buyer, "POST", f"{deal}/defects", {"defects": [{"description": "Panel", "trade": "electrical"}]})
    ok(seller, "POST", f"{deal}/amendments", {"terms": [{"remedy": "repair", "lines": [1], **more}]})
    ok(buyer, "POST", f"{deal}/amendments/1/sign")
    return deal, buyer, seller, coordinator


def race_repair_and_credit(_):
    deal, buyer, seller, coordinator = agree_on_repair()
    ok(buyer, "POST", f"{deal}/walkthroughs", {"done": [1]})
    ok(seller, "POST", f"{deal}/amendments", {"terms": [{"remedy": "credit", "lines": [1], "amount": 250}]})
    (signed, _), (filed, _) = at_once([
        (buyer, f"{deal}/amendments/2/sign", None),
        (seller, f"{deal}/receipts", RECEIPT),
    ])
    assert (signed, filed) in [(204, 409), (409, 201)], (signed, filed)
    return deal, coordinator, signed == 204


def race_repair_and_closing(_):
    deal, buyer, seller, coordinator = agree_on_repair(fallback={"remedy": "credit", "amount": 250})
    ok(buyer, "POST", f"{deal}/walkthroughs", {"done": [1]})
    ok(seller, "POST", f"{deal}/concessions", {"lines": [1]})
    (closed, _), (filed, _) = at_once([
        (coordinator, f"{deal}/close", {"credit_total": 250, "holdback_total": 0}),
        (seller, f"{deal}/receipts", RECEIPT),
    ])
    assert (closed, filed) in [(204, 409), (409, 201)], (closed, filed)
    return deal, coordinator, closed == 204


def race_drop_and_credit(_):
    deal, buyer, seller, coordinator = open_deal()
    ok(buyer, "POST", f"{deal}/defects", {"defects": [{"description": "Gate"}]})
    ok(buyer, "POST", f"{deal}/amendments", {"terms": [{"remedy": "credit", "lines": [1], "amount": 250}]})
    (dropped, _), (signed, _) = at_once([
        (buyer, f"{deal}/defects/1/drop", None),
        (seller, f"{deal}/amendments/1/sign", None),
    ])
    statement = ok(coordinator, "GET", f"{deal}/statement")
    found = (dropped, signed, statement["credit_total"], statement["waived"])
    assert found in [(204, 409, 0, [1]), (409, 204, 250, [])], found


with server(PORT), server(PORT + 1):
    with ThreadPoolExecutor(8) as deals:
        results = list(deals.map(race_repair_and_credit, range(40)))
        results += deals.map(race_repair_and_closing, range(40))
        list(deals.map(race_drop_and_credit, range(40)))

    # Receipts that arrive together are all kept, each under a number of its own.
    deal, _, seller, coordinator = agree_on_repair()
    replies = at_once([(seller, f"{deal}/receipts", RECEIPT)] * 16)
    assert [status for status, _ in replies] == [201] * 16, replies
    assert sorted(reply["number"] for _, reply in replies) == list(range(1, 17))

    # So are changes to the deal, and each starts from the one before it.
    addresses = [f"{number} Oak Avenue" for number in range(16)]
    replies = at_once([(coordinator, deal, {"address": each}) for each in addresses], "PATCH")
    assert [status for status, _ in replies] == [204] * 16, replies
    revisions = ok(seller, "GET", f"{deal}/revisions")["items"]
    assert sorted(each["after"]["address"] for each in revisions) == sorted(addresses)
    assert all(a["after"] == b["before"] for a, b in zip(revisions, revisions[1:])), revisions

with server():
    for deal, coordinator, is_credited in results:
        statement = ok(coordinator, "GET", f"{deal}/statement")
        found = (statement["credit_total"], statement["repaired"])
        assert found == ((250, []) if is_credited else (0, [1])), statement
