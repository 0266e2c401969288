#!/usr/bin/env python3
"""Fills one deal to every quota with the longest texts, and then reads and closes it.

Then drops every line of another.
"""
from service import ADMIN, TODAY, call, ok, open_deal, server

LINES = list(range(1, 201))
WIDE = "\N{HOUSE BUILDING}"  # It's 12 bytes once it's escaped.
MOST_MONEY = 100_000_000


def fill(token, path, body, quota):
    for _ in range(quota):
        ok(token, "POST", path, body)
    status, reply = call(token, "POST", path, body)
    assert (status, reply["code"]) == (409, "over_quota"), reply


def agree(terms, offered_by, signed_by):
    number = ok(offered_by, "POST", f"{deal}/amendments", {"terms": terms})["number"]
    ok(signed_by, "POST", f"{deal}/amendments/{number}/sign")


with server():
    deal, buyer, seller, coordinator = open_deal()

    # Revisions have no quota. These fill several pages.
    for number in range(1, 301):
        ok(coordinator, "PATCH", deal, {"address": f"{number:03}" + WIDE * 297})

    defects = [{"description": WIDE * 500, "trade": "general_contracting"} for _ in LINES]
    fill(buyer, f"{deal}/defects", {"defects": defects}, 1)

    fallback = {"remedy": "holdback", "amount": MOST_MONEY}
    repairs = [{"remedy": "repair", "lines": [line], "fallback": fallback} for line in LINES]
    agree(repairs, seller, buyer)

    fill(buyer, f"{deal}/walkthroughs", {"done": LINES, "note": WIDE * 2000}, 200)
    receipt = {
        "contractor": WIDE * 100,
        "trade": "plumbing",
        "license": WIDE * 99 + "1",
        "invoice": WIDE * 100,
        "completed_on": TODAY,
        "lines": LINES,
    }
    fill(seller, f"{deal}/receipts", receipt, 500)

    # Every line was found done, but has no receipt of its own trade's.
    statement = ok(coordinator, "GET", f"{deal}/statement")
    assert [each["fallback"]["status"] for each in statement["open_repairs"]] == ["awaiting_receipt"] * 200

    # These cost the most to read, so they're added last. Each new term can be conceded again.
    for _ in range(99):
        for sides in (buyer, seller), (seller, buyer):
            ok(seller, "POST", f"{deal}/concessions", {"lines": LINES})
            agree(repairs, *sides)

    ok(seller, "POST", f"{deal}/concessions", {"lines": LINES[1:]})
    fill(seller, f"{deal}/concessions", {"lines": LINES[:1]}, 1)

    ok(coordinator, "POST", f"{deal}/receipts/500/void")

    # Every line is conceded, under a term that came after the walkthroughs.
    statement = ok(coordinator, "GET", f"{deal}/statement")
    assert [each["walkthrough"] for each in statement["open_repairs"]] == ["not_seen"] * 200
    assert statement["at_closing"] == {"credit_total": 0, "holdback_total": 200 * MOST_MONEY}

    credits = [{"remedy": "credit", "lines": [line], "amount": MOST_MONEY} for line in LINES]
    agree(credits[:100], buyer, seller)
    for agent in buyer, seller:
        fill(agent, f"{deal}/amendments", {"terms": credits}, 0)

    status, reply = call(buyer, "POST", f"{deal}/defects/200/drop")
    assert (status, reply["code"]) == (409, "already_agreed"), reply

    sizes = {"defects": 200, "amendments": 200, "walkthroughs": 200, "receipts": 500, "concessions": 200}
    for part, size in sizes.items():
        assert len(ok(coordinator, "GET", f"{deal}/{part}")["items"]) == size

    newcomer = ok(ADMIN, "POST", "/accounts", {"name": "Di", "role": "agent"})
    ok(coordinator, "PATCH", deal, {"buyer_agent_id": newcomer["id"]})

    pages = [ok(coordinator, "GET", f"{deal}/revisions")]
    while "next" in pages[-1]:
        pages.append(ok(coordinator, "GET", f"{deal}/revisions?after={pages[-1]['next']}"))
    assert [each["number"] for page in pages for each in page["items"]] == list(range(1, 302))

    totals = {"credit_total": 100 * MOST_MONEY, "holdback_total": 100 * MOST_MONEY}
    ok(coordinator, "POST", f"{deal}/close", totals)
    closed = ok(coordinator, "GET", f"{deal}/statement")
    assert closed["at_closing"] == totals == {name: closed[name] for name in totals}, closed
    assert [each["lines"][0] for each in closed["credits"] + closed["holdbacks"]] == LINES

    deal, buyer, seller, coordinator = open_deal()
    ok(buyer, "POST", f"{deal}/defects", {"defects": defects})
    for line in reversed(LINES):
        ok(buyer, "POST", f"{deal}/defects/{line}/drop")

    status, reply = call(seller, "POST", f"{deal}/amendments", {"terms": repairs})
    assert (status, reply["code"]) == (409, "already_dropped"), reply
    assert [each["line"] for each in ok(seller, "GET", f"{deal}/defects")["items"] if each["dropped_by"]] == LINES
    ok(coordinator, "POST", f"{deal}/close", {"credit_total": 0, "holdback_total": 0})
    assert ok(coordinator, "GET", f"{deal}/statement")["waived"] == LINES
