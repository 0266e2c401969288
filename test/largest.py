#!/usr/bin/env python3
"""Fills one deal to every quota with the longest texts, and then reads and closes it.

Each request reads the whole file, so the order of the steps decides how long this takes. Those that
add the least to the file for each request come first.
"""
from limits import DEFECTS, LINES, MOST_MONEY, REPAIRS, WIDE
from service import ADMIN, TODAY, ok, open_deal, refusal, server


def fill(token, path, body, room):
    """Sends the body as many times as its quota has room for, and checks that it's then full."""
    for _ in range(room):
        ok(token, "POST", path, body)
    assert refusal(token, "POST", path, body) == "over_quota"


def agree(deal, terms, offered_by, signed_by):
    number = ok(offered_by, "POST", f"{deal.path}/amendments", {"terms": terms})["number"]
    ok(signed_by, "POST", f"{deal.path}/amendments/{number}/sign")


def statement(deal):
    return ok(deal.coordinator, "GET", f"{deal.path}/statement")


def revise_often(deal):
    """Revisions have no quota. These fill several pages."""
    for number in range(1, 301):
        ok(deal.coordinator, "PATCH", deal.path, {"address": f"{number:03}" + WIDE * 297})


def agree_on_every_line(deal):
    fill(deal.buyer, f"{deal.path}/defects", {"defects": DEFECTS}, 1)
    agree(deal, REPAIRS, deal.seller, deal.buyer)


def fill_evidence(deal):
    receipt = {
        "contractor": WIDE * 100,
        "trade": "plumbing",
        "license": WIDE * 99 + "1",
        "invoice": WIDE * 100,
        "completed_on": TODAY,
        "lines": LINES,
    }
    fill(deal.seller, f"{deal.path}/receipts", receipt, 500)
    fill(deal.buyer, f"{deal.path}/walkthroughs", {"done": LINES, "note": WIDE * 2000}, 200)

    # Every line was found done, but has no receipt of its own trade's.
    assert [each["fallback"]["status"] for each in statement(deal)["open_repairs"]] == ["awaiting_receipt"] * 200


def fill_concessions(deal):
    """Each new term can be conceded again. This leaves room for just one more amendment, the buyer's."""
    concessions = f"{deal.path}/concessions"
    for _ in range(99):
        for sides in (deal.buyer, deal.seller), (deal.seller, deal.buyer):
            ok(deal.seller, "POST", concessions, {"lines": LINES})
            agree(deal, REPAIRS, *sides)

    ok(deal.seller, "POST", concessions, {"lines": LINES[1:]})
    fill(deal.seller, concessions, {"lines": LINES[:1]}, 1)
    ok(deal.coordinator, "POST", f"{deal.path}/receipts/500/void")

    # Every line is conceded, under a term that came after the walkthroughs.
    shown = statement(deal)
    assert [each["walkthrough"] for each in shown["open_repairs"]] == ["not_seen"] * 200
    assert shown["at_closing"] == {"credit_total": 0, "holdback_total": 200 * MOST_MONEY}


def credit_half_with_last_offer(deal):
    credits = [{"remedy": "credit", "lines": [line], "amount": MOST_MONEY} for line in LINES]
    agree(deal, credits[:100], deal.buyer, deal.seller)
    for agent in deal.buyer, deal.seller:
        assert refusal(agent, "POST", f"{deal.path}/amendments", {"terms": credits}) == "over_quota"

    assert refusal(deal.buyer, "POST", f"{deal.path}/defects/200/drop") == "already_agreed"


def replace_buyers_agent(deal):
    newcomer = ok(ADMIN, "POST", "/accounts", {"name": "Di", "role": "agent"})
    ok(deal.coordinator, "PATCH", deal.path, {"buyer_agent_id": newcomer["id"]})


def read_every_list(deal):
    sizes = {"defects": 200, "amendments": 200, "walkthroughs": 200, "receipts": 500, "concessions": 200}
    for part, size in sizes.items():
        assert len(ok(deal.coordinator, "GET", f"{deal.path}/{part}")["items"]) == size

    pages = [ok(deal.coordinator, "GET", f"{deal.path}/revisions")]
    while "next" in pages[-1]:
        pages.append(ok(deal.coordinator, "GET", f"{deal.path}/revisions?after={pages[-1]['next']}"))
    assert [each["number"] for page in pages for each in page["items"]] == list(range(1, 302))


def close(deal):
    totals = {"credit_total": 100 * MOST_MONEY, "holdback_total": 100 * MOST_MONEY}
    ok(deal.coordinator, "POST", f"{deal.path}/close", totals)
    closed = statement(deal)
    assert closed["at_closing"] == totals == {name: closed[name] for name in totals}, closed
    assert [each["lines"][0] for each in closed["credits"] + closed["holdbacks"]] == LINES


def main():
    with server():
        deal = open_deal()
        revise_often(deal)
        agree_on_every_line(deal)
        fill_evidence(deal)
        fill_concessions(deal)
        credit_half_with_last_offer(deal)
        replace_buyers_agent(deal)
        read_every_list(deal)
        close(deal)


main()
