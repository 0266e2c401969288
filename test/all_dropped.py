#!/usr/bin/env python3
"""Drops every line of the largest request, and then closes the deal."""
from limits import DEFECTS, LINES, REPAIRS
from service import ok, open_deal, refusal, server

with server():
    deal, buyer, seller, coordinator = open_deal()
    ok(buyer, "POST", f"{deal}/defects", {"defects": DEFECTS})
    for line in reversed(LINES):
        ok(buyer, "POST", f"{deal}/defects/{line}/drop")

    assert refusal(seller, "POST", f"{deal}/amendments", {"terms": REPAIRS}) == "already_dropped"
    assert [each["line"] for each in ok(seller, "GET", f"{deal}/defects")["items"] if each["dropped_by"]] == LINES
    ok(coordinator, "POST", f"{deal}/close", {"credit_total": 0, "holdback_total": 0})
    assert ok(coordinator, "GET", f"{deal}/statement")["waived"] == LINES
