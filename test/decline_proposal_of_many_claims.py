#!/usr/bin/env python3
"""Rule 14: a proposal that names 9,000 claims is declined and kept, and its slots are released."""
from support.separate import grow_proposal
from support.service import ADMIN, add_reseller, ok, on_each_line, running

with running():
    grown = grow_proposal()
    declined = ok(ADMIN, f"{grown.path}/decline", {})
    assert declined["status"] == "declined" and declined["proposal"] == grown.proposal
    assert ok(ADMIN, grown.claim)["protected"] == on_each_line(grown.lines, grown.own_sites)
    late = {"target": {"site": grown.free}, "product_lines": grown.lines[:1], "value_cents": 1}
    assert ok(add_reseller("Ivy"), "/claims", late)["outcome"] == "granted"
