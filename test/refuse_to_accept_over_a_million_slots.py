#!/usr/bin/env python3
"""The limit on accepting: a proposal with over a million free slots is refused, stays pending and can be declined."""
from support.customers import add_family, add_lines
from support.service import ADMIN, add_reseller, call, ok, protected, register, running


def refusal(token, path, body):
    status, reply = call(token, path, body)
    return status, reply.get("code")


def offer(ann, cy, sites, lines):
    buyer, [own_site] = add_family(1)
    claim = register(ann, buyer, lines)
    bought, site_ids = add_family(sites)
    recorded = ok(ADMIN, "/acquisitions", {"company_id": bought, "acquirer_id": buyer})
    path, version = f"/acquisitions/{recorded['id']}", recorded["proposal"]["version"]

    assert refusal(ADMIN, f"{path}/accept", {"version": "stale"}) == (409, "proposal_changed")
    assert refusal(ADMIN, f"{path}/accept", {"version": version}) == (409, "too_large")
    assert ok(ADMIN, path) == recorded and recorded["status"] == "pending"
    assert protected(ok(ann, f"/claims/{claim['id']}")) == [(own_site, line) for line in lines]

    late = {"target": {"site": site_ids[-1]}, "product_lines": lines[:1], "value_cents": 1}
    assert refusal(cy, "/claims", late) == (409, "already_protected")
    assert ok(ADMIN, f"{path}/decline", {})["proposal"] == recorded["proposal"]
    assert ok(cy, "/claims", late)["outcome"] == "granted"


with running():
    ann, cy, lines = add_reseller("Ann"), add_reseller("Cy"), add_lines(101)
    offer(ann, cy, 60_000, lines[:100])
    offer(ann, cy, 30_000, lines[:100])
    offer(ann, cy, 10_001, lines[:100])
    offer(ann, cy, 9_901, lines)  # That's 1,000,001 slots.
