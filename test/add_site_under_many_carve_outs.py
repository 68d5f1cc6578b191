#!/usr/bin/env python3
"""Rule 15: a manager can add a site, and record a purchase, under 8,000,000 carve-outs.

Each of 400 claims carves out all but one of a customer's 20,000 sites.
"""
from support.crowds import add_claims, scope
from support.customers import add_family, add_lines
from support.service import ADMIN, acquire, add_reseller, ok, running

with running():
    _, [pumps] = add_reseller("Ann"), add_lines(1)
    (acme, site_ids), (bolt, bought) = add_family(20_000), add_family(1)
    first, *_ = add_claims("Ann", (
        (scope({"company": acme}, [pumps], without=site_ids[:at] + site_ids[at + 1 :]), [(site_ids[at], pumps)])
        for at in range(400)
    ))

    recorded = acquire(bolt, acme)
    [item] = recorded["proposal"]["items"]
    assert recorded["status"] == "pending" and item["site_ids"] == bought
    assert item["keeper"]["claim_id"] == first and item["basis"] == "seniority"

    added = ok(ADMIN, f"/companies/{acme}/sites", {"name": "Annex"})
    assert [held["claim_id"] for held in ok(ADMIN, f"/sites/{added['id']}/protections")["items"]] == [first]
