#!/usr/bin/env python3
"""The limits on an acquisition: 4,000 sites, each held by its own claim on 100 lines, are recorded and accepted."""
from support.crowds import claim_each_site
from support.customers import add_family, add_lines
from support.service import ADMIN, acquire, add_reseller, ok, register, running

with running():
    ann, _, lines = add_reseller("Ann"), add_reseller("Bo"), add_lines(100)
    (acme, _), (bolt, site_ids) = add_family(1), add_family(4_000)
    register(ann, acme, lines)
    holders = claim_each_site("Bo", site_ids, lines)

    recorded = acquire(bolt, acme)
    proposal = recorded["proposal"]
    assert [
        (item["site_ids"], item["product_line_id"], item["keeper"]["claim_id"], item["basis"])
        for item in proposal["items"]
    ] == [([site], line, holder, "already_protected") for site, holder in zip(site_ids, holders) for line in lines]
    accepted = ok(ADMIN, f"/acquisitions/{recorded['id']}/accept", {"version": proposal["version"]})
    assert accepted["status"] == "accepted"
