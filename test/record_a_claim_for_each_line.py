#!/usr/bin/env python3
"""The limits on an acquisition: 1,000 sites are recorded and declined under 1,000 claims, each on its own line."""
from support.customers import add_family, add_lines
from support.service import ADMIN, acquire, add_reseller, ok, register, running

with running():
    ann, lines = add_reseller("Ann"), add_lines(1_000)
    (acme, _), (bolt, site_ids) = add_family(1), add_family(1_000)
    claims = [register(ann, acme, [line])["id"] for line in lines]

    recorded = acquire(bolt, acme)
    assert [
        (item["site_ids"], item["product_line_id"], item["keeper"]["claim_id"], item["basis"])
        for item in recorded["proposal"]["items"]
    ] == [(site_ids, line, claim, "uncontested") for line, claim in zip(lines, claims)]
    assert ok(ADMIN, f"/acquisitions/{recorded['id']}/decline", {})["proposal"] == recorded["proposal"]
