#!/usr/bin/env python3
"""Rule 15: a manager can add a site, and record a purchase, under 8,000,000 carve-outs.

Each of 400 claims carves out all but one of a customer's 20,000 sites.
"""
from support.routes import add, add_reseller, keepers, protections, record_acquisition, scope
from support.seeding import add_claims, add_family, add_lines
from support.service import ADMIN, running

with running():
    _, [pumps] = add_reseller("Ann"), add_lines(1)
    (acme, site_ids), (bolt, bought) = add_family(20_000), add_family(1)
    first, *_ = add_claims("Ann", (
        (scope({"company": acme}, [pumps], without_sites=site_ids[:at] + site_ids[at + 1 :]), [(site_ids[at], pumps)])
        for at in range(400)
    ))

    recorded = record_acquisition(bolt, acme)
    assert recorded["status"] == "pending" and keepers(recorded) == [(bought, pumps, first, "seniority")]

    annex = add(f"/companies/{acme}/sites", "Annex")
    assert [held["claim_id"] for held in protections(ADMIN, annex)] == [first]
