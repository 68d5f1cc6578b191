#!/usr/bin/env python3
"""The limits on an acquisition: 4,000 sites, each held by its own claim on 100 lines, are recorded and accepted."""
from support.routes import accept, add_reseller, keepers, record_acquisition, register
from support.seeding import add_family, add_lines, claim_each_site
from support.service import running

with running():
    ann, _, lines = add_reseller("Ann"), add_reseller("Bo"), add_lines(100)
    (acme, _), (bolt, site_ids) = add_family(1), add_family(4_000)
    register(ann, {"company": acme}, lines)
    holders = claim_each_site("Bo", site_ids, lines)

    recorded = record_acquisition(bolt, acme)
    assert keepers(recorded) == [
        ([site], line, holder, "already_protected") for site, holder in zip(site_ids, holders) for line in lines
    ]
    assert accept(recorded)["status"] == "accepted"
