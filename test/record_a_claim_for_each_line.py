#!/usr/bin/env python3
"""The limits on an acquisition: 1,000 sites are recorded and declined under 1,000 claims, each on its own line."""
from support.routes import add_reseller, decline, keepers, record_acquisition, register
from support.seeding import add_family, add_lines
from support.service import running

with running():
    ann, lines = add_reseller("Ann"), add_lines(1_000)
    (acme, _), (bolt, site_ids) = add_family(1), add_family(1_000)
    claims = [register(ann, {"company": acme}, [line])["id"] for line in lines]

    recorded = record_acquisition(bolt, acme)
    assert keepers(recorded) == [(site_ids, line, claim, "uncontested") for line, claim in zip(lines, claims)]
    assert decline(recorded)["proposal"] == recorded["proposal"]
