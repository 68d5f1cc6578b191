#!/usr/bin/env python3
"""Rule 14: a proposal that names 9,000 claims is declined and kept, and its slots are released."""
from support.grown_proposals import proposal_of_many_claims
from support.routes import add_reseller, decline, on_each_line, read_claim, register
from support.service import ADMIN, running

with running():
    grown = proposal_of_many_claims()
    declined = decline(grown.acquisition)
    assert declined["status"] == "declined" and declined["proposal"] == grown.acquisition["proposal"]
    assert read_claim(ADMIN, grown.claim)["protected"] == on_each_line(grown.lines, grown.own_sites)
    assert register(add_reseller("Ivy"), {"site": grown.free}, grown.lines[:1])["outcome"] == "granted"
