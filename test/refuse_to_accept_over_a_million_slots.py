#!/usr/bin/env python3
"""The limit on accepting: a proposal with over a million free slots is refused, stays pending and can be declined."""
from support.routes import (
    accept, add_reseller, decline, protected, read_acquisition, read_claim, record_acquisition, register,
)
from support.seeding import add_family, add_lines
from support.service import refusal, running


def offer(ann, cy, sites, lines):
    buyer, [own_site] = add_family(1)
    claim = register(ann, {"company": buyer}, lines)
    bought, site_ids = add_family(sites)
    recorded = record_acquisition(bought, buyer)

    assert refusal(accept, recorded, version="stale") == "409 proposal_changed"
    assert refusal(accept, recorded) == "409 too_large"
    assert read_acquisition(recorded) == recorded and recorded["status"] == "pending"
    assert protected(read_claim(ann, claim)) == [(own_site, line) for line in lines]

    reserved = {"site": site_ids[-1]}
    assert refusal(register, cy, reserved, lines[:1]) == "409 already_protected"
    assert decline(recorded)["proposal"] == recorded["proposal"]
    assert register(cy, reserved, lines[:1])["outcome"] == "granted"


with running():
    ann, cy, lines = add_reseller("Ann"), add_reseller("Cy"), add_lines(101)
    offer(ann, cy, 60_000, lines[:100])
    offer(ann, cy, 30_000, lines[:100])
    offer(ann, cy, 10_001, lines[:100])
    offer(ann, cy, 9_901, lines)  # That's 1,000,001 slots.
