#!/usr/bin/env python3
"""The limit on reading: a claim of three million slots is shown in full, in each mix of sites and product lines."""
from support.routes import add_reseller, on_each_line, read_claim, record_acquisition, register
from support.seeding import add_family, add_lines
from support.service import ADMIN, running


def grow_and_read(reseller, sites, lines):
    buyer, own_sites = add_family(1)
    claim = register(reseller, {"company": buyer}, lines)
    bought, site_ids = add_family(sites - 1)
    record_acquisition(bought, buyer)

    shown = read_claim(reseller, claim)
    assert shown["protected"] == on_each_line(lines, own_sites)
    assert shown["unprotected"] == on_each_line(lines, site_ids)
    assert read_claim(ADMIN, claim) == shown


with running():
    ann, lines = add_reseller("Ann"), add_lines(10_000)
    for sites in [300, 30_000, 300_000]:
        grow_and_read(ann, sites, lines[: 3_000_000 // sites])
