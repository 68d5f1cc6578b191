#!/usr/bin/env python3
"""The limit on reading: a claim of three million slots is shown in full, in each mix of sites and product lines."""
from support.customers import add_family, add_lines
from support.service import ADMIN, add_reseller, ok, on_each_line, register, running


def grow(reseller, sites, lines):
    buyer, own_sites = add_family(1)
    path = f"/claims/{register(reseller, buyer, lines)['id']}"
    bought, site_ids = add_family(sites - 1)
    ok(ADMIN, "/acquisitions", {"company_id": bought, "acquirer_id": buyer})

    shown = ok(reseller, path)
    assert shown["protected"] == on_each_line(lines, own_sites)
    assert shown["unprotected"] == on_each_line(lines, site_ids)
    assert ok(ADMIN, path) == shown


with running():
    ann, lines = add_reseller("Ann"), add_lines(10_000)
    for sites in [300, 30_000, 300_000]:
        grow(ann, sites, lines[: 3_000_000 // sites])
