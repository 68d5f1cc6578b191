#!/usr/bin/env python3
"""Claims and buys families whose sites have many owners, product lines or claims over them."""
from support.customers import add_family, add_lines
from support.service import ADMIN, add_reseller, ok, protected, running


def register(reseller, company, lines, without=()):
    return ok(reseller, "/claims", {
        "target": {"company": company},
        "carve_outs": [{"site": site} for site in without],
        "product_lines": lines,
        "value_cents": 1,
    })


def buy(reseller, sites, levels, lines, claims):
    """Each of the buyer's claims has one of its sites, so they all overlap on what it buys."""
    buyer, own_sites = add_family(claims)
    oldest, *younger = [
        register(reseller, buyer, lines, without=set(own_sites) - {site})["id"] for site in own_sites
    ]
    bought, site_ids = add_family(sites, levels)

    recorded = ok(ADMIN, "/acquisitions", {"company_id": bought, "acquirer_id": buyer})
    items = recorded["proposal"]["items"]
    assert [item["product_line_id"] for item in items] == lines
    for item in items:
        assert item["site_ids"] == site_ids and item["keeper"]["claim_id"] == oldest
        assert [other["claim_id"] for other in item["others"]] == younger


with running():
    ann, lines = add_reseller("Ann"), add_lines(100)
    buy(ann, sites=10_000, levels=1, lines=lines[:20], claims=10)
    buy(ann, sites=10_000, levels=1, lines=lines, claims=1)

    deepest, site_ids = add_family(200_000, levels=100)
    assert protected(register(ann, deepest, lines[:1])) == [(site, lines[0]) for site in site_ids]
