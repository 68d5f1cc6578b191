#!/usr/bin/env python3
"""The limit on memory: a million slots can be recorded, read and declined, 99 levels down or under 100 claims."""
import itertools

from support.routes import (
    add_reseller, decline, on_each_line, protected, read_acquisition, read_claim, record_acquisition, register,
)
from support.seeding import add_family, add_lines
from support.service import running


def buy(reseller, sites, levels, lines, claims):
    """Each of the buyer's claims has one of its sites, so they all overlap on what it buys."""
    buyer, own_sites = add_family(claims)
    oldest, *younger = [
        register(reseller, {"company": buyer}, lines, without_sites=set(own_sites) - {site}) for site in own_sites
    ]
    bought, site_ids = add_family(sites, levels)

    recorded = record_acquisition(bought, buyer)
    items = recorded["proposal"]["items"]
    assert [item["product_line_id"] for item in items] == lines
    for item in items:
        assert item["site_ids"] == site_ids and item["keeper"]["claim_id"] == oldest["id"]
        assert [other["claim_id"] for other in item["others"]] == [claim["id"] for claim in younger]

    assert read_acquisition(recorded) == recorded
    assert decline(recorded)["proposal"] == recorded["proposal"]
    assert read_claim(reseller, oldest)["unprotected"] == on_each_line(lines, site_ids)


with running():
    ann, lines = add_reseller("Ann"), add_lines(100)
    sizes = [(200_000, 1), (10_000, 20), (10_000, 100)]
    for (sites, line_count), levels, claims in itertools.product(sizes, [1, 99], [1, 10]):
        buy(ann, sites, levels, lines[:line_count], claims)
    buy(ann, sites=1_000, levels=1, lines=lines, claims=100)

    deepest, site_ids = add_family(200_000, levels=100)
    assert protected(register(ann, {"company": deepest}, lines[:1])) == [(site, lines[0]) for site in site_ids]
