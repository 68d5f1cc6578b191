#!/usr/bin/env python3
"""Rule 2, at the limit on protected slots: a family with a million of them is claimed and sold again.

It takes a few minutes.

    PROGRAM=tmp/main PORT=8080 DATA=$(mktemp -d) kit/bin/with-database slow/resell_a_million_protected_slots.py
"""
import os
import sys

sys.path.append(os.path.join(os.path.dirname(__file__), "..", "test"))
from support.customers import add_family, add_lines
from support.service import ADMIN, add_reseller, ok, protected, register, running


def sell(company, reseller, lines):
    """Sells it to a new company that the reseller has claimed. Returns both records."""
    buyer, _ = add_family(1)
    claim = register(reseller, buyer, lines)
    return claim, ok(ADMIN, "/acquisitions", {"company_id": company, "acquirer_id": buyer})


def accept(recorded):
    ok(ADMIN, f"/acquisitions/{recorded['id']}/accept", {"version": recorded["proposal"]["version"]})


with running():
    ann, bo = add_reseller("Ann"), add_reseller("Bo")
    *lines, spare = add_lines(101)
    family, site_ids = add_family(10_000)

    first, recorded = sell(family, ann, lines)
    accept(recorded)
    assert len(protected(ok(ann, f"/claims/{first['id']}"))) == 100 + 1_000_000
    assert len(protected(register(bo, family, [lines[0], spare]))) == 10_000

    _, recorded = sell(family, bo, lines)
    items = recorded["proposal"]["items"]
    assert [item["product_line_id"] for item in items] == lines
    assert all(item["site_ids"] == site_ids and item["keeper"]["claim_id"] == first["id"] for item in items)
    accept(recorded)
    ok(ann, f"/claims/{first['id']}/withdraw", {})
