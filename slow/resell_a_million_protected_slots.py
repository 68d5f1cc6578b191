#!/usr/bin/env python3
"""Rule 2, at the limit on protected slots: a family with a million of them is claimed and sold again.

It takes a few minutes.

    PROGRAM=tmp/main PORT=8080 DATA=$(mktemp -d) kit/bin/with-database slow/resell_a_million_protected_slots.py
"""
import os
import sys

sys.path.append(os.path.join(os.path.dirname(__file__), "..", "test"))
from support.routes import accept, add_reseller, keepers, protected, read_claim, record_acquisition, register, withdraw
from support.seeding import add_family, add_lines
from support.service import running


def sell(company, reseller, lines):
    """Sells it to a new company that the reseller has claimed. Returns the claim and the acquisition."""
    buyer, _ = add_family(1)
    return register(reseller, {"company": buyer}, lines), record_acquisition(company, buyer)


with running():
    ann, bo = add_reseller("Ann"), add_reseller("Bo")
    *lines, spare = add_lines(101)
    family, site_ids = add_family(10_000)

    first, recorded = sell(family, ann, lines)
    accept(recorded)
    assert len(protected(read_claim(ann, first))) == 100 + 1_000_000
    assert len(protected(register(bo, {"company": family}, [lines[0], spare]))) == 10_000

    _, recorded = sell(family, bo, lines)
    assert keepers(recorded) == [(site_ids, line, first["id"], "already_protected") for line in lines]
    accept(recorded)
    withdraw(ann, first)
