#!/usr/bin/env python3
"""The limits on an acquisition: a million slots are recorded and declined, in any mix of sites, lines and claims."""
from support.customers import add_lines
from support.service import ADMIN, add_reseller, ok, running
from support.shapes import record

with running():
    _, _, lines = add_reseller("Ann"), add_reseller("Bo"), add_lines(10_000)
    for line_count in [100, 1_000, 10_000]:
        for lines_per_claim, deep, held_slots in [(1, 1, 0), (1, 3, 10_000), (line_count, 3, 10_000)]:
            sites, held = 1_000_000 // line_count, held_slots // line_count
            recorded = record(sites, lines[:line_count], lines_per_claim, deep, held)
            assert ok(ADMIN, f"/acquisitions/{recorded['id']}/decline", {})["proposal"] == recorded["proposal"]

    # This is seconds of work with no statement in between.
    record(1_000, lines[:50], lines_per_claim=50, deep=1_000)
