#!/usr/bin/env python3
"""Rule 14: a proposal that fits in memory, but not in one SQL statement, is declined and kept."""
from support.grown_proposals import grow_and_decline
from support.routes import add_reseller
from support.seeding import add_lines
from support.service import running

with running():
    ann, _, lines = add_reseller("Ann"), add_reseller("Bo"), add_lines(10)
    kept = grow_and_decline(ann, lines, sites=101, held=100, later_claims=3_000)
    assert [len(item["others"]) for item in kept["proposal"]["items"]] == [3_001] * 1_000 + [3_000] * 10
