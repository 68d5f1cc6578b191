#!/usr/bin/env python3
"""Rule 14: a proposal that fits in memory, but not in one SQL statement, is declined and kept."""
from support.customers import add_lines
from support.outgrown import decline_grown
from support.service import add_reseller, running

with running():
    ann, _, lines = add_reseller("Ann"), add_reseller("Bo"), add_lines(10)
    kept = decline_grown(ann, lines, sites=101, held=100, later_claims=3_000)
    assert [len(item["others"]) for item in kept["proposal"]["items"]] == [3_001] * 1_000 + [3_000] * 10
