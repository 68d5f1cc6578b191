#!/usr/bin/env python3
"""However a proposal has grown, declining it works and releases its slots."""
from support.customers import add_lines
from support.outgrown import decline_grown
from support.service import add_reseller, running

with running():
    ann, _, lines = add_reseller("Ann"), add_reseller("Bo"), add_lines(1_000)

    # Each has far more than README.md's limits allow, in its items, their `others` or both.
    shapes = [(2_001, 2_000, 5_000, 10), (201, 200, 1_000, 100), (1, 0, 10_000, 1_000)]
    for sites, held, later_claims, line_count in shapes:
        chosen = lines[:line_count]
        assert "proposal" not in decline_grown(ann, chosen, sites, held, later_claims, later_lines=chosen)

    # This one fits in memory, but not in one SQL statement.
    kept = decline_grown(ann, lines[:10], sites=101, held=100, later_claims=3_000, later_lines=lines[:10])
    assert [len(item["others"]) for item in kept["proposal"]["items"]] == [3_001] * 1_000 + [3_000] * 10
