#!/usr/bin/env python3
"""Rule 14: a proposal that has grown too large for memory is declined, and its slots are released."""
from support.customers import add_lines
from support.outgrown import decline_grown
from support.service import add_reseller, running

with running():
    ann, _, lines = add_reseller("Ann"), add_reseller("Bo"), add_lines(1_000)

    # Each has far more than README.md's limits allow, in its items, their `others` or both.
    shapes = [(2_001, 2_000, 5_000, 10, False), (201, 200, 1_000, 100, True), (1, 0, 10_000, 1_000, False)]
    for sites, held, later_claims, line_count, is_keyed in shapes:
        assert "proposal" not in decline_grown(ann, lines[:line_count], sites, held, later_claims, is_keyed)
