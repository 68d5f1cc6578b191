#!/usr/bin/env python3
"""Rule 14: a proposal that has grown too large for memory is declined, and its slots are released."""
from support.grown_proposals import grow_and_decline
from support.routes import add_reseller
from support.seeding import add_lines
from support.service import running

with running():
    ann, _, lines = add_reseller("Ann"), add_reseller("Bo"), add_lines(1_000)

    # Each has far more than README.md's limits allow, in its items, their `others` or both.
    assert "proposal" not in grow_and_decline(ann, lines[:10], sites=2_001, held=2_000, later_claims=5_000)
    assert "proposal" not in grow_and_decline(ann, lines[:100], sites=201, held=200, later_claims=1_000, is_keyed=True)
    assert "proposal" not in grow_and_decline(ann, lines, sites=1, held=0, later_claims=10_000)
