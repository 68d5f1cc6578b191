#!/usr/bin/env python3
"""Rule 14: a proposal that has come to take too long to work out is declined, and its slots are released.

It takes a few minutes.

    PROGRAM=tmp/main PORT=8080 DATA=$(mktemp -d) kit/bin/with-database slow/decline_beyond_time_limit.py
"""
import os
import sys

sys.path.append(os.path.join(os.path.dirname(__file__), "..", "test"))
from support.grown_proposals import grow_and_decline
from support.routes import add_reseller
from support.seeding import add_lines
from support.service import running

with running():
    ann, _, lines = add_reseller("Ann"), add_reseller("Bo"), add_lines(1_000)

    # The first is too slow for one batch of sites, and the second for all of its batches together.
    for sites, later_claims, line_count in [(1_000, 1_000, 1_000), (200_000, 50_000, 1)]:
        assert "proposal" not in grow_and_decline(ann, lines[:line_count], sites, 0, later_claims, is_keyed=True)
