#!/usr/bin/env python3
"""Rule 14: whatever can be recorded can be read and declined, up to 8,000,000 slots and beyond.

It takes half an hour.

    PROGRAM=tmp/main PORT=8080 DATA=$(mktemp -d) kit/bin/with-database slow/decline_whatever_was_recorded.py
"""
import os
import sys

sys.path.append(os.path.join(os.path.dirname(__file__), "..", "test"))
from support.routes import accept, add_reseller, decline, read_acquisition, record_acquisition, register
from support.seeding import add_family, add_lines
from support.service import ADMIN, Refused, call, refusal, running


def answer_ever_larger(reseller, lines):
    """Returns the most slots that were recorded, before a proposal was too large for that."""
    slots, largest = 1_500_000, 0
    while True:
        (buyer, _), (bought, _) = add_family(1), add_family(slots // len(lines))
        register(reseller, {"company": buyer}, lines)
        try:
            recorded = record_acquisition(bought, buyer)
        except Refused:
            assert "parent_id" not in call(ADMIN, f"/companies/{bought}")
            return largest

        assert read_acquisition(recorded) == recorded
        assert refusal(accept, recorded) == "409 too_large"
        assert decline(recorded)["proposal"] == recorded["proposal"]
        assert read_acquisition(recorded)["proposal"] == recorded["proposal"]
        slots, largest = slots * 4 // 3, slots


with running():
    ann, lines = add_reseller("Ann"), add_lines(10_000)
    for line_count, at_least in [(10_000, 8_000_000), (100, 8_000_000), (1, 1_500_000)]:
        largest = answer_ever_larger(ann, lines[:line_count])
        print(f"{line_count} product lines: {largest} slots")
        assert largest >= at_least
