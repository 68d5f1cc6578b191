#!/usr/bin/env python3
"""Rule 9: a claim on one site is about as quick inside a pending acquisition of 30,000 sites as outside it."""
import statistics
import time

from support.customers import add_family, add_lines
from support.service import ADMIN, add_reseller, call, ok, on_each_line, protected, register, running


def time_claim(reseller, site, line, status):
    started = time.monotonic()
    reply = call(reseller, "/claims", {"target": {"site": site}, "product_lines": [line], "value_cents": 1})
    assert reply[0] == status, reply
    return time.monotonic() - started


with running():
    ann, cy = add_reseller("Ann"), add_reseller("Cy")
    *lines, spare, other_spare = add_lines(102)
    (buyer, _), (bought, inside), (_, outside) = add_family(1), add_family(30_000), add_family(100)
    register(ann, buyer, lines)
    ok(ADMIN, "/acquisitions", {"company_id": bought, "acquirer_id": buyer})

    # The three kinds take turns, so a busy machine slows them alike.
    rounds = [
        (time_claim(cy, far, spare, 201), time_claim(cy, near, spare, 201), time_claim(cy, near, lines[0], 409))
        for far, near in zip(outside, inside[::300])
    ]
    elsewhere, granted, refused = map(statistics.median, zip(*rounds))
    print(f"elsewhere {elsewhere:.4f} s, granted {granted:.4f} s, refused {refused:.4f} s")
    assert max(granted, refused) < 2 * elsewhere + 0.02

    trimmed = register(cy, bought, lines[:5] + [other_spare])
    assert protected(trimmed) == [(site, other_spare) for site in inside]
    assert trimmed["unprotected"] == on_each_line(lines[:5], inside)
