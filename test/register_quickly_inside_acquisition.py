#!/usr/bin/env python3
"""Rule 9: a claim on one site is about as quick inside a pending acquisition of 30,000 sites as outside it."""
import statistics

from support.routes import add_reseller, on_each_line, protected, record_acquisition, register
from support.seeding import add_family, add_lines
from support.service import refusal, running, timed

with running():
    ann, cy = add_reseller("Ann"), add_reseller("Cy")
    *lines, spare, other_spare = add_lines(102)
    (buyer, _), (bought, inside), (_, outside) = add_family(1), add_family(30_000), add_family(100)
    register(ann, {"company": buyer}, lines)
    record_acquisition(bought, buyer)

    # The three kinds take turns, so a busy machine slows them alike.
    rounds = []
    for site_outside, site_inside in zip(outside, inside[::300]):
        with timed() as first:
            register(cy, {"site": site_outside}, [spare])
        with timed() as second:
            register(cy, {"site": site_inside}, [spare])
        with timed() as third:
            assert refusal(register, cy, {"site": site_inside}, lines[:1]) == "409 already_protected"
        rounds.append((first.seconds, second.seconds, third.seconds))

    elsewhere, granted, refused = map(statistics.median, zip(*rounds))
    print(f"elsewhere {elsewhere:.4f} s, granted {granted:.4f} s, refused {refused:.4f} s")
    assert max(granted, refused) < 2 * elsewhere + 0.02

    trimmed = register(cy, {"company": bought}, lines[:5] + [other_spare])
    assert protected(trimmed) == [(site, other_spare) for site in inside]
    assert trimmed["unprotected"] == on_each_line(lines[:5], inside)
