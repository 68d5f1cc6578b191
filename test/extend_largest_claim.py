#!/usr/bin/env python3
"""Rule 11, at the limit on registering: a claim of 200,000 slots is extended with rivals waiting, and cools off."""
from support.routes import (
    add_reseller, approve, ask_for_days, protected, protections, read_claim, register, waiting_behind,
)
from support.seeding import add_family, add_lines, backdate
from support.service import refusal, running

with running():
    ann, bo = add_reseller("Ann"), add_reseller("Bo")
    *lines, spare = add_lines(3)
    family, site_ids = add_family(100_000, levels=10)
    claim = register(ann, {"company": family}, lines)
    backdate(claim, 60)

    # The oldest rival is at the last site, so the order isn't the one in which they're found.
    rivals = [register(bo, {"site": site}, [lines[0], spare])["id"] for site in site_ids[::-500]]
    asked = ask_for_days(ann, claim, 30)
    assert waiting_behind(asked) == rivals
    approve(asked)
    assert len(protections(ann, site_ids[-1], on=asked["new_last_day"])) == 2
    assert protected(read_claim(ann, claim)) == protected(claim)

    backdate(claim, 60)
    assert refusal(register, ann, {"company": family}, lines) == "409 cooling_off"
