#!/usr/bin/env python3
"""Rule 11, at the limit on registering: a late approval gives back the half of 200,000 slots that no rival took."""
from support.routes import add_reseller, approve, ask_for_days, on_each_line, read_claim, register, waiting_behind
from support.seeding import add_family, add_lines, backdate
from support.service import running

with running():
    ann, bo = add_reseller("Ann"), add_reseller("Bo")
    kept, lost = add_lines(2)
    family, site_ids = add_family(100_000, levels=10)
    claim = register(ann, {"company": family}, [kept, lost])
    backdate(claim, 60)
    asked = ask_for_days(ann, claim, 30)
    backdate(claim, 33)

    rival = register(bo, {"company": family}, [lost])
    assert waiting_behind(asked) == [rival["id"]]
    approve(asked)
    shown = read_claim(ann, claim)
    assert shown["protected"] == on_each_line([kept], site_ids)
    assert shown["unprotected"] == on_each_line([lost], site_ids)
