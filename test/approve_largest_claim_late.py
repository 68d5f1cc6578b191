#!/usr/bin/env python3
"""Rule 11, at the limit on registering: a late approval gives back the half of 200,000 slots that no rival took."""
from support.aging import backdate
from support.customers import add_family, add_lines
from support.service import ADMIN, add_reseller, ok, on_each_line, register, running

with running():
    ann, bo = add_reseller("Ann"), add_reseller("Bo")
    kept, lost = add_lines(2)
    family, site_ids = add_family(100_000, levels=10)
    claim = register(ann, family, [kept, lost])
    path = f"/claims/{claim['id']}"
    backdate(claim, 60)
    asked = ok(ann, f"{path}/extensions", {"days": 30, "reason": "The tender is late"})
    backdate(claim, 33)

    rival = register(bo, family, [lost])
    assert [other["claim_id"] for other in ok(ADMIN, f"/extensions/{asked['id']}")["waiting"]] == [rival["id"]]
    ok(ADMIN, f"/extensions/{asked['id']}/approve", {})
    shown = ok(ann, path)
    assert shown["protected"] == on_each_line([kept], site_ids)
    assert shown["unprotected"] == on_each_line([lost], site_ids)
