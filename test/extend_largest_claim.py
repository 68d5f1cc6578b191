#!/usr/bin/env python3
"""Rule 11, at the limit on registering: a claim of 200,000 slots is extended with rivals waiting, and cools off."""
from support.aging import backdate
from support.customers import add_family, add_lines
from support.service import ADMIN, add_reseller, call, ok, protected, register, running

with running():
    ann, bo = add_reseller("Ann"), add_reseller("Bo")
    *lines, spare = add_lines(3)
    family, site_ids = add_family(100_000, levels=10)
    claim = register(ann, family, lines)
    backdate(claim, 60)

    # The oldest rival is at the last site, so the order isn't the one in which they're found.
    rivals = [
        ok(bo, "/claims", {"target": {"site": site}, "product_lines": [lines[0], spare], "value_cents": 1})["id"]
        for site in site_ids[::-500]
    ]
    asked = ok(ann, f"/claims/{claim['id']}/extensions", {"days": 30, "reason": "The tender is late"})
    assert [other["claim_id"] for other in ok(ADMIN, f"/extensions/{asked['id']}")["waiting"]] == rivals
    ok(ADMIN, f"/extensions/{asked['id']}/approve", {})
    assert len(ok(ann, f"/sites/{site_ids[-1]}/protections?on={asked['new_last_day']}")["items"]) == 2
    assert protected(ok(ann, f"/claims/{claim['id']}")) == protected(claim)

    backdate(claim, 60)
    again = {"target": {"company": family}, "product_lines": lines, "value_cents": 1}
    assert call(ann, "/claims", again)[1]["code"] == "cooling_off"
