#!/usr/bin/env python3
"""Rules 2 and 8: a proposal that names 9,000 claims is accepted, and each keeps what it holds."""
from support.customers import ids_from
from support.separate import grow_proposal
from support.service import ADMIN, ok, on_each_line, running

with running():
    grown = grow_proposal()
    accepted = ok(ADMIN, f"{grown.path}/accept", {"version": grown.proposal["version"]})
    assert accepted["status"] == "accepted" and accepted["proposal"] == grown.proposal
    assert ok(ADMIN, grown.path) == accepted
    assert ok(ADMIN, grown.claim)["protected"] == on_each_line(grown.lines, grown.own_sites + [grown.free])
    assert ids_from("""
      select count(*) from protection join account on account.id = reseller_id
      where name = 'Bo' and last_day > current_date + 80
    """) == [180_000]
