#!/usr/bin/env python3
"""Rules 2 and 8: a proposal that names 9,000 claims is accepted, and each keeps what it holds."""
from support.database import integers_from
from support.grown_proposals import proposal_of_many_claims
from support.routes import accept, on_each_line, read_acquisition, read_claim
from support.service import ADMIN, running

with running():
    grown = proposal_of_many_claims()
    accepted = accept(grown.acquisition)
    assert accepted["status"] == "accepted" and accepted["proposal"] == grown.acquisition["proposal"]
    assert read_acquisition(accepted) == accepted
    assert read_claim(ADMIN, grown.claim)["protected"] == on_each_line(grown.lines, grown.own_sites + [grown.free])
    assert integers_from("""
      select count(*) from protection join account on account.id = reseller_id
      where name = 'Bo' and last_day > current_date + 80
    """) == [180_000]
