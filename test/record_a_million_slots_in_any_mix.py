#!/usr/bin/env python3
"""The limits on an acquisition: a million slots are recorded and declined, in any mix of sites, lines and claims."""
from support.routes import add_reseller, decline, record_acquisition, scope
from support.seeding import add_claims, add_family, add_lines, claim_each_site
from support.service import running


def record_and_check(sites, lines, lines_per_claim, claims_per_line, held=0):
    """Ann's claims are on the buyer, and Bo holds `held` sites by a claim each. Returns the acquisition."""
    (buyer, _), (bought, site_ids) = add_family(1), add_family(sites)
    shares = [lines[at : at + lines_per_claim] for at in range(0, len(lines), lines_per_claim)]
    ids = add_claims("Ann", [
        (scope({"company": buyer}, share), []) for share in shares for _ in range(claims_per_line)
    ])
    asking = {
        line: ids[at * claims_per_line : (at + 1) * claims_per_line]
        for at, share in enumerate(shares)
        for line in share
    }
    holders = claim_each_site("Bo", site_ids[:held], lines)

    recorded = record_acquisition(bought, buyer)
    expected = [(line, [site], [holder] + asking[line]) for site, holder in zip(site_ids, holders) for line in lines]
    expected += [(line, site_ids[held:], asking[line]) for line in lines if held < sites]
    assert expected == [
        (item["product_line_id"], item["site_ids"], [party["claim_id"] for party in [item["keeper"], *item["others"]]])
        for item in recorded["proposal"]["items"]
    ]
    return recorded


with running():
    _, _, lines = add_reseller("Ann"), add_reseller("Bo"), add_lines(10_000)
    for line_count in [100, 1_000, 10_000]:
        for lines_per_claim, claims_per_line, held_slots in [(1, 1, 0), (1, 3, 10_000), (line_count, 3, 10_000)]:
            sites, held = 1_000_000 // line_count, held_slots // line_count
            recorded = record_and_check(sites, lines[:line_count], lines_per_claim, claims_per_line, held)
            assert decline(recorded)["proposal"] == recorded["proposal"]

    # This is seconds of work with no statement in between.
    record_and_check(1_000, lines[:50], lines_per_claim=50, claims_per_line=1_000)
