"""Pending proposals that later claims on the buyer have grown."""
from types import SimpleNamespace

from .routes import add_reseller, decline, read_acquisition, record_acquisition, register, scope
from .seeding import add_claims, add_family, add_lines, claim_each_site
from .service import refusal


def proposal_of_many_claims():
    """Acme buys Bolt, whose sites but one are held by 9,000 separate claims, and then six more claims name Acme."""
    ann, _, *others = map(add_reseller, ["Ann", "Bo", *"CDEFGH"])
    every_line = add_lines(26)
    lines, own_lines = every_line[:20], every_line[20:]
    (acme, own_sites), (bolt, (*held, free)) = add_family(1), add_family(9_001)
    claim = register(ann, {"company": acme}, lines)
    claim_each_site("Bo", held, lines)
    recorded = record_acquisition(bolt, acme)
    for reseller, line in zip(others, own_lines):
        assert register(reseller, {"company": acme}, lines + [line])["outcome"] == "trimmed"

    acquisition = read_acquisition(recorded)
    assert sum(len(item["site_ids"]) for item in acquisition["proposal"]["items"]) == 180_020
    return SimpleNamespace(acquisition=acquisition, claim=claim, lines=lines, own_sites=own_sites, free=free)


def grow_and_decline(ann, lines, sites, held, later_claims, is_keyed=False):
    """`held` of the sites have a claim each. Checks that the last is released, and returns the acquisition."""
    (buyer, _), (bought, site_ids) = add_family(1), add_family(sites)
    register(ann, {"company": buyer}, lines)
    claim_each_site("Bo", site_ids[:held], lines)
    recorded = record_acquisition(bought, buyer)
    add_claims("Bo", [(scope({"company": buyer}, lines), [])] * later_claims)

    free = {"site": site_ids[-1]}
    assert refusal(register, ann, free, lines) == "409 already_protected"
    key = f"decline-{recorded['id']}" if is_keyed else None
    declined = decline(recorded, key)
    assert declined["status"] == "declined" and read_acquisition(recorded) == declined
    if is_keyed:
        assert decline(recorded, key) == declined
    assert refusal(decline, recorded) == "409 already_settled"
    assert register(ann, free, lines)["outcome"] == "granted"
    return declined
