"""Grows a small pending proposal by later claims on the buyer, and declines it."""
from .crowds import add_claims, claim_each_site, scope
from .customers import add_family
from .service import ADMIN, acquire, call, ok, register


def decline_grown(ann, lines, sites, held, later_claims, later_lines):
    """`held` of the sites have a claim each. Returns the declined acquisition."""
    (buyer, _), (bought, site_ids) = add_family(1), add_family(sites)
    register(ann, buyer, lines)
    claim_each_site("Bo", site_ids[:held], lines)
    path = f"/acquisitions/{acquire(bought, buyer)['id']}"
    add_claims("Bo", [(scope({"company": buyer}, later_lines), [])] * later_claims)

    free = {"target": {"site": site_ids[-1]}, "product_lines": lines, "value_cents": 1}
    assert call(ann, "/claims", free)[1]["code"] == "already_protected"
    declined = ok(ADMIN, f"{path}/decline", {})
    assert declined["status"] == "declined" and ok(ADMIN, path) == declined
    assert call(ADMIN, f"{path}/decline", {})[1]["code"] == "already_settled"
    assert ok(ann, "/claims", free)["outcome"] == "granted"
    return declined
